// Who may act for a machine. The claim in `main.add_routes` lists every route that doesn't take
// `Staff`: the four that a machine may call, the three for the lead's account, and /healthz.
import error
import server/api_keys
import server/http { SignedIn }
import ./state { database, lead_role }

// A machine's key works only on routes that have these options. To the library, each machine is a
// team with one key.
pub const lead_or_machine = http.Options { caller_kinds: ["_", "team_key"] }

// Another machine gets 404, as if this one didn't exist.
pub fn check_acts_for(caller: SignedIn<Text>, machine: Str) {
  claim if succeeds and caller.role < lead_role {
    any api_keys.team_of(_, asked) returned team { asked.id == caller.id and team == machine }
  }

  is_allowed = caller.role >= lead_role or api_keys.team_of(database.members(), caller) == machine
  if not (is_allowed and database.state().machines.has(machine)) { fail error.not_found() }
}
