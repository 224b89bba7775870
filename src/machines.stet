// The routes for the workshop's machines, and the keys that they sign in with.
import error
import json { Json }
import server/api_keys
import server/auth
import server/http { Created, Reply, Request, Response, SignedIn, Staff }
import server/verbs { Verbs }
import ./access
import ./state { database, Machine, Name, State }

pub fn add_routes(edit router: http.Router<Text>) {
  router.write("POST /machines", add)
  router.read("GET /machines", list)
  router.write("POST /machines/:machine/key", replace_key)
  router.write("DELETE /machines/:machine/key", revoke_key)
  router.with(access.lead_or_machine, group => group.read("GET /machines/:machine", show))
}

data NewMachine is Json { name: Name }
pub data MachineView is Json { name: Text, added_at: Moment }
data MachineList is Json { machines: List<MachineView> }

fn add(lead: Staff<Text>, request: Request, new: NewMachine) -> Response {
  database.write(request, lead, (state, tx) => {
    if state.machines.has(new.name) {
      fail error.conflict("There's already a machine with that name.", code: "taken")
    }

    state.machines.insert(new.name, Machine { added_at: tx.now })
    Created(MachineView { name: new.name, added_at: tx.now }).respond()
  })
}

fn list(_: Staff<Text>, request: Request) -> MachineList {
  database.read(request, state => {
    machines = state.machines.all()
      .to_list()
      .map(((name, row)) => MachineView { name, added_at: row.added_at })
    MachineList { machines }
  })
}

fn show(caller: SignedIn<Text>, request: Request, machine: Name) -> MachineView {
  access.check_acts_for(caller, machine)
  database.read(request, state => view_for(state, machine))
}

pub fn view_for(state: State, machine: Str) -> MachineView {
  MachineView { name: machine, added_at: error.found(state.machines.get(machine)).added_at }
}

// Ends the machine's old key. Only the new one's hash is stored, so it's shown just this once.
fn replace_key(lead: Staff<Text>, request: Request, machine: Name) -> Response {
  token = auth.new_token()
  database.write(request, lead, (state, tx) => {
    _ = error.found(state.machines.get(machine))
    api_keys.revoke_team_keys(edit tx, machine)
    _ = api_keys.add(edit tx, http.caller_of_staff(lead), machine, token, rights: :team(machine))
    http.json(201, json.object().put("machine", machine).finish()).with_token("key", token)
  })
}

fn revoke_key(lead: Staff<Text>, request: Request, machine: Name) -> Response {
  database.write(request, lead, (state, tx) => {
    _ = error.found(state.machines.get(machine))
    api_keys.revoke_team_keys(edit tx, machine)
    http.empty(204)
  })
}
