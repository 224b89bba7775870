// The leads' accounts. Nobody can sign up: `main` adds and removes leads by its settings.
import logging
import settings
import server/account
import server/http { Anyone, NoLimit, Request, Response, SignedIn }
import server/members
import server/rules
import server/verbs { Verbs }
import ./state { database, lead_role }

// The library never adds a removed lead's name again. A machine's key belongs to the machine, so it
// outlasts the lead who made it.
pub fn remove_lead(name: Str) {
  was_lead = database.change(rules.no_caller(), (_, tx) => {
    lead = tx.members.by_name(name) else return false
    if not tx.members.list().items.any(other => other.id != lead.id and other.role >= lead_role) {
      fail settings.invalid("REMOVE_LEAD", "no lead would be left, so nobody was removed")
    }

    members.remove_account(edit tx, lead.id, members.allowed_by_app(), database)
    true
  })

  if was_lead {
    logging.info("removed the lead {name}")
  } else {
    logging.warn("REMOVE_LEAD: {name} isn't a lead, so nobody was removed")
  }
}

pub fn add_routes(edit router: http.Router<Text>) {
  router.write("POST /logout", log_out)

  // These hash a password, so they get a longer time limit.
  router.with(members.slow, group => {
    group.write("POST /login", log_in)
    group.write("PUT /password", change_password)
  })
}

// server/members limits wrong guesses itself.
fn log_in(_: Anyone<NoLimit>, request: Request) -> Response {
  members.log_in_by_name(request, database)
}

fn log_out(caller: SignedIn<Text>, request: Request) -> Response {
  members.log_out(request, caller, database)
}

fn change_password(caller: SignedIn<Text>, request: Request) -> Response {
  current = account.password_in(request)
  new = account.password_in(request, "new_password")
  members.new_password(request, caller, current, new, database, (_, member) => member.to_response())
}
