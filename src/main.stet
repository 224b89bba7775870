// Stores a workshop's cutting programs, and sorts the edits that its machines send back.
// NOTES.md lists the rules that must always hold.

import cores
import settings
import system
import server/auth
import server/config
import server/http
import server/members
import server/saved_state
import server/saved_state_disk
import ./access
import ./accounts
import ./approvals
import ./files
import ./machines
import ./proofs/privacy
import ./reports
import ./returns
import ./state { database, lead_role, State }

// These three claim what they save, so a new way to add a file needs such a claim too.
claim never uses files.save except [files.upload, returns.send_back, returns.take_speeds]

// An approval changes only if the lead chooses a file for it, or by a decision that's checked.
claim never uses State.approve except [approvals.approve, returns.apply_decision]

// Files are loaded for a comparison only once it has its turn, so those that wait hold none.
claim before State.bytes_of(_, _) inside files.compare_in_turn, files.as_download { true }

// What a machine's routes read and save is for the machine that its caller may act for.
claim before machines.view_for(_, machine) inside http.run_route {
  access.check_acts_for(machine: machine) returned _
}

claim before approvals.page_for(_, machine, _) inside http.run_route {
  access.check_acts_for(machine: machine) returned _
}

claim before approvals.download_for(_, machine, _) inside http.run_route {
  access.check_acts_for(machine: machine) returned _
}

claim before approvals.with_contents(_, machine, _, _) inside http.run_route {
  access.check_acts_for(machine: machine) returned _
}

fn add_routes(edit router: http.Router<Text>) {
  // Every other route is for the lead alone.
  claim before http.Router.adds(_, route, _) {
    route.entry is :staff
      or route.text is "POST /login" | "POST /logout" | "PUT /password" | "GET /healthz"
        | "GET /machines/:machine" | "GET /machines/:machine/programs"
        | "GET /machines/:machine/programs/:program"
        | "POST /machines/:machine/programs/:program/returns"
  }

  accounts.add_routes(edit router)
  approvals.add_routes(edit router)
  files.add_routes(edit router)
  machines.add_routes(edit router)
  reports.add_routes(edit router)
  returns.add_routes(edit router)
  router.health("/healthz", () => true)
}

fn sign_in(request: http.SignInRequest) -> auth.SignIn<Text> {
  members.identify_caller(request, database.members())
}

fn main() {
  system.private_file_modes()  // so that this machine's other users can't read what it saves
  host = settings.host("HOST") else "127.0.0.1"
  port = settings.port("PORT") else 8080
  leaving_lead = settings.text("REMOVE_LEAD")
  http_config = http.Config {
    max_body: 65_536,
    staff_role: lead_role,
    logged_params: ["id", "machine", "program"],
  }

  // Check the settings first, since opening the data may upgrade it, and that can't be undone.
  http_config.validate(host)
  with saved_state.Store = saved_state_disk.open(database) {
    members.add_admin_from_env("LEAD_NAME", "LEAD_PASSWORD", database, role: lead_role)
    if leaving_lead is some(name) { accounts.remove_lead(name) }
    cores.each(config.core_count(port), _ => {
      http.serve(
        host,
        port,
        http_config,
        sign_in,
        http.coded_errors,
        add_routes,
        store: database.upkeep(),
      )
    })
  }
}
