// The routes for files that the machines send back.
import error
import server/http { Request, Response, SignedIn }
import server/verbs { Verbs }
import ./access
import ./approvals
import ./files
import ./review { Return }
import ./state { database, Name }
import ./verdict

pub fn add_routes(edit router: http.Router<Text>) {
  router.with(access.lead_or_machine, shared => {
    shared.with(files.upload_options, group => {
      group.write("POST /machines/:machine/programs/:program/returns", send_back)
    })
  })
}

// Stops a machine that has gone wrong from filling the disk.
const max_waiting_per_machine = 1_000

fn send_back(
  caller: SignedIn<Text>,
  request: Request,
  machine: Name,
  program: Name,
  body: http.Body,
) -> Response {
  access.check_acts_for(caller, machine)
  files.check_size(request, body.bytes)
  (compared_with, approved) = database.read(request, state => {
    id = approvals.approved_file(state, machine, program)
    (id, state.bytes_of(id))
  })

  // Comparing is too slow to do in the change, so the lead may approve another file meanwhile. The
  // return then stands as if it had arrived just before that.
  returned = Return {
    machine,
    compared_with,
    verdict: request.compute(() => verdict.of_files(approved, body.bytes)),
  }

  database.write(request, caller, (state, tx) => {
    if state.count_waiting(machine) >= max_waiting_per_machine {
      fail error.conflict(
        "Too many of this machine's files are waiting for the lead.",
        code: "too_many_waiting",
      )
    }

    files.save(edit state, edit tx, program, body.bytes, returned)
  })
}
