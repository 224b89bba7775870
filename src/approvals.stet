// The routes for the approved file of each program on each machine, which is the one that it
// downloads next.
import error
import json { Json }
import server/http { Request, Response, SignedIn, Staff }
import server/verbs { Verbs }
import ./access
import ./files { PageSize }
import ./state { Approval, database, Name, State }

pub fn add_routes(edit router: http.Router<Text>) {
  router.write("PUT /machines/:machine/programs/:program", approve)
  router.with(access.lead_or_machine, group => {
    group.read("GET /machines/:machine/programs", list)
    group.read("GET /machines/:machine/programs/:program", download)
  })
}

// Returns the id of the machine's approved file, or fails with 404.
pub fn approved_file(state: State, machine: Str, program: Str) -> Text {
  approval = state.approvals.get((machine, program)) else fail error.new(
    404,
    "No file of that program is approved for this machine.",
    code: "not_approved",
  )
  approval.file
}

pub data ApprovedFile { id: Text, bytes: List<u8> }

// The file that a machine's return is compared with: the one that it names, or else the one that's
// approved now.
pub fn with_contents(state: State, machine: Str, program: Str, edited_from: Str?) -> ApprovedFile {
  spec approved_now = state.approvals.row((machine, program))?.file
  claim succeeds
    == (approved_now is some(id) and state.was_ever_approved(machine, program, edited_from else id))
  claim if succeeds {
    (edited_from else approved_now) == result.id
      and state.contents.row(result.id)?.bytes == result.bytes
  }

  current = approved_file(state, machine, program)
  id = edited_from else current

  // Every other id gets the same refusal, so that it tells nothing of other machines' files.
  if not state.was_ever_approved(machine, program, id) {
    fail error.conflict(
      "`edited_from` has to name a file that is or was approved for this machine and program.",
      code: "bad_edited_from",
    )
  }

  ApprovedFile { id, bytes: state.bytes_of(id) }
}

data NewApproval is Json { file: Text }
data ApprovalView is Json { program: Text, file: Text, approved_at: Moment }

fn approve(
  lead: Staff<Text>,
  request: Request,
  machine: Name,
  program: Name,
  new: NewApproval,
) -> Response {
  claim before State.approve(_, chosen_machine, chosen_program, file, _) {
    (chosen_machine, chosen_program, file) == (machine, program, new.file)
  }

  database.write(request, lead, (state, tx) => {
    _ = error.found(state.machines.get(machine))
    file = error.found(state.files.get(new.file))
    if file.program != program {
      fail error.conflict("That file belongs to another program.", code: "wrong_program")
    }

    if file.status() is not :original | :accepted {
      fail error.conflict("That returned file hasn't been accepted.", code: "not_accepted")
    }

    state.approve(machine, program, new.file, tx.now)
    http.json_of(200, ApprovalView { program, file: new.file, approved_at: tx.now })
  })
}

data Wanted is http.Query { from: Text = "", limit: PageSize = 100 }

data ApprovalPage { programs: List<ApprovalView>, next: Text? }
ApprovalPage is Json { writes_null = true }

fn list(caller: SignedIn<Text>, request: Request, machine: Name, wanted: Wanted) -> ApprovalPage {
  access.check_acts_for(caller, machine)
  database.read(request, state => page_for(state, machine, wanted))
}

fn page_for(state: State, machine: Str, wanted: Wanted) -> ApprovalPage {
  // A machine's list has only its own approvals.
  claim if succeeds {
    every shown in result.programs {
      state.approvals.row((machine, shown.program))
        == Approval { file: shown.file, approved_at: shown.approved_at }
    }
  }

  page = state.approvals.all()
    .under(machine)
    .page(wanted.from, wanted.limit, ((_, program), row) => {
      ApprovalView { program, file: row.file, approved_at: row.approved_at }
    })

  ApprovalPage { programs: page.items, next: page.next }
}

fn download(caller: SignedIn<Text>, request: Request, machine: Name, program: Name) -> Response {
  claim if succeeds {
    any download_for(_, read_machine, read_program) returned reply {
      (read_machine, read_program) == (machine, program) and identical(reply, result)
    }
  }

  access.check_acts_for(caller, machine)
  database.read(request, state => download_for(state, machine, program))
}

pub fn download_for(state: State, machine: Str, program: Str) -> Response {
  // The bytes that are sent are those of the file that's approved for this machine.
  claim before http.user_file_download(_, _, bytes) {
    state.approvals.row((machine, program)) is some(approval)
      and state.contents.row(approval.file)?.bytes == bytes
  }

  files.as_download(state, approved_file(state, machine, program))
}
