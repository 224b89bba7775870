// The routes for files that the machines send back.
import error
import json { Json }
import server/http { Request, Response, SignedIn, Staff }
import server/verbs { Verbs }
import ./access
import ./approvals
import ./files
import ./review { Choice, Decision, Refusal, Return }
import ./state { database, File, Name, State }
import ./taking
import ./verdict
import ./words

pub fn add_routes(edit router: http.Router<Text>) {
  router.write("POST /files/:id/decision", decide)
  router.with(files.large_work, group => group.write("POST /files/:id/speeds", take_speeds))
  router.with(access.lead_or_machine, shared => {
    shared.with(files.large_work, group => {
      group.write("POST /machines/:machine/programs/:program/returns", send_back)
    })
  })
}

// Stops a machine that has gone wrong from filling the disk.
const max_waiting_per_machine = 1_000

// An empty id is refused like any other, and isn't taken to be missing.
data Origin { edited_from: Text? }
Origin is http.Query { null_is_none = false }

fn send_back(
  caller: SignedIn<Text>,
  request: Request,
  machine: Name,
  program: Name,
  origin: Origin,
  body: http.Body,
) -> Response {
  // What's saved is the body, under this machine and program, with the verdict on it and on the
  // file that was read for them and for `edited_from`.
  claim before files.save(_, _, saved_program, bytes, saved) {
    saved_program == program
      and bytes == body.bytes
      and any approvals.with_contents(_, read_machine, read_program, named) returned approved {
        (read_machine, read_program) == (machine, program)
          and named == origin.edited_from
          and any verdict.of_files(one, other) returned judged {
            one == approved.bytes
              and other == bytes
              and saved is some(it)
              and it.machine == machine
              and it.compared_with == approved.id
              and it.verdict == judged
          }
      }
  }

  access.check_acts_for(caller, machine)
  files.check_size(request, body.bytes)

  // Comparing is too slow to do in the change, so the lead may approve another file meanwhile. The
  // return then stands as if it had arrived just before that.
  (compared_with, judgment) = files.compare_in_turn(() => {
    approved = database.read(request, state => {
      approvals.with_contents(state, machine, program, origin.edited_from)
    })

    (approved.id, request.compute(() => verdict.of_files(approved.bytes, body.bytes)))
  })

  returned = Return { machine, compared_with, verdict: judgment }
  database.write(request, caller, (state, tx) => {
    check_room(state, machine)
    files.save(edit state, edit tx, program, body.bytes, returned)
  })
}

fn check_room(state: State, machine: Str) {
  if state.count_waiting(machine) >= max_waiting_per_machine {
    fail error.conflict(
      "Too many of this machine's files are waiting for the lead.",
      code: "too_many_waiting",
    )
  }
}

fn as_return(file: File) -> Return {
  file.returned
    else fail error.conflict("That file wasn't sent back by a machine.", code: "not_returned")
}

type Tools = List<u64> where not it.is_empty(), "must name at least one tool"

data SpeedsWanted { tools: Tools? }
SpeedsWanted is Json { null_is_none = false }

fn take_speeds(lead: Staff<Text>, request: Request, id: Str, wanted: SpeedsWanted) -> Response {
  // What's saved is undecided, and was made from this return and the file that it's compared with.
  claim before files.save(_, _, program, bytes, saved) {
    saved is some(it)
      and it.decision is none
      and it.verdict is :speed
      and it.made_from == id
      and any as_return(source) returned sent {
        (program, it.machine, it.compared_with)
          == (source.program, sent.machine, sent.compared_with)
      }
      and any taking.speeds_taken(one, other, tools, _) returned made {
        bytes == made
          and tools == wanted.tools
          and any State.bytes_of(_, read_id) returned found {
            read_id == it.compared_with and found == one
          }
          and any State.bytes_of(_, read_id) returned found { read_id == id and found == other }
      }
  }

  // None of what's used here can change before the write.
  file = database.read(request, state => error.found(state.files.get(id)))
  Return { machine, compared_with, .. } = as_return(file)
  contents = files.compare_in_turn(() => {
    (approved, returned) =
      database.read(request, state => (state.bytes_of(compared_with), state.bytes_of(id)))
    request.compute(() => {
      taking.speeds_taken(approved, returned, wanted.tools, files.max_file_bytes) catch reason {
        fail not_taken(reason)
      }
    })
  })

  details = Return { machine, compared_with, verdict: :speed, made_from: id }
  database.write(request, lead, (state, tx) => {
    check_room(state, machine)
    files.save(edit state, edit tx, file.program, contents, details)
  })
}

fn not_taken(reason: taking.Refusal) -> error.Error {
  match reason {
    :nothing_to_take => error.conflict("No cut's speed would change.", code: "nothing_to_take")
    :cannot_take(at) => {
      line = words.shown_number(at)
      error.conflict(
        "The speeds can't surely be taken, because line {line} of the approved file is in the way.",
        code: "cannot_take",
      )
    }
    :too_large =>
      error.new(413, "A file may have at most {files.max_file_bytes} bytes.", code: "too_large")
  }
}

data NewDecision is Json { choice: Choice, replaces: Text? }

fn decide(lead: Staff<Text>, request: Request, id: Str, new: NewDecision) -> Response {
  claim before apply_decision(_, decided_id, decision, _) { decided_id == id and decision == new }

  database.write(request, lead, (state, tx) => {
    http.json_of(200, files.view(id, apply_decision(edit state, id, new, tx.now)))
  })
}

// Accepting a file makes it the one that its machine downloads next.
fn apply_decision(edit state: State, id: Str, new: NewDecision, now: Moment) -> File {
  // An approval is replaced only by the file that's accepted, only for that file's machine and
  // program, and only if the file was compared with it or the lead names it.
  claim every key: (Text, Text) {
    if state.approvals.row(key) != (old state).approvals.row(key) {
      new.choice is not :reject
        and state.approvals.row(key)?.file == id
        and (old state).files.row(id) is some(file)
        and file.returned is some(returned)
        and key == (returned.machine, file.program)
        and (old state).approvals.row(key) is some(replaced)
        and (replaced.file == returned.compared_with or new.replaces == replaced.file)
    }
  }

  // The decision that's stored is the lead's choice, and it's stored on that file alone.
  claim if succeeds {
    state.files.differs_only_at((old state).files, id)
      and state.files.row(id)?.returned?.decision?.choice == new.choice
  }

  // A file that's waiting and up to date can be released, and its machine then has it.
  claim if (old state).files.row(id) is some(file) and file.returned is some(returned) {
    if returned.decision is none
        and new == NewDecision { choice: :release, replaces: none }
        and (old state).approvals.row((returned.machine, file.program))?.file
          == returned.compared_with {
      succeeds and state.approvals.row((returned.machine, file.program))?.file == id
    }
  }

  file = error.found(state.files.get(id))
  returned = as_return(file)
  approved_now = approvals.approved_file(state, returned.machine, file.program)
  if returned.refusal(new.choice, approved_now, new.replaces) is some(reason) {
    fail refused(reason)
  }

  decision = Decision { choice: new.choice, decided_at: now }
  decided = File { ..file, returned: Return { ..returned, decision } }
  state.files.put(id, decided)
  if new.choice is not :reject { state.approve(returned.machine, file.program, id, now) }
  decided
}

fn refused(reason: Refusal) -> error.Error {
  match reason {
    :already_decided =>
      error.conflict("That file has already been decided on.", code: "already_decided")
    :quarantined =>
      error.conflict("That file is quarantined, so it has to be released.", code: "quarantined")
    :outdated => error.conflict(
      "Another file is approved now. To replace it, name it in `replaces`.",
      code: "outdated",
    )
  }
}
