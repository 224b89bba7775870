// These tests break each rule in `State.rules` on purpose. The routes never do, so nothing else
// would notice if a rule were weakened or removed.
import ./review { Choice, Decision }
import ./verdict { Verdict }

const machine_role = 0
const then = Moment.epoch()

fn original() -> File { File { program: "bridge", size: 2, uploaded_at: then } }

fn sent_back(judged: Verdict, choice: Choice?) -> File {
  decision = choice.map(it => Decision { choice: it, decided_at: then })
  returned = Return { machine: "mill", compared_with: "original", verdict: judged, decision }
  File { ..original(), returned }
}

// Returns whether the rules let someone with this role make the edit, in a workshop that has a file
// with each status, and a lathe that has had two of them.
fn is_allowed(role: Int, make_edit: fn(edit State)) -> Bool {
  var before = State {}
  before.machines.put("mill", Machine { added_at: then })
  before.contents.put("original", Contents { bytes: "X1".bytes })
  before.files.put("original", original())
  before.files.put("pending", sent_back(:speed, none))
  before.files.put("quarantined", sent_back(:shape, none))
  before.files.put("accepted", sent_back(:speed, :accept))
  before.files.put("released", sent_back(:shape, :release))
  before.files.put("rejected", sent_back(:speed, :reject))
  for file in ["original", "accepted"] { before.approve("lathe", "bridge", file, then) }

  var after = copy before, tx = saved_state.fake_tx("someone", then, role)
  make_edit(edit after)
  saved_state.run_rules(before, after, edit tx)
  tx.broken_rule is none
}

fn may_approve(role: Int, program: Str, file: Str) -> Bool {
  is_allowed(role, state => state.approvals.put(("mill", program), Approval {
    file,
    approved_at: then,
  }))
}

fn may_put(role: Int, id: Str, file: File) -> Bool {
  is_allowed(role, state => {
    if not state.files.has(id) { state.contents.put(id, Contents { bytes: "X2".bytes }) }
    state.files.put(id, file)
  })
}

test "only the lead adds a machine, and none is removed" {
  machine = Machine { added_at: then }
  expect is_allowed(lead_role, state => state.machines.put("lathe", machine))
  expect not is_allowed(machine_role, state => state.machines.put("lathe", machine))
  expect not is_allowed(lead_role, state => state.machines.remove("mill"))
}

test "an upload, its verdict and its decision are never changed" {
  expect not is_allowed(lead_role, state => state.contents.remove("original"))
  expect not is_allowed(lead_role, state => state.contents.put("original", Contents { bytes: [] }))
  expect not is_allowed(lead_role, state => state.files.remove("rejected"))
  expect not may_put(lead_role, "quarantined", sent_back(:cosmetic, none))
  expect not may_put(lead_role, "quarantined", original())
  expect not may_put(lead_role, "rejected", sent_back(:speed, :accept))
}

test "a file is saved together with its bytes" {
  expect not is_allowed(lead_role, state => state.files.put("new", original()))
}

test "only the lead uploads an original or decides on a return" {
  expect may_put(machine_role, "new", sent_back(:speed, none))
  for (id, file) in [
    ("new", original()),
    ("new", sent_back(:speed, :accept)),
    ("pending", sent_back(:speed, :accept)),
  ] {
    expect may_put(lead_role, id, file) and not may_put(machine_role, id, file)
  }
}

test "only the lead approves, and only a cleared file of that program" {
  for file in ["original", "accepted", "released"] {
    expect may_approve(lead_role, "bridge", file)
    expect not may_approve(machine_role, "bridge", file)
    expect not may_approve(lead_role, "plate", file)
  }

  expect not may_approve(lead_role, "bridge", each("pending", "quarantined", "rejected", "missing"))
}

test "a replaced approval is remembered" {
  approval = Approval { file: "released", approved_at: then }
  expect is_allowed(lead_role, state => state.approve("lathe", "bridge", "released", then))
  expect not is_allowed(lead_role, state => state.approvals.put(("lathe", "bridge"), approval))
}

test "no past approval is made up or removed" {
  past = PastApproval { replaced_at: then }
  real = ("lathe", "bridge", "original")
  made_up = each(("mill", "bridge", "accepted"), ("lathe", "bridge", "released"))
  expect not is_allowed(lead_role, state => state.past_approvals.put(made_up, past))
  expect not is_allowed(lead_role, state => state.past_approvals.remove(real))
}

test "a return is compared with a file that its machine had" {
  compared_with = each("original", "accepted", "released", "quarantined", "missing", "new")
  returned = Return { machine: "lathe", compared_with, verdict: :speed }
  expect may_put(each(machine_role, lead_role), "new", File { ..original(), returned })
    == (compared_with is "original" | "accepted")
}

test "a file was approved only for the machine and program that it was chosen for" {
  var state = State {}
  for file in ["a", "b", "c"] { state.approve("mill", "bridge", file, then) }

  file = each("a", "b", "c", "d")
  expect state.was_ever_approved("mill", "bridge", file) == (file != "d")
  expect not state.was_ever_approved("lathe", "bridge", file)
  expect not state.was_ever_approved("mill", "plate", file)
}

test "in data that has no past approvals, a machine's returns show what it had" {
  var state = State {}
  choice: Choice? = each(none, :reject, :accept, :release)
  state.files.put("edit", sent_back(:speed, choice))
  state.files.put("unused", original())

  expect state.was_ever_approved("mill", "bridge", "original")
  expect state.was_ever_approved("mill", "bridge", "edit") == (choice is some(:accept | :release))
  expect not state.was_ever_approved("mill", "bridge", "unused")
  for file in ["original", "edit"] {
    expect not state.was_ever_approved("lathe", "bridge", file)
    expect not state.was_ever_approved("mill", "plate", file)
  }
}
