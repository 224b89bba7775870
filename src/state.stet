// The stored data, and the rules that every change to it has to follow.
import server/saved_state { Tx }
import server/store
import ./review { Return, Status }

// The role of a workshop lead.
pub const lead_role = 1

const name_chars = ascii_set_where(c => c.is_letter() or c.is_digit() or c is '-' | '_' | '.')

// The name of a machine or a program. It goes in paths, and names a downloaded file.
pub type Name = Text
  where is_name(it),
    "must be 1 to 100 letters, digits, dots, dashes or underscores, and not begin with a dot"

fn is_name(text: Str) -> Bool {
  1 <= text.size <= 100 and text.bytes.all(c => name_chars.has(c)) and not text.starts_with(".")
}

pub data Machine { added_at: Moment }

// One upload. Its bytes are in `State.contents`, under the same id. `returned` is none if it's the
// lead's own.
pub data File { program: Text, size: Int, uploaded_at: Moment, returned: Return? = none }

pub fn File.status(self) -> Status { @returned?.status() else :original }

pub data Contents { bytes: List<u8> }

pub data FileIndexes {
  // Files are found by any mix of machine, program and status, where "" stands for any.
  filter: store.Index<(Text, Text, Text)>,

  // The machine, program and file of each approval that a return shows to have been made.
  shown_approval: store.Index<(Text, Text, Text)>,
}

pub FileIndexes is store.Indexes<Text, File> {
  fn add_keys(edit self, id: Text, file: File) {
    claim every key: (Text, Text, Text) {
      @shown_approval.has(key)
        == ((old self).shown_approval.has(key) or shows_approval(id, file, key.0, key.1, key.2))
    }

    for program in ["", file.program] {
      for status in ["", file.status().name] {
        @filter.add(("", program, status))
        if file.returned is some(returned) { @filter.add((returned.machine, program, status)) }
      }
    }

    returned = file.returned else return
    @shown_approval.add((returned.machine, file.program, returned.compared_with))
    if returned.status() is :accepted { @shown_approval.add((returned.machine, file.program, id)) }
  }
}

spec fn shows_approval(id: Str, file: File, machine: Str, program: Str, approved: Str) -> Bool {
  file.returned is some(returned)
    and (returned.machine, file.program) == (machine, program)
    and (approved == returned.compared_with
      or (approved == id and returned.decision?.choice is some(:accept | :release)))
}

// The id of the file that a machine downloads, and that its returns are compared with by default.
pub data Approval { file: Text, approved_at: Moment }

// A file that a machine no longer downloads, but may still have in its control.
pub data PastApproval { replaced_at: Moment }

pub type State {
  pub machines: store.Table<Text, Machine> = store.Table(),
  pub files: store.Table<Text, File, store.InMemory, FileIndexes> = store.Table(),
  pub contents: store.Table<Text, Contents, store.OnDisk> = store.Table(),

  // By machine and program. Only `approve` changes it, and src/main.stet limits who calls that.
  pub readonly approvals: store.Table<(Text, Text), Approval> = store.Table(),

  // By machine, program and file.
  pub readonly past_approvals: store.Table<(Text, Text, Text), PastApproval> = store.Table(),
}

pub State is store.Tables

pub fn State.bytes_of(self, id: Str) -> List<u8> {
  contents = @contents.get(id) else panic("a file is saved together with its bytes")
  contents.bytes
}

pub fn State.approve(edit self, machine: Str, program: Str, file: Str, now: Moment) {
  if @approvals.get((machine, program)) is some(replaced) {
    @past_approvals.put((machine, program, replaced.file), PastApproval { replaced_at: now })
  }

  @approvals.put((machine, program), Approval { file, approved_at: now })
}

// Whether the machine can download this file as that program, or once could. Old data has no
// `past_approvals`, and there only the machine's returns can show what it had.
pub fn State.was_ever_approved(self, machine: Str, program: Str, file: Str) -> Bool {
  claim result
    == (@approvals.row((machine, program))?.file == file
      or @past_approvals.row((machine, program, file)) is not none
      or any id: Text {
        @files.row(id) is some(row) and shows_approval(id, row, machine, program, file)
      })

  @approvals.get((machine, program))?.file == file
    or @past_approvals.has((machine, program, file))
    or @files.count_by(it => it.shown_approval, (machine, program, file)) > 0
}

// Counts a machine's files that the lead hasn't decided on.
pub fn State.count_waiting(self, machine: Str) -> Int {
  [Status.pending, :quarantined].sum(
    status => @files.count_by(it => it.filter, (machine, "", status.name))
  )
}

pub const database = saved_state.Database<State>.new()

pub State is saved_state.Stored {
  keeps_members = true

  fn rules(before: State, after: State, edit tx: Tx) {
    // A new table won't compile until it's listed here.
    State { machines, files, contents, approvals, past_approvals } = after
    is_lead = tx.role >= lead_role

    lead_adds_machines =
      machines.all_changes(before.machines, (_, old_row, _) => is_lead and old_row is none)
    kept_lead_adds_machines =
      tx.keeps_rule("only the lead adds a machine, and none is removed", lead_adds_machines)
    proved require kept_lead_adds_machines

    uploads_are_kept = contents.all_changes(before.contents, (_, old_row, _) => old_row is none)
      and files.all_changes(before.files, (_, old_row, new_row) => {
        old_file = old_row else return true
        new_row is some(new_file) and only_gains_decision(old_file, new_file)
      })

    kept_uploads_are_kept =
      tx.keeps_rule("an upload, its verdict and its decision are never changed", uploads_are_kept)
    proved require kept_uploads_are_kept

    files_have_bytes =
      files.all_changes(before.files, (id, old_row, _) => old_row is not none or contents.has(id))
    kept_files_have_bytes =
      tx.keeps_rule("a file is saved together with its bytes", files_have_bytes)
    proved require kept_files_have_bytes

    lead_decides = files.all_changes(before.files, (_, _, new_row) => {
      is_lead
        or (new_row is some(file) and file.returned is some(returned) and returned.decision is none)
    })

    kept_lead_decides =
      tx.keeps_rule("only the lead uploads an original or decides on a return", lead_decides)
    proved require kept_lead_decides

    lead_approves = approvals.all_changes(before.approvals, (_, _, _) => is_lead)
    kept_lead_approves =
      tx.keeps_rule("only the lead changes what a machine downloads", lead_approves)
    proved require kept_lead_approves

    only_cleared_files = approvals.all_changes(before.approvals, ((_, program), _, approval) => {
      approval is some(chosen)
        and files.get(chosen.file) is some(file)
        and file.program == program
        and is_cleared(file)
    })

    kept_only_cleared_files =
      tx.keeps_rule("a machine downloads only a cleared file of its program", only_cleared_files)
    proved require kept_only_cleared_files

    none_is_forgotten = approvals.all_changes(
      before.approvals,
      ((machine, program), old_row, _) => {
        replaced = old_row else return true
        past_approvals.has((machine, program, replaced.file))
      },
    )

    kept_none_is_forgotten = tx.keeps_rule("a replaced approval is remembered", none_is_forgotten)
    proved require kept_none_is_forgotten

    past_is_true = past_approvals.all_changes(
      before.past_approvals,
      ((machine, program, file), _, new_row) => {
        new_row is not none and before.approvals.get((machine, program))?.file == file
      },
    )

    kept_past_is_true = tx.keeps_rule("no past approval is made up or removed", past_is_true)
    proved require kept_past_is_true

    // A route chooses that file before its change begins, so this is checked and not proved.
    compared_with_its_own = files.all_changes(before.files, (_, _, new_row) => {
      file = new_row else return true
      returned = file.returned else return true
      before.was_ever_approved(returned.machine, file.program, returned.compared_with)
    })

    tx.guard_rule("a return is compared with a file that its machine had", compared_with_its_own)
  }
}

fn only_gains_decision(before: File, after: File) -> Bool {
  returned = after.returned else return before == after
  before == after or before == File { ..after, returned: Return { ..returned, decision: none } }
}

// This is worded apart from `Return.refusal` and `status`, so that it would catch a slip in them.
fn is_cleared(file: File) -> Bool {
  returned = file.returned else return true
  choice = returned.decision?.choice
  choice == :release or (choice == :accept and returned.verdict is not :shape)
}
