// Proves that what a machine's routes read, and how they refuse, doesn't depend on another
// machine's programs. Nothing calls this code.
import error
import ../approvals
import ../machines
import ../state { Contents, File, State }

// An approval for another machine, or a new or changed file that this machine isn't approved for.
pub type Secret =
  | approval(machine: Text, program: Text, file: Text, at: Moment)
  | file(id: Text, details: File, contents: Contents)

pub data Asked { machine: Text, program: Text }

pub fn showing_tells_nothing(edit state: State, asked: Asked, secret: Secret) -> ProofOnly<Bool>
    fails nothing {
  claim result

  is_hidden(edit state, asked, secret, seen => machines.view_for(seen, asked.machine))
}

pub fn downloading_tells_nothing(edit state: State, asked: Asked, secret: Secret) -> ProofOnly<Bool>
    fails nothing {
  claim result

  is_hidden(
    edit state,
    asked,
    secret,
    seen => approvals.download_for(seen, asked.machine, asked.program),
  )
}

// This covers the file that a return is compared with, and so its verdict.
pub fn comparing_tells_nothing(
  edit state: State,
  asked: Asked,
  edited_from: Str?,
  secret: Secret,
) -> ProofOnly<Bool> fails nothing {
  claim result

  is_hidden(
    edit state,
    asked,
    secret,
    seen => approvals.with_contents(seen, asked.machine, asked.program, edited_from),
    edited_from,
  )
}

inline fn is_hidden<T: Copy + Owned>(
  edit state: State,
  asked: Asked,
  secret: Secret,
  look: fn(State) -> T fails error.Error,
  edited_from: Str? = none,
) -> ProofOnly<Bool> {
  is_its_own = match secret {
    :approval(machine, _, _, _) => machine == asked.machine
    :file(id, details, _) => state.approvals.get((asked.machine, asked.program))?.file == id
      or (edited_from is some(named) and is_its_past(state, asked, named, id, details))
  }

  if is_its_own { return proof_only(true) }
  before = outcome(() => look(state))
  match secret {
    :approval(machine, program, file, at) => state.approve(machine, program, file, at)
    :file(id, details, contents) => {
      state.files.put(id, details)
      state.contents.put(id, contents)
    }
  }

  after = outcome(() => look(state))
  proof_only(identical(before, after))
}

// A machine that names a file may also learn of that one, if it once had it, and of its own
// returns.
fn is_its_past(state: State, asked: Asked, named: Str, id: Str, details: File) -> Bool {
  (id == named and state.was_ever_approved(asked.machine, asked.program, id))
    or details.returned?.machine == asked.machine
    or state.files.get(id)?.returned?.machine == asked.machine
}

type Outcome<T> = found(T) | refused(error.Error)

fn outcome<T>(look: fn() -> T fails error.Error) -> Outcome<T> {
  :found(look() catch refusal { return :refused(refusal) })
}
