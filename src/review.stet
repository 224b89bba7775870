// Where a returned file stands with the lead, and which decisions are allowed.
import ./verdict { Verdict }

// `:release` accepts a file even if it's quarantined.
pub type Choice = accept | release | reject
pub data Decision { choice: Choice, decided_at: Moment }

// What's known of a file that a machine sent back. `compared_with` is the file that it said it was
// edited from, or else the one that was approved for that machine when it arrived. A file that the
// lead made from a return's speeds counts as a return too, and has that one's id in `made_from`.
pub data Return {
  machine: Text,
  compared_with: Text,
  verdict: Verdict,
  decision: Decision? = none,
  made_from: Text? = none,
} where verdict is not :shape or decision?.choice != :accept

// An `:original` is a file that the lead uploaded.
pub type Status = original | pending | quarantined | accepted | rejected

pub fn Return.status(self) -> Status {
  match @decision?.choice {
    none => if @verdict is :shape { :quarantined } else { :pending }
    some(:accept | :release) => :accepted
    some(:reject) => :rejected
  }
}

pub type Refusal = already_decided | quarantined | outdated

// Returns why the lead can't make this choice, or none if they can. `approved_now` is the machine's
// approved file, and `replaces` is the one that the lead says they mean to replace.
pub fn Return.refusal(self, choice: Choice, approved_now: Str, replaces: Str?) -> Refusal? {
  // A decision is final, and a file that's waiting can always be rejected.
  claim if @decision is not none { result is not none }
  claim if @decision is none and choice is :reject { result is none }

  // Nothing replaces a file that the lead hasn't either seen it compared with, or named.
  claim if result is none and choice is not :reject {
    approved_now == @compared_with or replaces == approved_now
  }

  // An up-to-date file can be released, and can be accepted just if it's not a shape change.
  claim if @decision is none and approved_now == @compared_with and replaces is none {
    (result is none) == (choice is not :accept or @verdict is not :shape)
  }

  if @decision is not none { return :already_decided }
  if choice is :reject { return none }
  if @verdict is :shape and choice is not :release { return :quarantined }

  // The verdict says nothing about any file but the one that this was compared with.
  if approved_now != (replaces else @compared_with) { return :outdated }
  none
}
