// Where a returned file stands with the lead.
import ./verdict { Verdict }

// What's known of a file that a machine sent back. `compared_with` is the file that was approved
// for that machine when it arrived.
pub data Return { machine: Text, compared_with: Text, verdict: Verdict }

// An `:original` is a file that the lead uploaded.
pub type Status = original | pending | quarantined

pub fn Return.status(self) -> Status {
  if @verdict is :shape { :quarantined } else { :pending }
}
