// Helpers for the tests that compare two short programs.
import ./verdict { Verdict }

// Compares two programs whose lines are separated by bars. Their order mustn't matter.
pub fn judge_bars(approved: Str, returned: Str) -> Verdict {
  (one, other) = (approved.replace("|", "\n"), returned.replace("|", "\n"))
  expect verdict.of_files(one, other) == verdict.of_files(other, one)
  verdict.of_files(one, other)
}

// Judges a program against itself without the part that's between < and >.
pub fn judge_without(marked: Str) -> Verdict {
  [before, part, after] = marked.replace(">", "<").split('<').list() else panic("no part is marked")
  judge_bars("{before}{part}{after}", "{before}{after}")
}
