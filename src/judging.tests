// Helpers for the tests that compare two short programs.
import ./samples
import ./verdict { Verdict }

// The verdict on two samples, whose order mustn't matter.
pub fn judge(approved: Str, returned: Str) -> Verdict {
  (one, other) = (samples.file_of(approved), samples.file_of(returned))
  expect verdict.of_files(one, other) == verdict.of_files(other, one)
  verdict.of_files(one, other)
}

// Judges a program against itself without the part that's between < and >.
pub fn judge_without(marked: Str) -> Verdict {
  [before, part, after] = marked.replace(">", "<").split('<').list() else panic("no part is marked")
  judge("{before}{part}{after}", "{before}{after}")
}
