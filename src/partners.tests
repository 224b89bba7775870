import ./samples

// Whose F each approved cut is to run at.
fn whose_feeds(approved: Str, returned: Str, tools: List<u64>? = none) -> List<Whose> {
  (ours, theirs) = (samples.survey_of(approved), samples.survey_of(returned))
  paired = samples.pairing_of(approved, returned)
  files = Surveys.of(ours, theirs)
  Partners.of(files, paired, tools).cut_needs(:feed).map(need => need.whose)
}

test "a partner may have moved, but has to be a cut" {
  expect whose_feeds("G1 X1|X2|X3", "(A)|G1 X1.001|X2") == [:partner(1), :partner(2), :own]
  expect whose_feeds("G1 X1", "G0 X1") == [:own]
}

test "a cut keeps its own if its partner has another tool or scale, or cuts a thread" {
  other = each("T2", "G20", "G93", "G95", "G96", "G98", "G99", "G32", "G84")
  expect whose_feeds("T1 G21 G94 G97|X1", "T1 G21 G94 G97|{other} X1") == [:own]
  expect whose_feeds("X1", "{other} X1") == [:own]
}

test "only the tools that are named are wanted" {
  program = "X1|T0101|X2|T2|X3|/T3|X4"
  expect whose_feeds(program, program, [101]) == [:own, :partner(2), :own, :own]
  expect whose_feeds(program, program, [2]) == [:own, :own, :partner(4), :both(6)]
  expect whose_feeds(program, program, [2, 3]) == [:own, :own, :partner(4), :partner(6)]
}

test "if a partner's tool or scale isn't known to be the same, the speeds have to be" {
  expect whose_feeds("T1 G21|X1", "T1 G21|/{each("T2", "G20", "G99")}|X1") == [:both(2)]
}
