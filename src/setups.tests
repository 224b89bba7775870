import ./samples

const settings: [Str] = ["T1", "T2", "/T2", "T#1", "G20", "/G21", "G98", "G99", "G#1", "M8"]

type Setting = Int where 0 <= it < settings.size

fn sample_of(picks: [Setting]) -> Text { picks.map(at => "{settings[at]}|U1").join("|") }

test "a guess keeps just the pairs that aren't ruled out as partners" (
  ours: [Setting; 4],
  theirs: [Setting; 4],
  wants_all: Bool,
) {
  (approved, returned) = (samples.survey_of(sample_of(ours)), samples.survey_of(sample_of(theirs)))
  files = Surveys.of(approved, returned)
  setups = Setups.of(files, if wants_all { none } else { [1] })
  parts = setups.narrowed(Guess { approved: approved.cuts.keys(), returned: returned.cuts.keys() })
  for line in approved.cuts {
    for partner in returned.cuts {
      is_kept = parts.any(part => part.approved.has(line) and part.returned.has(partner))
      expect is_kept == (setups.allow(line, partner) is not :no)
    }
  }
}
