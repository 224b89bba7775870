// The rule on tools and modes: a cut takes another's speeds only if its tool is wanted, and the two
// have the same tool and the same modes to say what a speed means.
import ./pairing { Guess }
import ./surveys { Surveys }
import ./tracks { Comparison, Known, Track, Value }

pub type Answer = yes | no | unsure

pub type Setups {
  wanted: Track?,  // the approved file's tool, unset where it isn't wanted; none if every tool is
  settings: List<Comparison>,  // the tool, and then each mode
}

pub fn Setups.of(files: Surveys, tools: List<u64>?) -> Setups {
  var settings = files.scales()
  settings.insert(0, files.tools())
  Setups { wanted: tools.map(numbers => only_wanted(files.approved.tool, numbers)), settings }
}

// All the tools that are wanted become one, since a subprogram may run with several.
fn only_wanted(loaded: Track, numbers: [u64]) -> Track {
  (names, wanted) = (Set.of(numbers.map(number => "T{number}")), Value.of("T"))
  loaded.mapped(tool => match tool {
    :word(word) => if names.has(word.shortest) { wanted } else { :unset }
    else => tool
  })
}

fn Setups.is_wanted(self, line: Int) -> Answer {
  track = @wanted else return :yes
  match track.at(line) {
    :word(_) => :yes
    :unset => :no
    :formula(_) | :mixed => :unsure
  }
}

// Whether the rule lets an approved cut take the speeds of this cut of the return.
pub fn Setups.allow(self, line: Int, partner: Int) -> Answer {
  var answer = @is_wanted(line)
  for setting in @settings {
    if answer is :no
        or not may_match(setting.one.at(line).known(), setting.other.at(partner).known()) {
      return :no
    }

    if not setting.agrees_at(line, partner) { answer = :unsure }
  }

  answer
}

fn may_match(ours: Known?, theirs: Known?) -> Bool {
  ours is none or theirs is none or ours == theirs
}

// The same rule for a guess, which may have too many pairs to ask about each. What's left has just
// the pairs for which `allow` isn't `:no`.
pub fn Setups.narrowed(self, guess: Guess) -> List<Guess> {
  approved = guess.approved.filter(line => @is_wanted(line) is not :no)
  var parts: List<Guess> = [Guess { approved, returned: guess.returned }]
  for setting in @settings {
    parts = parts.flat_map(part => matching_parts(part, setting))
  }

  parts
}

// Groups each file's cuts by their known value, and keeps the groups that `may_match`.
fn matching_parts(guess: Guess, setting: Comparison) -> List<Guess> {
  theirs = guess.returned.group_by(line => setting.other.at(line).known())
  var parts = List<Guess>(), known = List<Int>()
  for value, lines in guess.approved.group_by(line => setting.one.at(line).known()) {
    if value is none {
      parts.push(Guess { approved: lines, returned: guess.returned })
      continue
    }

    known.extend(lines)
    if theirs.get(value) is some(alike) { parts.push(Guess { approved: lines, returned: alike }) }
  }

  if theirs.get(none) is some(unknown) and not known.is_empty() {
    parts.push(Guess { approved: known, returned: unknown })
  }

  parts
}

// Whether a line of each file surely has the same modes, whatever their tools.
pub fn Setups.have_same_modes(self, line: Int, other_line: Int) -> Bool {
  @settings[1..].all(mode => mode.agrees_at(line, other_line))
}
