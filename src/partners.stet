// Decides whose speeds each of an approved file's cuts is to run at: its own, or its partner's.
import ./cuts { Survey }
import ./pairing { Guess, Pairing }
import ./pitches
import ./setups { Setups }
import ./slots { Slot }
import ./surveys { Surveys }

// Each Int is a line of the return.
pub type Whose =
  | own
  | partner(Int)
  | both(Int)    // It isn't known which, so they have to be the same.
  | either(Int)  // Nothing is edited for its sake, but it may follow its partner.

// What a line of the approved file needs of one speed.
pub data Need { line: Int, whose: Whose }

pub type Partners {
  files: Surveys,
  paired: Pairing,
  setups: Setups,
  of_cuts: List<Need>,   // leaving threads aside
  guesses: List<Guess>,  // likewise, and with only the pairs between which speeds may be taken
}

pub fn Partners.of(files: Surveys, take paired: Pairing, tools: List<u64>?) -> Partners {
  setups = Setups.of(files, tools)
  of_cuts = files.approved.cuts.map(line => {
    Need { line, whose: whose_speeds(line, paired, files.returned, setups) }
  })

  guesses = paired.guesses.flat_map(guess => setups.narrowed(guess))
  Partners { files, paired, setups, of_cuts, guesses }
}

fn whose_speeds(cut: Int, paired: Pairing, returned: Survey, setups: Setups) -> Whose {
  partner = paired.lines.get(cut) else return :own
  if not returned.cuts.has(partner) { return :own }
  match setups.allow(cut, partner) {
    :yes => :partner(partner)
    :no => :own
    :unsure => :both(partner)
  }
}

// An approved cut whose speed some guess at its partner would change.
pub fn Partners.cut_in_doubt(self, speed: Slot) -> Int? {
  if @guesses.is_empty() { return none }
  compared = @files.speed_against(@files.approved.speed(speed), speed)
  found = @guesses.filter_map(guess => {
    ours = guess.approved.filter(line => not @files.approved.threads.may_be_pitch(line, speed))
    theirs = guess.returned.filter(line => not @files.returned.threads.cutting.has(line))

    // Every pair agrees if each cut agrees with the other file's first.
    (first, first_partner) = (try ours.first(), try theirs.first())
    if theirs.any(partner => not compared.agrees_at(first, partner)) { return first }
    ours.first_where(line => not compared.agrees_at(line, first_partner))
  })

  found.min()
}

// What each cut needs, in the order of the file.
pub fn Partners.cut_needs(self, speed: Slot) -> List<Need> {
  @of_cuts.map(need => {
    is_pitch = @files.approved.threads.may_be_pitch(need.line, speed)
    whose: Whose = match need.whose {
      // One subprogram may hold the holes for a tap and for a drill, whose speed may be taken.
      :partner(partner) if is_pitch => :either(partner)
      :partner(partner) | :both(partner)
        if is_pitch or @files.returned.threads.cutting.has(partner) => :own
      else => need.whose
    }

    Need { ..need, whose }
  })
}

// Another file that's called may cut at the speed and in the modes that it's left, and a macro that
// reads a speed may use it for anything.
pub fn Partners.other_needs(self, speed: Slot) -> List<Need> {
  var found = @files.approved.flow.outside_calls.map((line, call) => {
    partner = @paired.lines.get(line) else return Need { line, whose: :own }
    calls_the_same = @files.returned.flow.outside_calls.get(partner)?.name == call.name
      and @setups.have_same_modes(line, partner)
    Need { line, whose: if calls_the_same { :either(partner) } else { :own } }
  })

  for at, line in @files.approved.lines {
    if pitches.reads(line, speed) { found.push(Need { line: at, whose: :own }) }
  }

  found
}
