// Makes a file that cuts an approved file's shape at a return's speeds. It plans the edits, and
// then reads the new file afresh, and refuses it unless it has that shape and those speeds.
import ./cuts { Survey }
import ./mentions { Mentions }
import ./moves { Program, Step }
import ./pairing { Pairing }
import ./partners { Need, Partners }
import ./pitches
import ./rewriting { Edit }
import ./slots { Slot, speeds }
import ./surveys { Surveys }
import ./tracks { Comparison, Mention, Shared, Track, Word }
import ./verdict

pub type Refusal =
  | nothing_to_take
  | cannot_take(Int)  // an approved line that's in the way
  | too_large

pub fn speeds_taken(
  approved_file: [u8],
  returned_file: [u8],
  tools: List<u64>?,
  max_bytes: Int,
) -> List<u8> {
  claim if succeeds { result.size <= max_bytes }
  claim if succeeds and verdict.of_files(approved_file, result) returns judged { judged is :speed }

  (program, approved) = read(approved_file)
  (returned, paired) = read_beside(program, approved, returned_file)
  files = Surveys.of(approved, returned)
  chosen = Partners.of(files, paired, tools)
  edits = speeds.flat_map(speed => planned(approved, returned, chosen.cut_needs(speed), speed))
  check_limits(edits, files)
  file = rewriting.applied(approved_file, edits, max_bytes) else fail Refusal.too_large

  lines = moves.lines_of(file)
  in_doubt = speeds.filter_map(speed => chosen.cut_in_doubt(speed))
  unmet = unmet_needs(Mentions.of(file, lines), files, chosen)
  if (in_doubt + unmet).min() is some(line) { fail Refusal.cannot_take(line) }
  first_edit = edits.first() else fail Refusal.nothing_to_take

  made = moves.of_lines(lines)
  if verdict.of_steps(program.steps, made.steps) is not :speed {
    fail Refusal.cannot_take(first_reshaped(program.steps, made.steps) else first_edit.line)
  }

  file
}

fn read(file: [u8]) -> (Program, Survey) {
  claim result.0.steps == moves.Script.of(moves.lines_of(file)).steps()

  lines = moves.lines_of(file)
  program = moves.of_lines(lines)
  survey = Survey.of(file, lines, program)
  (program, survey)
}

// The return's steps take much memory, and are needed only to line the two files up.
fn read_beside(program: Program, approved: Survey, file: [u8]) -> (Survey, Pairing) {
  (returned_program, returned) = read(file)
  paired = Pairing.of(program, approved, returned_program, returned)
  (returned, paired)
}

// The word that each of some lines is to have.
type Wording = Map<Int, Frozen<Word>>

fn planned(approved: Survey, returned: Survey, needs: [Need], speed: Slot) -> List<Edit> {
  (ours, theirs) = (approved.speed(speed), returned.speed(speed))
  edited = edited_words(approved, returned, needs, speed)
  var added = Wording()
  for Need { line, whose } in needs {
    wanted = if whose is :partner(at) { theirs.at(at) } else { ours.at(line) }
    :word(word) = wanted else continue
    if approved.can_edit(line, speed) and not ours.is_named_on(line) { added[line] = word }
  }

  // Every cut starts with a word, and loses it if it would have that speed anyway. It takes a
  // second round to see that past a subprogram whose cuts have lost theirs.
  for _ in 0..2 {
    track = ours.with_speeds(as_mentions(edited) + as_mentions(added))
    added.retain((line, word) => not track.before(line).is_surely(:word(word)))
  }

  letter = pitches.letter_of(speed)
  [edited, added].flat_map(all => all.map((line, word) => Edit {
    line,
    letter,
    number: word.number,
  }))
}

fn as_mentions(wording: Wording) -> List<Mention> {
  wording.map((line, word) => Mention { line, value: :word(word), certainty: :sure })
}

// The approved words that don't suit the first cut that they govern.
fn edited_words(approved: Survey, returned: Survey, needs: [Need], speed: Slot) -> Wording {
  (ours, theirs) = (approved.speed(speed), returned.speed(speed))
  whose = Map.of(needs, need => (need.line, need.whose))
  flows_match = approved.flow.matches(returned.flow.value)
  var found = Wording()
  for line, cut in ours.first_governed(approved.cuts) {
    some(:partner(partner)) = whose.get(cut) else continue
    var wanted = theirs.at(partner)

    // Where several words may govern a cut, each takes the one that the return has in its place.
    if ours.at(cut) is :mixed or wanted is :mixed {
      if not flows_match { continue }
      in_its_place = theirs.after(approved.flow.stretches[line]) else continue
      if wanted is not :mixed and not wanted.is_surely(in_its_place) { continue }
      wanted = in_its_place
    }

    :word(word) = wanted else continue
    if approved.can_edit(line, speed) and not ours.at(line).is_surely(wanted) { found[line] = word }
  }

  found
}

// The new file keeps the approved limits, and the return's S may be safe only under its own.
fn check_limits(edits: [Edit], files: Surveys) {
  first = edits.first_where(it => it.letter == 'S') else return
  if not files.have_same_limits() { fail Refusal.cannot_take(first.line) }
}

// The lines of the new file that lack a speed that was chosen for them. It has the approved one's
// flow and variables, since only plain F and S words differ.
fn unmet_needs(named: Mentions, files: Surveys, chosen: Partners) -> List<Int> {
  var unmet = List<Int>()
  for speed in speeds {
    made = Track.of(files.approved.flow, named.get(speed), is_speed: true)
    own = Comparison.of(made, files.approved.speed(speed), Shared {
      variables: true,
      choices: true,
    })

    theirs = files.speed_against(made, speed)
    for Need { line, whose } in chosen.cut_needs(speed) + chosen.other_needs(speed) {
      is_met = match whose {
        :own => own.agrees_at(line, line)
        :partner(at) => theirs.agrees_at(line, at)
        :both(at) => own.agrees_at(line, line) and theirs.agrees_at(line, at)
        :either(at) => own.agrees_at(line, line) or theirs.agrees_at(line, at)
      }

      if not is_met { unmet.push(line) }
    }
  }

  unmet
}

fn first_reshaped(approved: [Step], made: [Step]) -> Int? {
  for at, step in approved {
    if not (made.get(at) is some(other) and verdict.has_same_shape(step, other)) {
      return step.line
    }
  }

  none
}
