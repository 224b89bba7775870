// Finds the speeds that a thread may take from elsewhere in its file. Wherever control may leave a
// line, those count as a pitch.
import ./blocks { Slot, speeds }
import ./jumps
import ./words { Line }

// Returns the speeds that aren't named between some line that begins a thread and the last place
// above it at which control may arrive.
pub fn borrowed(lines: [Line]) -> List<Slot> {
  var found = List<Slot>()
  if not lines.any(begins_thread) { return found }

  (first_program, profile_ends) = (jumps.first_program(lines), jumps.profile_ends(lines))
  var unnamed = List<Slot>(), calls_after_moves = false
  if jumps.restarts(lines) { unnamed.extend(speeds) }
  for at, line in lines {
    begins_later_program = jumps.program_number(line) is not none and at != first_program
    if line.label is not none or begins_later_program { unnamed = copy speeds[..] }
    unnamed.retain(speed => not always_names(line, speed))
    if begins_thread(line) {
      for speed in unnamed { found.push_unique(speed) }
    }

    if line.words.has("G67") and not line.is_skippable() { calls_after_moves = false }
    if line.words.any(word => word is "G66" | "G66.1") { calls_after_moves = true }
    ends_profile = line.label is some(label) and profile_ends.has(label)
    if calls_after_moves or ends_profile or jumps.leads_to_arrival(line) {
      unnamed = copy speeds[..]
    }
  }

  found
}

fn begins_thread(line: Line) -> Bool {
  line.words.any(word => word[0] == 'G' and blocks.threading_cycles.has(word))
}

// A variable will do, as in S#1.
fn always_names(line: Line, speed: Slot) -> Bool {
  letter = if speed is :feed { "F" } else { "S" }
  at = line.words.find_last_where(word => word.starts_with(letter)) else return false
  not (line.is_in_name(at) or line.is_skippable() or line.has_name("IF"))
}
