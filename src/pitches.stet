// Says when F or S is a thread's pitch. A thread may take one that isn't in force: one that may
// still be set from the lines above it, or one from elsewhere in its file.
import ./arrivals { Outline }
import ./blocks { Block, SpeedUse }
import ./codes
import ./modes { Modes }
import ./slots { Slot, speeds }
import ./variable_codes
import ./words { Line }

// A thread's pitch comes from the feed and the spindle's speed, so there they're part of the shape.
// So they are wherever control may leave for a thread that doesn't name its own.
pub fn is_pitch(speed: Slot, during: Modes, departs: Bool, borrowed: [Slot]) -> Bool {
  during.threading or ((departs or during.modal_call) and borrowed.has(speed))
}

// What the control may still have for F, or for S, whether or not that's in force.
pub data Lingering {
  last: Frozen<Text>? = none,
  covered: Frozen<Text>? = none,  // what it had before, if `last` may not have been a speed

  // How many lines may have replaced those. Each is compared whole, so counting them is enough.
  rivals: Int = 0,
}

pub fn Lingering.during(
  self,
  use: SpeedUse,
  named: Frozen<Text>?,
  in_force: Frozen<Text>?,
) -> Lingering {
  match use {
    :replaced => Lingering {}
    _ if named is none or named == in_force => self
    :usual => Lingering { last: named }
    :doubtful => Lingering { ..self, last: named, covered: @covered else @last }
  }
}

// The words that stand for this speed as a pitch.
pub fn Lingering.words(self, speed: Slot, is_in_force: Bool) -> List<Text> {
  var found = List<Text>()
  if @last is some(word) {
    found.push(if is_in_force { word.value } else { "{word.value}?" })
  }

  if @covered is some(word) { found.push("{word.value}?") }
  if @rivals > 0 { found.push("{Char(letter_of(speed))}?x{@rivals}") }
  found
}

pub fn letter_of(speed: Slot) -> u8 {
  if speed is :feed { 'F' } else { 'S' }
}

pub fn use_of(line: Line, block: Block, speed: Slot) -> SpeedUse {
  if block.once.is_empty() { return :usual }
  if block.values.get(speed) is none and always_sets(line, speed) { return :replaced }
  if may_mean_otherwise(line, speed) { :doubtful } else { :usual }
}

// The speeds that a line may or may not set. On one that can't be followed, any F or S may begin a
// word, as in THENF80.
pub fn rivals(line: Line, block: Block) -> List<Slot> {
  speeds.filter(speed => {
    (line.is_skippable() or (block.leaves and block.values.get(speed) is none))
      and line.words.any(piece => piece[0] == letter_of(speed))
      and not always_sets(line, speed)
  })
}

// Returns the speeds that aren't named between some line that begins a thread and the last place
// above it at which control may arrive. Wherever control may leave a line, those count as a pitch.
pub fn borrowed(lines: [Line], outline: Outline, brought: Modes) -> List<Slot> {
  var found = List<Slot>(), since = SinceArrival {}
  if not lines.any(begins_thread) { return found }

  if outline.restarts { since.arrive(brought) }
  for at, line in lines {
    arrivals = outline.arrivals(line, at)
    if arrivals.come_before() { since.arrive(brought) }
    since.add(line)
    if begins_thread(line) {
      for speed in since.unnamed { found.push_unique(speed) }
    }

    if arrivals.come_after(() => since.modal_call and blocks.block_of(line).may_move())
        or arrivals.profile_end is not none {
      since.arrive(brought)
    }
  }

  found
}

// The speeds that haven't been named since control may last have arrived, and whether G66 is on.
data SinceArrival { unnamed: List<Slot> = [], modal_call: Bool = false }

fn SinceArrival.arrive(edit self, brought: Modes) {
  @unnamed = copy speeds[..]
  if brought.modal_call { @modal_call = true }
}

// This finds G66 and G67 among the words, since a block for every line would be slow. So it differs
// from `Modes` where G67 is beside a code that takes arguments: here "G65 G67" ends G66 and
// "G66 G67" begins it, and there neither does.
fn SinceArrival.add(edit self, line: Line) {
  @unnamed.retain(speed => not always_sets(line, speed))
  if line.words.any(codes.begins_modal_call) {
    @modal_call = true
  } else if line.words.any(codes.ends_modal_call)
      and line.is_readable()
      and not line.is_skippable() {
    @modal_call = false
  }
}

fn begins_thread(line: Line) -> Bool { line.words.any(codes.is_threading) }

// A variable will do, as in S#1, but for the one that holds the speed itself.
pub fn always_sets(line: Line, speed: Slot) -> Bool {
  at = line.find_word(letter_of(speed)) else return false
  at < line.sure_size() and not (may_mean_otherwise(line, speed) or reads(line, speed))
}

// Whether a line has the variable that holds this speed.
pub fn reads(line: Line, speed: Slot) -> Bool {
  variable = if speed is :feed { "#4109" } else { "#4119" }
  line.words.any(piece => piece.starts_with(variable))
}

// Whether this letter may be an argument here, a dwell's time or a limit on the spindle.
pub fn may_mean_otherwise(line: Line, speed: Slot) -> Bool {
  variable_codes.may_reuse_speed(line)
    or line.words.any(codes.takes_arguments)
    or if speed is :feed { line.words.any(codes.is_dwell) } else { may_limit_spindle(line) }
}

// Whether an S on this line may be the most that the spindle can turn at. G#1 may be G50.
pub fn may_limit_spindle(line: Line) -> Bool {
  line.words.has("G50")
    or variable_codes.may_reuse_speed(line)
    or (line.words.has("G92") and "XZUW".bytes.all(letter => line.find_word(letter) is none))
}
