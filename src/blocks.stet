// Says what one line asks of the machine, in the common ISO dialect.
import ./words { Line }

// What a word is about, as the lead is shown it.
pub type Aspect = position | tool | feed | spindle_speed | mode | unrecognized

pub fn Aspect.is_speed(self) -> Bool { self is :feed | :spindle_speed }

// The values that persist until they're changed.
pub table Slot | aspect: Aspect {
  x            | :position
  y            | :position
  z            | :position
  a            | :position
  b            | :position
  c            | :position
  tool         | :tool
  feed         | :feed
  spindle      | :spindle_speed
  motion       | :mode
  cycle        | :mode
  plane        | :mode
  units        | :mode
  compensation | :mode
  work_offset  | :mode
  distance     | :mode
  feed_mode    | :mode
  spindle_mode | :mode
  retract_mode | :mode
}

pub const axes: [Slot; 6] = [:x, :y, :z, :a, :b, :c]
pub const speeds: [Slot; 2] = [:feed, :spindle]

// The word that each slot holds, if any. Thousands of moves may share one word.
pub data Values { words: [Frozen<Text>?; Slot.all.size] = [none; Slot.all.size] }

pub fn Values.get(self, slot: Slot) -> Frozen<Text>? { @words[Int(slot)] }
pub fn Values.set(edit self, slot: Slot, take word: Frozen<Text>?) { @words[Int(slot)] = word }

pub fn Values.holds(self, slot: Slot, word: Str) -> Bool {
  @words[Int(slot)] is some(held) and held.value == word
}

pub proof fn equal_in_each_slot(one: Values, other: Values) {
  require every slot: Slot { one.get(slot) == other.get(slot) }

  claim one == other
}

// A `:value` persists, and an `:arc` word counts for its own line only. The rest are unrecognized.
type Role = value(Slot) | arc | unrecognized(Effect)

// What an unrecognized word may do to the values around it.
type Effect =
  | harmless
  | nudges(Slot)  // It moves one axis by a distance.
  | shifts(Slot)  // It changes where one axis is measured from.
  | dwells        // An X on its line is a time.
  | relocates     // It may leave the tool anywhere.
  | begins_cycle  // It may also replace a mode, or give the next lines' positions another meaning.
  | ends_cycle
  | leaves           // Code that isn't on this line may run next, and change anything.
  | takes_arguments  // Nothing on its line has its usual meaning.

table g_role(number: Str) -> Role {
  "0" or "1" or "2" or "3"             => :value(:motion)
  "73" or "74" or "81" or "82" or "83" => :value(:cycle)
  "84" or "85" or "86" or "89"         => :value(:cycle)
  "17" or "18" or "19"                 => :value(:plane)
  "20" or "21"                         => :value(:units)
  "40" or "41" or "42"                 => :value(:compensation)
  "54" or "55" or "56" or "57" or "58" or "59" => :value(:work_offset)
  "54.1"                               => :value(:work_offset)
  "90" or "91"                         => :value(:distance)
  "93" or "94" or "95"                 => :value(:feed_mode)
  "96" or "97"                         => :value(:spindle_mode)
  "98" or "99"                         => :value(:retract_mode)
  "9" or "61" or "64"                  => :unrecognized(:harmless)
  "43" or "44" or "49"                 => :unrecognized(:shifts(:z))
  "4"                                  => :unrecognized(:dwells)
  "28" or "30" or "52" or "53" or "67" => :unrecognized(:relocates)
  "69"                                 => :unrecognized(:relocates)
  "80"                                 => :unrecognized(:ends_cycle)
  "50"                                 => :unrecognized(:leaves)
  "10" or "65" or "66" or "66.1"       => :unrecognized(:takes_arguments)
  else                                 => :unrecognized(:begins_cycle)
}

table m_effect(number: Str) -> Effect {
  "0" or "1" or "6"                            => :relocates
  "2" or "30" or "97" or "98" or "99" or "198" => :leaves
  else                                         => :harmless
}

// No control holds a longer number. One that persisted would be compared again at every move.
pub const longest_value = 256

fn role_of(word: Str) -> Role {
  claim if result is :value(slot) { word.get(0) == letter_of(slot) }
  claim if result is :unrecognized(:begins_cycle) { word.get(0) == 'G' }

  if word.size > longest_value { return :unrecognized(:takes_arguments) }
  match word.first_bytes(1) {
    "X" => :value(:x)
    "Y" => :value(:y)
    "Z" => :value(:z)
    "A" => :value(:a)
    "B" => :value(:b)
    "C" => :value(:c)
    "T" => :value(:tool)
    "F" => :value(:feed)
    "S" => :value(:spindle)
    "I" | "J" | "K" | "R" => :arc
    "G" => g_role(word.trim_prefix("G"))
    "M" => :unrecognized(m_effect(word.trim_prefix("M")))
    "O" => :unrecognized(:leaves)
    // On a lathe, these four move an axis by a distance.
    "U" => :unrecognized(:nudges(:x))
    "V" => :unrecognized(:nudges(:y))
    "W" => :unrecognized(:nudges(:z))
    "H" => :unrecognized(:nudges(:c))
    else => :unrecognized(:harmless)
  }
}

pub fn aspect_of(word: Str) -> Aspect {
  match role_of(word) {
    :value(slot) => slot.aspect
    :arc => :position
    :unrecognized(_) => :unrecognized
  }
}

// The modes that a G word sets. One that we don't know may be a kind of motion, or a cycle.
pub fn modes_set_by(word: Str) -> List<Slot> {
  match role_of(word) {
    :value(slot) => [slot]
    :unrecognized(:begins_cycle) => [:motion, :cycle]
    else => []
  }
}

// What a line does to F, or to S.
pub type SpeedUse =
  | usual     // If one is among its values, it sets that.
  | doubtful  // Likewise, but the letter may mean something else here.
  | replaced  // It's compared whole, and surely sets one.

// What one line asks for, unless it's skipped.
pub data Block {
  values: Values = Values {},
  once: List<Text> = [],      // words that count on this line only, and so are never left out
  shifted: List<Slot> = [],   // axes whose earlier positions no longer hold
  unsure: List<Slot> = [],    // values that aren't in force after this line, even if it names them
  may_keep: List<Slot> = [],  // modes that this line names, but may really leave as they were
  ends_cycle: Bool = false,
  modal_call: Bool? = none,  // whether G66 is on from here, if this line says
  threading: Bool? = none,   // likewise for threading or tapping
  relocates: Bool = false,
  leaves: Bool = false,

  // src/cues.stet fills in the rest.
  feed_use: SpeedUse = :usual,
  spindle_use: SpeedUse = :usual,

  // These depend on the rest of the file.
  departs: Bool = false,       // whether control may go elsewhere from here
  borrowed: List<Slot> = [],   // the speeds that a thread there may take
  may_be_lathe: Bool = false,  // whether the file has no Y word
}

pub fn Block.may_move(self) -> Bool {
  @leaves or @relocates or axes.any(axis => @values.get(axis) is not none or @shifted.has(axis))
}

pub spec fn Block.differs_only_in(self, other: Block, slot: Slot) -> Bool {
  other == Block { ..self, values: other.values }
    and every rest: Slot { rest == slot or other.values.get(rest) == @values.get(rest) }
}

// The two lines name the same values, and do the same to a cycle.
pub spec fn Block.has_the_values_of(self, other: Block) -> Bool {
  (@values, @ends_cycle, @threading, @may_keep)
    == (other.values, other.ends_cycle, other.threading, other.may_keep)
}

spec fn Block.keeps(self, word: Text) -> Bool {
  @once.has(word) or any slot: Slot { @values.holds(slot, word) }
}

spec fn Values.come_from(self, words: [Text]) -> Bool {
  every slot: Slot {
    if @get(slot) is some(word) {
      words.has(word.value) and word.value.get(0) == letter_of(slot)
    }
  }
}

spec fn letter_of(slot: Slot) -> u8 {
  match slot {
    :x => 'X'
    :y => 'Y'
    :z => 'Z'
    :a => 'A'
    :b => 'B'
    :c => 'C'
    :tool => 'T'
    :feed => 'F'
    :spindle => 'S'
    else => 'G'
  }
}

pub const threading_cycles: [Str] = [
  "G32", "G33", "G33.1", "G34", "G35", "G36", "G63", "G74", "G76", "G78", "G84", "G84.2", "G84.3",
  "G88", "G92",
]

// A code that we don't know may belong to a mode's group, as G41.1 does. Threading is a kind of
// motion. src/modes.stet tracks G91 and the cycle.
fn may_replace(code: Str, slot: Slot) -> Bool {
  if threading_cycles.has(code) { return slot is :motion }
  slot.aspect is :mode and slot is not :cycle | :distance
}

pub fn block_of(line: Line) -> Block {
  // No word is lost: the line is compared whole, or else each of its words is a value or counts
  // once.
  claim result.once == [line.whole()]
    or every word in line.words { word.size == 1 or result.keeps(word) }
  claim result.once == [line.whole()] or line.text.is_empty() or result.once.has(line.text)

  // Nor is a value made up, or kept under another letter.
  claim result.values.come_from(line.words)

  if only_sets_a_variable(line) { return Block { once: [line.whole()] } }
  var block = Block {}, is_opaque = not line.is_readable, dwells = false
  for at, word in line.words {
    invariant block.values.come_from(line.words)
    invariant every kept in block.once { line.words.has(kept) }

    if line.is_in_name(at) { continue }
    if word is "G66" | "G66.1" | "G67" { block.modal_call = word != "G67" }
    if threading_cycles.has(word) { block.threading = true }
    role = role_of(word)
    if role is :value(:motion) | :unrecognized(:ends_cycle) { block.end_cycle() }
    effect = match role {
      :value(slot) => {
        if slot is :cycle { block.end_threading() }
        block.put(slot, word)
        continue
      }
      :arc => Effect.harmless
      :unrecognized(found) => found
    }

    block.once.push(word)
    match effect {
      :harmless | :ends_cycle => {}
      :nudges(axis) => {
        block.shifted.push_unique(axis)
        block.unsure.push_unique(axis)
      }
      :shifts(axis) => block.shifted.push_unique(axis)
      :dwells => dwells = true
      :relocates => block.relocates = true
      :begins_cycle => {
        block.put(:cycle, word)
        block.may_keep = [:cycle]
        block.relocates = true
        for slot in Slot.all {
          if may_replace(word, slot) { block.unsure.push_unique(slot) }
        }
      }
      :leaves => block.leaves = true
      :takes_arguments => is_opaque = true
    }
  }

  if is_opaque { return opaque_block(line, block) }
  if not line.text.is_empty() { block.once.push(line.text) }
  if dwells or block.relocates { block.unset_positions() }

  // Here an H chooses the tool's length, and doesn't turn C.
  if block.once.any(word => word is "G43" | "G44") {
    block.shifted.retain(axis => axis is not :c)
    block.unsure.retain(axis => axis is not :c)
  }

  // G54.1 chooses an offset by its P. So does "G54 P1", if no other code takes the P.
  has_spare_p = block.once.any(word => word.starts_with("P"))
    and not (dwells or block.leaves or block.values.get(:cycle) is not none)
  if block.values.get(:work_offset) is some(offset) and (has_spare_p or line.words.has("G54.1")) {
    block.once.push(offset.value)
    block.unsure.push(:work_offset)
    block.shifted.extend(axes)
  }

  block
}

const arithmetic = ascii_set("0123456789. #+-*/,[]()")

const functions: [Str] = [
  "SIN", "COS", "TAN", "ASIN", "ACOS", "ATAN", "ATN", "SQRT", "SQR", "ABS", "BIN", "BCD", "ROUND",
  "RND", "FIX", "FUP", "LN", "EXP", "POW", "ADP", "AND", "OR", "XOR", "MOD", "EQ", "NE", "GT", "GE",
  "LT", "LE",
]

// The variables from 1 to 999 only hold numbers. Others may set an offset or a mode.
fn only_sets_a_variable(line: Line) -> Bool {
  if line.is_readable { return false }
  code = line.words.join("").upper_ascii()
  (variable, rest) = (code.trim_prefix("/").strip_prefix("#") else return false).cut('=')
  value = rest else return false
  variable.to_u64() is some(1..=999)
    and not value.is_empty()
    and value.count("(") == value.count(")")
    and value.split_in(arithmetic).all(name => name.is_empty() or functions.has(name))
}

// If a line gives a slot two values, the last holds, and the first is still compared.
fn Block.put(edit self, slot: Slot, word: Str) {
  claim @keeps(word) and every kept: Text { @keeps(kept) or not (old self).keeps(kept) }
  claim every kept in @once { (old @once).has(kept) or (old @values).holds(slot, kept) }
  claim @values.holds(slot, word)
  claim every other: Slot {
    other == slot or @values.get(other) == (old @values).get(other)
  }

  if @values.get(slot) is some(earlier) and earlier.value != word { @once.push(earlier.value) }
  @values.set(slot, Frozen.of(copy word))
}

// Controls differ on whether "G81 G0" drills, so it mustn't pass for "G0 G81", which does.
fn Block.end_cycle(edit self) {
  claim every kept: Text { @keeps(kept) or not (old self).keeps(kept) }
  claim every kept in @once { (old @once).has(kept) or @values.holds(:cycle, kept) }

  @ends_cycle = true
  @end_threading()
  if @values.get(:cycle) is some(cycle) and not @unsure.has(:cycle) {
    @once.push(cycle.value)
    @unsure.extend([:cycle, :motion])
  }
}

// A threading code counts whatever else is on its line.
fn Block.end_threading(edit self) {
  if @threading is none { @threading = false }
}

// The X in "G28 X0" or "G4 X1" isn't where the tool ends up, so it mustn't persist.
fn Block.unset_positions(edit self) {
  claim every kept: Text { @keeps(kept) or not (old self).keeps(kept) }
  claim every slot: Slot {
    @values.get(slot) is none or @values.get(slot) == (old @values).get(slot)
  }

  for slot in Slot.all {
    if slot.aspect is :position and @values.get(slot) is some(word) {
      @once.push(word.value)
      @values.set(slot, none)
    }
  }
}

// A line that we can't follow is compared whole. It may still begin a cycle, incremental moves or
// G66, and those make the lines after it stricter, so we assume that it does, and ends none of
// them.
fn opaque_block(line: Line, named: Block) -> Block {
  var block = Block { once: [line.whole()], leaves: true }
  block.values.set(:cycle, named.values.get(:cycle))
  if named.once.has("G") { block.put(:distance, "G") }  // G#1 may be any code.
  if line.words.has("G91") { block.values.set(:distance, Frozen.of("G91")) }
  for slot in [Slot.cycle, :distance] {
    if block.values.get(slot) is not none { block.may_keep.push(slot) }
  }

  if named.modal_call == true { block.modal_call = true }
  if named.threading == true { block.threading = true }

  // If it does end one, a later line that names that mode turns it on again.
  if named.ends_cycle { block.unsure.push(:cycle) }
  if line.words.has("G90") or named.once.has("G") { block.unsure.push(:distance) }
  block
}
