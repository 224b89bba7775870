// Says what one line asks of the machine, in the common ISO dialect.
import ./codes { Effect, Role }
import ./slots { axes, Slot, Values }
import ./variable_codes
import ./words { Line }

// What a line does to F, or to S.
pub type SpeedUse =
  | usual     // If one is among its values, it sets that.
  | doubtful  // Likewise, but the letter may mean something else here.
  | replaced  // It's compared whole, and surely sets one.

// What one line asks for, unless it's skipped.
pub data Block {
  values: Values = Values {},
  once: List<Text> = [],      // words that count on this line only, and so are never left out
  shifted: List<Slot> = [],   // axes whose earlier positions no longer hold
  unsure: List<Slot> = [],    // values that aren't in force after this line, even if it names them
  may_keep: List<Slot> = [],  // modes that this line names, but may really leave as they were
  ends_cycle: Bool = false,
  modal_call: Bool? = none,  // whether G66 is on from here, if this line says
  threading: Bool? = none,   // likewise for threading or tapping
  relocates: Bool = false,
  leaves: Bool = false,

  // src/cues.stet fills in the rest.
  feed_use: SpeedUse = :usual,
  spindle_use: SpeedUse = :usual,

  // These depend on the rest of the file.
  departs: Bool = false,       // whether control may go elsewhere from here
  borrowed: List<Slot> = [],   // the speeds that a thread there may take
  may_be_lathe: Bool = false,  // whether the file has no Y word
}

pub fn Block.may_move(self) -> Bool {
  @leaves or @relocates or axes.any(axis => @values.get(axis) is not none or @shifted.has(axis))
}

pub spec fn Block.differs_only_in(self, other: Block, slot: Slot) -> Bool {
  other == Block { ..self, values: other.values }
    and every rest: Slot { rest == slot or other.values.get(rest) == @values.get(rest) }
}

// The two lines name the same values, and do the same to a cycle.
pub spec fn Block.has_the_values_of(self, other: Block) -> Bool {
  (@values, @ends_cycle, @threading, @may_keep)
    == (other.values, other.ends_cycle, other.threading, other.may_keep)
}

spec fn Block.keeps(self, word: Text) -> Bool {
  @once.has(word) or any slot: Slot { @values.holds(slot, word) }
}

pub fn block_of(line: Line) -> Block {
  // No word is lost: the line is compared whole, or else each of its words is a value or counts
  // once.
  claim result.once == [line.whole()]
    or every word in line.words { word.size == 1 or result.keeps(word) }
  claim result.once == [line.whole()] or line.text.is_empty() or result.once.has(line.text)

  // Nor is a value made up, or kept under another letter.
  claim result.values.come_from(line.words)

  if only_sets_a_variable(line) { return Block { once: [line.whole()] } }
  if is_opaque(line) { opaque_block(line) } else { plain_block(line) }
}

// Whether the line's words can't be taken to have their usual meanings.
fn is_opaque(line: Line) -> Bool {
  not line.is_readable() or line.words.any(codes.obscures_line)
}

// Whether the line is one word to the verdict, so that any edit to it is a shape change.
pub fn is_compared_whole(line: Line) -> Bool { line.is_skippable() or is_opaque(line) }

fn plain_block(line: Line) -> Block {
  claim every word in line.words { word.size == 1 or result.keeps(word) }
  claim line.text.is_empty() or result.once.has(line.text)
  claim result.values.come_from(line.words)

  var block = sorted_words(line)
  if not line.text.is_empty() { block.once.push(line.text) }
  if block.relocates or line.words.any(codes.is_dwell) { block.unset_positions() }
  if numbered_offset(line) is some(code) { block.choose_numbered_offset(code) }
  block
}

// What the line's words ask for, each by itself.
fn sorted_words(line: Line) -> Block {
  claim every word in line.words { word.size == 1 or result.keeps(word) }
  claim result.values.come_from(line.words)

  h_is_length = line.words.any(codes.sets_tool_length)
  var block = Block {}
  for at, word in line.words {
    if not line.is_in_name(at) { block.add_word(word, codes.role_of(word, h_is_length)) }
  }

  block
}

fn Block.add_word(edit self, word: Str, role: Role) {
  claim @keeps(word) and every kept: Text { @keeps(kept) or not (old self).keeps(kept) }
  claim every slot: Slot {
    @values.get(slot) == (old @values).get(slot)
      or (@values.holds(slot, word)
        and (role == :value(slot) or (slot is :cycle and role == :unrecognized(:begins_cycle))))
  }

  if codes.begins_modal_call(word) { @modal_call = true }
  if codes.ends_modal_call(word) { @modal_call = false }
  if codes.is_threading(word) { @threading = true }
  match role {
    :value(slot) => {
      if slot is :motion { @end_cycle() }
      if slot is :cycle { @end_threading() }
      @put(slot, word)
    }
    :arc => @once.push(word)
    :unrecognized(effect) => @add_unrecognized(word, effect)
  }
}

fn Block.add_unrecognized(edit self, word: Str, effect: Effect) {
  claim @keeps(word) and every kept: Text { @keeps(kept) or not (old self).keeps(kept) }
  claim every slot: Slot {
    @values.get(slot) == (old @values).get(slot)
      or (@values.holds(slot, word) and slot is :cycle and effect is :begins_cycle)
  }

  if effect is :ends_cycle { @end_cycle() }
  @once.push(word)
  match effect {
    :harmless | :dwells | :ends_cycle | :takes_arguments => {}
    :nudges(axis) => {
      @shifted.push_unique(axis)
      @unsure.push_unique(axis)
    }
    :shifts(axis) => @shifted.push_unique(axis)
    :relocates => @relocates = true
    :begins_cycle => {
      @put(:cycle, word)
      @may_keep = [:cycle]
      @relocates = true
      for slot in Slot.all {
        if codes.may_replace(word, slot) { @unsure.push_unique(slot) }
      }
    }
    :leaves => @leaves = true
  }
}

// The code of the line's work offset, if a P says which one that is. G54.1 always takes a P, and
// G54 to G59 take one that no other code does.
fn numbered_offset(line: Line) -> Str? {
  code = try line.words.last_where(codes.is_work_offset)
  has_spare_p = line.words.any(word => word.starts_with("P")) and not line.words.any(codes.takes_p)
  if has_spare_p or line.words.has("G54.1") { code } else { none }
}

// The same code may choose another offset each time, so it counts even if it's repeated.
fn Block.choose_numbered_offset(edit self, code: Str) {
  @once.push(code)
  @unsure.push(:work_offset)
  @shifted.extend(axes)
}

const arithmetic = ascii_set("0123456789. #+-*/,[]()")

const functions: [Str] = [
  "SIN", "COS", "TAN", "ASIN", "ACOS", "ATAN", "ATN", "SQRT", "SQR", "ABS", "BIN", "BCD", "ROUND",
  "RND", "FIX", "FUP", "LN", "EXP", "POW", "ADP", "AND", "OR", "XOR", "MOD", "EQ", "NE", "GT", "GE",
  "LT", "LE",
]

// The variables from 1 to 999 only hold numbers. Others may set an offset or a mode.
fn only_sets_a_variable(line: Line) -> Bool {
  if line.is_readable() { return false }
  code = line.words.join("").upper_ascii()
  (variable, rest) = (code.trim_prefix("/").strip_prefix("#") else return false).cut('=')
  value = rest else return false
  variable.to_u64() is some(1..=999)
    and not value.is_empty()
    and value.count("(") == value.count(")")
    and value.split_in(arithmetic).all(name => name.is_empty() or functions.has(name))
}

// If a line gives a slot two values, the last holds, and the first is still compared.
fn Block.put(edit self, slot: Slot, word: Str) {
  claim @keeps(word) and every kept: Text { @keeps(kept) or not (old self).keeps(kept) }
  claim every kept in @once { (old @once).has(kept) or (old @values).holds(slot, kept) }
  claim @values.holds(slot, word)
  claim every other: Slot {
    other == slot or @values.get(other) == (old @values).get(other)
  }

  if @values.get(slot) is some(earlier) and earlier.value != word { @once.push(earlier.value) }
  @values.set(slot, Frozen.of(copy word))
}

// Controls differ on whether "G81 G0" drills, so it mustn't pass for "G0 G81", which does.
fn Block.end_cycle(edit self) {
  claim every kept: Text { @keeps(kept) or not (old self).keeps(kept) }
  claim every kept in @once { (old @once).has(kept) or @values.holds(:cycle, kept) }

  @ends_cycle = true
  @end_threading()
  if @values.get(:cycle) is some(cycle) and not @unsure.has(:cycle) {
    @once.push(cycle.value)
    @unsure.extend([:cycle, :motion])
  }
}

// A threading code counts whatever else is on its line.
fn Block.end_threading(edit self) {
  if @threading is none { @threading = false }
}

// The X in "G28 X0" or "G4 X1" isn't where the tool ends up, so it mustn't persist.
fn Block.unset_positions(edit self) {
  claim every kept: Text { @keeps(kept) or not (old self).keeps(kept) }
  claim every slot: Slot {
    @values.get(slot) is none or @values.get(slot) == (old @values).get(slot)
  }

  for slot in Slot.all {
    if slot.aspect is :position and @values.get(slot) is some(word) {
      @once.push(word.value)
      @values.set(slot, none)
    }
  }
}

// A line that we can't follow is compared whole. It may still begin a cycle, incremental moves or
// G66, and those make the lines after it stricter, so we assume that it does, and ends none of
// them.
fn opaque_block(line: Line) -> Block {
  named = sorted_words(line)
  var block = Block { once: [line.whole()], leaves: true }
  block.values.set(:cycle, named.values.get(:cycle))
  has_variable_code = variable_codes.may_set_distance(line)
  if has_variable_code { block.put(:distance, variable_codes.any_code) }
  if line.words.has("G91") { block.values.set(:distance, Frozen.of("G91")) }
  for slot in [Slot.cycle, :distance] {
    if block.values.get(slot) is not none { block.may_keep.push(slot) }
  }

  if named.modal_call == true { block.modal_call = true }
  if named.threading == true { block.threading = true }

  // If it does end one, a later line that names that mode turns it on again.
  if named.ends_cycle { block.unsure.push(:cycle) }
  if line.words.has("G90") or has_variable_code { block.unsure.push(:distance) }
  block
}
