// The values that a control keeps from one line to the next.

// What a word is about, as the lead is shown it.
pub type Aspect = position | tool | feed | spindle_speed | mode | unrecognized

pub fn Aspect.is_speed(self) -> Bool { self is :feed | :spindle_speed }

// The values that persist until they're changed.
pub table Slot | aspect: Aspect {
  x            | :position
  y            | :position
  z            | :position
  a            | :position
  b            | :position
  c            | :position
  tool         | :tool
  feed         | :feed
  spindle      | :spindle_speed
  motion       | :mode
  cycle        | :mode
  plane        | :mode
  units        | :mode
  compensation | :mode
  work_offset  | :mode
  distance     | :mode
  feed_mode    | :mode
  spindle_mode | :mode
  retract_mode | :mode
}

pub const axes: [Slot; 6] = [:x, :y, :z, :a, :b, :c]
pub const speeds: [Slot; 2] = [:feed, :spindle]

// The word that each slot holds, if any. Thousands of moves may share one word.
pub data Values { words: [Frozen<Text>?; Slot.all.size] = [none; Slot.all.size] }

pub fn Values.get(self, slot: Slot) -> Frozen<Text>? { @words[Int(slot)] }
pub fn Values.set(edit self, slot: Slot, take word: Frozen<Text>?) { @words[Int(slot)] = word }

pub fn Values.holds(self, slot: Slot, word: Str) -> Bool {
  @words[Int(slot)] is some(held) and held.value == word
}

pub proof fn equal_in_each_slot(one: Values, other: Values) {
  require every slot: Slot { one.get(slot) == other.get(slot) }

  claim one == other
}

pub spec fn letter_of(slot: Slot) -> u8 {
  match slot {
    :x => 'X'
    :y => 'Y'
    :z => 'Z'
    :a => 'A'
    :b => 'B'
    :c => 'C'
    :tool => 'T'
    :feed => 'F'
    :spindle => 'S'
    else => 'G'
  }
}

pub spec fn Values.come_from(self, words: [Text]) -> Bool {
  every slot: Slot {
    if @get(slot) is some(word) {
      words.has(word.value) and word.value.get(0) == letter_of(slot)
    }
  }
}
