// Proves the verdict on an edit to one line, wherever it is in a program.
part of verdict

// Two files whose lines are read alike differ only cosmetically.
pub proof fn only_the_words_count(approved: [u8], returned: [u8]) {
  claim if moves.lines_of(approved) == moves.lines_of(returned) {
    of_files(approved, returned) is :identical | :cosmetic
  }
}

// A line that names another new position or tool is a shape change, whatever follows it.
pub proof fn a_changed_value_is_quarantined(
  approved: Script,
  returned: Script,
  at: Size,
  slot: Slot,
) {
  require approved.agrees_up_to(returned, at) and slot.aspect is :position | :tool

  spec one = approved.cues[at].block
  spec other = returned.cues[at].block

  require one.differs_only_in(other, slot) and one.values.get(slot) != other.values.get(slot)
  require every word in [one.values.get(slot), other.values.get(slot)] {
    word is not none and word != approved.held_at(at).values.get(slot)
  }

  claim if approved.is_followed(at) and returned.is_followed(at) {
    verdict_on(approved, returned) is :shape
  }

  if approved.is_followed(at) and returned.is_followed(at) {
    moves.new_values_differ(approved.held_at(at), one, other, slot, at)
    first_difference_is_found(approved, returned, at)
  }
}

// So is one with another unrecognized word or arc's word. This leaves out edits to cycles' G codes.
pub proof fn a_changed_word_is_quarantined(
  approved: Script,
  returned: Script,
  at: Size,
  word: Text,
) {
  require approved.agrees_up_to(returned, at)

  spec one = approved.cues[at].block
  spec other = returned.cues[at].block

  require one.has_the_values_of(other) and one.once.size > 0 and other.once.size > 0
  require one.once.count_of(word) != other.once.count_of(word)

  claim if approved.is_followed(at) and returned.is_followed(at) {
    verdict_on(approved, returned) is :shape
  }

  if approved.is_followed(at) and returned.is_followed(at) {
    moves.other_words_differ(approved.held_at(at), one, other, word, at)
    first_difference_is_found(approved, returned, at)
  }
}

// Leaving out a tool, feed or speed that's in force is cosmetic, and so is a plain move's position.
pub proof fn an_omitted_value_is_cosmetic(
  approved: Script,
  returned: Script,
  at: Size,
  slot: Slot,
) {
  require approved.omits_value_in_force(returned, at, slot)

  claim if approved.is_followed(at) and returned.is_followed(at) {
    verdict_on(approved, returned) is :cosmetic and verdict_on(returned, approved) is :cosmetic
  }

  if approved.is_followed(at) and returned.is_followed(at) {
    moves.omission_keeps_steps(approved, returned, at, slot)
  }
}

proof fn first_difference_is_found(approved: Script, returned: Script, at: Size) {
  require approved.agrees_up_to(returned, at)

  spec one = moves.follow(approved.held_at(at), approved.cues[at].block, at)
  spec other = moves.follow(approved.held_at(at), returned.cues[at].block, at)
  claim if one.differs_in_shape(other) { not cuts_the_same(approved.steps(), returned.steps()) }

  moves.beginnings_agree(approved, returned, at)
  moves.own_steps_are_listed(approved, at)
  moves.own_steps_are_listed(returned, at)
}
