// Counts a word in a program's lines and in its steps. `of_lines` is proved to keep the two equal.
part of moves

// How often the first lines have this among the words that count once. A line that's compared whole
// is one such word, and so is a line number that's jumped to.
pub spec fn Script.count_before(self, word: Text, at: Int) -> Int {
  cue = @cues.get(at - 1) else return 0
  @count_before(word, at - 1) + count_in_line(cue, word)
}

pub spec fn Script.count(self, word: Text) -> Int { @count_before(word, @cues.size) }

spec fn count_in_line(cue: Cue, word: Text) -> Int {
  [cue.arrivals.label, cue.skippable, cue.arrivals.profile_end].count_of(word)
    + if cue.skippable is none { cue.block.once.count_of(word) } else { 0 }
}

pub spec fn count_in_steps(steps: [Step], word: Text) -> Int {
  steps.sum(step => step.once.count_of(word))
}

proof fn own_words_are_kept(held: Held, block: Block, line: Int) {
  claim if follow(held, block, line) returns outcome {
    every word: Text {
      count_in_steps(listed(outcome.tool_change) + listed(outcome.step), word)
        == block.once.count_of(word)
    }
  }
}
