// Follows one value, such as F or the tool, along every way through a program. src/moves.stet lets
// a value lapse wherever there's doubt, but this asks what the control really has at each line.
import ./flow { Flow }

// `number` is spelled as it is in the file.
pub data Word { shortest: Text, number: Frozen<Text> }

pub type Value =
  | unset  // whatever the control had before this file
  | word(Frozen<Word>)
  | formula(Frozen<Text>)  // such as F#1
  | mixed                  // It depends on which lines have run.

pub fn Value.of(word: Str) -> Value {
  :word(Frozen.of(Word { shortest: word, number: Frozen.of(copy word[1..]) }))
}

pub fn Value.is_surely(self, other: Value) -> Bool {
  match self {
    :unset => other is :unset
    :word(word) => other is :word(it) and it.shortest == word.shortest
    :formula(_) => self == other
    :mixed => false
  }
}

// A value that doesn't depend on how the program runs. Two that aren't equal surely differ.
pub type Known = unset | word(Text)

pub fn Value.known(self) -> Known? {
  match self {
    :unset => :unset
    :word(word) => :word(word.shortest)
    :formula(_) | :mixed => none
  }
}

pub type Certainty = sure | unless_skipped | doubtful

// One whose mention isn't sure has to be the first of its stretch.
pub data Mention { line: Int, value: Value, certainty: Certainty }

data Stretch {
  at_start: Value? = none,  // This allows for `unsure`. It's none if nothing leads here.
  unsure: Mention? = none,
  last_set: Value? = none,
}

fn Stretch.at_end(self) -> Value? { @last_set else @at_start }

// Adds a value that the stretch may begin with, and returns whether that's news.
fn Stretch.admit(edit self, value: Value) -> Bool {
  if @at_start is some(known) and (known is :mixed or known.is_surely(value)) { return false }
  @at_start = if @at_start is none { value } else { :mixed }
  true
}

pub type Track { flow: Frozen<Flow>, mentions: List<Mention>, stretches: List<Stretch> }

// With `is_speed`, another file that's called may change the value.
pub fn Track.of(flow: Frozen<Flow>, take mentions: List<Mention>, is_speed: Bool = false) -> Track {
  var stretches = List.filled(flow.size(), Stretch {})
  for mention in mentions {
    edit stretch = stretches[flow.stretches[mention.line]]
    if mention.certainty is :sure {
      stretch.last_set = mention.value
    } else {
      stretch.unsure = mention
      stretch.at_start = mention.value
    }
  }

  for entry in flow.entries { _ = stretches[entry].admit(:unset) }
  if is_speed {
    for _, call in flow.outside_calls { stretches[call.resumes_at].at_start = :mixed }
  }

  flow.carry_forward((from, to) => {
    stretches[from].at_end() is some(value) and stretches[to].admit(value)
  })

  Track { flow, mentions, stretches }
}

pub fn Track.mapped(self, change: fn(Value) -> Value) -> Track {
  Track.of(@flow, @mentions.map(mention => Mention { ..mention, value: change(mention.value) }))
}

// The value as a line with code runs, once its own words have taken effect.
pub fn Track.at(self, line: Int) -> Value { @given(@last_mention(line), line) }

// The value that it would have without its own words.
pub fn Track.before(self, line: Int) -> Value { @given(@last_mention(line - 1), line) }

fn Track.given(self, last: Mention?, line: Int) -> Value {
  if last is some(mention) and @holds_at(mention, line) { return mention.value }
  @stretches[@flow.stretches[line]].at_start else panic("all code can be reached from an entry")
}

fn Track.last_mention(self, line: Int) -> Mention? {
  @mentions.get(@mentions.partition_point(mention => mention.line <= line) - 1)
}

fn Track.holds_at(self, last: Mention, line: Int) -> Bool {
  match last.certainty {
    :sure => @flow.stretches[last.line] == @flow.stretches[line]
    :unless_skipped => last.line == line
    :doubtful => false
  }
}

fn Track.set_in_stretch(self, line: Int) -> Mention? {
  last = try @last_mention(line)
  if @holds_at(last, line) { last } else { none }
}

// What's left at the end of a stretch.
pub fn Track.after(self, stretch: Int) -> Value? { @stretches[stretch].at_end() }

// Pairs each line that surely sets the value with the first of these cuts that may run with it.
pub fn Track.first_governed(self, cuts: Set<Int>) -> Map<Int, Int> {
  var found = Map<Int, Int>(), opening = Map<Int, Int>()
  for cut in cuts {
    match @set_in_stretch(cut) {
      some(mention) => if mention.certainty is :sure { _ = found.get_or_insert(mention.line, cut) }
      none => _ = opening.get_or_insert(@flow.stretches[cut], cut)
    }
  }

  var ahead = Map<Int, Int>()
  @flow.carry_backward((from, to) => {
    passed_on = if @stretches[from].last_set is none { ahead.get(from) } else { none }
    cut = opening.get(from) else passed_on else return false
    if ahead.has(to) { return false }
    ahead[to] = cut
    true
  })

  for _, mention in reverse @mentions {
    cut = ahead.swap_remove(@flow.stretches[mention.line]) else continue
    if mention.certainty is :sure { _ = found.get_or_insert(mention.line, cut) }
  }

  found
}

// A speed's track once these lines name these values.
pub fn Track.with_speeds(self, named: [Mention]) -> Track {
  var all = named + @mentions
  all.sort_by_int(mention => mention.line)
  all.dedup_by(mention => mention.line)
  Track.of(@flow, all, is_speed: true)
}

pub fn Track.is_named_on(self, line: Int) -> Bool { @last_mention(line)?.line == line }

// What two files have in common, of all that's settled only as they run.
pub data Shared {
  variables: Bool,  // Without this, the same formula may have different values.
  choices: Bool,    // Without this, they agree only where the value is the same however they run.
}

// Says where two files surely have the same value, even if it isn't known which.
pub type Comparison {
  pub readonly one: read Track,
  pub readonly other: read Track,
  shared: Shared,
  may_start_apart: List<Bool>?,  // by stretch, if the files' stretches correspond
}

pub fn Comparison.of(one: Track, other: Track, shared: Shared) -> Comparison {
  var found = Comparison { one, other, shared, may_start_apart: none }
  if not (shared.choices and one.flow.matches(other.flow.value)) { return found }

  var is_apart = List.filled_by(one.flow.size(), at => {
    (ours, theirs) = (one.stretches[at].unsure, other.stretches[at].unsure)
    ours?.certainty != theirs?.certainty or not found.are_alike(ours?.value, theirs?.value)
  })

  one.flow.carry_forward((from, to) => {
    (ours, theirs) = (one.stretches[from], other.stretches[from])
    ends_apart = if ours.last_set is none and theirs.last_set is none {
      is_apart[from]
    } else {
      not found.are_alike(ours.at_end(), theirs.at_end())
    }

    ends_apart and not replace(edit is_apart[to], true)
  })

  found.may_start_apart = is_apart
  found
}

fn Comparison.are_alike(self, ours: Value?, theirs: Value?) -> Bool {
  value = ours else return theirs is none
  theirs is some(it) and value.is_surely(it) and (@shared.variables or value is not :formula(_))
}

// Whether a line of each file has the same value, whichever way they're both reached.
pub fn Comparison.agrees_at(self, line: Int, other_line: Int) -> Bool {
  if @are_alike(@one.at(line), @other.at(other_line)) { return true }
  stretch = @one.flow.stretches[line]
  @may_start_apart is some(is_apart)
    and not is_apart[stretch]
    and @other.flow.stretches[other_line] == stretch
    and @one.set_in_stretch(line) is none
    and @other.set_in_stretch(other_line) is none
}
