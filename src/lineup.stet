// Lines up two programs, for the list of changes and for taking speeds. The moves that end at the
// same position line up first, and then the other steps between those.
import ./align { Anchor, Pair }
import ./moves { Program }
import ./positions { Move }
import ./slots { axes, Slot, Values }
import ./words { Line }

// Pairs of steps that are moves, in the order of both programs.
pub data LinedUp {
  same: List<Anchor>,          // the moves that end at the same position
  with_shifted: List<Anchor>,  // those, and the ones that have only shifted along an axis
}

pub fn LinedUp.of(ours: Program, old_lines: [Line], theirs: Program, new_lines: [Line]) -> LinedUp {
  approved = positions.moves_of(ours, old_lines)
  returned = positions.moves_of(theirs, new_lines)
  var places = Map<positions.Place, Int>()
  same = same_ends(Route.of(ours, approved, edit places), Route.of(theirs, returned, edit places))
  LinedUp {
    same: as_steps(approved, returned, same),
    with_shifted: as_steps(approved, returned, with_shifted(approved, returned, same)),
  }
}

fn as_steps(approved: [Move], returned: [Move], found: [Anchor]) -> List<Anchor> {
  found.map(((left, right)) => (approved[left].step, returned[right].step))
}

// One program's moves, each with a number for the position at which it ends.
type Route { program: read Program, moves: [Move], ends: List<Int> }

fn Route.of(program: Program, all: [Move], edit places: Map<positions.Place, Int>) -> Route {
  Route { program, moves: all, ends: all.map(move => number_of(edit places, move.end)) }
}

// Gives equal keys the same number, which is much quicker to compare.
fn number_of<T: Key + Copy + Owned>(edit numbers: Map<T, Int>, key: T) -> Int {
  from key

  next = numbers.size
  numbers.get_or_insert(key, next)
}

// Where positions repeat, as many moves may line up in several ways. The likeliest is that none was
// added or dropped, and the next that those which are most alike belong together.
fn same_ends(approved: Route, returned: Route) -> List<Anchor> {
  found = align.equal_items(approved.ends, returned.ends, [])

  // If every move that could line up has, there's no other way to choose, and no tie to break.
  if found.size == count_among(approved.ends, returned.ends)
      and found.size == count_among(returned.ends, approved.ends) {
    return found
  }

  if in_step(approved.ends, returned.ends) is some(kept) and kept.size >= found.size { return kept }
  alike = most_alike_first(approved, returned)
  if alike.size >= found.size { alike } else { found }
}

fn count_among(numbers: [Int], others: [Int]) -> Int {
  known = Set.of(others)
  numbers.count(number => known.has(number))
}

// The moves that line up if none was added or dropped. Returns none if some must have been.
fn in_step(ours: [Int], theirs: [Int]) -> List<Anchor>? {
  if ours.size != theirs.size { return none }
  List.filled_by(ours.size, at => (at, at)).filter(((at, _)) => ours[at] == theirs[at])
}

// Lines up the moves that are alike in every way, then those between them that differ only in their
// speeds, and then those that only end alike.
fn most_alike_first(approved: Route, returned: Route) -> List<Anchor> {
  var numbering = Numbering {}
  (ours, theirs) = (numbering.details(approved), numbering.details(returned))
  at_same_speeds = align.equal_items(ours, theirs, [])
  in_same_manner = align.equal_items(
    ours.map(it => (it.end, it.manner)),
    theirs.map(it => (it.end, it.manner)),
    at_same_speeds,
  )
  align.equal_items(approved.ends, returned.ends, in_same_manner)
}

// A move's tool and modes, and its words that count once.
data Manner { values: Values, once: List<Text> }
type Speeds = (Frozen<Text>?, Frozen<Text>?)

type Numbering { manners: Map<Manner, Int> = Map(), speeds: Map<Speeds, Int> = Map() }
data Details { end: Int, manner: Int, speeds: Int }

fn Numbering.details(edit self, route: Route) -> List<Details> {
  List.filled_by(route.moves.size, at => {
    step = route.program.steps[route.moves[at].step]
    var values = Values {}
    for slot in Slot.all {
      if slot.aspect is :tool | :mode { values.set(slot, step.values.get(slot)) }
    }

    Details {
      end: route.ends[at],
      manner: number_of(edit @manners, Manner { values, once: step.once }),
      speeds: number_of(edit @speeds, (step.values.get(:feed), step.values.get(:spindle))),
    }
  })
}

// Adds the moves of each gap in which they keep their places among the steps, and each differs
// on one axis, as on a surface that's been raised.
fn with_shifted(approved: [Move], returned: [Move], same: [Anchor]) -> List<Anchor> {
  align.filled(same, approved.size, returned.size, gap => {
    if gap.left_end - gap.left != gap.right_end - gap.right { return [] }
    in_order = List.filled_by(gap.left_end - gap.left, at => (gap.left + at, gap.right + at))
    is_shifted = in_order.all(((left, right)) => {
      (ours, theirs) = (approved[left].end, returned[right].end)
      steps_since_last(approved, left) == steps_since_last(returned, right)
        and axes.count(axis => ours[Int(axis)] != theirs[Int(axis)]) <= 1
    })

    if is_shifted { in_order } else { [] }
  })
}

fn steps_since_last(all: [Move], at: Int) -> Int { all[at].step - (all.get(at - 1)?.step else -1) }

// What became of each step but the ends.
pub data StepPairs {
  pairs: List<Pair>,

  // What each step brings to its program's shape.
  old_words: List<Text>,
  new_words: List<Text>,
}

pub fn StepPairs.of(approved: Program, returned: Program, lined_up: LinedUp) -> StepPairs {
  claim result.old_words.size == approved.steps.size - 1
  claim result.new_words.size == returned.steps.size - 1
  claim if align.has_no_gap(result.pairs) {
    result.old_words.size == result.new_words.size
      and result.pairs.size >= result.old_words.size
      and align.is_in_step(result.pairs)
  }

  (old_words, new_words) = (new_shape_words(approved), new_shape_words(returned))
  pairs = align.pairs(
    old_words,
    new_words,
    lined_up.with_shifted,
    (left, right) => approved.steps[left].kind == returned.steps[right].kind,
  )
  StepPairs { pairs, old_words, new_words }
}

// What each step but the end brings to the shape that the one before didn't have. The steps that
// don't line up by their positions do so by these, since an edited value may stay in force for
// long.
fn new_shape_words(program: Program) -> List<Text> {
  claim result.size == program.steps.size - 1

  var all = List<Text>(), before = Values {}
  for step in program.steps[..program.steps.size - 1] {
    var new = List<Text>()
    once = step.words()
    for slot in Slot.all {
      word = step.values.get(slot) else continue
      is_new = step.kind is :tool_change or (slot is not :tool and before.get(slot) != word)
      if is_new and not (slot.aspect.is_speed() or once.has(word.value)) { new.push(word.value) }
    }

    new.append(once)
    all.push(new.join(" "))
    if step.kind is not :tool_change { before = step.values }
  }

  all
}

// The lines of the paired steps that end at the same position, or read the same. An added pass may
// read like them too, and mustn't take their place.
pub fn lines_in_common(
  approved: Program,
  returned: Program,
  pairs: [Pair],
  lined_up: LinedUp,
) -> List<Anchor> {
  var found = List<Anchor>(), done = 0
  for pair in pairs {
    :both(left, right) = pair else continue
    is_same_move = lined_up.same.get(done) == (left, right)
    if is_same_move { done += 1 }
    (ours, theirs) = (approved.steps[left].line, returned.steps[right].line)

    // One line may have several steps.
    if found.last() is some(last) and (last.0 == ours or last.1 == theirs) { continue }
    if is_same_move or approved.code[ours] == returned.code[theirs] { found.push((ours, theirs)) }
  }

  found
}
