// Lines up two programs' moves by where they end.
import ./align { Anchor }
import ./codes
import ./cuts
import ./jumps
import ./mentions
import ./moves { Program, Step }
import ./slots { axes, Slot, Values }
import ./words { Line }

// The word that gives each of the `axes` its position, if any.
type Place = [Frozen<Text>?; 6]

const nowhere: Place = [none; 6]

// Which of its program's steps a move is, and where it ends.
data Move { step: Int, end: Place }

// A step's own values lapse at any doubt, even as a cycle begins, and holes that are far apart
// would then seem to be in one place. So here an axis keeps its position until the tool may have
// left it.
fn moves_of(lines: [Line], program: Program) -> List<Move> {
  may_be_lathe = program.layout.may_be_lathe
  var found = List<Move>(), held = nowhere
  for at, step in program.steps {
    line = lines[cuts.line_run_by(step, lines) else continue]
    if cuts.is_move(line, step, may_be_lathe) {
      found.push(Move { step: at, end: follow(edit held, line, step, may_be_lathe) })
    }

    if not step.once.is_empty() and loses_position(line) { held = nowhere }
  }

  found
}

fn loses_position(line: Line) -> Bool {
  line.words.any(codes.goes_home) or jumps.leads_to_arrival(line)
}

// Returns where a move ends. A distance stands for a position, but doesn't outlast its line.
fn follow(edit held: Place, line: Line, step: Step, may_be_lathe: Bool) -> Place {
  is_distance = is_incremental(step)
  var end = if is_distance { nowhere } else { held }, is_named = [false; position_letters.size]
  for piece in line.words {
    if position_letters.find(piece[0]) is some(at) { is_named[at] = true }
  }

  for at, letter in position_letters.bytes {
    if not is_named[at] or (letter == 'H' and not cuts.turns_c(line, may_be_lathe)) { continue }
    (word, axis) = (mentions.wording(letter, line) else continue, moved_axes[at])
    shared = if step.values.holds(axis, word) { step.values.get(axis) } else { Frozen.of(word) }
    held[Int(axis)] = if is_distance or at >= axes.size { none } else { shared }
    end[Int(axis)] = shared
  }

  end
}

// The axes come first. The other letters move one of them by a distance.
const position_letters = "XYZABCUVWH"
const moved_axes: [Slot] = [:x, :y, :z, :a, :b, :c, :x, :y, :z, :c]

// Where G91 may be on, a position counts once and isn't among the values. A chamfer is both.
fn is_incremental(step: Step) -> Bool {
  step.values.holds(:distance, "G91") or step.implied.any(word => {
    position_letters.find(word[0]) is some(at) and step.values.get(moved_axes[at]) is none
  })
}

// Pairs of steps, in the order of both programs.
pub data LinedUp {
  same: List<Anchor>,          // the moves that end at the same position
  with_shifted: List<Anchor>,  // those, and the ones that have only shifted along an axis
}

pub fn line_up(old_lines: [Line], ours: Program, new_lines: [Line], theirs: Program) -> LinedUp {
  (approved, returned) = (moves_of(old_lines, ours), moves_of(new_lines, theirs))
  same = same_ends(approved, ours.steps, returned, theirs.steps)
  LinedUp {
    same: as_steps(approved, returned, same),
    with_shifted: as_steps(approved, returned, with_shifted(approved, returned, same)),
  }
}

fn as_steps(approved: [Move], returned: [Move], found: [Anchor]) -> List<Anchor> {
  found.map(((left, right)) => (approved[left].step, returned[right].step))
}

// Where positions repeat, as many moves may line up in several ways. The likeliest is that none was
// added or dropped, and the next that those which are most alike belong together.
fn same_ends(
  approved: [Move],
  old_steps: [Step],
  returned: [Move],
  new_steps: [Step],
) -> List<Anchor> {
  var places = Map<Place, Int>()
  ours = approved.map(move => number_of(edit places, move.end))
  theirs = returned.map(move => number_of(edit places, move.end))
  found = align.equal_items(ours, theirs, [])
  if found.size == count_among(ours, theirs) and found.size == count_among(theirs, ours) {
    return found
  }

  if ours.size == theirs.size {
    in_step = List.filled_by(ours.size, at => (at, at)).filter(((at, _)) => ours[at] == theirs[at])
    if in_step.size >= found.size { return in_step }
  }

  var manners = Map<Manner, Int>(), speeds = Map<Speeds, Int>()
  old_details = details(approved, ours, old_steps, edit manners, edit speeds)
  new_details = details(returned, theirs, new_steps, edit manners, edit speeds)
  var alike = align.equal_items(old_details, new_details, [])
  alike = align.equal_items(
    old_details.map(it => (it.end, it.manner)),
    new_details.map(it => (it.end, it.manner)),
    alike,
  )
  alike = align.equal_items(ours, theirs, alike)
  if alike.size >= found.size { alike } else { found }
}

// Gives equal keys the same number, which is much quicker to compare.
fn number_of<T: Key + Copy + Owned>(edit numbers: Map<T, Int>, key: T) -> Int {
  from key

  next = numbers.size
  numbers.get_or_insert(key, next)
}

fn count_among(numbers: [Int], others: [Int]) -> Int {
  known = Set.of(others)
  numbers.count(number => known.has(number))
}

// A move's tool and modes, and its words that count once.
data Manner { values: Values, once: List<Text> }
type Speeds = (Frozen<Text>?, Frozen<Text>?)
data Details { end: Int, manner: Int, speeds: Int }

fn details(
  all: [Move],
  ends: [Int],
  steps: [Step],
  edit manners: Map<Manner, Int>,
  edit speeds: Map<Speeds, Int>,
) -> List<Details> {
  List.filled_by(all.size, at => {
    step = steps[all[at].step]
    var values = Values {}
    for slot in Slot.all {
      if slot.aspect is :tool | :mode { values.set(slot, step.values.get(slot)) }
    }

    Details {
      end: ends[at],
      manner: number_of(edit manners, Manner { values, once: step.once }),
      speeds: number_of(edit speeds, (step.values.get(:feed), step.values.get(:spindle))),
    }
  })
}

// Adds the moves of each stretch in which they keep their places among the steps, and each differs
// on one axis, as on a surface that's been raised.
fn with_shifted(approved: [Move], returned: [Move], same: [Anchor]) -> List<Anchor> {
  align.filled(same, approved.size, returned.size, gap => {
    if gap.left_end - gap.left != gap.right_end - gap.right { return [] }
    in_order = List.filled_by(gap.left_end - gap.left, at => (gap.left + at, gap.right + at))
    is_shifted = in_order.all(((left, right)) => {
      (ours, theirs) = (approved[left].end, returned[right].end)
      steps_since_last(approved, left) == steps_since_last(returned, right)
        and axes.count(axis => ours[Int(axis)] != theirs[Int(axis)]) <= 1
    })

    if is_shifted { in_order } else { [] }
  })
}

fn steps_since_last(all: [Move], at: Int) -> Int { all[at].step - (all.get(at - 1)?.step else -1) }
