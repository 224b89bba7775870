// Lines up two programs' moves by where they end.
import ./align { Anchor }
import ./blocks { axes, Slot, speeds, Values }
import ./cuts
import ./jumps
import ./mentions
import ./moves { Step }
import ./words { Line }

// The word that gives each of the `axes` its position, if any.
type Place = [Frozen<Text>?; 6]

const nowhere: Place = [none; 6]

// A program's moves, in order: the position of each one's step, and where it ends.
pub type Toolpath { steps: List<Int> = [], ends: List<Place> = [] }

// A step's own values lapse at any doubt, even as a cycle begins, and holes that are far apart
// would then seem to be in one place. So here an axis keeps its position until the tool may have
// left it.
pub fn Toolpath.of(lines: [Line], steps: [Step]) -> Toolpath {
  may_be_lathe = lines.all(line => line.find_word('Y') is none)
  var path = Toolpath {}, held = nowhere
  for at, step in steps {
    line = lines[cuts.line_run_by(step, lines) else continue]
    if cuts.is_move(line, step, may_be_lathe) {
      path.steps.push(at)
      path.ends.push(follow(edit held, line, step, may_be_lathe))
    }

    if not step.once.is_empty() and loses_position(line) { held = nowhere }
  }

  path
}

fn loses_position(line: Line) -> Bool {
  line.words.any(word => word is "M6" | "G28" | "G30") or jumps.leads_to_arrival(line)
}

// Returns where a move ends. A distance stands for a position, but doesn't outlast its line.
fn follow(edit held: Place, line: Line, step: Step, may_be_lathe: Bool) -> Place {
  is_distance = is_incremental(step)
  var end = if is_distance { nowhere } else { held }
  for at, axis in axes {
    word = mentions.wording(axis_letters[at], line) else continue
    end[at] = if step.values.holds(axis, word) { step.values.get(axis) } else { Frozen.of(word) }
    held[at] = if is_distance { none } else { end[at] }
  }

  if step.once.is_empty() { return end }
  for (letter, axis) in nudges {
    if letter == 'H' and not cuts.turns_c(line, may_be_lathe) { continue }
    end[Int(axis)] = Frozen.of(mentions.wording(letter, line) else continue)
    held[Int(axis)] = none
  }

  end
}

const axis_letters = "XYZABC"
const nudges: [(u8, Slot)] = [('U', :x), ('V', :y), ('W', :z), ('H', :c)]

// Where G91 may be on, a position counts once and isn't among the values. A chamfer is both.
fn is_incremental(step: Step) -> Bool {
  step.values.holds(:distance, "G91") or step.implied.any(word => {
    axis_letters.find(word[0]) is some(at) and step.values.get(axes[at]) is none
  })
}

// Pairs of steps, in the order of both programs.
pub data LinedUp {
  same: List<Anchor>,          // the moves that end at the same position
  with_shifted: List<Anchor>,  // those, and the ones that have only shifted along an axis
}

pub fn line_up(
  approved: Toolpath,
  old_steps: [Step],
  returned: Toolpath,
  new_steps: [Step],
) -> LinedUp {
  var same = align.equal_items(approved.ends, returned.ends, [])

  // Where positions repeat, as many moves may line up in several ways. The likeliest is that none
  // was added or dropped, and the next that those which are most alike belong together.
  in_step = same_in_step(approved, returned)
  if in_step.size >= same.size {
    same = in_step
  } else {
    var alike = List<Anchor>()
    for ignored in [axes[..], axes[..] + speeds[..]] {
      (ours, theirs) = (approved.details(old_steps, ignored), returned.details(new_steps, ignored))
      alike = align.equal_items(ours, theirs, alike)
    }

    alike = align.equal_items(approved.ends, returned.ends, alike)
    if alike.size >= same.size { same = alike }
  }

  LinedUp {
    same: as_steps(approved, returned, same),
    with_shifted: as_steps(approved, returned, with_shifted(approved, returned, same)),
  }
}

fn as_steps(approved: Toolpath, returned: Toolpath, found: [Anchor]) -> List<Anchor> {
  found.map(((left, right)) => (approved.steps[left], returned.steps[right]))
}

fn same_in_step(approved: Toolpath, returned: Toolpath) -> List<Anchor> {
  if approved.ends.size != returned.ends.size { return [] }
  List
    .filled_by(approved.ends.size, at => (at, at))
    .filter(((at, _)) => approved.ends[at] == returned.ends[at])
}

data Details { end: Place, values: Values, once: List<Text> }

fn Toolpath.details(self, steps: [Step], ignored: [Slot]) -> List<Details> {
  List.filled_by(@steps.size, at => {
    step = steps[@steps[at]]
    var values = step.values
    for slot in ignored { values.set(slot, none) }
    Details { end: @ends[at], values, once: step.once }
  })
}

// Adds the moves of each stretch in which they keep their places among the steps, and each differs
// on one axis, as on a surface that's been raised.
fn with_shifted(approved: Toolpath, returned: Toolpath, same: [Anchor]) -> List<Anchor> {
  align.filled(same, approved.ends.size, returned.ends.size, gap => {
    if gap.left_end - gap.left != gap.right_end - gap.right { return [] }
    in_order = List.filled_by(gap.left_end - gap.left, at => (gap.left + at, gap.right + at))
    is_shifted = in_order.all(((left, right)) => {
      approved.steps_since_last(left) == returned.steps_since_last(right)
        and axes.count(axis => approved.ends[left][Int(axis)] != returned.ends[right][Int(axis)])
          <= 1
    })

    if is_shifted { in_order } else { [] }
  })
}

fn Toolpath.steps_since_last(self, at: Int) -> Int { @steps[at] - (@steps.get(at - 1) else -1) }
