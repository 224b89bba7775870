// Finds a file's cuts, and the speeds, tool and modes that each runs with.
import ./blocks
import ./flow { Flow }
import ./mentions { Mentions, scale_modes }
import ./moves { Program }
import ./pitches
import ./positions
import ./slots { Slot }
import ./threads { Threads }
import ./tracks { Mention, Track, Value }
import ./variables
import ./words { Line }

pub data Survey {
  lines: List<Line>,
  cuts: Set<Int>,  // their lines, in order
  flow: Frozen<Flow>,
  threads: Threads,
  inputs: List<(Int, Text)>,       // what's behind the speeds and tools that are variables
  mode_inputs: List<(Int, Text)>,  // what's behind the modes that are settled only as it runs
  feed: Track,
  spindle: Track,
  limits: List<Mention>,
  tool: Track,
  scales: List<Track>,
}

pub fn Survey.of(file: [u8], take lines: List<Line>, program: Program) -> Survey {
  (named, threads) = (Mentions.of(file, lines), Threads.of(lines, program.layout))
  flow = Frozen.of(Flow.of(lines, program.layout.outline, named.unsure_lines, threads.macro_moves))
  Survey {
    cuts: cuts_among(lines, program, flow, named),
    inputs: variables.inputs(lines, named.formulas, flow.value),
    mode_inputs: variables.inputs(lines, named.choices, flow.value),
    feed: Track.of(flow, named.get(:feed), is_speed: true),
    spindle: Track.of(flow, named.get(:spindle), is_speed: true),
    limits: named.limits,
    tool: tool_track(flow, named),
    scales: scale_modes.map(mode => Track.of(flow, named.get(mode))),
    lines,
    flow,
    threads,
  }
}

pub fn Survey.speed(self, speed: Slot) -> read Track {
  if speed is :feed { @feed } else { @spindle }
}

// The cuts from the line `start` up to `end`.
pub fn Survey.cuts_between(self, start: Int, end: Int) -> List<Int> {
  List.filled_by(end - start, at => start + at).filter(line => @cuts.has(line))
}

// A mill calls up its next tool early, so there a T counts only once an M6 runs.
fn tool_track(flow: Frozen<Flow>, named: Mentions) -> Track {
  called_up = Track.of(flow, named.get(:tool))
  if named.tool_changes.is_empty() { return called_up }
  Track.of(flow, named.tool_changes.map(it => Mention { ..it, value: called_up.at(it.line) }))
}

// A move that may or may not be a G0 counts as a cut.
fn cuts_among(lines: [Line], program: Program, flow: Frozen<Flow>, named: Mentions) -> Set<Int> {
  (motion, cycle) = (Track.of(flow, named.get(:motion)), Track.of(flow, named.get(:cycle)))
  (rapid, may_be_lathe) = (Value.of("G0"), program.layout.may_be_lathe)
  var found = Set<Int>()
  for step in program.steps {
    at = positions.line_run_by(step, lines) else continue
    is_rapid = motion.at(at).is_surely(rapid) and cycle.at(at) is :unset
    if not is_rapid and positions.is_move(lines[at], step, may_be_lathe) { found.add(at) }
  }

  found
}

// Whether a word for this speed may be edited or added on the line.
pub fn Survey.can_edit(self, at: Int, speed: Slot) -> Bool {
  not (blocks.is_compared_whole(@lines[at])
    or pitches.may_mean_otherwise(@lines[at], speed)
    or @threads.may_be_pitch(at, speed))
}
