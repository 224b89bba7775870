// Divides a program into stretches, whose lines always run in order, and links each to those that
// may run next. No condition is worked out, so some ways through the links are never really taken.
import ./arrivals { Outline }
import ./codes
import ./jumps
import ./words { Line }

// A call also has a plain link to what follows it, for the values that its subprogram leaves alone.
type LinkKind = plain | call | back

data Link { to: Int, kind: LinkKind }

// The stretch that follows a call of what may be another file, and what that call names.
pub data OutsideCall { resumes_at: Int, name: Text }

pub type Flow {
  pub readonly stretches: List<Int> = [],  // the one that each line is in
  pub readonly entries: List<Int> = [0],  // the first, and those that only another file can reach
  pub readonly outside_calls: Map<Int, OutsideCall> = Map(),  // by line
  links: List<List<Link>> = [[]],

  // Stretches with no lines, where all the jumps to one name meet.
  junctions: Map<Text, Int> = Map(),
}

const any_label = "N"
const any_program = "O"
const any_caller = "M99"

// A stretch also begins at each of the lines in `breaks`. Those in `macro_moves` may be under G66.
pub fn Flow.of(lines: [Line], outline: Outline, breaks: Set<Int>, macro_moves: Set<Int>) -> Flow {
  programs = Set.of(lines.filter_map(line => jumps.program_number(line).map(it => "O{it}")))
  loop_ends = jumps.loop_ends(lines)
  var flow = Flow {}, here = 0, returning = List<Int>()
  for at, line in lines {
    if breaks.has(at) { here = flow.add_after(here) }
    if line.label is some(label) { here = flow.add_arrival(here, [label, any_label]) }
    if jumps.program_number(line) is some(number) {
      here = flow.add_arrival(here, ["O{number}"])
      if outline.begins_later_program(line, at) { flow.arrive(any_program, here) }
    }

    flow.stretches.push(here)
    if macro_moves.has(at) { here = flow.add_outside_call(here, at, "G66") }
    if outline.profile_end(line) is some(label) {
      flow.leave(here, "after {label}")
      here = flow.add_arrival(here, ["past {label}"])
    }

    if loop_ends.get(at) is some(other_end) {
      name = "DO{min(at, other_end)}"
      flow.leave(here, name)
      here = flow.add_arrival(here, [name])
    }

    if jumps.calls(line) { here = flow.add_call(here, at, line, programs) }
    if jumps.returns(line) { returning.push(here) }
    if jumps.runs_profile(line) {
      here = flow.add_profile_run(here, line)
    } else if jumps.jumps(line) or jumps.always_ends(line) {
      here = flow.add_jump_or_end(here, line)
    }
  }

  flow.link_returns(lines, returning, outline.restarts)
  flow.find_entries(lines)
  flow
}

fn label_name(number: Str) -> Text {
  if number.to_u64() is none { any_label } else { "N{number}" }
}

// This and the other `add_` methods return the stretch that the file goes on with.
fn Flow.add_call(edit self, here: Int, at: Int, line: Line, programs: Set<Text>) -> Int {
  program = line.find_word('P').map(word => "O{line.words[word][1..]}") else line.whole()
  var targets = jumps.numbers_jumped_to(line).map(number => label_name(number))
  is_known = programs.has(program) and not line.words.any(codes.calls_no_own_program)
  if is_known { targets.push(program) }
  may_repeat = line.words.any(word => word[0] is 'L' | 'K')
  for target in targets { @call(here, target, may_repeat) }
  if is_known or line.words.has("M97") {
    @add_arrival(here, [any_caller])
  } else {
    @add_outside_call(here, at, program)
  }
}

// It may still be one of this file's, as when P30002 runs O2 three times.
fn Flow.add_outside_call(edit self, here: Int, at: Int, name: Str) -> Int {
  @call(here, any_program, may_repeat: true)
  resumes_at = @add_arrival(here, [any_caller])
  @outside_calls[at] = OutsideCall { resumes_at, name }
  resumes_at
}

fn Flow.call(edit self, here: Int, target: Str, may_repeat: Bool) {
  @leave(here, target, :call)
  if may_repeat { @leave(@junction(any_caller), target, :call) }
}

// G70 comes back from the line that its Q names. G71 to G73 may go on after that one.
fn Flow.add_profile_run(edit self, here: Int, line: Line) -> Int {
  (next, comes_back) = (@add_after(here), line.words.has("G70"))
  for word in line.words {
    if word.strip_prefix("P") is some(first) { @leave(here, label_name(first)) }
    last = word.strip_prefix("Q") else continue
    if comes_back { @arrive("after N{last}", next) } else { @leave(here, "past N{last}") }
  }

  next
}

fn Flow.add_jump_or_end(edit self, here: Int, line: Line) -> Int {
  if jumps.jumps(line) {
    for number in jumps.numbers_jumped_to(line) { @leave(here, label_name(number)) }
  }

  next = @add_stretch()
  if jumps.always_ends(line) {
    @arrive(any_program, next)
  } else if not line.whole().upper_ascii().starts_with("GOTO") {
    @link(here, next)
  }

  next
}

fn Flow.link_returns(edit self, lines: [Line], returning: [Int], restarts: Bool) {
  is_called = @called()
  for stretch in returning {
    if is_called[stretch] { @leave(stretch, any_caller, :back) }
    if restarts { @link(stretch, 0, :back) }
  }

  // After an M99 with a P, calls and returns no longer pair up.
  if lines.any(line => jumps.returns(line) and jumps.jumps(line)) {
    for edit links in @links {
      for edit link in links { link.kind = :plain }
    }
  }
}

fn Flow.find_entries(edit self, lines: [Line]) {
  var is_reached = List.filled(@size(), false)
  @mark_from(0, edit is_reached)
  for at, stretch in @stretches {
    if is_reached[stretch] or lines[at].words.all(word => word == "%") { continue }
    @entries.push(stretch)
    @mark_from(stretch, edit is_reached)
  }
}

// Whether each stretch may run in a subprogram.
fn Flow.called(self) -> List<Bool> {
  var is_called = List.filled(@size(), false)
  for links in @links {
    for link in links {
      if link.kind is :call { @mark_from(link.to, edit is_called) }
    }
  }

  is_called
}

// A return leads only to what follows a call, and that has a link from the call itself.
fn Flow.mark_from(self, start: Int, edit marks: List<Bool>) {
  if replace(edit marks[start], true) { return }
  walk(@links, start, :back, (_, to) => not replace(edit marks[to], true))
}

fn Flow.add_stretch(edit self) -> Int {
  @links.push([])
  @size() - 1
}

fn Flow.add_after(edit self, here: Int) -> Int {
  next = @add_stretch()
  @link(here, next)
  next
}

fn Flow.add_arrival(edit self, here: Int, names: [Str]) -> Int {
  next = @add_after(here)
  for name in names { @arrive(name, next) }
  next
}

fn Flow.junction(edit self, name: Str) -> Int {
  if @junctions.get(name) is some(found) { return found }
  added = @add_stretch()
  @junctions[name] = added
  added
}

fn Flow.link(edit self, from: Int, to: Int, kind: LinkKind = :plain) {
  @links[from].push(Link { to, kind })
}

fn Flow.leave(edit self, from: Int, name: Str, kind: LinkKind = :plain) {
  @link(from, @junction(name), kind)
}

fn Flow.arrive(edit self, name: Str, to: Int) { @link(@junction(name), to) }

pub fn Flow.size(self) -> Size { @links.size }

// Whether two files have the same ways through them, so that their stretches correspond.
pub fn Flow.matches(self, other: Flow) -> Bool {
  @links == other.links
    and @entries == other.entries
    and @outside_calls.values() == other.outside_calls.values()
}

// Calls `carry` with each stretch and each that may follow it, and again from any that it says it
// has changed. What a call takes into a subprogram never comes back out to another caller.
pub fn Flow.carry_forward(self, carry: fn(Int, Int) -> Bool) {
  for barred in [LinkKind.call, :back] {
    for start in 0..@size() { walk(@links, start, barred, carry) }
  }
}

// Likewise against the flow. A subprogram goes first, since it runs before what follows its call.
pub fn Flow.carry_backward(self, carry: fn(Int, Int) -> Bool) {
  var reversed = List.filled(@size(), List<Link>())
  for from, links in @links {
    for link in links { reversed[link.to].push(Link { to: from, kind: link.kind }) }
  }

  is_called = @called()
  starts = List.filled_by(@size(), at => at).sorted_by(at => not is_called[at])
  for barred in [LinkKind.back, :call] {
    for start in starts { walk(reversed, start, barred, carry) }
  }
}

fn walk(links: [List<Link>], start: Int, barred: LinkKind, goes_on: fn(Int, Int) -> Bool) {
  var pending: List<Int> = [start]
  while pending.pop() is some(from) {
    for link in links[from] {
      if link.kind != barred and goes_on(from, link.to) { pending.push(link.to) }
    }
  }
}
