// Finds where a program's lines may run out of order: its calls, jumps, loops and returns.
import ./codes
import ./words { Line }

// Removes every line number that nothing jumps to. Moving one of the others changes what's cut.
pub fn drop_unused_labels(edit lines: List<Line>) {
  var targets = Set<Text>()
  for line in lines {
    for number in numbers_jumped_to(line) {
      if number.to_u64() is none { return }  // It's worked out as it runs, so it could be any line.
      targets.add("N{number}")
    }
  }

  for edit line in lines {
    if line.label is some(label) and not targets.has(label) { line.label = none }
  }
}

pub fn numbers_jumped_to(line: Line) -> List<Text> {
  if not line.is_readable()
      and line.words.join("").upper_ascii().cut_text("GOTO").1 is some(number) {
    return [copy number]
  }

  letters = if runs_profile(line) or (has_p(line) and line.words.any(codes.jumps_by_p)) {
    "PQ"
  } else if line.words.has("M98") {
    "HQ"
  } else {
    return []
  }

  line.words.filter(word => letters.bytes.has(word[0])).map(word => copy word[1..])
}

fn has_p(line: Line) -> Bool { line.words.any(word => word.starts_with("P")) }

// G70 to G73 are a lathe's cycles over the lines from P to Q. Without a P, or with a fraction,
// they're other things, such as a mill's pecking.
pub fn runs_profile(line: Line) -> Bool {
  has_p(line)
    and line.words.any(codes.may_run_profile)
    and not line.words.any(word => word[0] is 'P' | 'Q' and word.has('.'))
}

pub fn calls(line: Line) -> Bool { line.words.any(codes.is_call) }

pub fn jumps(line: Line) -> Bool {
  line.has_name("GOTO") or (returns(line) and has_p(line)) or runs_profile(line)
}

fn loops(line: Line) -> Bool { line.has_name("DO") or line.has_name("END") }
pub fn returns(line: Line) -> Bool { line.words.has("M99") }

// On a macro's call, an M word is only an argument.
pub fn always_ends(line: Line) -> Bool {
  line.is_readable()
    and not line.is_skippable()
    and line.words.any(codes.ends_program)
    and not line.words.any(codes.calls_macro)
}

pub fn may_go_elsewhere(line: Line) -> Bool {
  calls(line) or jumps(line) or loops(line) or returns(line)
}

// Whether control may reach the next line from elsewhere. A loop jumps back to just after its DO
// and out to just after its END, and what follows a program's end is another program.
pub fn leads_to_arrival(line: Line) -> Bool {
  calls(line)
    or line.words.any(codes.begins_modal_call)
    or (line.words.has("G70") and runs_profile(line))
    or loops(line)
    or always_ends(line)
}

// The line numbers at which G70 to G73 stop, and take the tool back to where they began.
pub fn profile_ends(lines: [Line]) -> Set<Text> {
  var labels = Set<Text>()
  for line in lines {
    if not runs_profile(line) { continue }
    for word in line.words {
      if word.strip_prefix("Q") is some(number) { labels.add("N{number}") }
    }
  }

  labels
}

// The number of the program that this line begins, if it's an O line.
pub fn program_number(line: Line) -> u64? {
  (try (try line.words.first()).strip_prefix("O")).to_u64()
}

// The position of the line that begins the file's first program, with or without an O word.
pub fn first_program(lines: [Line]) -> Int? {
  lines.find_where(line => not (line.words.is_empty() or line.words.any(word => word[0] == '%')))
}

// Whether the file may go back to its own start.
pub fn restarts(lines: [Line]) -> Bool {
  start = first_program(lines) else return false
  is_called = program_number(lines[start]) is some(number)
    and lines.any(line => calls(line) and line.words.has("P{number}"))
  is_called or (lines.any(returns) and returns_uncalled(lines))
}

// Whether an M99 may be reached with no caller to return to, which starts the file again.
fn returns_uncalled(lines: [Line]) -> Bool {
  var labeled = Map<Text, Int>()
  for at, line in reverse lines {
    if line.label is some(label) { labeled[label] = at }
  }

  // A subprogram's M99 with a P may lead to a line of the main program.
  var pending: List<Int> = [0], is_seen = List.filled(lines.size, false)
  for at, line in lines {
    if returns(line) and has_p(line) { pending.push(at) }
  }

  other_ends = loop_ends(lines)
  while pending.pop() is some(at) {
    if at == lines.size or is_seen[at] { continue }
    is_seen[at] = true
    line = lines[at]
    if not always_ends(line) { pending.push(at + 1) }
    if other_ends.get(at) is some(end) { pending.push(end) }
    if jumps(line) {
      for number in numbers_jumped_to(line) {
        if number.to_u64() is none { return true }  // It could be any line.
        pending.push(labeled.get("N{number}") else continue)
      }
    } else if returns(line) {
      return true
    }
  }

  false
}

// For the position of each DO or END, the position of the other end of its loop.
pub fn loop_ends(lines: [Line]) -> Map<Int, Int> {
  var open = Map<Text, Int>(), ends = Map<Int, Int>()
  for at, line in lines {
    if not loops(line) { continue }
    number = line.words[line.words.size - 1][1..]
    if line.has_name("DO") {
      open[number] = at
    } else if open.swap_remove(number) is some(start) {
      ends[start] = at
      ends[at] = start
    }
  }

  ends
}
