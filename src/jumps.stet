// Finds the line numbers that a program jumps to. Moving one of those changes what's cut, so
// they're the only ones that can't be ignored.
import ./words { Line }

// Removes every line number that nothing jumps to.
pub fn drop_unused_labels(edit lines: List<Line>) {
  var targets = Set<Text>()
  for line in lines {
    for number in numbers_jumped_to(line) {
      if number.to_u64() is none { return }  // It's worked out as it runs, so it could be any line.
      targets.add("N{number}")
    }
  }

  for edit line in lines {
    if line.label is some(label) and not targets.has(label) { line.label = none }
  }
}

fn numbers_jumped_to(line: Line) -> List<Text> {
  if not line.is_readable and line.words.join("").upper_ascii().cut_text("GOTO").1 is some(number) {
    return [copy number]
  }

  // G70 to G73 are a lathe's cycles over the lines from P to Q. Without a P, they're other things.
  has_p = line.words.any(word => word.starts_with("P"))
  letters = if has_p
      and line.words.any(word => word is "M97" | "M99" | "G70" | "G71" | "G72" | "G73") {
    "PQ"
  } else if line.words.has("M98") {
    "HQ"
  } else {
    return []
  }

  line.words.filter(word => letters.bytes.has(word[0])).map(word => copy word[1..])
}
