// Finds what decides the value of a formula such as F#1. No variable is ever worked out.
import ./codes
import ./flow { Flow }
import ./words { Line }

// Lists the formulas, and each line that may set a variable behind them, with where they stand. If
// two files have the same list, their formulas have the same values.
pub fn inputs(lines: [Line], formulas: [(Int, Text)], flow: Flow) -> List<(Int, Text)> {
  if formulas.is_empty() { return [] }
  var found = copy formulas, setters = Map<Text, List<Int>>()
  for at, line in lines {
    equals = line.words.find_where(piece => piece[0] == '=')
    if equals is some(position) and is_numbered(line.words[..position]) {
      setters.get_or_insert(line.words[position - 1][1..], []).push(at)
    } else if equals is not none or line.words.any(codes.calls_macro) {
      found.push((at, line.whole()))
    }
  }

  var done = 0
  while done < found.size {
    for number in numbers_in(found[done].1) {
      // One with no number, such as #[#1], may be any.
      for variable in if number.is_empty() { setters.keys() } else { [number] } {
        for at in setters.swap_remove(variable) else continue {
          found.push((at, lines[at].whole()))
        }
      }
    }

    done += 1
  }

  found.sorted_by(((at, _)) => at).map(((at, text)) => (flow.stretches[at], text))
}

// Whether these pieces end in a variable such as #1, and not in one such as ##1 or #[#1].
fn is_numbered(pieces: [Text]) -> Bool {
  pieces.last()?.strip_prefix("#")?.to_u64() is not none and pieces.get(pieces.size - 2) != "#"
}

const digits = ascii_set("0123456789")

fn numbers_in(code: Str) -> List<Text> {
  code.split('#').list()[1..].map(rest => copy rest[..rest.skip(0, digits)])
}
