// Reads a cutting program's bytes as lines of words, such as G1 and X-0.25.
//
// Each word is given one spelling, so that two words are equal just when they have the same letter
// and the same exact decimal. No number is ever converted, so nothing is rounded.

const number_chars = ascii_set("0123456789.+- \t")
const non_letters = ascii_set_where(byte => not byte.is_letter())

// `label` is the line number, such as N10. If a line has anything but words, as a macro does, it
// isn't readable, and `words` has those other pieces too, in the order that they were written.
pub data Line { label: Text?, words: List<Text>, is_readable: Bool }

// Whether the piece at this position is a letter of a name, as the G of GOTO is.
pub fn Line.is_in_name(self, at: Int) -> Bool {
  is_lone_letter(@words[at])
    and ((at > 0 and is_lone_letter(@words[at - 1]))
      or (@words.get(at + 1) is some(next) and next[0].is_letter()))
}

fn is_lone_letter(piece: Str) -> Bool { piece.size == 1 and piece[0].is_letter() }

pub fn Line.has_name(self, name: Str) -> Bool {
  not @is_readable and @words.join("").upper_ascii().split_in(non_letters).has(name)
}

// Splits a file at each LF, CR LF or lone CR, since controls differ in which they write.
pub fn split_lines(file: [u8]) -> List<[u8]> {
  var lines = List<[u8]>(), start = 0
  for at, byte in file {
    if byte is not '\n' | '\r' { continue }
    if at >= start { lines.push(file[start..at]) }
    start = if byte == '\r' and file.get(at + 1) == '\n' { at + 2 } else { at + 1 }
  }

  if start < file.size { lines.push(file[start..]) }
  lines
}

pub fn read_line(line: [u8]) -> Line {
  plain = read_code(without_comments(line, keeps_attached: false))
  if plain.is_readable { return plain }

  // In a line such as X=SIN(30), the parentheses may not be a comment.
  read_code(without_comments(line, keeps_attached: true))
}

// Removes what's in parentheses or after a semicolon. A parenthesis that isn't closed is kept, and
// with `keeps_attached`, so is one that has no blank before it.
fn without_comments(line: [u8], keeps_attached: Bool) -> List<u8> {
  var code = List<u8>(), at = 0
  while at < line.size and line[at] != ';' {
    if line[at] != '(' {
      code.push(line[at])
      at += 1
      continue
    }

    length = line[at..].find(')') else {
      code.extend(line[at..])
      break
    }

    is_attached = code.last() is some(before) and not before.is_space()
    if keeps_attached and is_attached {
      code.extend(line[at..at + length + 1])
    } else {
      code.push(' ')
    }

    at += length + 1
  }

  code
}

// Each piece is one character and whatever follows it that could be part of a number. So "X1 0" and
// "X1.0.5" are each one piece, which isn't a word.
fn read_code(code: [u8]) -> Line {
  var line = Line { label: none, words: [], is_readable: true }, rest = code.trim()
  while not rest.is_empty() {
    end = rest.skip(1, number_chars)
    piece = rest[..end].trim()
    rest = rest[end..].trim_start()
    word = read_word(piece) else {
      line.words.push(escaped(piece))
      line.is_readable = false
      continue
    }

    // A slash marks a line that the operator may skip, and comes before its number.
    is_first = line.words.is_empty() or line.words == ["/"]
    if word.starts_with("N") and is_first and line.label is none {
      line.label = word
    } else {
      line.words.push(word)
    }
  }

  line
}

fn read_word(piece: [u8]) -> Text? {
  letter = try piece.first()
  if not letter.is_letter() { return none }
  number = try shortest_decimal(try piece[1..].trim().utf8())
  "{Char(letter.upper_ascii())}{number}"
}

// Spells a decimal with no plus sign and no spare zeros. Returns none if it isn't a decimal.
fn shortest_decimal(written: Str) -> Text? {
  is_negative = written.starts_with("-")
  unsigned = if is_negative { written[1..] } else { written.trim_prefix("+") }
  (before_point, after_point) = unsigned.cut('.')
  var whole = before_point, fraction = after_point else ""
  if whole.is_empty() and fraction.is_empty() { return none }
  if not (is_digits(whole) and is_digits(fraction)) { return none }

  while whole.strip_prefix("0") is some(shorter) { whole = shorter }
  while fraction.strip_suffix("0") is some(shorter) { fraction = shorter }
  if whole.is_empty() and fraction.is_empty() { return "0" }

  var number = if is_negative { "-" } else { "" }
  number.add(if whole.is_empty() { "0" } else { whole })
  if not fraction.is_empty() { number.add(".{fraction}") }
  number
}

fn is_digits(text: Str) -> Bool { text.bytes.all(byte => byte.is_digit()) }

// Turns any bytes into text, without making two different pieces equal.
fn escaped(piece: [u8]) -> Text {
  var text = ""
  for byte in piece {
    if byte is ' '..='~' and byte != '\\' { text.push(byte) } else { text.add("\\x{byte.hex(2)}") }
  }

  text
}
