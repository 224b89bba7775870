// Tells a line's comments from its code.

// `text_starts` has the position in the line of each parenthesis that opens text, and not a value.
pub data Stripped { code: List<u8>, text_starts: List<Int> }

// Returns a line without what's in parentheses or after a semicolon. A parenthesis that isn't
// closed is kept. A macro line also keeps those that are part of it, and loses blanks after a sign.
pub fn removed(line: [u8], is_macro: Bool) -> Stripped {
  claim is_macro or result.code == plain_code(line)
  claim is_macro or result.text_starts.is_empty() or opens_before_semicolon(line)

  var code = List<u8>(), text_starts = List<Int>(), at = 0, depth = 0, last_break = 0
  code.reserve(line.size)
  while at < line.size and (line[at] != ';' or depth > 0) {
    invariant is_macro or (depth == 0 and code + plain_code(line[at..]) == plain_code(line))
    invariant is_macro
      or opens_before_semicolon(line)
        == (text_starts.size > 0 or opens_before_semicolon(line[at..]))

    if is_macro and quoted_size(line[at..]) is some(size) {
      code.extend(line[at..at + size])
      last_break = code.size
      at += size
      continue
    }

    byte = line[at]
    if byte == '(' and not (is_macro and opens_code(code, last_break, line[at + 1..])) {
      text_starts.push(at)
      length = line[at..].find(')') else {
        code.extend(line[at..])
        break
      }

      code.push(' ')
      last_break = code.size
      at += length + 1
      continue
    }

    // After a name and a blank, as in "Z=DEPTH (SWISS MADE)", it may open either.
    if byte == '(' and code.last() is some(' ' | '\t') and ends_in_name(code[last_break..]) {
      text_starts.push(at)
    }

    if byte == '(' { depth += 1 }
    if byte == ')' and depth > 0 { depth -= 1 }
    is_spare = is_macro and byte.is_space() and code.last() is some('+' | '-')
    if not is_spare { code.push(byte) }
    at += 1
  }

  Stripped { code, text_starts }
}

// A line that isn't a macro, with a blank for each comment in parentheses.
pub spec fn plain_code(line: [u8]) -> [u8] {
  if line.size == 0 or line[0] == ';' { return [] }
  if line[0] != '(' { return [line[0]] + plain_code(line[1..]) }
  end = line.find(')') else return line
  [' '] + plain_code(line[end + 1..])
}

pub spec fn opens_before_semicolon(line: [u8]) -> Bool {
  line.size > 0 and line[0] != ';' and (line[0] == '(' or opens_before_semicolon(line[1..]))
}

pub proof fn note_is_dropped(code: [u8], note: [u8], rest: [u8]) {
  require not code.has('(')

  claim plain_code(code + [';'] + note) == plain_code(code)
  claim not (opens_before_semicolon(code) or opens_before_semicolon(code + [';'] + note))
  claim note.has(')')
    or plain_code(code + ['('] + note + [')'] + rest) == plain_code(code + [' '] + rest)

  if code.size > 0 { note_is_dropped(code[1..], note, rest) }
}

// Returns the texts in the parentheses at these positions, for a code that acts on them. Unlike a
// comment, a text may nest.
pub fn texts(line: [u8], starts: [Int]) -> List<u8> {
  var found = List<u8>(), end = 0, is_balanced = true
  for start in starts {
    if start < end { continue }
    rest = line[start..]

    // From one that isn't balanced, as in "(A (B) X1", each ends where a comment would.
    last = if is_balanced { matching_end(rest) } else { none }
    is_balanced = last is not none
    end = start + (last else rest.find(')') else (rest.size - 1)) + 1
    found.extend(line[start..end])
  }

  found
}

// The position of the parenthesis that closes the first one.
fn matching_end(text: [u8]) -> Size? {
  var depth = 0
  for at, byte in text {
    if byte == '(' { depth += 1 }
    if byte == ')' { depth -= 1 }
    if depth == 0 { return at }
  }

  none
}

const bracketed_chars =
  ascii_set_where(byte => byte.is_letter() or byte.is_digit() or byte is '_' | '.' | '+' | '-')

// The size of the quoted text that code begins with, such as "MILL_05" or <REV1.10>. Nothing in it
// is a comment or a number.
pub fn quoted_size(code: [u8]) -> Size? {
  if code.first() == '"' { return (try code[1..].find('"')) + 2 }
  if code.first() != '<' { return none }
  end = code.skip(1, bracketed_chars)
  if end > 1 and code.get(end) == '>' { end + 1 } else { none }
}

const operators = ascii_set("=+-*/#,(<>^&|!")
const parentheses = ascii_set("()")
const operand_starts = ascii_set("0123456789.#[")
const label_chars = ascii_set("Nn0123456789. \t")

// Whether a parenthesis between `code` and `rest` is part of a macro line. It only looks back as
// far as the last comment or quoted text, so that a line of many comments is quick to read.
fn opens_code(code: [u8], last_break: Int, rest: [u8]) -> Bool {
  before = code[last_break..].trim_end()
  last = before.last() else return false

  // A slash with only a line number before it marks a line that may be skipped.
  if last == '/' {
    return not code[..last_break + before.size - 1].trim_end_chars(label_chars).is_empty()
  }

  if operators.has(last) or ends_in_name(before) { return true }
  if last != '[' and not last.is_letter() { return false }

  // A value has to come next. It's in the parentheses, as in X(#1), unless it follows them.
  end = rest.find_in(parentheses) else return true
  rest[end] == '('
    or not (rest[end + 1..].trim_start().first() is some(next) and operand_starts.has(next))
}

const number_chars = ascii_set("0123456789. \t")
const name_letters = ascii_set_where(byte => byte.is_letter() or byte == '_')
const name_chars = ascii_set_where(byte => byte.is_letter() or byte.is_digit() or byte == '_')

// These are followed by a number that isn't part of a name. TO is for GO TO.
const keywords: [Str] = [
  "GOTO", "TO", "DO", "END", "EQ", "NE", "GT", "GE", "LT", "LE", "AND", "OR", "XOR", "MOD",
]

// A control that drops blanks joins THEN to what follows it.
fn is_name(letters: [u8]) -> Bool {
  if letters.size < 2 { return letters == "_".bytes }
  upper = letters.upper_ascii()
  name = upper.strip_prefix("THEN") else upper
  name.size > 1 and not keywords.any(keyword => keyword.bytes == name)
}

// Whether code ends in a name, such as COS or CYCLE81, and not in a word or a keyword, as G1X2 and
// GOTO5 do.
fn ends_in_name(code: [u8]) -> Bool {
  stem = code.trim_end_chars(number_chars)
  stem[stem.trim_end_chars(name_chars).size..].split_in(number_chars).any(is_name)
}

// Which bytes of some code belong to a name.
pub fn in_names(code: [u8]) -> List<Bool> {
  var found = List<Bool>()
  found.reserve(code.size)
  while found.size < code.size {
    rest = code[found.size..]
    letters = rest[..rest.skip(0, name_letters)]
    if is_name(letters) {
      found.grow_by(rest.skip(0, name_chars), true)
    } else {
      found.grow_by(max(letters.size, 1), false)
    }
  }

  found
}
