// Reads a cutting program's bytes as lines of words, such as G1 and X-0.25.
//
// Each word is given one spelling, so that two words are equal just when they have the same letter
// and the same exact decimal.
import ./comments
import ./decimals

pub const number_chars = ascii_set("0123456789.+- \t")
const digits_and_point = ascii_set("0123456789.")
const non_letters = ascii_set_where(byte => not byte.is_letter())

// `label` is the line number, such as N10. If a line has anything but words and a leading slash, as
// a macro does, it isn't readable, and `words` has those other pieces too, in their written order.
// Their letters are capitals, except in a quoted text, and what the line prints is left out.
// `text` is what it engraves or calls by its parentheses, and is empty if those are only comments.
pub data Line {
  label: Text?,
  words: List<Text>,
  is_readable: Bool,
  text: Text = "",

  // If it isn't readable, all its pieces in their written case, with line feeds between them.
  written: Text? = none,
}

// The line's pieces as they're compared and shown. To learn what it does, read `words`.
pub fn Line.joined(self, separator: Str) -> Text {
  if @written is some(pieces) { pieces.replace("\n", separator) } else { @words.join(separator) }
}

// All that's compared of a line that's compared whole.
pub fn Line.whole(self) -> Text { @joined("") + @text }

pub fn Line.is_skippable(self) -> Bool { @words.first() is some(piece) and piece.starts_with("/") }

// Whether the piece at this position is a letter of a name, as the G of GOTO is.
pub fn Line.is_in_name(self, at: Int) -> Bool {
  is_lone_letter(@words[at])
    and ((at > 0 and is_lone_letter(@words[at - 1]))
      or (@words.get(at + 1) is some(next) and next[0].is_letter()))
}

fn is_lone_letter(piece: Str) -> Bool { piece.size == 1 and piece[0].is_letter() }

pub fn Line.has_name(self, name: Str) -> Bool {
  may_have_it = @words.any(piece => piece.size == 1 and piece[0] == name[0])
  may_have_it and @words.join("").upper_ascii().split_in(non_letters).has(name)
}

// The position of the first word that gives this letter a number or a variable, as Y1 and Y#1 do.
pub fn Line.find_word(self, letter: u8) -> Size? {
  var found: Size? = none, depth = 0
  for at, piece in @words {
    match piece[0] {
      '(' => depth += 1
      ')' if depth > 0 => depth -= 1
      ')' => found = none  // That was the tail of a nested comment.
      first => if first == letter and depth == 0 and found is none and @is_word(at) { found = at }
    }
  }

  found
}

// The Y of BODY1 or Y_AXIS isn't a word.
pub fn Line.is_word(self, at: Int) -> Bool {
  if at > 0 and (is_lone_letter(@words[at - 1]) or @words[at - 1] == "_") { return false }
  @words[at].size > 1 or (@words.get(at + 1) is some(next) and next[0] is '#' | '[' | '(' | '=')
}

// How many of a line's pieces surely run once it's reached.
pub fn Line.sure_size(self) -> Size {
  if @is_skippable() or @has_name("IF") { return 0 }

  // Some controls can skip the rest of a line, as in "X1 /F80".
  slash = @words.find("/") else return @words.size
  if @words.get(slash + 1) is some(next) and next[0].is_letter() { slash } else { @words.size }
}

// Splits a file at each LF, CR LF or lone CR, since controls differ in which they write.
pub fn split_lines(file: [u8]) -> List<[u8]> {
  var lines = List<[u8]>(), start = 0
  for at, byte in file {
    if byte is not '\n' | '\r' { continue }
    if at >= start { lines.push(file[start..at]) }
    start = if byte == '\r' and file.get(at + 1) == '\n' { at + 2 } else { at + 1 }
  }

  if start < file.size { lines.push(file[start..]) }
  lines
}

pub fn read_line(line: [u8]) -> Line {
  var stripped = comments.removed(line, is_macro: false), found = read_code(stripped.code)

  // In a line such as X=SIN(30), the parentheses may not be a comment.
  if not found.is_readable {
    stripped = comments.removed(line, is_macro: true)
    found = read_code(stripped.code)
  }

  if not stripped.text_starts.is_empty() and found.takes_text() {
    found.text = escaped(comments.texts(line, stripped.text_starts))
  }

  found
}

// G47 engraves what's in parentheses, and M98 calls it if it has no other name to call.
fn Line.takes_text(self) -> Bool {
  @has_code("G47")
    or (@has_code("M98")
      and @find_word('P') is none
      and @words.all(piece => comments.quoted_size(piece) is none))
}

// The tail of a nested text may have joined its piece, as the 2 of "M98 (a(1)2.nc)" does.
fn Line.has_code(self, code: Str) -> Bool { @words.any(piece => piece.cut(' ').0 == code) }

// A line of plain words reads the same with any comment at its end, or in place of a blank. Only
// its text may differ, if it takes one and gains parentheses.
pub proof fn a_comment_is_ignored(bare: [u8], noted: [u8], code: [u8], note: [u8], rest: [u8]) {
  require not code.has('(')
  require (bare == code and noted == code + [';'] + note)
    or (bare == code + [' '] + rest
      and noted == code + ['('] + note + [')'] + rest
      and not note.has(')'))

  claim if read_code(comments.removed(bare, is_macro: false).code) returns plain
      and plain.is_readable
      and read_line(bare) returns without
      and read_line(noted) returns with_note {
    with_note == without
      or (bare != code
        and plain.takes_text()
        and with_note == Line { ..without, text: with_note.text })
  }

  comments.note_is_dropped(code, note, rest)
}

// Each piece is a quoted text, or one character and whatever follows it that could be part of a
// number. So "X1 0" and "X1.0.5" are each one piece, which isn't a word.
fn read_code(code: [u8]) -> Line {
  var line = Line { label: none, words: [], is_readable: true }, rest = code.trim_start()
  in_names = comments.in_names(code)
  while not rest.is_empty() {
    if comments.quoted_size(rest) is some(size) {
      line.words.push(escaped(rest[..size]))
      line.is_readable = false
      rest = rest[size..].trim_start()
      continue
    }

    end = rest.skip(1, number_chars)
    piece = rest[..end].trim()

    // Unlike a word, POCKET01 mustn't lose its zero, nor DEPTH+1 its sign.
    is_in_name = in_names[code.size - rest.size]
    keeps_zeros =
      is_in_name and piece.get(1) == '0' and not piece[..piece.skip(1, digits_and_point)].has('.')
    is_sum = is_in_name and (piece.has('+') or piece.has('-'))
    rest = rest[end..].trim_start()
    word = (if keeps_zeros or is_sum { none } else { read_word(piece) }) else {
      line.words.push(respelled(piece, keeps_zeros))
      if line.words != ["/"] { line.is_readable = false }
      continue
    }

    // A slash marks a line that the operator may skip, and comes before its number.
    is_first = line.words.is_empty() or (line.words.size == 1 and line.is_skippable())
    if word.starts_with("N") and is_first and line.label is none {
      line.label = word
    } else {
      line.words.push(word)
    }
  }

  if not line.is_readable {
    line.written = line.words.join("\n")
    for edit piece in line.words {
      if piece[0] is 'a'..='z' { piece = piece.upper_ascii() }
    }

    line.words = without_printed(take line.words)
  }

  line
}

// Drops what's between the brackets of each DPRNT or BPRNT. Brackets nest there, as in #1[53].
fn without_printed(take pieces: List<Text>) -> List<Text> {
  var kept = List<Text>(), is_printing = false, depth = 0
  for piece in take pieces {
    first = piece[0]
    if not is_printing {
      is_printing = first is '[' | '(' and kept.last_items(5) is ["D" | "B", "P", "R", "N", "T"]
      kept.push(piece)
      depth = if first == '[' { 1 } else { 0 }
      continue
    }

    if first == '[' { depth += 1 }
    if first == ']' { depth -= 1 }
    is_printing = first != ']' or depth > 0
    if not is_printing { kept.push(piece) }
  }

  kept
}

pub fn read_word(piece: [u8]) -> Text? {
  letter = try piece.first()
  if not letter.is_letter() { return none }
  number = try decimals.shortest(try piece[1..].trim().utf8())
  "{Char(letter.upper_ascii())}{number}"
}

// Two words are read alike just when they have the same letter, in either case, and equal numbers.
pub proof fn read_alike_just_when_equal(one: [u8], other: [u8]) {
  claim if read_word(one) is some(word) and read_word(other) is some(other_word) {
    (word == other_word)
      == (one[0].upper_ascii() == other[0].upper_ascii()
        and decimals.are_equal(one[1..].trim(), other[1..].trim()))
  }

  if read_word(one) is some(word)
      and read_word(other) is some(other_word)
      and one[1..].trim().utf8() is some(number)
      and other[1..].trim().utf8() is some(other_number) {
    decimals.spelled_alike_just_when_equal(number, other_number)
    prove word[0] == one[0].upper_ascii() and other_word[0] == other[0].upper_ascii()
  }
}

// After one of these, a sign belongs to the number. Elsewhere it may be an operator.
const before_signs = ascii_set("=[(,*/")

// Gives a piece that isn't a word one spelling, with each number at its shortest, and a blank only
// between two numbers. With `keeps_zeros`, its first digits are part of a name, and not a number.
fn respelled(piece: [u8], keeps_zeros: Bool) -> Text {
  var text = "", at = 0, is_after_number = false
  while at < piece.size {
    byte = piece[at]
    has_sign = byte is '+' | '-' and text.size == 1 and before_signs.has(text[0])
    end = piece.skip(if has_sign { at + 1 } else { at }, digits_and_point)
    if end > at {
      if is_after_number { text.push(' ') }
      number = piece[at..end].utf8() else panic("a number is ASCII")
      text.add(
        if keeps_zeros and at == 1 { copy number } else { decimals.shortest(number) else number }
      )
      is_after_number = true
    } else if not byte.is_space() {
      add_escaped(edit text, byte)
      is_after_number = false
    }

    at = max(end, at + 1)
  }

  text
}

fn escaped(bytes: [u8]) -> Text {
  var text = ""
  for byte in bytes { add_escaped(edit text, byte) }
  text
}

// Different bytes stay different, in any encoding.
fn add_escaped(edit text: Text, byte: u8) {
  if byte is ' '..='~' and byte != '\\' { text.push(byte) } else { text.add("\\x{byte.hex(2)}") }
}
