// Reads a cutting program's bytes as lines of words, such as G1 and X-0.25.
import ./comments
import ./pieces { Pieces }

const non_letters = ascii_set_where(byte => not byte.is_letter())

pub data Line {
  label: Text? = none,  // the line number, such as N10

  // What the line does. A macro line has its other pieces here too, in their written order. Their
  // letters are capitals, except in a quoted text, and what the line prints is left out.
  words: List<Text> = [],

  // What it engraves or calls by its parentheses. It's empty if those are only comments.
  text: Text = "",

  // A macro line is one that has anything but words and a leading slash.
  macro: Frozen<Macro>? = none,
}

// A macro line in its written case, with what it prints. Only `words` says what the line does, so
// these are never taken apart.
pub data Macro { compared: Text, shown: Text }

pub fn Line.is_readable(self) -> Bool { @macro is none }

// The line as the lead is shown it, without what's ignored.
pub fn Line.shown(self) -> Text {
  var shown = @macro?.shown else @words.join(" ")
  if not @text.is_empty() { shown.add(" {@text}") }
  if @label is some(label) { shown.insert(0, "{label} ") }
  shown
}

// All that's compared of a line that's compared whole.
pub fn Line.whole(self) -> Text { (@macro?.compared else @words.join("")) + @text }

pub fn Line.is_skippable(self) -> Bool { @words.first() is some(piece) and piece.starts_with("/") }

// Whether the piece at this position is a letter of a name, as the G of GOTO is.
pub fn Line.is_in_name(self, at: Int) -> Bool {
  is_lone_letter(@words[at])
    and ((at > 0 and is_lone_letter(@words[at - 1]))
      or (@words.get(at + 1) is some(next) and next[0].is_letter()))
}

fn is_lone_letter(piece: Str) -> Bool { piece.size == 1 and piece[0].is_letter() }

pub fn Line.has_name(self, name: Str) -> Bool {
  may_have_it = @words.any(piece => piece.size == 1 and piece[0] == name[0])
  may_have_it and @words.join("").upper_ascii().split_in(non_letters).has(name)
}

// The position of the first word that gives this letter a number or a variable, as Y1 and Y#1 do.
pub fn Line.find_word(self, letter: u8) -> Size? {
  var found: Size? = none, depth = 0
  for at, piece in @words {
    match piece[0] {
      '(' => depth += 1
      ')' if depth > 0 => depth -= 1
      ')' => found = none  // That was the tail of a nested comment.
      first => if first == letter and depth == 0 and found is none and @is_word(at) { found = at }
    }
  }

  found
}

// The Y of BODY1 or Y_AXIS isn't a word.
pub fn Line.is_word(self, at: Int) -> Bool {
  if at > 0 and (is_lone_letter(@words[at - 1]) or @words[at - 1] == "_") { return false }
  @words[at].size > 1 or (@words.get(at + 1) is some(next) and next[0] is '#' | '[' | '(' | '=')
}

// How many of a line's pieces surely run once it's reached.
pub fn Line.sure_size(self) -> Size {
  if @is_skippable() or @has_name("IF") { return 0 }

  // Some controls can skip the rest of a line, as in "X1 /F80".
  slash = @words.find("/") else return @words.size
  if @words.get(slash + 1) is some(next) and next[0].is_letter() { slash } else { @words.size }
}

// Everywhere in the code, a line is known by its position in the file, counted from 0. This gives
// the number that the lead is shown for it.
pub fn shown_number(line: Int) -> Int { line + 1 }

// Splits a file at each LF, CR LF or lone CR, since controls differ in which they write.
pub fn split_lines(file: [u8]) -> List<[u8]> {
  var lines = List<[u8]>(), start = 0
  for at, byte in file {
    if byte is not '\n' | '\r' { continue }
    if at >= start { lines.push(file[start..at]) }
    start = if byte == '\r' and file.get(at + 1) == '\n' { at + 2 } else { at + 1 }
  }

  if start < file.size { lines.push(file[start..]) }
  lines
}

pub fn read_line(line: [u8]) -> Line {
  var stripped = comments.removed(line, is_macro: false), found = read_code(stripped.code)

  // In a line such as X=SIN(30), the parentheses may not be a comment.
  if not found.is_readable() {
    as_macro = comments.removed(line, is_macro: true)
    if as_macro.code != stripped.code { found = read_code(as_macro.code) }
    stripped = as_macro
  }

  if not stripped.text_starts.is_empty() and found.takes_text() {
    found.text = pieces.escaped(comments.texts(line, stripped.text_starts))
  }

  found
}

// G47 engraves what's in parentheses, and M98 calls it if it has no other name to call.
fn Line.takes_text(self) -> Bool {
  @has_code("G47")
    or (@has_code("M98")
      and @find_word('P') is none
      and @words.all(piece => comments.quoted_size(piece) is none))
}

// The tail of a nested text may have joined its piece, as the 2 of "M98 (a(1)2.nc)" does.
fn Line.has_code(self, code: Str) -> Bool { @words.any(piece => piece.cut(' ').0 == code) }

// A line of plain words reads the same with any comment at its end, or in place of a blank. Only
// its text may differ, if it takes one and gains parentheses.
pub proof fn a_comment_is_ignored(bare: [u8], noted: [u8], code: [u8], note: [u8], rest: [u8]) {
  require not code.has('(')
  require (bare == code and noted == code + [';'] + note)
    or (bare == code + [' '] + rest
      and noted == code + ['('] + note + [')'] + rest
      and not note.has(')'))

  claim if read_code(comments.removed(bare, is_macro: false).code) returns plain
      and plain.is_readable()
      and read_line(bare) returns without
      and read_line(noted) returns with_note {
    with_note == without
      or (bare != code
        and plain.takes_text()
        and with_note == Line { ..without, text: with_note.text })
  }

  comments.note_is_dropped(code, note, rest)
}

fn read_code(code: [u8]) -> Line {
  var line = Line {}, is_readable = true
  for piece in Pieces.of(code) {
    if piece.is_word and piece.text.starts_with("N") and line.awaits_label() {
      line.label = take piece.text
      continue
    }

    is_leading_slash = line.words.is_empty() and piece.text == "/"
    if not (piece.is_word or is_leading_slash) { is_readable = false }
    line.words.push(take piece.text)
  }

  if is_readable { line } else { macro_line(take line.label, take line.words) }
}

// Only a slash, which marks a line that the operator may skip, can come before its number.
fn Line.awaits_label(self) -> Bool {
  @label is none and (@words.is_empty() or (@words.size == 1 and @is_skippable()))
}

fn macro_line(take label: Text?, take written: List<Text>) -> Line {
  macro = Frozen.of(Macro { compared: written.join(""), shown: written.join(" ") })
  Line { label, words: without_printed(in_capitals(written)), macro }
}

fn in_capitals(take all: List<Text>) -> List<Text> {
  for edit piece in all {
    if piece[0] is 'a'..='z' { piece = piece.upper_ascii() }
  }

  all
}

// Drops what's between the brackets of each DPRNT or BPRNT. Brackets nest there, as in #1[53].
fn without_printed(take all: List<Text>) -> List<Text> {
  var kept = List<Text>(), is_printing = false, depth = 0
  for piece in take all {
    first = piece[0]
    if not is_printing {
      is_printing = first is '[' | '(' and kept.last_items(5) is ["D" | "B", "P", "R", "N", "T"]
      kept.push(piece)
      depth = if first == '[' { 1 } else { 0 }
      continue
    }

    if first == '[' { depth += 1 }
    if first == ']' { depth -= 1 }
    is_printing = first != ']' or depth > 0
    if not is_printing { kept.push(piece) }
  }

  kept
}
