// Edits and adds words in a file's own bytes, and leaves every other byte as it is.
import ./pieces
import ./words

// Gives a letter this number on a line of plain words.
pub data Edit { line: Int, letter: u8, number: Frozen<Text> }

// Replaces the number of the line's last word with that letter. If there's none, it adds a word
// after the line's last. Returns none if the file would have more than `max_bytes`.
pub fn applied(file: [u8], edits: [Edit], max_bytes: Int) -> List<u8>? {
  claim if result is some(made) { made.size <= max_bytes }

  var made = List<u8>(), done = 0
  for (place, change) in places(file, edits) {
    made.extend(file[done..place.start])
    if place.start == place.end { made.extend([' ', change.letter]) }
    made.extend(change.number.value)
    done = place.end

    // One number of a million zeros may be added to every line.
    if made.size > max_bytes { return none }
  }

  made.extend(file[done..])
  if made.size > max_bytes { none } else { made }
}

data Span { start: Int, end: Int }

// The bytes that each edit replaces, in the order of the file.
fn places(file: [u8], edits: [Edit]) -> List<(Span, Edit)> {
  lines = words.split_lines(file)
  var starts = List<Int>(), next = 0
  for line in lines {
    starts.push(next)
    next += line.size
    next += if file[next..].starts_with("\r\n") { 2 } else { 1 }
  }

  var found = edits.map(change => {
    (code, start) = (blanked(lines[change.line]), starts[change.line])
    span = last_number(code, change.letter) else Span { start: code.size, end: code.size }
    (Span { start: start + span.start, end: start + span.end }, change)
  })

  found.sort_by_int(((place, _)) => place.start)
  found
}

// How a line spells the number of this word, if that's its last with the letter.
pub fn spelling(line: [u8], word: Str) -> Text? {
  code = blanked(line)
  span = try last_number(code, word[0])
  number = try code[span.start..span.end].utf8()
  if pieces.read_word("{word[..1]}{number}") == word { copy number } else { none }
}

fn last_number(code: [u8], letter: u8) -> Span? {
  after_letter = (try code.find_last_where(byte => byte.upper_ascii() == letter)) + 1
  padded = code[after_letter..code.skip(after_letter, pieces.number_chars)].trim_end()
  end = after_letter + padded.size
  Span { start: end - padded.trim_start().size, end }
}

// A line up to the end of its last word, with a blank for each byte of a comment.
fn blanked(line: [u8]) -> List<u8> {
  var code = List<u8>(), is_in_comment = false
  for byte in line {
    if byte == ';' and not is_in_comment { break }
    if byte == '(' { is_in_comment = true }
    code.push(if is_in_comment { ' ' } else { byte })
    if byte == ')' { is_in_comment = false }
  }

  code.truncate(code.trim_end().size)
  code
}
