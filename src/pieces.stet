// Splits a line's code into pieces, and gives each one spelling, so that two words are equal just
// when they have the same letter and the same exact decimal.
import ./comments
import ./decimals

pub const number_chars = ascii_set("0123456789.+- \t")
const digits_and_point = ascii_set("0123456789.")

// A quoted text, or one character and whatever follows it that could be part of a number. So "X1 0"
// and "X1.0.5" are each one piece, which isn't a word.
pub data Piece { text: Text, is_word: Bool = false }

pub type Pieces { rest: [u8], in_names: List<Bool> }

pub fn Pieces.of(code: [u8]) -> Pieces {
  Pieces { rest: code.trim_start(), in_names: comments.in_names(code) }
}

pub Pieces is Iterator {
  fn next(edit self) -> Piece? {
    if @rest.is_empty() { return none }
    quoted_size = comments.quoted_size(@rest)
    end = quoted_size else @rest.skip(1, number_chars)
    piece = if quoted_size is none {
      unquoted(@rest[..end].trim(), is_in_name: @in_names[@in_names.size - @rest.size])
    } else {
      Piece { text: escaped(@rest[..end]) }
    }

    @rest = @rest[end..].trim_start()
    piece
  }
}

// Unlike a word, POCKET01 mustn't lose its zero, nor DEPTH+1 its sign.
fn unquoted(piece: [u8], is_in_name: Bool) -> Piece {
  keeps_zeros =
    is_in_name and piece.get(1) == '0' and not piece[..piece.skip(1, digits_and_point)].has('.')
  is_sum = is_in_name and (piece.has('+') or piece.has('-'))
  if not (keeps_zeros or is_sum) and read_word(piece) is some(word) {
    return Piece { text: word, is_word: true }
  }

  Piece { text: respelled(piece, keeps_zeros) }
}

pub fn read_word(piece: [u8]) -> Text? {
  letter = try piece.first()
  if not letter.is_letter() { return none }
  number = try decimals.shortest(try piece[1..].trim().utf8())
  "{Char(letter.upper_ascii())}{number}"
}

// Two words are read alike just when they have the same letter, in either case, and equal numbers.
pub proof fn read_alike_just_when_equal(one: [u8], other: [u8]) {
  claim if read_word(one) is some(word) and read_word(other) is some(other_word) {
    (word == other_word)
      == (one[0].upper_ascii() == other[0].upper_ascii()
        and decimals.are_equal(one[1..].trim(), other[1..].trim()))
  }

  if read_word(one) is some(word)
      and read_word(other) is some(other_word)
      and one[1..].trim().utf8() is some(number)
      and other[1..].trim().utf8() is some(other_number) {
    decimals.spelled_alike_just_when_equal(number, other_number)
    prove word[0] == one[0].upper_ascii() and other_word[0] == other[0].upper_ascii()
  }
}

// After one of these, a sign belongs to the number. Elsewhere it may be an operator.
const before_signs = ascii_set("=[(,*/")

// Gives a piece that isn't a word one spelling, with each number at its shortest, and a blank only
// between two numbers. With `keeps_zeros`, its first digits are part of a name, and not a number.
fn respelled(piece: [u8], keeps_zeros: Bool) -> Text {
  var text = "", at = 0, is_after_number = false
  while at < piece.size {
    byte = piece[at]
    has_sign = byte is '+' | '-' and text.size == 1 and before_signs.has(text[0])
    end = piece.skip(if has_sign { at + 1 } else { at }, digits_and_point)
    if end > at {
      if is_after_number { text.push(' ') }
      number = piece[at..end].utf8() else panic("a number is ASCII")
      text.add(
        if keeps_zeros and at == 1 { copy number } else { decimals.shortest(number) else number }
      )
      is_after_number = true
    } else if not byte.is_space() {
      add_escaped(edit text, byte)
      is_after_number = false
    }

    at = max(end, at + 1)
  }

  text
}

pub fn escaped(bytes: [u8]) -> Text {
  var text = ""
  for byte in bytes { add_escaped(edit text, byte) }
  text
}

// Different bytes stay different, in any encoding.
fn add_escaped(edit text: Text, byte: u8) {
  if byte is ' '..='~' and byte != '\\' { text.push(byte) } else { text.add("\\x{byte.hex(2)}") }
}
