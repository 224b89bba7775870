// Gives each exact decimal one spelling. No number is ever converted, so nothing is rounded.
part proofs/decimals

// Spells a decimal with no plus sign and no spare zeros. Returns none if it isn't a decimal.
pub fn shortest(written: Str) -> Text? {
  claim (result is not none) == is_decimal(written)
  claim if result is some(number) { number == spelling(written) }

  is_negative = written.starts_with("-")
  unsigned = if is_negative { written[1..] } else { written.trim_prefix("+") }
  (before_point, after_point) = unsigned.cut('.')
  var whole = before_point, fraction = after_point else ""
  prove whole == whole_of(written) and fraction == fraction_of(written)
  if whole.is_empty() and fraction.is_empty() { return none }
  if not (is_digits(whole) and is_digits(fraction)) { return none }

  while whole.strip_prefix("0") is some(shorter) {
    invariant without_leading_zeros(whole) == without_leading_zeros(whole_of(written))

    whole = shorter
  }

  while fraction.strip_suffix("0") is some(shorter) {
    invariant without_trailing_zeros(fraction) == without_trailing_zeros(fraction_of(written))

    fraction = shorter
  }

  prove whole == without_leading_zeros(whole_of(written))
  prove fraction == without_trailing_zeros(fraction_of(written))
  if whole.is_empty() and fraction.is_empty() { return "0" }

  var number = if is_negative { "-" } else { "" }
  number.add(if whole.is_empty() { "0" } else { whole })
  if not fraction.is_empty() { number.add(".{fraction}") }
  number
}

fn is_digits(text: Str) -> Bool { text.bytes.all(byte => byte.is_digit()) }

// However many digits they have, two decimals are spelled alike just when they're equal.
pub proof fn spelled_alike_just_when_equal(one: Str, other: Str) {
  require is_decimal(one) and is_decimal(other)

  claim (shortest(one) == shortest(other)) == are_equal(one, other)

  spellings_agree(one, other)
}

// They have the same digit in every place, and the same sign unless they're zero.
pub spec fn are_equal(one: [u8], other: [u8]) -> Bool {
  agree_from_the_right(whole_of(one), whole_of(other))
    and agree_from_the_left(fraction_of(one), fraction_of(other))
    and (has_minus(one) == has_minus(other)
      or (is_zeros(whole_of(one)) and is_zeros(fraction_of(one))))
}

// It has at least one digit, and may have a sign and a point.
pub spec fn is_decimal(written: [u8]) -> Bool {
  whole_of(written).size + fraction_of(written).size > 0
    and every byte in whole_of(written) { '0' <= byte <= '9' }
    and every byte in fraction_of(written) { '0' <= byte <= '9' }
}

spec fn has_minus(written: [u8]) -> Bool { written.size > 0 and written[0] == '-' }

spec fn without_sign(written: [u8]) -> [u8] {
  if written.size > 0 and written[0] is '+' | '-' { written[1..] } else { written }
}

spec fn whole_of(written: [u8]) -> [u8] { without_sign(written).cut('.').0 }
spec fn fraction_of(written: [u8]) -> [u8] { without_sign(written).cut('.').1 else [] }

spec fn is_zeros(digits: [u8]) -> Bool {
  every digit in digits { digit == '0' }
}

// A place that isn't written holds a zero.
spec fn digit_at(digits: [u8], at: Int) -> u8 {
  if 0 <= at < digits.size { digits[at] } else { '0' }
}

spec fn agree_from_the_left(one: [u8], other: [u8]) -> Bool {
  every place in 0..max(one.size, other.size) { digit_at(one, place) == digit_at(other, place) }
}

spec fn agree_from_the_right(one: [u8], other: [u8]) -> Bool {
  every place in 0..max(one.size, other.size) {
    digit_at(one, one.size - 1 - place) == digit_at(other, other.size - 1 - place)
  }
}
