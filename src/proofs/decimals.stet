// Why two decimals have the same shortest spelling just when they're equal.
part of decimals

spec fn without_leading_zeros(digits: [u8]) -> [u8] {
  claim result.size <= digits.size and result == digits[digits.size - result.size..]
  claim result.size == 0 or result[0] != '0'
  claim (result.size == 0) == is_zeros(digits)

  if digits.size > 0 and digits[0] == '0' { without_leading_zeros(digits[1..]) } else { digits }
}

spec fn without_trailing_zeros(digits: [u8]) -> [u8] {
  claim (result.size == 0) == is_zeros(digits)

  if digits.size > 0 and digits[digits.size - 1] == '0' {
    without_trailing_zeros(digits[..digits.size - 1])
  } else {
    digits
  }
}

spec fn spelling(written: [u8]) -> [u8] {
  whole = without_leading_zeros(whole_of(written))
  fraction = without_trailing_zeros(fraction_of(written))
  joined(has_minus(written) and whole.size + fraction.size > 0, whole, fraction)
}

spec fn joined(is_negative: Bool, whole: [u8], fraction: [u8]) -> [u8] {
  sign: [u8] = if is_negative { ['-'] } else { [] }
  if fraction.size == 0 { sign + or_zero(whole) } else { sign + or_zero(whole) + ['.'] + fraction }
}

spec fn or_zero(whole: [u8]) -> [u8] {
  if whole.size == 0 { ['0'] } else { whole }
}

proof fn wholes_agree(one: [u8], other: [u8]) {
  decreases one.size + other.size
  claim (without_leading_zeros(one) == without_leading_zeros(other))
    == agree_from_the_right(one, other)

  if one.size > 0 and one[0] == '0' {
    wholes_agree(one[1..], other)
  } else if other.size > 0 and other[0] == '0' {
    wholes_agree(one, other[1..])
  }
}

proof fn fractions_agree(one: [u8], other: [u8]) {
  decreases one.size + other.size
  claim (without_trailing_zeros(one) == without_trailing_zeros(other))
    == agree_from_the_left(one, other)

  if one.size > 0 and one[one.size - 1] == '0' {
    fractions_agree(one[..one.size - 1], other)
  } else if other.size > 0 and other[other.size - 1] == '0' {
    fractions_agree(one, other[..other.size - 1])
  }
}

proof fn parts_read_back(is_negative: Bool, whole: [u8], fraction: [u8]) {
  require every byte in whole { '0' <= byte <= '9' }

  claim has_minus(joined(is_negative, whole, fraction)) == is_negative
  claim whole_of(joined(is_negative, whole, fraction)) == or_zero(whole)
  claim fraction_of(joined(is_negative, whole, fraction)) == fraction
}

proof fn spelling_reads_back(written: [u8]) {
  require is_decimal(written)

  claim whole_of(spelling(written)) == or_zero(without_leading_zeros(whole_of(written)))
  claim fraction_of(spelling(written)) == without_trailing_zeros(fraction_of(written))
  claim has_minus(spelling(written))
    == (has_minus(written) and not (is_zeros(whole_of(written)) and is_zeros(fraction_of(written))))

  whole = without_leading_zeros(whole_of(written))
  fraction = without_trailing_zeros(fraction_of(written))

  // The whole part has no sign or point, so a spelling can be split in only one way.
  parts_read_back(has_minus(written) and whole.size + fraction.size > 0, whole, fraction)
}

proof fn spellings_agree(one: [u8], other: [u8]) {
  require is_decimal(one) and is_decimal(other)

  claim (spelling(one) == spelling(other)) == are_equal(one, other)

  wholes_agree(whole_of(one), whole_of(other))
  fractions_agree(fraction_of(one), fraction_of(other))
  spelling_reads_back(one)
  spelling_reads_back(other)
}
