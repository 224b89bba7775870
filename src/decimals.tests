import decimal

// Every text of up to `size` characters that a number could be made of.
fn spellings(size: Int) -> List<Text> {
  if size == 0 { return [""] }
  var all: List<Text> = [""]
  for rest in spellings(size - 1) {
    for first in "+-.019".chars { all.push("{first}{rest}") }
  }

  all
}

test "two numbers are spelled alike just when std's exact decimals are equal" {
  for written in spellings(6) {
    exact = decimal.Unbounded.read(written)
    expect shortest(written) == exact.map(number => number.text())
  }
}
