// The verdict on plain programs. The harder cases are beside the modules that decide them: blocks,
// jumps, modes, moves and pitches. Those about a macro line's spelling are in macros.tests.
import ./judging { judge }

test judge {
  "G1 X1 F80", "G1 X1 F80"                       => :identical
  "N10 G1 X1 (face)", "(new)|N20 g01x1 ; why"    => :cosmetic
  "X1.25 Y0 F80", "X+01.2500 Y-0.0 F80."         => :cosmetic
  "G1 X1 Y2 F80|G1 X3 Y2 F80", "G1 X1 Y2 F80|X3" => :cosmetic
  "T1 S900 X1|T1 S900 X1|X2", "T1 S900 X1|X2"    => :cosmetic
  "G21 G90 T1 F80 X1", "G90|G21|F80|T1|X1"       => :cosmetic
  "G2 X1 I1 J2", "G2 J2 I1 X1"                   => :cosmetic
  "X1 Y1 Q5|M8|X2 Y1", "X1 Y1 Q5.0|M08|X2"       => :cosmetic
  "G43 H1 X1 Z5|X2 Z5", "G43 H1 X1 Z5|X2"        => :cosmetic
  "X1 Y1|G4 X2|X3 Y1", "X1 Y1|G4 X2|X3"          => :cosmetic
  "G81 X1 Y1 Z-1|G81 X2 Y1", "G81 X1 Y1 Z-1|X2"  => :cosmetic
  "F80 X1|G28|F80 X2", "F80 X1|G28|X2"           => :cosmetic

  "X1 F80", "X1 F80.001"                         => :speed
  "S900 M3|X1", "S950 M3|X1"                     => :speed
  "X1 F80|X2 F90", "X1 F80|X2"                   => :speed
  "X1 F80|F90|X2|X3", "X1 F80|X2|F90|X3"         => :speed
  "X1|F80", "X1|F90"                             => :speed

  "X1.25", "X1.251"                              => :shape
  "X1", "X1.000000000000000000000000000001"      => :shape
  "X10", "X1"                                    => :shape
  "X1", "X-1"                                    => :shape
  "X1", "Y1"                                     => :shape
  "X1 Y0", "X1"                                  => :shape
  "X1 Y1", "X1|Y1"                               => :shape
  "X1|X2|X1", "X1"                               => :shape
  "X1 F80", "X2 F90"                             => :shape
  "T1 X1", "T2 X1"                               => :shape
  "T1|T2|X1", "T3|T2|X1"                         => :shape
  "G0 X1", "G1 X1"                               => :shape
  "G21 X1", "G20 X1"                             => :shape
  "G2 X1 I1", "G2 X1 I1.001"                     => :shape
  "X1 Q5", "X1 Q6"                               => :shape
  "X1", "X1 M8"                                  => :shape
  "M8|X1", "X1|M8"                               => :shape
  "#1=5", "#1=6"                                 => :shape
  "X1", ""                                       => :shape
}

test "an edit can't hide in a comment" {
  expect judge("X1", "X1 (a) Y2 (b)") == :shape
  expect judge("X1", "X1 (never closed Y2") == :shape
  expect judge("X1 ; a", "X1 ; a\rY2") == :shape
  expect judge("X1 (a|Y2|(b)", "X1 (a|Y3|(b)") == :shape
}

// A model of the spec's own words, which works on whole microns and never sees any text.
type Letter = x | y | z | t | f | s
type Microns = Int where 999 <= it <= 1001
type Padding = Int where 0 <= it <= 2
data ModelWord { letter: Letter, microns: Microns, spare_zeros: Padding }
data ModelLine { words: List<ModelWord>, has_number: Bool, has_comment: Bool }

// A line uses the first word that it has for each letter.
fn ModelLine.word(self, letter: Letter) -> ModelWord? {
  @words.first_where(word => word.letter == letter)
}

fn written(lines: [ModelLine]) -> Text {
  var text = ""
  for at, line in lines {
    if line.has_number { text.add("N{at} ") }
    for letter in Letter.all {
      word = line.word(letter) else continue
      digits = "{word.microns / 1000}.{(word.microns % 1000).zero_pad(3)}"
      text.add("{letter.name.upper_ascii()}{digits}{"0".repeat(word.spare_zeros)} ")
    }

    text.add(if line.has_comment { "(X9)\r\n" } else { "\n" })
  }

  text
}

// Lists the tool at each change of tool, and the given letters' values at each move and at the end.
fn model_steps(lines: [ModelLine], letters: [Letter]) -> List<List<Int>> {
  var held = [0; 6], steps = List<List<Int>>()
  for line in lines {
    before = copy held
    for letter in Letter.all {
      if line.word(letter) is some(word) { held[Int(letter)] = word.microns }
    }

    if held[3] != before[3] { steps.push([held[3]]) }
    if held[..3] != before[..3] { steps.push(letters.map(letter => held[Int(letter)])) }
  }

  steps + [letters.map(letter => held[Int(letter)])]
}

fn model_verdict(approved: [ModelLine], returned: [ModelLine]) -> Verdict {
  shape = [Letter.x, :y, :z, :t]
  if model_steps(approved, shape) != model_steps(returned, shape) { return :shape }
  if model_steps(approved, Letter.all) != model_steps(returned, Letter.all) { return :speed }
  if written(approved) == written(returned) { :identical } else { :cosmetic }
}

test "each small edit gets the model's verdict" (approved: List<ModelLine>, extra: ModelWord) {
  for at in 0..min(approved.size, 12) {
    var with_word = copy approved, without_word = copy approved, without_line = copy approved
    with_word[at].words.insert(0, extra)
    without_word[at].words.retain(word => word.letter != extra.letter)
    without_line.remove(at)
    for returned in [with_word, without_word, without_line] {
      expect of_files(written(approved), written(returned)) == model_verdict(approved, returned)
    }
  }
}

test "leaving out every repeat, comment and number is only cosmetic" (approved: List<ModelLine>) {
  var held = [0; 6], returned = List<ModelLine>()
  for line in approved {
    var kept = List<ModelWord>()
    for letter in Letter.all {
      word = line.word(letter) else continue
      if held[Int(letter)] != word.microns { kept.push(ModelWord { ..word, spare_zeros: 0 }) }
      held[Int(letter)] = word.microns
    }

    returned.push(ModelLine { words: kept, has_number: false, has_comment: false })
  }

  expect of_files(written(approved), written(returned)) is :identical | :cosmetic
}
