// Runs the files that are made from a return's speeds on the model control.
import random { Rng }
import ./control { Code, run, Visit }
import ./control_programs {
  at_two_speeds, before_threads, code_of, detours, draw_programs, machining, modes_and_jumps,
  program_of, small_edits, ways_to_tap, written,
}
import ./samples
import ./taking
import ./verdict

const speed_words: [Str] = ["F1", "F2", "S1", "S2"]

// Edits, adds and drops speeds, swaps some feed modes, and moves or drops a few cuts. Each line
// keeps its place.
fn retuned(edit rng: Rng, program: [Code]) -> List<Code> {
  var lines = copy program
  for edit line in lines {
    if line.any(word => word.contains(" ") or word.starts_with("O")) { continue }
    if rng.chance(0.2) {
      speed = speed_words[rng.below(speed_words.size)]
      line.retain(word => word[0] != speed[0])
      if rng.chance(0.9) { line.push(speed) }
    }

    if line.find_where(word => word is "G98" | "G99") is some(at) and rng.chance(0.3) {
      line[at] = if line[at] == "G98" { "G99" } else { "G98" }
    }

    if rng.chance(0.1) and line.find("X1") is some(at) {
      if rng.chance(0.5) { line[at] = "X3" } else { _ = line.remove(at) }
    }
  }

  lines
}

// The approved program with the speed words of a file that was made from it.
fn with_words_of(made: Str, approved: [Code]) -> List<Code> {
  var lines = copy approved
  for at, text in made.lines() {
    if text == lines[at].join(" ") { continue }
    lines[at].retain(word => not speed_words.has(word))
    expect text.words().filter(word => not speed_words.has(word)).join(" ") == lines[at].join(" ")
    for word in text.words() {
      if speed_words.has(word) { lines[at].push(word) }
    }
  }

  lines
}

// The model takes the service's word only for which lines are partners. src/paths.tests checks
// that.
fn expect_speeds_taken(approved: [Code], returned: [Code], tools: List<u64>?) {
  (one, other) = (written(approved), written(returned))
  file = taking.speeds_taken(one, other, tools, 9_999) catch refusal {
    if refusal is :cannot_take(line) {
      expect 0 <= line < approved.size and approved != returned
      return
    }

    copy one.bytes
  }

  made = with_words_of(file.utf8_lossy(), approved)
  paired = samples.pairing_of(one, other).lines
  for way in 0..8 {
    (own, theirs, new) = (run(approved, way), run(returned, way), run(made, way))
    expect (new.cuts, new.pitches) == (own.cuts, own.pitches)

    // Under G66, a cut that's dropped takes its call with it.
    runs_alike = theirs.visits.map(it => it.line) == own.visits.map(it => it.line)
    for at, visit in own.visits {
      if not visit.is_cut { continue }
      partner = paired.get(visit.line)
      var allowed: List<Visit> = [visit]
      if partner is not none and (tools is none or visit.tool == "T1") {
        if partner != visit.line or not runs_alike { continue }
        if theirs.visits[at].feed_mode == visit.feed_mode {
          if theirs.visits[at].is_cut and not one.contains("G84") { allowed.clear() }
          allowed.push(theirs.visits[at])
        }
      }

      is_right =
        [0, 1].all(letter => allowed.any(it => it.speeds[letter] == new.visits[at].speeds[letter]))
      if not is_right {
        Log.line("{samples.of_file([one, other, written(made)].join(" > "))}")
      }

      expect is_right
    }
  }
}

const tooling: [Str] = [
  "T1", "T2", "T1_M6", "T2_M6", "M6", "/_T1", "/_T2_M6", "G0_X3", "G1_Z1_F1", "G20", "U1",
]

test "a file made from a return's speeds has each cut's speed right, however the lines run" (
  seed: u32,
) {
  var rng = random.new(seed)
  for _ in 0..30 {
    few = rng.sample(tooling, 2)
      + rng.sample(before_threads + ["G84_Z1", "G84_Z1_F1", "G84_Z1_F1_S1"], 2)
      + rng.sample(modes_and_jumps, 2)
      + rng.sample(detours, 1)
    var approved = draw_programs(edit rng, few + ["F2_S2"])
    approved.insert(1, code_of("T1_F1_S1"))
    approved.insert(rng.between(2, approved.size), code_of("N5_Z2"))
    returned = retuned(edit rng, approved)
    expect_speeds_taken(approved, returned, none)
    expect_speeds_taken(approved, returned, [1])
  }
}

test "no speed is taken between G98 and G99, however the lines run" (seed: u32) {
  var rng = random.new(seed)
  for _ in 0..30 {
    few = rng.sample(modes_and_jumps, 1) + rng.sample(detours, 1)
    var approved = draw_programs(edit rng, few + ["G98", "G99_Z1_F2", "/_G98", "G98_Z#1"])
    approved.insert(1, code_of("G99_F1_S1"))
    approved.insert(rng.between(2, approved.size), code_of("N5_Z2"))
    expect_speeds_taken(approved, retuned(edit rng, approved), none)
  }
}

// Each may set the mode whose number is at its ?. A < stands for the even one of a pair of modes,
// and a > for the odd one.
const ways_to_set_a_mode: [Str] = [
  "M8",
  "G?",
  "/_G?",
  "#9=?|G#9",
  "#9=?|G>_g[#9]",
  "#9=?|/_G#9",
  "#9=?|G<|IF [#9 MOD 2 EQ 0] GOTO 5|G>|N5",
]

// Each cuts, or calls a file that the model doesn't have.
const ways_to_use_a_speed: [Str] = ["X2", "X#1", "M98 P2", "M198 P2", "G65 P2", "G66 P3|G0_X2"]

// The F and the S that a line runs with, each beside the modes that give it its meaning.
fn scaled_speeds(program: [Code], line: Int, way: Int) -> List<Text> {
  visit = run(program, way).visits.first_where(it => it.line == line) else panic("the line runs")
  visit.speeds.map(speed => "{speed} {visit.scale}")
}

test "no cut or call gets a speed in a mode that neither file has it in, however that's set" {
  (even, odd) = each(("98", "99"), ("94", "95"), ("96", "97"), ("20", "21"))
  last = each(ways_to_use_a_speed)
  settings = ways_to_set_a_mode.flat_map(way => {
    [even, odd].map(mode => way.replace("?", mode).replace("<", even).replace(">", odd))
  })

  for ours in settings {
    for theirs in settings {
      approved = program_of("G{even}|G1_X1_F1_S1|{ours}|{last}")
      returned = program_of("G{even}|G1_X1_F2_S2|{theirs}|{last}")
      file = taking.speeds_taken(written(approved), written(returned), none, 9_999) catch refusal {
        expect refusal is :cannot_take(_) and ours != theirs
        continue
      }

      made = with_words_of(file.utf8_lossy(), approved)
      for way in 0..2 {
        found = [made, approved, returned].map(it => scaled_speeds(it, it.size - 1, way))
        expect found[1..].has(found[0])
      }
    }
  }
}

test "no pitch is changed by taking speeds, wherever control goes" {
  way = each(ways_to_tap)
  for line in before_threads {
    for speed in ["F", "S"] {
      (slow, fast) = at_two_speeds(way.replace("!", "!_G1_Y1").replace("?", "{line}|G84_Y9"), speed)
      expect_speeds_taken(slow, fast, none)
    }
  }
}

const print_forms: [Str] = ["DPRNT[?]", "BPRNT [A*?*#1[53]]", "dprnt[#1[53]*?]", "DPRNT[?;]"]

fn speeds_or_refusal(approved: Str, returned: Str, tools: List<u64>?) -> Text {
  (taking.speeds_taken(approved, returned, tools, 9_999).utf8_lossy()) catch refusal { "{refusal}" }
}

test "no verdict and no taken speed depends on what a program prints" (seed: u32) {
  var rng = random.new(seed)
  for texts in [before_threads, modes_and_jumps, machining, tooling] {
    form = rng.sample(print_forms, 1)[0]
    (plain, wordy) = (form.replace("?", "OK"), form.replace("?", rng.sample(texts, 3).join("*")))
    few = rng.sample(tooling, 1) + rng.sample(detours, 1) + ["F2_S2", "G84_Z1", "?"]
    approved = [code_of("T1_F1_S1_X3"), code_of("?")] + draw_programs(edit rng, few)[1..]
    for returned in rng.sample(small_edits(approved), 4) + [retuned(edit rng, approved)] {
      answers = [plain, wordy.replace("_", "*")].map(print => {
        (one, other) =
          (written(approved).replace("?", print), written(returned).replace("?", print))
        (verdict.of_files(one, other), speeds_or_refusal(one, other, [1]).replace(print, "?"))
      })

      expect (wordy, answers[1]) == (wordy, answers[0])
    }
  }
}
