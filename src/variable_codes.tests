// What each of the three says of a line: may_set_distance, may_reuse_speed and begins_at.
fn answers(sample: Str) -> (Bool, Bool, Bool) {
  line = words.read_line(sample)
  (may_set_distance(line), may_reuse_speed(line), begins_at(line, 0))
}

test answers {
  "G#1"    => (true, true, true)
  "g[#1]"  => (true, true, true)
  "G"      => (true, true, false)
  "GOTO 5" => (false, true, false)
  "G98+#1" => (false, false, true)
  "G1 X#1" => (false, false, false)
}
