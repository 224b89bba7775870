// Says what each word means, in the common ISO dialect. Every group of codes that are treated alike
// is named here. So a new code needs a role, and a place in each group that fits it.
import ./slots { Aspect, Slot }

// A `:value` persists, and an `:arc` word counts for its own line only. The rest are unrecognized.
pub type Role = value(Slot) | arc | unrecognized(Effect)

// What an unrecognized word may do to the values around it.
pub type Effect =
  | harmless
  | nudges(Slot)  // It moves one axis by a distance.
  | shifts(Slot)  // It changes where one axis is measured from.
  | dwells        // An X on its line is a time.
  | relocates     // It may leave the tool anywhere.
  | begins_cycle  // It may also replace a mode, or give the next lines' positions another meaning.
  | ends_cycle
  | leaves           // Code that isn't on this line may run next, and change anything.
  | takes_arguments  // Nothing on its line has its usual meaning.

// `role_of` finds a dwell, and the codes that take arguments, by their groups.
table g_role(number: Str) -> Role {
  "0" or "1" or "2" or "3"                     => :value(:motion)
  "73" or "74" or "81" or "82" or "83"         => :value(:cycle)
  "84" or "85" or "86" or "89"                 => :value(:cycle)
  "17" or "18" or "19"                         => :value(:plane)
  "20" or "21"                                 => :value(:units)
  "40" or "41" or "42"                         => :value(:compensation)
  "54" or "55" or "56" or "57" or "58" or "59" => :value(:work_offset)
  "54.1"                                       => :value(:work_offset)
  "90" or "91"                                 => :value(:distance)
  "93" or "94" or "95"                         => :value(:feed_mode)
  "96" or "97"                                 => :value(:spindle_mode)
  "98" or "99"                                 => :value(:retract_mode)
  "9" or "61" or "64"                          => :unrecognized(:harmless)
  "43" or "44" or "49"                         => :unrecognized(:shifts(:z))
  "28" or "30" or "52" or "53" or "67"         => :unrecognized(:relocates)
  "69"                                         => :unrecognized(:relocates)
  "80"                                         => :unrecognized(:ends_cycle)
  "50"                                         => :unrecognized(:leaves)
  else                                         => :unrecognized(:begins_cycle)
}

fn m_effect(word: Str) -> Effect {
  if is_call(word) or ends_program(word) { return :leaves }
  if word is "M0" | "M1" | "M6" { :relocates } else { :harmless }
}

// No control holds a longer number. One that persisted would be compared again at every move.
pub const longest_value = 256

// `h_is_length` says that the word's line sets the tool's length.
pub fn role_of(word: Str, h_is_length: Bool = false) -> Role {
  claim if result is :value(slot) { word.get(0) == slots.letter_of(slot) }
  claim if result is :unrecognized(:begins_cycle) { word.get(0) == 'G' }

  if obscures_line(word) { return :unrecognized(:takes_arguments) }
  match word.first_bytes(1) {
    "X" => :value(:x)
    "Y" => :value(:y)
    "Z" => :value(:z)
    "A" => :value(:a)
    "B" => :value(:b)
    "C" => :value(:c)
    "T" => :value(:tool)
    "F" => :value(:feed)
    "S" => :value(:spindle)
    "I" | "J" | "K" | "R" => :arc
    "G" if is_dwell(word) => :unrecognized(:dwells)
    "G" => g_role(word.trim_prefix("G"))
    "M" => :unrecognized(m_effect(word))
    "O" => :unrecognized(:leaves)
    "H" if h_is_length => :unrecognized(:harmless)
    // On a lathe, these four move an axis by a distance.
    "U" => :unrecognized(:nudges(:x))
    "V" => :unrecognized(:nudges(:y))
    "W" => :unrecognized(:nudges(:z))
    "H" => :unrecognized(:nudges(:c))
    else => :unrecognized(:harmless)
  }
}

pub fn aspect_of(word: Str) -> Aspect {
  match role_of(word) {
    :value(slot) => slot.aspect
    :arc => :position
    :unrecognized(_) => :unrecognized
  }
}

// The modes that a G word sets. One that we don't know may be a kind of motion, or a cycle.
pub fn modes_set_by(word: Str) -> List<Slot> {
  match role_of(word) {
    :value(slot) => [slot]
    :unrecognized(:begins_cycle) => [:motion, :cycle]
    else => []
  }
}

// A code that we don't know may belong to a mode's group, as G41.1 does. Threading is a kind of
// motion. src/modes.stet tracks G91 and the cycle.
pub fn may_replace(code: Str, slot: Slot) -> Bool {
  if is_threading(code) { return slot is :motion }
  slot.aspect is :mode and slot is not :cycle | :distance
}

// Tapping counts as threading.
pub fn is_threading(word: Str) -> Bool {
  if not word.starts_with("G") { return false }
  word is "G32" | "G33" | "G33.1" | "G34" | "G35" | "G36" | "G63" | "G74" | "G76" | "G78" | "G84"
    | "G84.2" | "G84.3" | "G88" | "G92"
}

fn sets_mode(word: Str, mode: Slot) -> Bool {
  word.starts_with("G") and role_of(word) == :value(mode)
}

pub fn is_motion(word: Str) -> Bool { sets_mode(word, :motion) }
pub fn is_work_offset(word: Str) -> Bool { sets_mode(word, :work_offset) }
pub fn is_dwell(word: Str) -> Bool { word == "G4" }

// Beside these, a position's letter gives a time or an offset.
pub fn stays_put(word: Str) -> Bool { is_dwell(word) or word is "G50" | "G52" }

// These send the tool to a fixed place, which the program doesn't name.
pub fn goes_home(word: Str) -> Bool { word is "M6" | "G28" | "G30" }

// Beside these, an H chooses the tool's length.
pub fn sets_tool_length(word: Str) -> Bool { word is "G43" | "G44" }

// From one of these until G67, a macro is called after each move.
pub fn begins_modal_call(word: Str) -> Bool { word is "G66" | "G66.1" }
pub fn ends_modal_call(word: Str) -> Bool { word == "G67" }

// These set a macro's variables from the other letters on their line.
pub fn calls_macro(word: Str) -> Bool { word == "G65" or begins_modal_call(word) }

// Beside these, the other letters are arguments, and so name no position, tool or M code.
pub fn takes_arguments(word: Str) -> Bool { word == "G10" or calls_macro(word) }

// A line that has one of these can't be followed word by word.
pub fn obscures_line(word: Str) -> Bool { word.size > longest_value or takes_arguments(word) }

// Beside these, a P is a time, a program or a line number.
pub fn takes_p(word: Str) -> Bool {
  role_of(word) is :value(:cycle) | :unrecognized(:begins_cycle | :dwells | :leaves)
}

// These run other lines at once, and then come back.
pub fn is_call(word: Str) -> Bool { word is "M97" | "M98" | "M198" | "G65" }

// The P of M97 is a line number, and that of M198 is a program in another file.
pub fn calls_no_own_program(word: Str) -> Bool { word is "M97" | "M198" }

pub fn jumps_by_p(word: Str) -> Bool { word is "M97" | "M99" }
pub fn ends_program(word: Str) -> Bool { word is "M2" | "M30" | "M99" }

// On a lathe, these are cycles over a range of lines.
pub fn may_run_profile(word: Str) -> Bool { word is "G70" | "G71" | "G72" | "G73" }
