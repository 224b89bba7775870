// Draws one path, and makes an approved file and a return from it, each with some of its moves. So
// these tests know which cut is which, and don't take the service's word for it.
import random { Rng }
import ./changes
import ./taking

data Move { id: Int, place: [Int; 3], tool: u64, is_cut: Bool, feed: Int }

fn draw_feed(edit rng: Rng) -> Int { rng.between(1, 3) }

// The moves share most of their numbers, so their lines often look alike.
fn draw_path(edit rng: Rng, may_repeat: Bool) -> List<Move> {
  var path = List<Move>(), place = [0; 3], tool: u64 = 1
  for id in 0..rng.between(1, 25) {
    place[rng.below(3)] = rng.below(if may_repeat { 2 } else { 4 })
    if rng.chance(0.15) { tool = 3 - tool }
    if may_repeat or path.all(move => move.place != place) {
      path.push(Move { id, place, tool, is_cut: rng.chance(0.8), feed: draw_feed(edit rng) })
    }
  }

  path
}

fn some_of(edit rng: Rng, path: [Move]) -> List<Move> { path.filter(_ => rng.chance(0.8)) }

// Each file lacks some moves, and the return changes some feeds and may go deeper for a while.
fn draw_files(edit rng: Rng) -> (List<Move>, List<Move>) {
  path = draw_path(edit rng, may_repeat: false)
  var returned = some_of(edit rng, path), is_deeper = false
  for edit move in returned {
    if rng.chance(0.3) { move.feed = draw_feed(edit rng) }
    if rng.chance(if is_deeper { 0.4 } else { 0.1 }) { is_deeper = not is_deeper }
    if is_deeper { move.place[2] -= 10 }
  }

  (some_of(edit rng, path), returned)
}

// One line for each move, without the values that are in force. Under G91 a place is a distance.
fn written(path: [Move], distance_mode: Str) -> Text {
  var text = "{distance_mode} "
  for at, move in path {
    before = path.get(at - 1)
    if before?.tool != move.tool { text.add("T{move.tool} ") }
    if before?.is_cut != move.is_cut {
      text.add(if move.is_cut { "G1 " } else { "G0 " })
    }

    for axis, number in move.place {
      if distance_mode == "G91" or before.map(it => it.place[axis]) != number {
        text.add("{Char("XYZ"[axis])}{number} ")
      }
    }

    text.add(if before?.feed == move.feed { "\n" } else { "F{move.feed}\n" })
  }

  text
}

// The feed of each cut of the file that's made, by its id. It's none for `cannot_take`.
fn taken_feeds(approved: [Move], returned: [Move], mode: Str, tools: List<u64>?) -> Map<Int, Int>? {
  own = written(approved, mode)
  made = taking.speeds_taken(own, written(returned, mode), tools, 9_999) catch refusal {
    if refusal is not :nothing_to_take { return none }
    copy own.bytes
  }

  lines = made.utf8_lossy()
  var feeds = Map<Int, Int>(), feed = 0
  for at, move in approved {
    feed = lines.lines()[at].cut('F').1?.trim().to_int() else feed
    if move.is_cut { feeds[move.id] = feed }
  }

  feeds
}

fn Move.feed_beside(self, partner: Move, tools: List<u64>?) -> Int {
  is_wanted = not (tools is some(wanted) and not wanted.has(@tool))
  if partner.is_cut and partner.tool == @tool and is_wanted { partner.feed } else { @feed }
}

// A slow model of the rule for partners, where no position repeats.
fn model_feeds(approved: [Move], returned: [Move], tools: List<u64>?) -> Map<Int, Int>? {
  shared = approved.map(it => it.place).filter(place => returned.any(it => it.place == place))
  ours = approved.split_where(it => shared.has(it.place)).map(all => all.filter(it => it.is_cut))
  theirs = returned.split_where(it => shared.has(it.place)).map(all => all.filter(it => it.is_cut))
  var feeds = Map.of(approved.filter(it => it.is_cut), cut => {
    (cut.id, cut.feed_beside(returned.first_where(it => it.place == cut.place) else cut, tools))
  })

  for gap, cuts in ours {
    others = theirs[gap]
    for at, cut in cuts {
      if cuts.size == others.size {
        feeds[cut.id] = cut.feed_beside(others[at], tools)
      } else if others.any(other => cut.feed_beside(other, tools) != cut.feed) {
        return none
      }
    }
  }

  feeds
}

test "each cut gets the feed that the rule for partners gives it" (seed: u32) {
  var rng = random.new(seed)
  for mode in ["G90", "G91"] {
    (approved, returned) = draw_files(edit rng)
    expect taken_feeds(approved, returned, mode, none) == model_feeds(approved, returned, none)
    expect taken_feeds(approved, returned, mode, [1]) == model_feeds(approved, returned, [1])
  }
}

test "a move that both files have is never listed as added or dropped" (seed: u32) {
  var rng = random.new(seed)
  for mode in ["G90", "G91"] {
    (approved, returned) = draw_files(edit rng)
    for change in changes.between(written(approved, mode), written(returned, mode)) {
      if change.about == :tool or approved.is_empty() or returned.is_empty() { continue }
      match (change.approved, change.returned) {
        (some(side), none) => expect returned.all(it => it.place != approved[side.line].place)
        (none, some(side)) => expect approved.all(it => it.place != returned[side.line].place)
        else => {}
      }
    }
  }
}

test "adding or dropping cuts changes no other cut's feed, even where positions repeat" (
  seed: u32,
) {
  var rng = random.new(seed), long = draw_path(edit rng, may_repeat: true)
  long.dedup_by(move => move.place)
  var short = some_of(edit rng, long)
  short.dedup_by(move => move.place)
  for mode in ["G90", "G91"] {
    for (approved, returned) in [(short, long), (long, short)] {
      own = Map.of(approved.filter(it => it.is_cut), cut => (cut.id, cut.feed))
      expect taken_feeds(approved, returned, mode, none) == own
    }
  }
}
