// Lines up two lists, to show what became of each item.
import diff

// The positions of an item in the approved list and in the returned one.
pub type Pair = both(Int, Int) | removed(Int) | added(Int)

pub fn Pair.left(self) -> Int? {
  if self is :both(at, _) | :removed(at) { at } else { none }
}

pub fn Pair.right(self) -> Int? {
  if self is :both(_, at) | :added(at) { at } else { none }
}

pub spec fn has_no_gap(found: [Pair]) -> Bool {
  every pair in found { pair is :both(_, _) }
}

pub spec fn is_in_step(found: [Pair]) -> Bool {
  every at, pair in found { pair is :both(left, right) and left == at and right == at }
}

// Pairs the items that are equal, and then the ones between those in order, if `can_pair` allows.
// Every item is in one pair, and both lists keep their order.
pub fn pairs(approved: [Text], returned: [Text], can_pair: fn(Int, Int) -> Bool) -> List<Pair> {
  // If nothing is shown as added or removed, each item is paired with the one in its own position.
  claim if has_no_gap(result) {
    approved.size == returned.size and result.size >= approved.size and is_in_step(result)
  }

  var anchors = List<(Int, Int)>()
  for change in diff.items(approved, returned) {
    if change is :same(before, after) { anchors.push((before, after)) }
  }

  anchors.push((approved.size, returned.size))
  var found = List<Pair>(), left = 0, right = 0
  for done, (left_end, right_end) in anchors {
    invariant if done > 0 {
      left == anchors[done - 1].0 + 1 and right == anchors[done - 1].1 + 1
    }

    invariant if has_no_gap(found) {
      left == right and min(left, approved.size) <= found.size <= left and is_in_step(found)
    }

    if not (left <= left_end <= approved.size and right <= right_end) {
      panic("a diff keeps both lists in order")
    }

    while left < left_end or right < right_end {
      invariant left <= left_end and right <= right_end
      invariant if has_no_gap(found) { left == right and found.size == left and is_in_step(found) }

      if left < left_end and right < right_end and can_pair(left, right) {
        found.push(:both(left, right))
        left += 1
        right += 1
      } else if left_end - left >= right_end - right {
        found.push(:removed(left))
        left += 1
      } else {
        found.push(:added(right))
        right += 1
      }
    }

    if left < approved.size { found.push(:both(left, right)) }
    left += 1
    right += 1
  }

  found
}
