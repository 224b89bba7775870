// Lines up two lists, to show what became of each item.
import diff

// The positions of an item in the approved list and in the returned one.
pub type Pair = both(Int, Int) | removed(Int) | added(Int)

pub fn Pair.left(self) -> Int? {
  if self is :both(at, _) | :removed(at) { at } else { none }
}

pub fn Pair.right(self) -> Int? {
  if self is :both(_, at) | :added(at) { at } else { none }
}

pub spec fn has_no_gap(found: [Pair]) -> Bool {
  every pair in found { pair is :both(_, _) }
}

pub spec fn is_in_step(found: [Pair]) -> Bool {
  every at, pair in found { pair is :both(left, right) and left == at and right == at }
}

// The positions of two items that are known to belong together.
pub type Anchor = (Int, Int)

// What each list has between two anchors.
pub data Gap { left: Int, left_end: Int, right: Int, right_end: Int }

// Returns the anchors, with those that `find` gives for each gap in which both lists have items.
pub fn filled(
  anchors: [Anchor],
  left_size: Int,
  right_size: Int,
  find: fn(Gap) -> List<Anchor>,
) -> List<Anchor> {
  var found = List<Anchor>(), left = 0, right = 0
  for (left_end, right_end) in anchors + [(left_size, right_size)] {
    if left < left_end and right < right_end {
      found.append(find(Gap { left, left_end, right, right_end }))
    }

    if left_end < left_size { found.push((left_end, right_end)) }
    left = left_end + 1
    right = right_end + 1
  }

  found
}

// Returns the anchors, with the items between them that are equal.
pub fn equal_items<T: Key>(approved: [T], returned: [T], anchors: [Anchor]) -> List<Anchor> {
  filled(anchors, approved.size, returned.size, gap => {
    diff.items(approved[gap.left..gap.left_end], returned[gap.right..gap.right_end])
      .filter_map(change => {
        :same(left, right) = change else return none
        (gap.left + left, gap.right + right)
      })
  })
}

// Pairs the items that are `known` to belong together, then those between them that are equal, and
// then the rest in order, if `can_pair` allows. Every item is in one pair, and both lists keep
// their order.
pub fn pairs(
  approved: [Text],
  returned: [Text],
  known: [Anchor],
  can_pair: fn(Int, Int) -> Bool,
) -> List<Pair> {
  // If nothing is shown as added or removed, each item is paired with the one in its own position.
  claim if has_no_gap(result) {
    approved.size == returned.size and result.size >= approved.size and is_in_step(result)
  }

  var anchors = equal_items(approved, returned, known)
  anchors.push((approved.size, returned.size))
  var found = List<Pair>(), left = 0, right = 0
  for done, (left_end, right_end) in anchors {
    invariant if done > 0 {
      left == anchors[done - 1].0 + 1 and right == anchors[done - 1].1 + 1
    }

    invariant if has_no_gap(found) {
      left == right and min(left, approved.size) <= found.size <= left and is_in_step(found)
    }

    if not (left <= left_end <= approved.size and right <= right_end) {
      panic("a diff keeps both lists in order")
    }

    while left < left_end or right < right_end {
      invariant left <= left_end and right <= right_end
      invariant if has_no_gap(found) { left == right and found.size == left and is_in_step(found) }

      if left < left_end and right < right_end and can_pair(left, right) {
        found.push(:both(left, right))
        left += 1
        right += 1
      } else if left_end - left >= right_end - right {
        found.push(:removed(left))
        left += 1
      } else {
        found.push(:added(right))
        right += 1
      }
    }

    if left < approved.size { found.push(:both(left, right)) }
    left += 1
    right += 1
  }

  found
}
