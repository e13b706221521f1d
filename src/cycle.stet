// Lists whose last item is followed by their first, such as the corners of an outline.

pub fn item_after<T>(items: [T], at: Int) -> read T {
  require 0 <= at < items.size

  items[if at == items.size - 1 { 0 } else { at + 1 }]
}

pub fn item_before<T>(items: [T], at: Int) -> read T {
  require 0 <= at < items.size

  items[if at == 0 { items.size - 1 } else { at - 1 }]
}

// Returns the same cycle, read from `start`.
pub fn rotated<T: Copy>(items: [T], start: Int) -> List<T> {
  require 0 <= start <= items.size

  items[start..] + items[..start]
}

// The positions from which a cycle reads least in dictionary order. They are `first`, and every
// `period` items after that.
pub data LeastStarts { first: Int, period: Int }

// Compares the best start so far with a rival, in linear time. When one loses after `matched` equal
// items, so does each start among those items, to the one that's as far past the winner.
pub fn least_starts<T: Ordered>(items: [T]) -> LeastStarts {
  require items.size > 0

  size = items.size
  var best = 0, rival = 1, matched = 0
  while rival < size and matched < size {
    ours = items[(best + matched) % size]
    theirs = items[(rival + matched) % size]
    if ours == theirs {
      matched += 1
    } else if ours < theirs {
      rival += matched + 1
      matched = 0
    } else {
      best = max(best + matched + 1, rival)
      rival = best + 1
      matched = 0
    }
  }

  LeastStarts { first: best, period: if matched == size { rival - best } else { size } }
}

// Returns the same list wherever the cycle was cut open.
pub fn least_rotation<T: Ordered + Copy>(items: [T]) -> List<T> {
  require items.size > 0

  rotated(items, least_starts(items).first)
}
