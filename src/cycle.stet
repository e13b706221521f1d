// Lists whose last item is followed by their first, such as the corners of an outline.
part proofs/cycle

pub fn item_after<T>(items: [T], at: Int) -> read T {
  require 0 <= at < items.size

  items[if at == items.size - 1 { 0 } else { at + 1 }]
}

pub fn item_before<T>(items: [T], at: Int) -> read T {
  require 0 <= at < items.size

  items[if at == 0 { items.size - 1 } else { at - 1 }]
}

// Each item, with the one before it and the one after it.
pub spec fn neighborhoods<T: Exact>(items: [T]) -> [(T, T, T)] {
  claim result.size == items.size
  claim every at in 0..items.size {
    identical(result[at].0, items[if at == 0 { items.size - 1 } else { at - 1 }])
      and identical(result[at].1, items[at])
      and identical(result[at].2, items[if at == items.size - 1 { 0 } else { at + 1 }])
  }

  around = items.last_items(1) + items + items.first_items(1)
  range_list(0, items.size).map(at => (around[at], around[at + 1], around[at + 2]))
}

pub spec fn next_position(at: Int, size: Int) -> Int {
  if at + 1 < size { at + 1 } else { 0 }
}

// No item is the same as the one after it.
pub spec fn has_no_repeats<T: Exact>(items: [T]) -> Bool {
  opaque
  every at in 0..items.size {
    not identical(items[at], items[next_position(at, items.size)])
  }
}

pub spec fn read_from<T: Exact>(items: [T], start: Int) -> [T] {
  if 0 <= start <= items.size { items[start..] + items[..start] } else { items }
}

// A way to go once around a cycle.
pub spec data Route { start: Int, is_backward: Bool }

pub spec fn walked<T: Exact>(items: [T], route: Route) -> [T] {
  opaque

  claim result.size == items.size
  claim every step in 0..items.size {
    identical(result[step], items[route.position(step, items.size)])
  }

  read_from(if route.is_backward { items.reversed() } else { items }, route.start)
}

pub spec fn Route.position(self, step: Int, size: Int) -> Int {
  claim if 0 <= step < size { 0 <= result < size }

  unwrapped = if 0 <= @start <= size { @start + step } else { step }
  forward = if unwrapped < size { unwrapped } else { unwrapped - size }
  if @is_backward { size - 1 - forward } else { forward }
}

// The walk has all of the items and no others, in their order, from some start and in some
// direction.
pub spec fn is_walk_of<T: Exact>(walk: [T], items: [T]) -> Bool {
  any route: Route { identical(walk, walked(items, route)) }
}

// Returns the same cycle, read from `start`.
pub fn rotated<T: Copy>(items: [T], start: Int) -> List<T> {
  require 0 <= start <= items.size
  claim result == read_from(items, start)

  items[start..] + items[..start]
}

// A Route, for code that runs.
pub data Walk { start: Size, is_backward: Bool }

pub spec fn Walk.value(self) -> Route { Route { start: @start, is_backward: @is_backward } }

pub fn Walk.position(self, step: Int, size: Size) -> Int {
  require 0 <= step < size
  claim result == @value().position(step, size)

  unwrapped = if @start <= size { @start + step } else { step }
  forward = wrapped(unwrapped, size)
  if @is_backward { size - 1 - forward } else { forward }
}

pub fn Walk.over<T: Copy>(self, items: [T]) -> List<T> {
  claim result == walked(items, @value())

  List.filled_by(items.size, step => items[@position(step, items.size)])
}

pub fn every_walk(size: Size) -> List<Walk> {
  List.filled_by(size, start => Walk { start, is_backward: false })
    + List.filled_by(size, start => Walk { start, is_backward: true })
}

pub spec fn is_least_start<T: Exact + Ordered>(items: [T], start: Int) -> Bool {
  opaque
  0 <= start < items.size
    and every other in 0..items.size { read_from(items, start) <= read_from(items, other) }
}

// The positions from which a cycle reads least in dictionary order. They are `first`, and every
// `period` items after that.
pub data LeastStarts { first: Int, period: Int }

pub spec fn LeastStarts.has(self, start: Int) -> Bool {
  @period > 0 and start >= @first and (start - @first) % @period == 0
}

// Compares the best start so far with a rival, in linear time. When one loses after `matched` equal
// items, so does each start among those items, to the one that's as far past the winner.
pub fn least_starts<T: Ordered>(items: [T]) -> LeastStarts {
  require items.size > 0
  claim 0 <= result.first < items.size and result.period > 0
  claim is_least_start(items, result.first)
  claim every start in 0..items.size { is_least_start(items, start) == result.has(start) }

  size = items.size
  var best = 0, rival = 1, matched = 0
  while rival < size and matched < size {
    invariant 0 <= best < rival and 0 <= matched <= size and (matched == 0 or rival < size)
    invariant every start in 0..rival { start == best or not is_least_start(items, start) }
    invariant agree(items, best, rival, matched)  // This is what `matched` counts.

    ours = items[wrapped(best + matched, size)]
    theirs = items[wrapped(rival + matched, size)]
    if ours == theirs {
      matched += 1
    } else if ours < theirs {
      proof loser_is_not_least(items, best, rival, matched)
      rival += matched + 1
      matched = 0
    } else {
      proof loser_is_not_least(items, rival, best, matched)
      best = max(best + matched + 1, rival)
      rival = best + 1
      matched = 0
    }
  }

  proof least_starts_are_found(
    items,
    best,
    rival,
    if matched == size { rival - best } else { size },
  )
  LeastStarts { first: best, period: if matched == size { rival - best } else { size } }
}

fn wrapped(at: Int, size: Int) -> Int {
  require size >= 0

  if at < size { at } else { at - size }
}

// Returns the same list wherever the cycle was cut open.
pub fn least_rotation<T: Ordered + Copy>(items: [T]) -> List<T> {
  require items.size > 0
  claim any start in 0..items.size { result == read_from(items, start) }
  claim every start in 0..items.size { result <= read_from(items, start) }

  rotated(items, least_starts(items).first)
}
