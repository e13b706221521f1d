// Why `least_starts` never skips the least start, and what reading from another start preserves.
part of cycle

// The item at a position on the first or the second time around.
spec fn item_at<T: Exact>(items: [T], at: Int) -> T {
  require 0 <= at < 2 * items.size

  items[if at < items.size { at } else { at - items.size }]
}

// The first `count` items from two starts are the same.
spec fn agree<T: Exact + Equal>(items: [T], a: Int, b: Int, count: Int) -> Bool {
  every step in 0..count {
    if 0 <= a < items.size and 0 <= b < items.size and step < items.size {
      item_at(items, a + step) == item_at(items, b + step)
    }
  }
}

// Of the first `count` starts, the earliest from which the cycle reads least.
spec fn first_least_start<T: Exact + Ordered>(items: [T], count: Int) -> Int {
  claim 0 <= result < max(count, 1)
  claim every start in 0..count { read_from(items, result) <= read_from(items, start) }
  claim every start in 0..result { read_from(items, result) < read_from(items, start) }

  if count <= 1 { return 0 }
  earlier = first_least_start(items, count - 1)
  if read_from(items, count - 1) < read_from(items, earlier) { count - 1 } else { earlier }
}

proof fn items_read_from<T: Exact>(items: [T], start: Int) {
  require 0 <= start < items.size
  claim read_from(items, start).size == items.size
  claim every step in 0..items.size {
    identical(read_from(items, start)[step], item_at(items, start + step))
  }
}

proof fn reads_less<T: Exact + Ordered>(items: [T], a: Int, b: Int, matched: Int) {
  require 0 <= a < items.size, 0 <= b < items.size, 0 <= matched < items.size
  require agree(items, a, b, matched), item_at(items, a + matched) < item_at(items, b + matched)
  claim read_from(items, a) < read_from(items, b)

  items_read_from(items, a)
}

// A start among the loser's matched items is beaten by the one that's as far past the winner.
proof fn loser_is_not_least<T: Exact + Ordered>(items: [T], winner: Int, loser: Int, matched: Int) {
  require 0 <= winner < items.size, 0 <= loser < items.size, 0 <= matched < items.size
  require agree(items, winner, loser, matched)
  require item_at(items, winner + matched) < item_at(items, loser + matched)
  claim every start in loser..=loser + matched { not is_least_start(items, start) } by {
    if start < items.size {
      past = start - loser
      better = if winner + past < items.size { winner + past } else { winner + past - items.size }
      reads_less(items, better, start, matched - past)
    }
  }
}

// If two starts read alike all the way around, any later start reads like an earlier one.
proof fn repeats_earlier<T: Exact + Ordered>(items: [T], a: Int, b: Int, later: Int) {
  require 0 <= a < b <= later < items.size, agree(items, a, b, items.size)
  claim read_from(items, later - (b - a)) == read_from(items, later)

  past = later - b
  prove every step in 0..items.size {
    item_at(items, a + past + step) == item_at(items, later + step)
  } by {
    around = if past + step < items.size { past + step } else { past + step - items.size }
    prove item_at(items, a + around) == item_at(items, b + around)
  }
}

// Before the rival only the best start can be least, and from there on the readings repeat.
proof fn least_starts_repeat<T: Exact + Ordered>(items: [T], best: Int, rival: Int, start: Int) {
  require 0 <= best < rival < items.size,
    0 <= start < items.size,
    agree(items, best, rival, items.size)
  require every other in 0..rival { other == best or not is_least_start(items, other) }
  decreases start
  claim is_least_start(items, start)
    == (is_least_start(items, best) and start >= best and (start - best) % (rival - best) == 0)

  if start >= rival {
    period = rival - best
    prove is_least_start(items, start) == is_least_start(items, start - period) by {
      repeats_earlier(items, best, rival, start)
    }

    least_starts_repeat(items, best, rival, start - period)
  }
}

proof fn least_starts_are_found<T: Exact + Ordered>(
  items: [T],
  best: Int,
  rival: Int,
  period: Int,
) {
  require 0 <= best < rival, items.size > 0
  require every other in 0..rival { other == best or not is_least_start(items, other) }
  require if rival < items.size {
    period == rival - best and agree(items, best, rival, items.size)
  } else {
    period == items.size
  }

  claim best < items.size and is_least_start(items, best)
  claim every start in 0..items.size {
    is_least_start(items, start) == (start >= best and (start - best) % period == 0)
  } by {
    if rival < items.size { least_starts_repeat(items, best, rival, start) }
  }

  least = first_least_start(items, items.size)
  prove is_least_start(items, least)
}

pub proof fn neighbors_ignore_start<T: Exact>(items: [T], start: Int) {
  require 0 <= start <= items.size
  claim identical(neighborhoods(read_from(items, start)), read_from(neighborhoods(items), start))
}

pub proof fn readings_are_walks<T: Exact>(items: [T]) {
  claim every start in 0..=items.size {
    is_walk_of(read_from(items, start), items)
      and is_walk_of(read_from(items.reversed(), start), items)
  } by {
    prove identical(walked(items, Route { start, is_backward: false }), read_from(items, start))
    prove identical(
      walked(items, Route { start, is_backward: true }),
      read_from(items.reversed(), start),
    )
  }
}

pub proof fn walk_has_no_repeats<T: Exact>(walk: [T], items: [T]) {
  require is_walk_of(walk, items), has_no_repeats(items)
  claim has_no_repeats(walk)
}

// The one route that does what this one and then the other do.
pub spec fn Route.then(self, other: Route, size: Int) -> Route {
  first = @position(other.position(0, size), size)
  is_backward = @is_backward != other.is_backward
  Route { start: if is_backward { size - 1 - first } else { first }, is_backward }
}

pub spec fn Route.undone(self, size: Int) -> Route {
  if @is_backward { self } else { Route { start: size - @start, is_backward: false } }
}

pub proof fn routes_join<T: Exact>(items: [T], first: Route, second: Route) {
  claim identical(
    walked(walked(items, first), second),
    walked(items, first.then(second, items.size)),
  )

  size = items.size
  prove every step in 0..size {
    first.then(second, size).position(step, size)
      == first.position(second.position(step, size), size)
  }
}

pub proof fn route_is_undone<T: Exact>(items: [T], route: Route) {
  claim identical(walked(walked(items, route), route.undone(items.size)), items)
}

pub proof fn walks_back<T: Exact>(walk: [T], items: [T]) {
  require is_walk_of(walk, items)
  claim is_walk_of(items, walk)

  prove every route: Route {
    if identical(walk, walked(items, route)) { is_walk_of(items, walk) }
  } by {
    route_is_undone(items, route)
  }
}

pub proof fn walks_join<T: Exact>(outer: [T], inner: [T], items: [T]) {
  require is_walk_of(outer, inner), is_walk_of(inner, items)
  claim is_walk_of(outer, items)

  prove every first: Route, second: Route {
    if identical(inner, walked(items, first)) and identical(outer, walked(inner, second)) {
      is_walk_of(outer, items)
    }
  } by {
    routes_join(items, first, second)
  }
}

pub proof fn order_carries_over<T: Exact + Ordered>(a: [T], b: [T], c: [T]) {
  require a <= b, b <= c
  claim a <= c
}

pub proof fn lists_are_ordered<T: Exact + Ordered>(a: [T], b: [T], c: [T]) {
  claim not a < c or a < b or b < c
  claim not (a < b and b < a)
}

pub proof fn is_its_own_walk<T: Exact>(items: [T]) { claim is_walk_of(items, items) }

pub proof fn other_start_reads_no_less<T: Exact + Ordered>(items: [T], least: Int, start: Int) {
  require is_least_start(items, least), 0 <= start < items.size
  claim if is_least_start(items, start) {
    read_from(items, least) == read_from(items, start)
  } else {
    read_from(items, least) < read_from(items, start)
  }
}
