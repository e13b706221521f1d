import random

// Tries every way of giving the rows their columns.
fn least_worst_cost(links: [List<Link>], taken: List<Size>) -> F64? {
  choices = links.first() else return 0.0
  costs = choices.filter(link => not taken.has(link.column)).filter_map(link => {
    least_worst_cost(links[1..], taken + [link.column]).map(rest => max(rest, link.cost))
  })

  costs.min_by(cost => cost)
}

test "the costliest link is as cheap as it can be" (seed: u64) {
  var rng = random.new(seed)
  size = rng.below(7)
  links = List.filled_by(size, _ => {
    all = List.filled_by(size, column => Link { column, cost: F64(rng.below(9)) })
    all.filter(link => link.cost < 6.0)
  })

  expected = least_worst_cost(links, [])
  rows = owners(links) else {
    expect expected is none
    return
  }

  expect rows.sorted() == List.filled_by(size, row => row)
  var worst = 0.0
  for column, row in rows {
    used = links[row].first_where(link => link.column == column) else panic("only links are used")
    worst = max(worst, used.cost)
  }

  expect expected == worst
}

test "a row gives up its cheapest column to one that has no other" {
  (first, second) = (Link { column: 0, cost: 1.0 }, Link { column: 1, cost: 2.0 })
  expect owners([[first, second], [first]]) == [1, 0]
  expect owners([[first], [first]]) is none
}
