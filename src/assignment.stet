// Gives each row a column of its own, so that the costliest link that's used costs the least.

// A column that a row may have.
pub data Link { column: Size, cost: F64 }

pub spec fn are_in_range(links: [List<Link>]) -> Bool {
  every choices in links {
    every link in choices { link.column < links.size }
  }
}

// Each of the rows appears once.
pub spec fn is_one_for_one(rows: [Int], size: Int) -> Bool {
  rows.size == size
    and (every row in rows { 0 <= row < size })
    and is_permutation(rows, range_list(0, size))
}

// `links` has a list for each row, and there are as many columns as rows. Returns the row that has
// each column, or none if the links can't give every row its own.
pub fn owners(links: [List<Link>]) -> List<Int>? {
  proved require are_in_range(links)
  claim if result is some(rows) { is_one_for_one(rows, links.size) }

  // A row that hasn't been placed waits in a free column.
  var rows = List.filled_by(links.size, column => column), is_free = List.filled(links.size, true)
  for column in 0..links.size {
    while is_free[column] {
      taken = try make_room(edit rows, column, is_free, links)
      is_free[taken] = false
    }
  }

  rows
}

// The row that has `from` would take the link's column. The row that's being placed has no `from`.
type Move { from: Size?, link: Link }

fn is_cheaper(a: Move, b: Move) -> Bool { a.link.cost < b.link.cost }

// Places the row that's waiting in `start`, by the cheapest chain of moves that ends at a free
// column. Returns that column.
fn make_room(edit rows: List<Int>, start: Size, is_free: [Bool], links: [List<Link>]) -> Size? {
  proved require start < links.size == is_free.size
  proved require are_in_range(links) and is_one_for_one(rows, links.size)
  claim is_one_for_one(rows, links.size)
  claim if result is some(taken) { taken < links.size }

  var reached_from = Map<Size, Size?>()
  var moves = Heap.of(links[rows[start]].map(link => Move { from: none, link }), is_cheaper)
  loop {
    invariant every waiting in moves.unordered() {
      waiting.link.column < links.size and (waiting.from else 0) < links.size
    }

    invariant every _, from in reached_from { (from else 0) < links.size }

    move = moves.pop(is_cheaper) else return none
    column = move.link.column
    if reached_from.has(column) { continue }
    reached_from[column] = move.from
    if is_free[column] {
      shift_along(edit rows, start, column, reached_from)
      return column
    }

    for link in links[rows[column]] { moves.push(Move { from: column, link }, is_cheaper) }
  }
}

// Puts the waiting row at the free end of the chain, and swaps it back along that, which moves the
// rest on.
fn shift_along(edit rows: List<Int>, start: Size, free: Size, reached_from: Map<Size, Size?>) {
  proved require free < rows.size and every _, from in reached_from { (from else 0) < rows.size }
  proved require start < rows.size and is_one_for_one(rows, rows.size)
  claim is_one_for_one(rows, old rows.size)

  rows.swap(start, free)
  var column = free
  while reached_from.get(column) is some(some(previous)) {
    rows.swap(column, previous)
    column = previous
  }
}
