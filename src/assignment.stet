// Gives each row a column of its own, so that the costliest link that's used costs the least.

// A column that a row may have.
pub data Link { column: Size, cost: F64 }

pub spec fn are_in_range(links: [List<Link>]) -> Bool {
  every choices in links {
    every link in choices { link.column < links.size }
  }
}

// Each of the rows appears once.
pub spec fn is_one_for_one(rows: [Int], size: Int) -> Bool {
  rows.size == size
    and (every row in rows { 0 <= row < size })
    and is_permutation(rows, range_list(0, size))
}

// `links` has a list for each row, and there are as many columns as rows. Returns the row that has
// each column, or none if the links can't give every row its own.
pub fn owners(links: [List<Link>]) -> List<Int>? {
  proved require are_in_range(links)
  claim if result is some(rows) { is_one_for_one(rows, links.size) }

  var rows = List.filled_by(links.size, column => column)
  for row in 0..links.size {
    if not make_room(edit rows, row, links) { return none }
  }

  rows
}

// The row that has `from` would take the link's column. The row that's being placed has no `from`.
type Move { from: Size?, link: Link }

fn is_cheaper(a: Move, b: Move) -> Bool { a.link.cost < b.link.cost }

// Places `row` by the cheapest chain of moves that ends at a free column. The rows before it have
// been placed, and a column is free if any other has it.
fn make_room(edit rows: List<Int>, row: Int, links: [List<Link>]) -> Bool {
  proved require 0 <= row < links.size and are_in_range(links) and is_one_for_one(rows, links.size)
  claim is_one_for_one(rows, links.size)

  var reached_from = Map<Size, Size?>()
  var moves = Heap.of(links[row].map(link => Move { from: none, link }), is_cheaper)
  loop {
    invariant every waiting in moves.unordered() {
      waiting.link.column < links.size and (waiting.from else 0) < links.size
    }

    invariant every _, from in reached_from { (from else 0) < links.size }

    move = moves.pop(is_cheaper) else return false
    column = move.link.column
    if reached_from.has(column) { continue }
    reached_from[column] = move.from
    owner = rows[column]
    if owner >= row {
      shift_along(edit rows, row, column, reached_from)
      return true
    }

    for link in links[owner] { moves.push(Move { from: column, link }, is_cheaper) }
  }
}

// Puts `row` at the free end of the chain, and swaps it back to the start, which moves the rest on.
fn shift_along(edit rows: List<Int>, row: Int, free: Size, reached_from: Map<Size, Size?>) {
  proved require free < rows.size and every _, from in reached_from { (from else 0) < rows.size }
  proved require is_one_for_one(rows, rows.size)
  claim is_one_for_one(rows, old rows.size)

  rows.swap(rows.find(row) else panic("every row has a column"), free)
  var column = free
  while reached_from.get(column) is some(some(previous)) {
    rows.swap(column, previous)
    column = previous
  }
}
