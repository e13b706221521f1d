// Lemmas for measuring gaps.
part of placement

proof fn root_is_taken_out(excess: Int, product: Int, length: Int) {
  require length > 0
  claim (signed_square_of(excess) * (length * length) <= signed_square_of(product))
    == ((excess * length - product) * length <= 0)
}

proof fn Placement.wider_gap_will_do(self, from: Complex, to: Complex, gap: Int, wider: Int) {
  require @brings(from, to, gap), gap <= wider
  claim @brings(from, to, wider)

  (ours, theirs) = @offsets(from, to)
  squares = 10_000 * (ours.squared_length() + theirs.squared_length())
  (short, long) = (gap * @count.value(), wider * @count.value())
  signed_squares_keep_order(
    squares - long * long,
    squares - short * short,
    @turn.value().squared_length(),
  )
}

proof fn Distance.roots_tell(
  self,
  gap: Int,
  count: Int,
  squared_turn: Int,
  quotient: Int,
  root: Int,
) {
  require is_signed_root(quotient, signed_square_of(@product.value()), squared_turn)
  require is_signed_root(root, quotient - @squares.value(), count * count)
  claim @is_at_most(gap, count, squared_turn) == (gap >= 0 and gap >= -root)

  square = (gap * count) * (gap * count)
  signed_root_tells(
    @squares.value() - square,
    quotient,
    signed_square_of(@product.value()),
    squared_turn,
  )
  signed_root_tells(-gap, root, quotient - @squares.value(), count * count)
}

pub proof fn Placement.ring_allows_wider_gap(
  self,
  from: [Vector],
  to: [Vector],
  gap: Int,
  wider: Int,
) {
  require @brings_ring(from, to, gap), gap <= wider
  claim @brings_ring(from, to, wider)

  prove every route: Route {
    if @brings_all(walked(from, route), to, gap) { @brings_all(walked(from, route), to, wider) }
  } by {
    corners = walked(from, route)
    prove every at in 0..corners.size { @brings(corners[at].value(), to[at].value(), wider) } by {
      @wider_gap_will_do(corners[at].value(), to[at].value(), gap, wider)
    }
  }
}
