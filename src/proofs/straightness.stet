// The nearest spot of an edge is one of its ends, or else the one that's square on to the corner.
part of straightness

proof fn nearest_spot_tells(edge: Complex, corner: Complex) {
  spec along = edge.turn_to(corner).x
  spec across = edge.turn_to(corner).y
  spec span = edge.squared_length()
  claim if along <= 0 {
    passes_close(edge, corner) == (4 * corner.squared_length() < 9)
  }

  claim if along >= span {
    passes_close(edge, corner) == (4 * corner.minus(edge).squared_length() < 9)
  }

  claim if 0 < along < span {
    passes_close(edge, corner) == (4 * (across * across) < 9 * span)
  }

  if along <= 0 { start_tells(edge, corner) }
  if along >= span { end_tells(edge, corner) }
  if 0 < along < span { foot_tells(edge, corner) }
}

proof fn start_tells(edge: Complex, corner: Complex) {
  require edge.turn_to(corner).x <= 0
  claim passes_close(edge, corner) == (4 * corner.squared_length() < 9)

  prove Spot { done: 0, whole: 1 }.is_close(edge, corner) == (4 * corner.squared_length() < 9)
  prove every spot: Spot {
    if spot.is_close(edge, corner) { 4 * corner.squared_length() < 9 }
  } by {
    start_is_nearest(edge, corner, spot)
  }
}

proof fn start_is_nearest(edge: Complex, corner: Complex, spot: Spot) {
  require edge.turn_to(corner).x <= 0, spot.is_close(edge, corner)
  claim 4 * corner.squared_length() < 9

  (done, whole, along) = (spot.done, spot.whole, edge.turn_to(corner).x)
  prove spot.miss(edge, corner)
    == whole * whole * corner.squared_length()
      - 2 * (done * whole) * along
      + done * done * edge.squared_length()

  // So moving away from the start can only add to the distance.
  prove (done * whole) * along <= 0 and done * done * edge.squared_length() >= 0
}

// Seen from the other end, it's the start.
proof fn end_tells(edge: Complex, corner: Complex) {
  require edge.turn_to(corner).x >= edge.squared_length()
  claim passes_close(edge, corner) == (4 * corner.minus(edge).squared_length() < 9)

  offset = corner.minus(edge)
  prove Spot { done: 1, whole: 1 }.is_close(edge, corner) == (4 * offset.squared_length() < 9)
  prove every spot: Spot {
    if spot.is_close(edge, corner) { 4 * offset.squared_length() < 9 }
  } by {
    back = Spot { done: spot.whole - spot.done, whole: spot.whole }
    start_is_nearest(edge.scaled(-1), offset, back)
  }
}

proof fn foot_tells(edge: Complex, corner: Complex) {
  spec across = edge.turn_to(corner).y
  spec span = edge.squared_length()

  require 0 < edge.turn_to(corner).x < edge.squared_length()

  claim passes_close(edge, corner) == (4 * (across * across) < 9 * span)

  foot = Spot { done: edge.turn_to(corner).x, whole: span }
  prove foot.miss(edge, corner) == across * across * span
  prove every spot: Spot {
    if spot.is_close(edge, corner) { 4 * (across * across) < 9 * span }
  } by {
    foot_is_nearest(edge, corner, spot)
  }
}

proof fn foot_is_nearest(edge: Complex, corner: Complex, spot: Spot) {
  spec across = edge.turn_to(corner).y
  spec span = edge.squared_length()

  require edge.squared_length() > 0, spot.is_close(edge, corner)

  claim 4 * (across * across) < 9 * span

  beside = spot.whole * edge.turn_to(corner).x - spot.done * span
  prove spot.miss(edge, corner) * span
    == beside * beside + spot.whole * spot.whole * (across * across)
  prove 4 * spot.miss(edge, corner) * span < 9 * spot.whole * spot.whole * span
  square_cancels(spot.whole, across * across, span)
}

proof fn square_cancels(factor: Int, square: Int, divisor: Int) {
  require 4 * (factor * factor * square) < 9 * (factor * factor * divisor)
  claim 4 * square < 9 * divisor
}
