// Each fact is proved for one edge, and then added up along a path.
part of ray

pub proof fn path_splits(path: [Vector], at: Int, start: Vector) {
  require 0 <= at < path.size
  claim is_on(path, start) == (is_on(path[..at + 1], start) or is_on(path[at..], start))
  claim crossing_count(path, start, rightward())
    == crossing_count(path[..at + 1], start, rightward())
      + crossing_count(path[at..], start, rightward())

  last = path.size - 1
  if at < last {
    path_splits(path[..last], at, start)
    prove path[..last][..at + 1] == path[..at + 1]
    prove path[..last][at..] == path[at..][..last - at]
  }
}

// If a ray starts clear of a path, one straight edge between the path's ends can stand in for it.
pub proof fn only_ends_count(path: [Vector], start: Vector) {
  require path.size > 0, is_clear(path, start)

  spec first = way(start, path[0])
  spec last = way(start, path[path.size - 1])
  claim not is_on(path, start) and not touches(first, last)
  claim crossing_count(path, start, rightward()) % 2 == Int(crosses(rightward(), first, last))

  prove every line: Complex {
    if is_all_left(path, start, line) {
      not is_on(path, start)
        and not touches(first, last)
        and crossing_count(path, start, rightward()) % 2 == Int(crosses(rightward(), first, last))
    }
  } by {
    path_left_of_line(path, start, line)
    edge_left_of_line(first, last, line)
  }
}

// Whatever is left of a line can only pass the ray's level on that side of the ray's start.
spec fn crosses_beside(line: Complex, a: Complex, b: Complex) -> Bool {
  line.y < 0 and is_left(rightward(), a) != is_left(rightward(), b)
}

proof fn edge_left_of_line(a: Complex, b: Complex, line: Complex) {
  require is_left(line, a), is_left(line, b)
  claim not touches(a, b)
  claim crosses(rightward(), a, b) == crosses_beside(line, a, b)

  prove a.turn_to(b).y * line.y == line.turn_to(b).y * a.y - line.turn_to(a).y * b.y
  prove line.turn_to(b).scaled(a.squared_length()) == line.turn_to(a).times(a.turn_to(b))
}

proof fn path_left_of_line(path: [Vector], start: Vector, line: Complex) {
  require path.size > 0, is_all_left(path, start, line)

  spec last = path.size - 1
  claim not is_on(path, start)
  claim crossing_count(path, start, rightward()) % 2
    == Int(crosses_beside(line, way(start, path[0]), way(start, path[last])))

  if last > 0 {
    path_left_of_line(path[..last], start, line)
    edge_left_of_line(way(start, path[last - 1]), way(start, path[last]), line)
  }
}
