// What's left of a path once its edges of no length are gone.
part of scaling

proof fn tidying_drops_repeats(path: [Vertex], end: Point) {
  claim has_no_repeats(tidied(path, end), end)
  claim tidied(path, end).is_empty() == every vertex in path { vertex.point == end }

  if path.last() is some(last) { tidying_drops_repeats(path[..path.size - 1], last.point) }
}

proof fn one_place_is_left(points: [Point]) {
  claim (points.deduped().size < 2) == every point in points { point == points[0] }
  claim points.deduped().last() == points.last()

  if points.size > 0 { one_place_is_left(points[..points.size - 1]) }
}
