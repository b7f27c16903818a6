// Why a small gap means that a point is near some place on an edge, and why no path vanishes.
part of paths

spec fn squared_distance(a: Point, b: Point) -> Int {
  (b.x - a.x) * (b.x - a.x) + (b.y - a.y) * (b.y - a.y)
}

// How far along the edge's line a point is, as a fraction of the edge.
spec fn projection(edge: Segment, point: Point) -> Along {
  Segment { from, to } = edge
  Along {
    part: (to.x - from.x) * (point.x - from.x) + (to.y - from.y) * (point.y - from.y),
    whole: squared_distance(from, to),
  }
}

spec fn exact_gap(edge: Segment, point: Point) -> Int {
  opaque

  Segment { from, to } = edge
  Along { part, whole } = projection(edge, point)
  across = (to.x - from.x) * (point.y - from.y) - (to.y - from.y) * (point.x - from.x)
  if 0 < part < whole { return across * across }
  squared_distance(if part <= 0 { from } else { to }, point) * max(whole, 1)
}

proof fn a_small_gap_is_near(edge: Segment, point: Point, reach: Int) {
  require edge.from != edge.to
  require exact_gap(edge, point) <= reach * reach * squared_distance(edge.from, edge.to)
  claim edge.passes_near(point, reach)

  along = projection(edge, point)
  prove along.whole >= 1
  if along.part <= 0 {
    prove edge.is_near_at(Along { part: 0, whole: 1 }, point, reach)
  } else if along.part >= along.whole {
    prove edge.is_near_at(Along { part: 1, whole: 1 }, point, reach)
  } else {
    the_foot_is_near(edge, point, reach)
  }
}

proof fn the_foot_is_near(edge: Segment, point: Point, reach: Int) {
  spec (u, v) = (edge.to.x - edge.from.x, edge.to.y - edge.from.y)
  spec across = u * (point.y - edge.from.y) - v * (point.x - edge.from.x)
  spec along = projection(edge, point)

  require along.is_valid(), across * across <= reach * reach * along.whole

  claim edge.is_near_at(along, point, reach)

  x = point.x * along.whole - along.mix(edge.from.x, edge.to.x)
  y = point.y * along.whole - along.mix(edge.from.y, edge.to.y)

  // The way from the foot to the point is at a right angle to the edge.
  prove x == -v * across and y == u * across
  is_square_to(u, v, x, y, across, along.whole, reach)
}

proof fn is_square_to(u: Int, v: Int, x: Int, y: Int, across: Int, whole: Int, reach: Int) {
  require x == -v * across, y == u * across, whole == u * u + v * v
  require across * across <= reach * reach * whole
  claim x * x + y * y <= reach * reach * whole * whole

  prove x * x + y * y == across * across * whole
}

proof fn less_strays_no_further(points: [Point], start: Int, end: Int, less: Int, tolerance: Int) {
  require 0 <= less <= tolerance, can_replace(points, start, end, less)
  claim can_replace(points, start, end, tolerance)

  edge = Segment { from: points[start], to: points[end] }
  prove every index in start + 1..end { edge.passes_near(points[index], tolerance) } by {
    is_within_a_longer_reach(edge, points[index], less, tolerance)
  }
}

proof fn is_within_a_longer_reach(edge: Segment, point: Point, reach: Int, longer: Int) {
  require 0 <= reach <= longer, edge.passes_near(point, reach)
  claim edge.passes_near(point, longer)
}

pub proof fn nothing_goes_at_one_place(points: [Point], kept: [Int], tolerance: Int, at: Int) {
  require is_thinned(points, kept, tolerance), 0 <= at < kept.size
  require every index in kept { points[index] == points[0] }
  claim every index in 0..kept[at] + 1 { points[index] == points[0] }
  decreases at

  if at > 0 { nothing_goes_at_one_place(points, kept, tolerance, at - 1) }
}
