// The package's laws: the spec's three promises, worded afresh. They follow from the claims on the
// code, and so also show that those aren't too weak. Each promise's main law comes first, and the
// comments on the rest say what they add.
//
// This file is only here for its proofs, and users can't import it. Stet finds it by its name.
import ./clip/geometry { Bounds, Point, Segment, rounds_one_way }
import ./clip/grid { Cell, Square, Window }
import ./clip/layout { Layout }
import ./clip/limits
import ./clip/paths
import ./clip/polygons { Polygon }
import ./clip/rim
import ./clip/scaling { Scale }
import ./clip/shapes { Piece, Source }
import ./clip/strokes
import ./clip/tallies
import ./tileclip {
  Feature, Next, Options, Pyramid, Tile, TileId, has_feature, one_tile_has_the_point,
}

// Promise 1: with no margin, every point belongs to exactly one tile per level.

// This is about the tiles that a caller gets.
pub fn each_point_is_in_one_tile(
  features: [Feature<Int>],
  options: Options,
  index: Int,
  zoom: Int,
) -> List<Tile<Int>> {
  proved require 0 <= index < features.size and features[index].shape is :point(_)
  proved require options.margin is :units(0) | :fraction(0, _),
    options.min_zoom <= zoom <= options.max_zoom
  claim if succeeds {
    result.count(tile => tile.id.zoom == zoom and has_feature(tile, index)) == 1
  }

  pyramid = Pyramid.new(features, options)
  tiles = pyramid.tiles()
  proof one_tile_has_the_point(pyramid, tiles, features[index].shape, index, zoom)
  tiles
}

// That doesn't say which tile it is, so this says what a pyramid's windows own. A margin includes
// all four of its borders. With none, the far borders are the neighbors', if any. The code and its
// claims both ask a window these questions, and would agree on a wrong answer.
pub proof fn a_tile_owns_its_window(plan: Layout, id: TileId, edge: Segment) {
  spec (window, margin) = (plan.window_at(id), plan.margin_at(id))
  spec (side, last) = (plan.side_at(id.zoom), grid.count_at(id.zoom) - 1)
  spec x = edge.from.x - plan.world.left - id.x * side
  spec y = edge.from.y - plan.world.top - id.y * side
  spec is_in_next_column = margin == 0 and x == side and id.x < last
  spec is_in_next_row = margin == 0 and y == side and id.y < last

  require plan.has(id)

  claim window.has_margin() == (margin > 0)
  claim window.owns(edge.from)
    == (-margin <= x <= side + margin
      and -margin <= y <= side + margin
      and not is_in_next_column
      and not is_in_next_row)
  claim window.disowns_line_of(edge)
    == ((is_in_next_column and edge.from.x == edge.to.x)
      or (is_in_next_row and edge.from.y == edge.to.y))
}

// The laws above are about a pyramid whose options have passed their checks. This and the next are
// about quartering itself, in any square. The top cell owns just its square, with all its border.
pub proof fn the_root_owns_the_world(world: Square, point: Point) {
  claim Cell.root(world).window(0).owns(point)
    == (world.left <= point.x <= world.left + world.side
      and world.top <= point.y <= world.top + world.side)
}

// Each point of a cell is in exactly one of its quarters, and they have no others.
pub proof fn one_quarter_owns_each_point(cell: Cell, point: Point) {
  require cell.square.side > 0, cell.square.side % 2 == 0
  claim Int(cell.quarter(:top_left).window(0).owns(point))
      + Int(cell.quarter(:top_right).window(0).owns(point))
      + Int(cell.quarter(:bottom_left).window(0).owns(point))
      + Int(cell.quarter(:bottom_right).window(0).owns(point))
    == Int(cell.window(0).owns(point))
}

// Promise 2: neighboring tiles agree exactly on where a line crosses their common border.

// With any margin, a tile has a vertex at just the point where an edge crosses a side of its
// square, rounded. That depends only on the edge and the side, so neighbors agree. With a margin, a
// level or upright edge needs no vertex there, since it isn't rounded at all.
pub proof fn neighbors_agree(plan: Layout, id: TileId, edge: Segment, point: Point) {
  spec window = plan.window_at(id)
  spec square = window.square
  spec is_on_upright = (point.x == square.left or point.x == square.right)
    and edge.across_x(point.x).is_within(square.top, square.bottom)
    and edge.across_x(point.x).rounds_to(point.y)
  spec is_on_level = (point.y == square.top or point.y == square.bottom)
    and edge.across_y(point.y).is_within(square.left, square.right)
    and edge.across_y(point.y).rounds_to(point.x)

  require edge.is_in_range(), is_on_upright or is_on_level
  require edge.is_slanted() or plan.margin_at(id) == 0

  claim strokes.path_of(window, edge).has(point)

  bounds = window.bounds
  if window.has_margin() {
    prove if is_on_upright { edge.across_x(point.x).is_within(bounds.top, bounds.bottom) }
    prove if is_on_level { edge.across_y(point.y).is_within(bounds.left, bounds.right) }
  } else {
    geometry.rounds_one_way(edge.across_x(point.x))
    geometry.rounds_one_way(edge.across_y(point.y))
    prove bounds.is_touched_by(edge)
    prove bounds.meets(edge.reversed()) by { geometry.holds_both_ends(bounds, edge) }
    prove bounds.first_point_of(edge) == point or bounds.first_point_of(edge.reversed()) == point
  }
}

// That only puts the point somewhere among each tile's vertices. These two add that with no margin,
// an edge's part in one tile ends at the very point where its part in the other begins, whichever
// way it goes.
pub fn agree_side_by_side(west: Bounds, east: Bounds, segment: Segment) -> Bool {
  proved require west.is_in_range(), east.is_in_range(), segment.is_in_range()
  proved require west.left < west.right, west.right == east.left, east.left < east.right
  proved require west.top == east.top, west.bottom == east.bottom
  proved require segment.across_x(east.left).is_within(east.top, east.bottom)
  claim result

  proof rounds_one_way(segment.across_x(east.left))
  if not (west.is_touched_by(segment) and east.is_touched_by(segment)) { return false }

  (in_west, in_east) = (west.clip(segment), east.clip(segment))
  if segment.from.x < segment.to.x {
    in_west.to == in_east.from
  } else {
    in_east.to == in_west.from
  }
}

pub fn agree_one_above_the_other(north: Bounds, south: Bounds, segment: Segment) -> Bool {
  proved require north.is_in_range(), south.is_in_range(), segment.is_in_range()
  proved require north.top < north.bottom, north.bottom == south.top, south.top < south.bottom
  proved require north.left == south.left, north.right == south.right
  proved require segment.across_y(south.top).is_within(south.left, south.right)
  claim result

  proof rounds_one_way(segment.across_y(south.top))
  if not (north.is_touched_by(segment) and south.is_touched_by(segment)) { return false }

  (in_north, in_south) = (north.clip(segment), south.clip(segment))
  if segment.from.y < segment.to.y {
    in_north.to == in_south.from
  } else {
    in_south.to == in_north.from
  }
}

// These two compare a margin with none. They add that the vertex which both tiles have for a
// slanted edge is the very place where it would be cut with no margin.
pub fn share_a_seam_side_by_side(west: Cell, east: Cell, margin: Int, segment: Segment) -> Bool {
  spec a = west.square
  spec b = east.square

  proved require margin > 0, segment.is_slanted()
  proved require is_in_range(a, margin), is_in_range(b, margin), segment.is_in_range()
  proved require a.side > 0, a.side == b.side, a.top == b.top, a.left + a.side == b.left
  proved require segment.across_x(b.left).is_within(b.top, b.top + b.side)
  claim result

  if not east.window(0).bounds.is_touched_by(segment) { return false }
  bare = east.window(0).bounds.clip(segment)
  meeting = if segment.from.x < segment.to.x { bare.from } else { bare.to }
  west.window(margin).seam_points(segment).has(meeting)
    and east.window(margin).seam_points(segment).has(meeting)
}

pub fn share_a_seam_one_above_the_other(
  north: Cell,
  south: Cell,
  margin: Int,
  segment: Segment,
) -> Bool {
  spec a = north.square
  spec b = south.square

  proved require margin > 0, segment.is_slanted()
  proved require is_in_range(a, margin), is_in_range(b, margin), segment.is_in_range()
  proved require a.side > 0, a.side == b.side, a.left == b.left, a.top + a.side == b.top
  proved require segment.across_y(b.top).is_within(b.left, b.left + b.side)
  claim result

  if not south.window(0).bounds.is_touched_by(segment) { return false }
  bare = south.window(0).bounds.clip(segment)
  meeting = if segment.from.y < segment.to.y { bare.from } else { bare.to }
  north.window(margin).seam_points(segment).has(meeting)
    and south.window(margin).seam_points(segment).has(meeting)
}

// Every tile of every pyramid is within these limits.
pub spec fn is_in_range(square: Square, margin: Int) -> Bool {
  -limits.coordinate <= min(square.left, square.top)
    and max(square.left, square.top) + square.side <= limits.square_end
    and square.side <= limits.side
    and margin <= limits.margin
}

// This adds scaling. Two neighbors measure a place from corners that are a side apart. They round
// it to the same step, so they stay together, on their common border and all through their margins.
pub proof fn neighbors_round_alike(scale: Scale, units: Int) {
  require scale.is_valid(), scale.side - scale.margin <= units <= scale.side + scale.margin
  claim scale.nearest_step(units) == scale.nearest_step(units - scale.side) + scale.extent
  claim scale.nearest_step(0) == 0 and scale.nearest_step(scale.side) == scale.extent
}

// Promise 3: an edge that clipping made is always flagged, and a real one never is.

// A ring's edge is either a stroke of one of the polygon's own and has no flag, or is on the border
// and has the right flag.
pub proof fn each_edge_has_the_right_flag(
  source: polygons.Rings,
  shown: Polygon,
  window: Window,
  which: Int,
  at: Int,
  edge: Segment,
) {
  require Source.polygon(source).is_cut_to(Piece.polygon(shown), window)
  require 0 <= which < shown.rings.size and 0 <= at < shown.rings[which].size

  spec ring = shown.rings[which]
  spec origin = window.square.top_left()
  spec is_stroke = any own in source.all_edges() {
    path = strokes.path_of(window, own)
    window.bounds.is_crossed_by(own) and path.has(edge.from) and path.has(edge.to)
  }

  require tallies.is_at(ring[at].point, origin, edge.from), edge.from != edge.to
  require tallies.is_at(ring[if at + 1 < ring.size { at + 1 } else { 0 }].point, origin, edge.to)

  claim (is_stroke and not ring[at].is_edge_artificial)
    or rim.is_true_border(window.bounds, source.all_edges(), edge, ring[at].is_edge_artificial)

  flagged = tallies.Edge { segment: edge, is_artificial: ring[at].is_edge_artificial }

  tallies.each_edge_is_counted(flagged, ring, ring[0].point, origin, at)

  // So it's either due, which only strokes are, or one of the extra edges along the border.
  polygons.only_strokes_are_due(flagged, source.all_edges(), window)
}

// Beyond the spec's promises: nothing vanishes, and nothing overflows.

// Thinning can't make a shape vanish: if what stays of a path is at one place, so was all of it.
pub proof fn thinning_leaves_two_places(points: [Point], kept: [Int], tolerance: Int) {
  require paths.is_thinned(points, kept, tolerance)
  require every index in kept { points[index] == points[0] }
  claim every point in points { point == points[0] }

  paths.nothing_goes_at_one_place(points, kept, tolerance, kept.size - 1)
}

// A walk doesn't overflow either, whichever tiles its visitor skips or stops at.
pub fn walks_safely(pyramid: Pyramid<Int>, answers: Map<TileId, Next>) {
  claim never panics except [polygons.ring_is_broken, "deep recursion"]

  pyramid.walk(tile => answers.get(tile.id) else :descend)
}

// A generic function's claims are only proved for the types that it's called with. So this calls
// them all, with a label that owns memory.
pub fn cuts_safely(
  features: [Feature<Text>],
  options: Options,
  id: TileId,
) -> (List<Tile<Text>>, Tile<Text>?) {
  claim never panics except [polygons.ring_is_broken, "deep recursion"]

  pyramid = Pyramid.new(features, options)
  (pyramid.tiles(), pyramid.tile(id))
}
