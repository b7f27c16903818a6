// The spec's three promises, worded afresh for the tiles that a caller gets. They follow from
// promises.stet, and so also show that nothing there is too weak for them.
part of tileclip

spec fn has_feature<Label: Owned + Copy>(tile: Tile<Label>, index: Int) -> Bool {
  any feature in tile.features { feature.index == index }
}

// With no margin, each point of the drawing is in exactly one tile per level.
internal fn each_point_is_in_one_tile(
  features: [Feature<Int>],
  options: Options,
  index: Int,
  zoom: Int,
) -> List<Tile<Int>> {
  proved require 0 <= index < features.size and features[index].shape is :point(_)
  proved require options.margin is :units(0) | :fraction(0, _),
    options.min_zoom <= zoom <= options.max_zoom
  claim if succeeds {
    result.count(tile => tile.id.zoom == zoom and has_feature(tile, index)) == 1
  }

  pyramid = Pyramid.new(features, options)
  tiles = pyramid.tiles()
  proof one_tile_has_the_point(pyramid, tiles, features[index].shape, index, zoom)
  tiles
}

// With any margin, a tile has a vertex at just the point where an edge crosses a side of its
// square, rounded. That depends only on the edge and the side, so neighbors agree. With a margin, a
// level or upright edge needs no vertex there, since it isn't rounded at all.
internal proof fn neighbors_agree(plan: Layout, id: TileId, edge: geometry.Segment, point: Point) {
  spec window = plan.window_at(id)
  spec square = window.square
  spec is_on_upright = (point.x == square.left or point.x == square.right)
    and edge.across_x(point.x).is_within(square.top, square.bottom)
    and edge.across_x(point.x).rounds_to(point.y)
  spec is_on_level = (point.y == square.top or point.y == square.bottom)
    and edge.across_y(point.y).is_within(square.left, square.right)
    and edge.across_y(point.y).rounds_to(point.x)

  require edge.is_in_range(), is_on_upright or is_on_level
  require edge.is_slanted() or plan.margin_at(id) == 0

  claim strokes.path_of(window, edge).has(point)

  bounds = window.bounds
  if window.has_margin() {
    prove if is_on_upright { edge.across_x(point.x).is_within(bounds.top, bounds.bottom) }
    prove if is_on_level { edge.across_y(point.y).is_within(bounds.left, bounds.right) }
  } else {
    geometry.rounds_one_way(edge.across_x(point.x))
    geometry.rounds_one_way(edge.across_y(point.y))
    prove bounds.is_touched_by(edge)
    prove bounds.meets(edge.reversed()) by { geometry.holds_both_ends(bounds, edge) }
    prove bounds.first_point_of(edge) == point or bounds.first_point_of(edge.reversed()) == point
  }
}

// Two neighbors measure a place from corners that are a side apart. They round it to the same step,
// so scaling keeps them together, on their common border and all through their margins.
internal proof fn neighbors_round_alike(scale: Scale, units: Int) {
  require scale.is_valid(), scale.side - scale.margin <= units <= scale.side + scale.margin
  claim scale.nearest_step(units) == scale.nearest_step(units - scale.side) + scale.extent
  claim scale.nearest_step(0) == 0 and scale.nearest_step(scale.side) == scale.extent
}

// Thinning can't make a shape vanish: if what stays of a path is at one place, so was all of it.
internal proof fn thinning_leaves_two_places(points: [Point], kept: [Int], tolerance: Int) {
  require paths.is_thinned(points, kept, tolerance)
  require every index in kept { points[index] == points[0] }
  claim every point in points { point == points[0] }

  paths.nothing_goes_at_one_place(points, kept, tolerance, kept.size - 1)
}

// An edge that clipping made is always flagged, and a real one never is: a ring's edge is either a
// stroke of one of the polygon's own and has no flag, or is on the border and has the right flag.
internal proof fn each_edge_has_the_right_flag(
  source: polygons.Rings,
  shown: Polygon,
  window: Window,
  which: Int,
  at: Int,
  edge: geometry.Segment,
) {
  require Source.polygon(source).is_cut_to(Piece.polygon(shown), window)
  require 0 <= which < shown.rings.size and 0 <= at < shown.rings[which].size

  spec ring = shown.rings[which]
  spec origin = window.square.top_left()
  spec is_stroke = any own in source.all_edges() {
    path = strokes.path_of(window, own)
    window.bounds.is_crossed_by(own) and path.has(edge.from) and path.has(edge.to)
  }

  require tallies.is_at(ring[at].point, origin, edge.from), edge.from != edge.to
  require tallies.is_at(ring[if at + 1 < ring.size { at + 1 } else { 0 }].point, origin, edge.to)

  claim (is_stroke and not ring[at].is_edge_artificial)
    or rim.is_true_border(window.bounds, source.all_edges(), edge, ring[at].is_edge_artificial)

  flagged = tallies.Edge { segment: edge, is_artificial: ring[at].is_edge_artificial }

  tallies.each_edge_is_counted(flagged, ring, ring[0].point, origin, at)

  // So it's either due, which only strokes are, or one of the extra edges along the border.
  polygons.only_strokes_are_due(flagged, source.all_edges(), window)
}

// The code and its claims both ask a window these questions, so this says what the answers are. A
// margin includes all four of its borders. With none, the far borders are the neighbors', if any.
internal proof fn a_tile_owns_its_window(plan: Layout, id: TileId, edge: geometry.Segment) {
  spec (window, margin) = (plan.window_at(id), plan.margin_at(id))
  spec (side, last) = (plan.side_at(id.zoom), grid.count_at(id.zoom) - 1)
  spec x = edge.from.x - plan.world.left - id.x * side
  spec y = edge.from.y - plan.world.top - id.y * side
  spec is_in_next_column = margin == 0 and x == side and id.x < last
  spec is_in_next_row = margin == 0 and y == side and id.y < last

  require plan.has(id)

  claim window.has_margin() == (margin > 0)
  claim window.owns(edge.from)
    == (-margin <= x <= side + margin
      and -margin <= y <= side + margin
      and not is_in_next_column
      and not is_in_next_row)
  claim window.disowns_line_of(edge)
    == ((is_in_next_column and edge.from.x == edge.to.x)
      or (is_in_next_row and edge.from.y == edge.to.y))
}
