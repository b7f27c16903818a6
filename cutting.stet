// What's behind the calls in tileclip.stet: preparing a drawing, going down the pyramid, and making
// a tile.
part of tileclip

// A tile that hasn't been cut yet, with its share of each feature that reaches it.
type Node { cell: Cell, window: Window, shares: List<Share> }

fn tolerances_of<Label: Owned + Copy>(features: [Feature<Label>], plan: Layout) -> List<Int>
    fails Problem {
  claim never panics
  claim succeeds
    == every feature in features { layout.is_usable_tolerance(feature.tolerance, plan.extent) }

  claim if succeeds {
    result == features.map(feature => feature.tolerance else plan.tolerance)
  }

  var tolerances = List<Int>()
  for index, feature in features {
    tolerances.push(plan.tolerance_for(index, feature.tolerance))
  }

  tolerances
}

// Only thinning needs these, so they aren't looked for unless some ring may be thinned.
fn boundaries_of<Label: Owned + Copy>(features: [Feature<Label>], tolerances: [Int]) -> Boundaries {
  proved require every feature in features { is_shape_in(geometry.drawing_bounds(), feature.shape) }
  proved require tolerances.size == features.size,
    every tolerance in tolerances { limits.allow_tolerance(tolerance) }
  claim never panics

  var is_needed = false
  for index, feature in features {
    if tolerances[index] > 0 and feature.shape is :polygon(_) { is_needed = true }
  }

  if not is_needed { return Boundaries {} }
  Boundaries.new(features.map(feature => feature.shape), tolerances)
}

// This is a walk that keeps its tiles. It has no visitor, since a proof can't follow one through a
// recursion.
fn Pyramid.collect_from(self, node: Node, edit tiles: List<Tile<Label>>) {
  spec top = node.cell.id
  spec start = old tiles.size

  proved require node.is_right(@layout, @sources)
  claim never panics except [polygons.ring_is_broken, "deep recursion"]
  claim tiles.size >= start and identical(tiles[..start], old tiles)
  claim tiles.size >= start and @are_all_from(top, tiles[start..])
  decreases @layout.max_zoom - node.cell.id.zoom

  zoom = node.cell.id.zoom
  if node.shares.is_empty() {
    prove every id: TileId {
      if @has(id) and top.covers(id) { @is_blank(id) }
    } by {
      unshared_shapes_show_nothing(@layout, @sources, node, id)
    }

    return
  }

  if zoom >= @layout.min_zoom and @cut(node) is some(tile) { tiles.push(tile) }
  if zoom >= @layout.max_zoom { return }

  proof branches_are_quarters(@layout, top, :top_left)
  for at, quarter in Quarter.all {
    invariant @are_all_before(top, at, tiles[start..])

    spec earlier = tiles
    proof layout.quarters_nest(@layout, top, quarter)

    // allow(deep-input): It goes one call deeper for each zoom level, and there are at most 62.
    @collect_from(@narrow(node, node.cell.quarter(quarter)), edit tiles)
    proof @adds_a_quarter(top, quarter, earlier[start..], tiles[earlier.size..])
  }
}

// Returns false if the walk was stopped.
fn Pyramid.walk_from<Label: Owned + Copy, E>(
  self,
  node: Node,
  visit: fn(take Tile<Label>) -> Next fails E,
) -> Bool fails E {
  proved require node.is_right(@layout, @sources)
  decreases @layout.max_zoom - node.cell.id.zoom

  zoom = node.cell.id.zoom
  if node.shares.is_empty() { return true }
  if zoom >= @layout.min_zoom and @cut(node) is some(tile) {
    match @hand_over(tile, visit) {
      :descend => {}
      :skip => return true
      :stop => return false
    }
  }

  if zoom >= @layout.max_zoom { return true }
  for quarter in Quarter.all {
    proof layout.quarters_nest(@layout, node.cell.id, quarter)

    // allow(deep-input): It goes one call deeper for each zoom level, and there are at most 62.
    if not @walk_from(@narrow(node, node.cell.quarter(quarter)), visit) { return false }
  }

  true
}

fn Pyramid.hand_over<Label: Owned + Copy, E>(
  self,
  take tile: Tile<Label>,
  visit: fn(take Tile<Label>) -> Next fails E,
) -> Next fails E {
  // A visitor only ever gets true tiles.
  proved require @is_true(tile)

  visit(tile)
}

fn Pyramid.narrow(self, node: Node, cell: Cell) -> Node {
  proved require node.is_right(@layout, @sources)
  proved require @layout.has_cell(cell), node.cell.id.covers(cell.id)
  claim never panics
  claim result.is_right(@layout, @sources)
  claim result.cell == cell

  window = @layout.window_of(cell)
  proof layout.windows_nest(@layout, node.cell.id, cell.id)
  prove every source in @sources {
    if source.reaches(window) { source.reaches(node.window) }
  } by {
    shapes.reaches_the_outer(source, node.window, window)
  }

  var shares = List<Share>()
  for at, share in node.shares {
    invariant every kept in shares {
      at > 0
        and 0 <= kept.feature <= node.shares[at - 1].feature
        and @sources[kept.feature].is_shared(kept, window)
    }

    invariant every j in 0..shares.size {
      every i in 0..j { shares[i].feature < shares[j].feature }
    }

    if @sources[share.feature].narrow(share, node.window, window) is some(kept) {
      shares.push(kept)
    }
  }

  Node { cell, window, shares }
}

// Returns none if the tile would be empty.
fn Pyramid.cut(self, node: Node) -> Tile<Label>? {
  proved require node.is_right(@layout, @sources), @has(node.cell.id)
  claim never panics except [polygons.ring_is_broken]
  claim if result is some(tile) {
    tile.id == node.cell.id and @is_true(tile)
  } else {
    @is_blank(node.cell.id)
  }

  Cell { id, square, .. } = node.cell
  var features = @clip(node)
  if @layout.scale_of(node.cell) is some(scale) {
    features = reduced(features, scale, @tolerances, @boundaries, square.top_left())
  }

  if features.is_empty() { return none }
  Tile { id, square, margin: @layout.margin_of(node.cell), features }
}

// Returns a tile's features in the drawing's units.
fn Pyramid.clip(self, node: Node) -> List<TileFeature<Label>> {
  proved require node.is_right(@layout, @sources)
  claim never panics except [polygons.ring_is_broken]
  claim are_in_order(result)
  claim every feature in result {
    @is_labeled(feature)
      and @sources[feature.index].is_cut_to(feature.piece, node.window)
      and is_piece_in(node.window.local_bounds(), feature.piece)
  }

  claim every index, source in @sources {
    source.is_cut_to(none, node.window) or any feature in result { feature.index == index }
  }

  var features = List<TileFeature<Label>>()
  for at, share in node.shares {
    invariant every feature in features { at > 0 and feature.index <= node.shares[at - 1].feature }

    invariant every done in node.shares[..at] {
      @sources[done.feature].is_cut_to(none, node.window)
        or any feature in features { feature.index == done.feature }
    }

    piece = @sources[share.feature].clip(share, node.window) else continue
    features.push(TileFeature { index: share.feature, label: @labels[share.feature], piece })
  }

  features
}

// Scales and thins a tile's features, and leaves out those that are too small to see.
// `tolerances` has one for each feature of the drawing, and `origin` is the tile's corner there.
fn reduced<Label: Owned + Copy>(
  features: [TileFeature<Label>],
  scale: Scale,
  tolerances: [Int],
  boundaries: Boundaries,
  origin: Point,
) -> List<TileFeature<Label>> {
  proved require sharing.is_corner(origin), scale.is_valid(), are_in_order(features)
  proved require every tolerance in tolerances { 0 <= tolerance <= scale.extent }
  proved require every feature in features {
    0 <= feature.index < tolerances.size and is_piece_in(scale.bounds(), feature.piece)
  }

  claim never panics
  claim are_in_order(result) and are_reduced(features, result, scale, tolerances)

  var kept = List<TileFeature<Label>>()
  for at, feature in features {
    // This spares an importer a search, which it would repeat for each type of label.
    invariant are_reduced(features[..at], kept, scale, tolerances)

    index = feature.index
    reduction = Reduction {
      feature: index,
      tolerance: tolerances[index],
      scale,
      origin,
      boundaries,
    }

    piece = reduction.piece(feature.piece) else continue
    kept.push(TileFeature { ..feature, piece })
  }

  kept
}
