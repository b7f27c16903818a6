// Lemmas for the claims in tileclip.stet and cutting.stet, and for the first law in proved.stet.
part of tileclip

proof fn unshared_shapes_show_nothing(plan: Layout, sources: [Source], node: Node, id: TileId) {
  require node.is_right(plan, sources), plan.has(id), node.cell.id.covers(id)
  claim every index, source in sources {
    source.is_cut_to(none, plan.window_at(id))
      or any share in node.shares { share.feature == index }
  }

  layout.windows_nest(plan, node.cell.id, id)
  prove every source in sources {
    if not source.reaches(node.window) { source.is_cut_to(none, plan.window_at(id)) }
  } by {
    shapes.shows_nothing_below(source, node.window, plan.window_at(id))
  }
}

// The position of the quarter of `top` that covers a tile, or -1 if none does.
spec fn branch_to(top: TileId, id: TileId) -> Int {
  opaque

  claim -1 <= result < 4

  if child_of(top, :top_left).covers(id) { return 0 }
  if child_of(top, :top_right).covers(id) { return 1 }
  if child_of(top, :bottom_left).covers(id) { return 2 }
  if child_of(top, :bottom_right).covers(id) { 3 } else { -1 }
}

proof fn one_quarter_covers(top: TileId, id: TileId) {
  require 0 <= top.zoom <= limits.zoom,
    0 <= top.x < limits.tile_count,
    0 <= top.y < limits.tile_count
  claim Int(child_of(top, :top_left).covers(id))
      + Int(child_of(top, :top_right).covers(id))
      + Int(child_of(top, :bottom_left).covers(id))
      + Int(child_of(top, :bottom_right).covers(id))
    == Int(top.covers(id) and id != top)
  decreases max(id.zoom, 0)

  if id.zoom > 0 { one_quarter_covers(top, id.parent()) }
}

proof fn branches_are_quarters(plan: Layout, top: TileId, quarter: Quarter) {
  require plan.has(top)
  claim every id: TileId {
    child_of(top, quarter).covers(id) == (branch_to(top, id) == Int(quarter))
  } by {
    prove plan.cell_at(top).id == top
    one_quarter_covers(top, id)
  }

  claim every id: TileId { (top.covers(id) and id != top) == (branch_to(top, id) >= 0) }
}

// Like `are_all_from`, but for only the first few quarters of `top`.
spec fn Pyramid.are_all_before(self, top: TileId, count: Int, tiles: [Tile<Label>]) -> Bool {
  (every tile in tiles {
    @is_true(tile) and top.covers(tile.id) and branch_to(top, tile.id) < count
  })
    and (every j in 0..tiles.size {
      every i in 0..j { tiles[i].id != tiles[j].id }
    })
    and every id: TileId {
      if @has(id) and top.covers(id) and branch_to(top, id) < count {
        @is_blank(id) or any tile in tiles { tile.id == id }
      }
    }
}

proof fn Pyramid.adds_a_quarter(
  self,
  top: TileId,
  quarter: Quarter,
  earlier: [Tile<Label>],
  added: [Tile<Label>],
) {
  require @layout.has(top),
    @are_all_before(top, Int(quarter), earlier),
    @are_all_from(child_of(top, quarter), added)
  claim @are_all_before(top, Int(quarter) + 1, earlier + added)

  branches_are_quarters(@layout, top, quarter)
}

internal spec fn has_feature<Label: Owned + Copy>(tile: Tile<Label>, index: Int) -> Bool {
  any feature in tile.features { feature.index == index }
}

internal proof fn one_tile_has_the_point(
  pyramid: Pyramid<Int>,
  tiles: [Tile<Int>],
  shape: Shape,
  index: Int,
  zoom: Int,
) {
  spec plan = pyramid.layout

  require 0 <= index < pyramid.sources.size and pyramid.sources[index].is_made_from(shape)
  require shape is :point(given) and plan.world.holds(given)
  require plan.has_no_margin(), plan.min_zoom <= zoom <= plan.max_zoom
  require every tile in tiles { pyramid.is_true(tile) }
  require every j in 0..tiles.size {
    every i in 0..j { tiles[i].id != tiles[j].id }
  }

  require every id: TileId {
    if pyramid.has(id) {
      pyramid.is_blank(id) or any tile in tiles { tile.id == id }
    }
  }

  claim tiles.count(tile => tile.id.zoom == zoom and has_feature(tile, index)) == 1

  if shape is :point(point) {
    source = pyramid.sources[index]
    prove source is :point(kept) and kept == point by { unfold source.is_made_from(shape) }
    layout.one_tile_owns_each_point(plan, zoom, point)

    prove every tile in tiles {
      pyramid.has(tile.id) and has_feature(tile, index) == plan.window_at(tile.id).owns(point)
    }

    if tiles.find_where(tile => tile.id.zoom == zoom and has_feature(tile, index)) is some(at) {
      count_differs_at(
        tiles,
        at,
        tile => tile.id.zoom == zoom and has_feature(tile, index),
        _ => false,
      )
    }
  }
}

// Whether each feature is reduced or left out as it should be, and no other is added.
spec fn are_reduced<Label: Owned + Copy>(
  features: [TileFeature<Label>],
  kept: [TileFeature<Label>],
  scale: Scale,
  tolerances: [Int],
) -> Bool {
  (every feature in features { 0 <= feature.index < tolerances.size })
    and (every shown in kept {
      any feature in features {
        feature.index == shown.index
          and identical(feature.label, shown.label)
          and is_reduced(feature.piece, shown.piece, scale, tolerances[feature.index])
      }
    })
    and every feature in features {
      is_reduced(feature.piece, none, scale, tolerances[feature.index])
        or any shown in kept { shown.index == feature.index }
    }
}
