// How the tiles of one level fit into those above it.
part of layout

pub proof fn halves_evenly(layout: Layout, zoom: Int) {
  spec side = layout.side_at(zoom)

  require 0 <= zoom <= layout.max_zoom

  claim 1 <= side <= layout.world.side and side * count_at(zoom) == layout.world.side
  claim if zoom < layout.max_zoom { side == 2 * layout.side_at(zoom + 1) }

  decreases layout.max_zoom - zoom

  if zoom < layout.max_zoom { halves_evenly(layout, zoom + 1) }
}

pub proof fn count_is_a_shift(zoom: Int) {
  require 0 <= zoom <= limits.zoom
  claim count_at(zoom) == 1 << zoom
}

proof fn is_in_the_world(layout: Layout, zoom: Int, position: Int) {
  spec side = layout.side_at(zoom)

  require 0 <= zoom <= layout.max_zoom, 0 <= position < count_at(zoom)

  claim side >= 1 and 0 <= position <= position * side <= layout.world.side - side

  halves_evenly(layout, zoom)
}

proof fn margin_shrinks(margin: Margin, small: Int, large: Int) {
  require margin.is_valid(), 1 <= small <= large
  claim 0 <= margin.exact_width(small) <= margin.exact_width(large)
  claim (margin.exact_width(small) == 0) == (margin.exact_width(large) == 0)
}

pub proof fn the_root_is_the_world(layout: Layout) {
  spec root = Cell.root(layout.world)

  claim layout.has(root.id) and layout.cell_at(root.id) == root
}

// Quartering gives the tile that has the quarter's id, whose window is inside its parent's.
pub proof fn is_a_quarter_of_its_parent(layout: Layout, id: TileId) {
  require layout.has(id), id.zoom > 0
  claim layout.has(id.parent())
  claim layout.cell_at(id).is_quarter_of(layout.cell_at(id.parent()))
  claim layout.window_at(id.parent()).contains(layout.window_at(id))

  halves_evenly(layout, id.zoom - 1)
  margin_shrinks(layout.margin, layout.side_at(id.zoom), layout.side_at(id.zoom - 1))
}

pub proof fn windows_nest(layout: Layout, outer: TileId, inner: TileId) {
  require layout.has(inner), outer.covers(inner)
  claim layout.has(outer) and layout.window_at(outer).contains(layout.window_at(inner))
  decreases inner.zoom

  if outer != inner {
    is_a_quarter_of_its_parent(layout, inner)
    windows_nest(layout, outer, inner.parent())
  }
}

pub proof fn the_root_covers_all(layout: Layout, id: TileId) {
  require layout.has(id)
  claim TileId { zoom: 0, x: 0, y: 0 }.covers(id)
  decreases id.zoom

  if id.zoom > 0 { the_root_covers_all(layout, id.parent()) }
}

// The column or row of the tiles that own an offset from the world's corner.
spec fn Layout.position_of(self, zoom: Int, offset: Int) -> Int {
  min(offset / max(@side_at(zoom), 1), count_at(zoom) - 1)
}

proof fn one_position_owns(layout: Layout, zoom: Int, offset: Int, position: Int) {
  spec (side, last) = (layout.side_at(zoom), count_at(zoom) - 1)
  spec rest = offset - position * side

  require 0 <= zoom <= layout.max_zoom, 0 <= offset <= layout.world.side, 0 <= position <= last

  claim (0 <= rest < side or (rest == side and position == last))
    == (position == layout.position_of(zoom, offset))

  halves_evenly(layout, zoom)
}

// With no margin, each point of the world is owned by exactly one tile of each level.
pub proof fn one_tile_owns_each_point(layout: Layout, zoom: Int, point: Point) {
  require layout.has_no_margin(), 0 <= zoom <= layout.max_zoom, layout.world.holds(point)
  claim any owner: TileId {
    every id: TileId {
      (layout.has(id) and id.zoom == zoom and layout.window_at(id).owns(point)) == (id == owner)
    }
  }

  (x, y) = (point.x - layout.world.left, point.y - layout.world.top)
  owner = TileId { zoom, x: layout.position_of(zoom, x), y: layout.position_of(zoom, y) }
  prove every id: TileId {
    if layout.has(id) and id.zoom == zoom { layout.window_at(id).owns(point) == (id == owner) }
  } by {
    one_position_owns(layout, zoom, x, id.x)
    one_position_owns(layout, zoom, y, id.y)
  }
}

pub proof fn quarters_nest(layout: Layout, id: TileId, quarter: grid.Quarter) {
  require layout.has(id), id.zoom < layout.max_zoom
  claim layout.has(child_of(id, quarter)) and id.covers(child_of(id, quarter))
  claim layout.cell_at(child_of(id, quarter)).is_quarter_of(layout.cell_at(id))

  is_a_quarter_of_its_parent(layout, child_of(id, quarter))
}

// A margin is rounded up to whole units, which counts for most in the smallest tiles.
proof fn larger_tiles_have_fewer_steps(margin: Margin, extent: Int, side: Int, times: Int) {
  require margin.is_valid(), extent >= 1, side >= 1, times >= 1
  require has_few_steps(margin, extent, side)
  claim has_few_steps(margin, extent, side * times)

  if margin is :fraction(part, whole) {
    prove side * times * part <= margin.exact_width(side) * times * whole
  }

  prove margin.exact_width(side * times) <= margin.exact_width(side) * times
}

proof fn no_level_has_too_many_steps(layout: Layout, zoom: Int) {
  spec side = layout.side_at(zoom)

  require 0 <= zoom <= layout.max_zoom

  claim if layout.extent is some(extent) { has_few_steps(layout.margin, extent, side) }

  decreases layout.max_zoom - zoom

  if zoom < layout.max_zoom and layout.extent is some(extent) {
    halves_evenly(layout, zoom)
    no_level_has_too_many_steps(layout, zoom + 1)
    larger_tiles_have_fewer_steps(layout.margin, extent, layout.side_at(zoom + 1), 2)
  }
}
