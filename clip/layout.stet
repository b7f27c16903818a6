// Checks a caller's options against the drawing, and settles which square is tiled.
part proofs/layout

import ./geometry { Bounds, Point }
import ./grid {
  Cell, Margin, Square, TileId, Window, child_of, count_at, deepest_zoom, max_coordinate, max_side,
}
import ./limits
import ./scaling { Scale, max_extent }

pub data Options {
  min_zoom: Int = 0,
  max_zoom: Int,
  margin: Margin = :units(0),

  // The square of tile 0/0/0. Its side has to be a multiple of 2^max_zoom. By default it starts at
  // the least x and y of the shapes, and its side is the least power of two that will do.
  world: Square? = none,

  // How many steps there are along a tile's side, from 1 to 65,536. By default a tile's coordinates
  // are in the drawing's units.
  extent: Int? = none,

  // How many steps a line or a ring may stray so that vertices can be dropped, up to the extent. A
  // feature may have its own instead.
  tolerance: Int = 0,
}

// Whether the options can be used with any drawing that they have room for. The default world
// may be as large as any, so its margin is judged by the largest, and in steps by the smallest.
pub spec fn are_usable(options: Options) -> Bool {
  world = options.world else Square { side: limits.side }
  0 <= options.min_zoom <= options.max_zoom <= limits.zoom
    and world.top_left().is_in_range()
    and 1 <= world.side <= limits.side
    and (options.world is none or world.side % (1 << options.max_zoom) == 0)
    and options.margin.is_valid()
    and options.margin.exact_width(world.side) <= limits.margin
    and has_usable_detail(
      options,
      if options.world is none { 1 } else { world.side / (1 << options.max_zoom) },
    )
}

// Whether the extent and tolerance can be used when the smallest tiles have this side.
spec fn has_usable_detail(options: Options, side: Int) -> Bool {
  extent = options.extent else return options.tolerance == 0
  1 <= extent <= limits.extent
    and 0 <= options.tolerance <= extent
    and has_few_steps(options.margin, extent, side)
}

// Whether a feature's own tolerance, if it has one, can be used with this extent.
pub spec fn is_usable_tolerance(tolerance: Int?, extent: Int?) -> Bool {
  if tolerance is some(steps) { 0 <= steps <= (extent else 0) } else { true }
}

spec fn has_few_steps(margin: Margin, extent: Int, side: Int) -> Bool {
  opaque

  margin.exact_width(side) * extent <= side * limits.margin_steps
}

// Whether a rectangle is inside the limits, and inside the world if the options name one.
pub spec fn has_room_for(options: Options, bounds: Bounds) -> Bool {
  geometry.drawing_bounds().contains(bounds)
    and if options.world is some(world) {
      world.holds(bounds.top_left()) and world.holds(Point { x: bounds.right, y: bounds.bottom })
    } else {
      true
    }
}

// The number in a case is the position of the feature that's at fault.
pub type Problem =
  | bad_zoom_range
  | bad_margin
  | bad_world
  | uneven_world
  | too_far(Int)
  | outside_world(Int)
  | bad_extent
  | bad_tolerance
  | tolerance_without_extent
  | too_many_margin_steps
  | bad_feature_tolerance(Int)
  | feature_tolerance_without_extent(Int)

Problem is Shown {
  fn text(self) -> Text {
    match self {
      :bad_zoom_range => "the zoom levels must satisfy 0 <= min_zoom <= max_zoom <= {deepest_zoom}"
      :bad_margin => "the margin must come to between 0 and 2^61 units"
      :bad_world => "the world's corner must be within 2^60 of zero, and its side from 1 to 2^61"
      :uneven_world => "the world's side must be a multiple of 2^max_zoom"
      :too_far(index) => "feature {index} has a coordinate that's more than 2^60 from zero"
      :outside_world(index) => "feature {index} isn't inside the world's square"
      :bad_extent => "the extent must be from 1 to 65,536"
      :bad_tolerance => "the tolerance must be from 0 to the extent"
      :tolerance_without_extent => "a tolerance is in steps, so it needs an extent"
      :too_many_margin_steps => "the margin must come to at most 1,000,000 steps at every level"
      :bad_feature_tolerance(index) => "feature {index}'s tolerance must be from 0 to the extent"
      :feature_tolerance_without_extent(index) =>
        "feature {index}'s tolerance is in steps, so it needs an extent"
    }
  }
}

const allowed = Square { left: -max_coordinate, top: -max_coordinate, side: max_side }.bounds()

// Options that have passed their checks.
pub type Layout {
  pub readonly min_zoom: Int,
  pub readonly max_zoom: Int,
  pub readonly world: Square,
  pub readonly margin: Margin,
  pub readonly extent: Int?,
  pub readonly tolerance: Int,
}
  claim 0 <= @min_zoom <= @max_zoom <= limits.zoom
  claim @world.top_left().is_in_range() and 1 <= @world.side <= limits.side
  claim @world.side % count_at(@max_zoom) == 0
  claim @margin.is_valid() and @margin.exact_width(@world.side) <= limits.margin
  claim if @extent is some(extent) {
    1 <= extent <= limits.extent
      and 0 <= @tolerance <= extent
      and has_few_steps(@margin, extent, side_of(@world, @max_zoom))
  } else {
    @tolerance == 0
  }

spec fn side_of(world: Square, zoom: Int) -> Int {
  opaque

  world.side / count_at(zoom)
}

pub spec fn Layout.has_no_margin(self) -> Bool { @margin.exact_width(@world.side) == 0 }

// This includes the levels above `min_zoom`, which are passed through but not cut.
pub spec fn Layout.has(self, id: TileId) -> Bool {
  0 <= id.zoom <= @max_zoom and 0 <= id.x < count_at(id.zoom) and 0 <= id.y < count_at(id.zoom)
}

pub spec fn Layout.side_at(self, zoom: Int) -> Int {
  opaque

  @world.side / count_at(zoom)
}

// Where a tile is, from its id alone, with no quartering.
pub spec fn Layout.cell_at(self, id: TileId) -> Cell {
  opaque

  claim if @has(id) { result.id == id and result.square.side == @side_at(id.zoom) }
  claim if @has(id) { id.x < limits.tile_count and id.y < limits.tile_count }
  claim result.square.side >= 1
  claim @world.left <= result.square.left <= @world.left + @world.side - result.square.side
  claim @world.top <= result.square.top <= @world.top + @world.side - result.square.side

  if not @has(id) { return Cell.root(@world) }
  is_in_the_world(self, id.zoom, id.x)
  is_in_the_world(self, id.zoom, id.y)
  (side, last) = (@side_at(id.zoom), count_at(id.zoom) - 1)
  square = Square { left: @world.left + id.x * side, top: @world.top + id.y * side, side }
  Cell { id, square, is_last_column: id.x == last, is_last_row: id.y == last }
}

pub spec fn Layout.margin_at(self, id: TileId) -> Int {
  claim 0 <= result <= limits.margin

  margin_shrinks(@margin, @cell_at(id).square.side, @world.side)
  @margin.exact_width(@cell_at(id).square.side)
}

pub spec fn Layout.window_at(self, id: TileId) -> Window {
  opaque

  claim result.surrounds(@cell_at(id), @margin_at(id)) and result.is_valid()

  (cell, margin) = (@cell_at(id), @margin_at(id))
  Square { left, top, side } = cell.square
  (right, bottom) = (left + side, top + side)
  Window {
    square: Bounds { left, top, right, bottom },
    bounds: Bounds {
      left: left - margin,
      top: top - margin,
      right: right + margin,
      bottom: bottom + margin,
    },
    owns_right: cell.is_last_column or margin > 0,
    owns_bottom: cell.is_last_row or margin > 0,
  }
}

pub spec fn Layout.scale_at(self, id: TileId) -> Scale? {
  Scale { extent: try @extent, side: @cell_at(id).square.side, margin: @margin_at(id) }
}

pub spec fn Layout.has_cell(self, cell: Cell) -> Bool {
  @has(cell.id) and cell == @cell_at(cell.id)
}

// `boxes` has the bounds of each feature, or none for one that has no points.
pub fn Layout.new(options: Options, boxes: [Bounds?]) -> Layout fails Problem {
  proved require every box in boxes {
    if box is some(inner) { inner.has(inner.top_left()) }
  }

  claim never panics
  claim if succeeds {
    (result.min_zoom, result.max_zoom, result.margin)
        == (options.min_zoom, options.max_zoom, options.margin)
      and (result.extent, result.tolerance) == (options.extent, options.tolerance)
      and (options.world is none or options.world == result.world)
  }

  claim if succeeds {
    every box in boxes {
      if box is some(inner) {
        result.world.bounds().contains(inner) and geometry.drawing_bounds().contains(inner)
      }
    }
  }

  claim every room: Bounds {
    if are_usable(options)
        and has_room_for(options, room)
        and (every box in boxes {
          if box is some(inner) { room.contains(inner) }
        }) {
      succeeds
    }
  }

  Options { min_zoom, max_zoom, margin, .. } = options
  if not (0 <= min_zoom <= max_zoom <= deepest_zoom) { fail :bad_zoom_range }
  if first_outside(allowed, boxes) is some(index) { fail :too_far(index) }

  world = options.world else fitted_world(boxes, max_zoom)
  if not (allowed.has(world.top_left()) and 1 <= world.side <= max_side) { fail :bad_world }
  if world.side % (1 << max_zoom) != 0 { fail :uneven_world }
  if first_outside(world.bounds(), boxes) is some(index) { fail :outside_world(index) }
  prove if margin.is_valid() {
    0 <= margin.exact_width(world.side) <= margin.exact_width(limits.side)
  } by {
    margin_shrinks(margin, world.side, limits.side)
  }

  if margin.width(world.side) is none { fail :bad_margin }

  proof count_is_a_shift(max_zoom)
  side = world.side / (1 << max_zoom)
  proof margin_shrinks(margin, side, world.side)
  prove if has_usable_detail(options, 1) { has_usable_detail(options, side) } by {
    if options.extent is some(extent) { larger_tiles_have_fewer_steps(margin, extent, 1, side) }
  }

  check_detail(options, side)
  Layout { min_zoom, max_zoom, world, margin, extent: options.extent, tolerance: options.tolerance }
}

// `side` is that of the smallest tiles, where the margin comes to the most steps.
fn check_detail(options: Options, side: Int) fails Problem {
  proved require options.margin.is_valid(),
    1 <= side <= limits.side,
    0 <= options.margin.exact_width(side) <= limits.margin
  claim never panics
  claim succeeds == has_usable_detail(options, side)

  if options.tolerance < 0 { fail :bad_tolerance }
  if options.tolerance > 0 and options.extent is none { fail :tolerance_without_extent }

  extent = options.extent else return
  if not (1 <= extent <= max_extent) { fail :bad_extent }
  if options.tolerance > extent { fail :bad_tolerance }

  margin = options.margin.width(side) else panic("no margin is wider than the world's")
  if not Scale { extent, side, margin }.has_narrow_margin() { fail :too_many_margin_steps }
}

// Returns the tolerance for the feature at `index`: its own if it has one, or else the pyramid's.
pub fn Layout.tolerance_for(self, index: Int, own: Int?) -> Int fails Problem {
  claim never panics
  claim succeeds == is_usable_tolerance(own, @extent)
  claim if succeeds {
    result == (own else @tolerance) and is_usable_tolerance(result, @extent)
  }

  tolerance = own else return @tolerance
  if tolerance < 0 { fail :bad_feature_tolerance(index) }
  if tolerance > 0 {
    extent = @extent else fail :feature_tolerance_without_extent(index)
    if tolerance > extent { fail :bad_feature_tolerance(index) }
  }

  tolerance
}

pub fn Layout.margin_of(self, cell: Cell) -> Int {
  proved require @has_cell(cell)
  claim never panics
  claim result == @margin_at(cell.id)

  proof margin_shrinks(@margin, cell.square.side, @world.side)
  @margin.width(cell.square.side)
    else panic("no margin is wider than the world's, which was checked")
}

pub fn Layout.window_of(self, cell: Cell) -> Window {
  proved require @has_cell(cell)
  claim never panics
  claim result == @window_at(cell.id)

  cell.window(@margin_of(cell))
}

// Returns none if there's no extent.
pub fn Layout.scale_of(self, cell: Cell) -> Scale? {
  proved require @has_cell(cell)
  claim never panics
  claim result == @scale_at(cell.id)
  claim if result is some(scale) {
    scale.is_valid() and scale.bounds() == @window_at(cell.id).local_bounds()
  }

  proof no_level_has_too_many_steps(self, cell.id.zoom)
  Scale { extent: try @extent, side: cell.square.side, margin: @margin_of(cell) }
}

fn first_outside(bounds: Bounds, boxes: [Bounds?]) -> Int? {
  claim (result is none) == every box in boxes {
    if box is some(inner) { bounds.contains(inner) }
  }

  boxes.find_where(box => box is some(inner) and bounds.joined(inner) != bounds)
}

fn fitted_world(boxes: [Bounds?], max_zoom: Int) -> Square {
  proved require 0 <= max_zoom <= limits.zoom
  proved require every box in boxes {
    if box is some(inner) {
      inner.has(inner.top_left()) and geometry.drawing_bounds().contains(inner)
    }
  }

  claim never panics
  claim result.top_left().is_in_range()
    and 1 <= result.side <= limits.side
    and result.side % (1 << max_zoom) == 0
  claim every box in boxes {
    if box is some(inner) {
      result.holds(inner.top_left()) and result.holds(Point { x: inner.right, y: inner.bottom })
    }
  }

  var side = 1 << max_zoom
  all = Bounds.join_all(boxes.filter_map(box => box)) else return Square { side }
  prove geometry.drawing_bounds().contains(all) and all.has(all.top_left())
  needed = max(all.right - all.left, all.bottom - all.top)
  spec var zoom = max_zoom
  while side < needed {
    invariant max_zoom <= zoom <= limits.zoom and side == 1 << zoom
    decreases needed - side

    side *= 2
    spec zoom += 1
  }

  Square { left: all.left, top: all.top, side }
}
