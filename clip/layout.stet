// Checks a caller's options against the drawing, and settles which square is tiled.
import ./geometry { Bounds }
import ./grid { Cell, Margin, Square, Window, deepest_zoom, max_coordinate, max_side }

pub data Options {
  min_zoom: Int = 0,
  max_zoom: Int,
  margin: Margin = :units(0),

  // The square of tile 0/0/0. Its side has to be a multiple of 2^max_zoom. By default it starts at
  // the least x and y of the shapes, and its side is the least power of two that will do.
  world: Square? = none,
}

// The number in a case is the position of the feature that's at fault.
pub type Problem =
  | bad_zoom_range
  | bad_margin
  | bad_world
  | uneven_world
  | too_far(Int)
  | outside_world(Int)

Problem is Shown {
  fn text(self) -> Text {
    match self {
      :bad_zoom_range => "the zoom levels must satisfy 0 <= min_zoom <= max_zoom <= {deepest_zoom}"
      :bad_margin => "the margin must come to between 0 and 2^61 units"
      :bad_world => "the world's corner must be within 2^60 of zero, and its side from 1 to 2^61"
      :uneven_world => "the world's side must be a multiple of 2^max_zoom"
      :too_far(index) => "feature {index} has a coordinate that's more than 2^60 from zero"
      :outside_world(index) => "feature {index} isn't inside the world's square"
    }
  }
}

const allowed = Square { left: -max_coordinate, top: -max_coordinate, side: max_side }.bounds()

// Options that have passed their checks.
pub type Layout {
  pub readonly min_zoom: Int,
  pub readonly max_zoom: Int,
  pub readonly world: Square,
  margin: Margin,
}

// `extents` has the bounds of each feature, or none for one that has no points.
pub fn Layout.new(options: Options, extents: [Bounds?]) -> Layout fails Problem {
  Options { min_zoom, max_zoom, margin, .. } = options
  if not (0 <= min_zoom <= max_zoom <= deepest_zoom) { fail :bad_zoom_range }
  if first_outside(allowed, extents) is some(index) { fail :too_far(index) }

  world = options.world else fitted_world(extents, max_zoom)
  if not (allowed.has(world.top_left()) and 1 <= world.side <= max_side) { fail :bad_world }
  if world.side % (1 << max_zoom) != 0 { fail :uneven_world }
  if first_outside(world.bounds(), extents) is some(index) { fail :outside_world(index) }
  if margin.width(world.side) is none { fail :bad_margin }

  Layout { min_zoom, max_zoom, world, margin }
}

pub fn Layout.margin_of(self, cell: Cell) -> Int {
  @margin.width(cell.square.side)
    else panic("no margin is wider than the world's, which was checked")
}

pub fn Layout.window_of(self, cell: Cell) -> Window { cell.window(@margin_of(cell)) }

fn first_outside(bounds: Bounds, extents: [Bounds?]) -> Int? {
  extents.find_where(extent => extent is some(inner) and bounds.joined(inner) != bounds)
}

fn fitted_world(extents: [Bounds?], max_zoom: Int) -> Square {
  var side = 1 << max_zoom
  all = Bounds.join_all(extents.filter_map(extent => extent)) else return Square { side }
  needed = max(all.right - all.left, all.bottom - all.top)
  while side < needed {
    decreases needed - side

    side *= 2
  }

  Square { left: all.left, top: all.top, side }
}
