// The squares of the pyramid, their margins, and which of them a point belongs to.
import json { Json }
import ./geometry { Bounds, Point, Segment }
import ./limits

// Within these limits, every difference of coordinates fits in an Int, and every product of two
// differences in an i128. Claims have their own copies, in limits.stet.
pub const max_coordinate = 1 << 60
pub const max_side = 2 * max_coordinate
pub const deepest_zoom = 61

// At zoom z there are 2^z columns and rows, which x and y count from the top left.
pub data TileId is Json { zoom: Int, x: Int, y: Int }

TileId is Shown {
  fn text(self) -> Text { "{@zoom}/{@x}/{@y}" }
}

pub spec fn count_at(zoom: Int) -> Int {
  claim result >= 1

  if zoom <= 0 { 1 } else { 2 * count_at(zoom - 1) }
}

pub spec fn TileId.parent(self) -> TileId {
  TileId { zoom: max(@zoom - 1, 0), x: @x / 2, y: @y / 2 }
}

// An id that no pyramid has is left as it is. This isn't a method, or the package would have to
// export Quarter with TileId.
pub spec fn child_of(id: TileId, quarter: Quarter) -> TileId {
  if not (0 <= id.zoom <= limits.zoom
      and 0 <= id.x < limits.tile_count
      and 0 <= id.y < limits.tile_count) {
    return id
  }

  TileId { zoom: id.zoom + 1, x: 2 * id.x + quarter.column, y: 2 * id.y + quarter.row }
}

// Whether the other tile is this one, or comes from it by quartering.
pub spec fn TileId.covers(self, other: TileId) -> Bool {
  decreases max(other.zoom, 0)
  claim if result { other == self or other.zoom > @zoom }

  other == self or (other.zoom > 0 and other.x >= 0 and other.y >= 0 and @covers(other.parent()))
}

pub data Square { left: Int = 0, top: Int = 0, side: Int }

pub fn Square.top_left(self) -> Point { Point { x: @left, y: @top } }

internal fn Square.bounds(self) -> Bounds {
  Bounds { left: @left, top: @top, right: @left + @side, bottom: @top + @side }
}

pub spec fn Square.holds(self, point: Point) -> Bool {
  @left <= point.x <= @left + @side and @top <= point.y <= @top + @side
}

// How far each tile reaches past its sides. `:units(8)` is 8 of the drawing's units at every level.
// `:fraction(8, 256)` is that much of the tile's side, rounded up, and so is 8 pixels at every
// level if tiles are drawn 256 pixels wide.
pub type Margin = units(Int) | fraction(Int, Int)

pub spec fn Margin.is_valid(self) -> Bool {
  match self {
    :units(units) => units >= 0
    :fraction(part, whole) => part >= 0 and whole > 0
  }
}

pub spec fn Margin.exact_width(self, side: Int) -> Int {
  match self {
    :units(units) => units
    :fraction(part, whole) => if whole > 0 { (side * part).ceil_div(whole) } else { 0 }
  }
}

// Returns none for a margin that's negative, undefined or wider than `max_side`.
internal fn Margin.width(self, side: Int) -> Int? {
  claim never panics
  claim (result is not none) == (@is_valid() and 0 <= @exact_width(side) <= limits.margin)
  claim if result is some(width) { width == @exact_width(side) }

  width = match self {
    :units(units) => units
    :fraction(part, whole) if part >= 0 and whole > 0 => try side.mul_div(part, whole, :ceiling)
    :fraction(_, _) => return none
  }

  if 0 <= width <= max_side { width } else { none }
}

// A tile's place in the pyramid.
pub data Cell { id: TileId, square: Square, is_last_column: Bool, is_last_row: Bool }

pub fn Cell.root(world: Square) -> Cell {
  Cell {
    id: TileId { zoom: 0, x: 0, y: 0 },
    square: world,
    is_last_column: true,
    is_last_row: true,
  }
}

pub table Quarter | column: Int | row: Int {
  top_left        | 0           | 0
  top_right       | 1           | 0
  bottom_left     | 0           | 1
  bottom_right    | 1           | 1
}

pub fn quarter_at(column: Int, row: Int) -> Quarter { Quarter.all[2 * row + column] }

pub spec fn Cell.is_quarter_of(self, whole: Cell) -> Bool {
  (is_right, is_lower) = (@id.x % 2 == 1, @id.y % 2 == 1)
  2 * @square.side == whole.square.side
    and @square.left == whole.square.left + (if is_right { @square.side } else { 0 })
    and @square.top == whole.square.top + (if is_lower { @square.side } else { 0 })
    and @is_last_column == (whole.is_last_column and is_right)
    and @is_last_row == (whole.is_last_row and is_lower)
}

pub fn Cell.quarter(self, quarter: Quarter) -> Cell {
  side = @square.side / 2
  Cell {
    id: TileId { zoom: @id.zoom + 1, x: 2 * @id.x + quarter.column, y: 2 * @id.y + quarter.row },
    square: Square {
      left: @square.left + quarter.column * side,
      top: @square.top + quarter.row * side,
      side,
    },
    is_last_column: @is_last_column and quarter.column == 1,
    is_last_row: @is_last_row and quarter.row == 1,
  }
}

// What a tile shows: its square and its margin. Without a margin, its right and bottom borders
// belong to its neighbors, if it has any there.
pub data Window { square: Bounds, bounds: Bounds, owns_right: Bool, owns_bottom: Bool }

pub spec fn Window.is_valid(self) -> Bool {
  @bounds.is_in_range() and @bounds.contains(@square) and @square.has_area()
}

// Its bounds in the tile's own coordinates.
pub spec fn Window.local_bounds(self) -> Bounds {
  if not @is_valid() { return @bounds }
  Bounds {
    left: @bounds.left - @square.left,
    top: @bounds.top - @square.top,
    right: @bounds.right - @square.left,
    bottom: @bounds.bottom - @square.top,
  }
}

// Whether it owns every place that the other window does.
pub spec fn Window.contains(self, inner: Window) -> Bool {
  @bounds.contains(inner.bounds)
    and (inner.bounds.right < @bounds.right or @owns_right or not inner.owns_right)
    and (inner.bounds.bottom < @bounds.bottom or @owns_bottom or not inner.owns_bottom)
}

pub spec fn Window.surrounds(self, cell: Cell, margin: Int) -> Bool {
  Square { left, top, side } = cell.square
  @square.left == left == @bounds.left + margin
    and @square.top == top == @bounds.top + margin
    and @square.right == left + side == @bounds.right - margin
    and @square.bottom == top + side == @bounds.bottom - margin
    and @owns_right == (cell.is_last_column or margin > 0)
    and @owns_bottom == (cell.is_last_row or margin > 0)
}

pub fn Cell.window(self, margin: Int) -> Window {
  square = @square.bounds()
  Bounds { left, top, right, bottom } = square
  bounds = Bounds {
    left: left - margin,
    top: top - margin,
    right: right + margin,
    bottom: bottom + margin,
  }

  Window {
    square,
    bounds,
    owns_right: @is_last_column or margin > 0,
    owns_bottom: @is_last_row or margin > 0,
  }
}

pub fn Window.has_margin(self) -> Bool { @bounds.left < @square.left }

pub fn Window.owns(self, point: Point) -> Bool {
  @bounds.has(point)
    and (point.x < @bounds.right or @owns_right)
    and (point.y < @bounds.bottom or @owns_bottom)
}

// Whether a segment lies along a border that belongs to a neighbor.
pub fn Window.disowns_line_of(self, segment: Segment) -> Bool {
  Segment { from, to } = segment
  (from.x == to.x == @bounds.right and not @owns_right)
    or (from.y == to.y == @bounds.bottom and not @owns_bottom)
}

// The vertices that an edge needs in order to meet itself in the neighboring tiles. Each tile
// rounds its cuts at the rim of its own margin, so a straight stroke between them would pass the
// common border at a different place in each. With no margin they're just the cuts, so callers skip
// this.
pub fn Window.seam_points(self, edge: Segment) -> List<Point> {
  proved require @is_valid(), edge.is_in_range()
  claim never panics
  claim result == @bounds.seams(@square, edge)

  // Most edges are well inside their tile, and this spares them the exact tests.
  if @square.has_off_border(edge.from) and @square.has_off_border(edge.to) { return [] }
  @bounds.seam_points(@square, edge)
}
