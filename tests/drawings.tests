// Generated drawings, and the plain arithmetic of where their tiles are.
import random
import tileclip { Feature, Margin, Options, Point, Pyramid, Shape, Square, Tile, TileId }
import ../clip/geometry { Bounds }
import ./model { at }

// With so few places, vertices often fall on borders and corners, and edges along them.
pub type Step = Int where 0 <= it <= 8
pub type Spot = (Step, Step)
pub type Spots = List<Spot> where it.size <= 9

// A world of 8 by 8 steps, which by default is cut down to tiles of one step. A deeper one has too
// many tiles to check, so it has a `focus`, and only the tiles around that are.
pub data Scene {
  step: Int,
  margin: Margin,
  zero: Spot = (3, 5),
  deepest: Int = max_zoom,
  focus: Point? = none,
  extent: Int? = none,
  tolerance: Int = 0,

  // Those of the first few features.
  own_tolerances: List<Int?> = [],
}

pub const max_zoom = 3

// The origin is inside the world, so that coordinates have both signs.
pub fn Scene.world(self) -> Square {
  Square { left: -@zero.0 * @step, top: -@zero.1 * @step, side: 8 * @step }
}

pub fn Scene.point(self, spot: Spot) -> Point {
  at((spot.0 - @zero.0) * @step, (spot.1 - @zero.1) * @step)
}

pub fn Scene.points(self, spots: [Spot]) -> List<Point> { spots.map(spot => @point(spot)) }

fn Scene.own_tolerance(self, index: Int) -> Int? {
  if index < @own_tolerances.size { @own_tolerances[index] } else { none }
}

pub fn Scene.tolerance_of(self, index: Int) -> Int { @own_tolerance(index) else @tolerance }

pub fn Scene.pyramid(self, shapes: [Shape]) -> Pyramid<Int> {
  features = List.filled_by(shapes.size, i => {
    Feature { label: 100 + i, shape: shapes[i], tolerance: @own_tolerance(i) }
  })

  options = Options {
    max_zoom: @deepest,
    margin: @margin,
    world: @world(),
    extent: @extent,
    tolerance: @tolerance,
  }

  Pyramid.new(features, options)
}

// Worlds that are as large as any can be, with the side of their smallest tiles.
pub table Depth | zoom: Int | side: Int {
  unit          | 61        | 1
  odd           | 58        | 7
  roomy         | 54        | 100
}

pub fn Scene.deep(depth: Depth, margin: Margin, edit rng: random.Rng) -> Scene {
  step = depth.side << (depth.zoom - 3)

  // The focus is at a corner of the tiles of some level, and so perhaps on the world's border.
  zoom = rng.below(depth.zoom + 1)
  (column, row) = (rng.below((1 << zoom) + 1), rng.below((1 << zoom) + 1))
  side = (8 * step) >> zoom
  focus = at(column * side - 4 * step, row * side - 4 * step)
  Scene { step, margin, zero: (4, 4), deepest: depth.zoom, focus }
}

// Points at all distances from the focus. Many are opposite the one before, so that even the
// longest edges pass through the smallest tiles, and some are level with it or straight above it.
pub fn Scene.scatter(self, count: Int, edit rng: random.Rng) -> List<Point> {
  focus = @focus else panic("only a deep scene has a focus")
  far = 4 * @step
  var points = List<Point>(), offset = at(0, 0)
  for _ in 0..count {
    reach = if rng.below(3) == 0 {
      2 * (@world().side >> @deepest)
    } else {
      far >> (rng.below(20) * rng.below(4))
    }

    (x, y) = (rng.below(2 * reach + 1) - reach, rng.below(2 * reach + 1) - reach)
    offset = match rng.below(7) {
      0 | 1 => at(x % 3 - offset.x, y % 3 - offset.y)
      2 => at(x, offset.y)
      3 => at(offset.x, y)
      else => at(x, y)
    }

    points.push(at((focus.x + offset.x).clamp(-far, far), (focus.y + offset.y).clamp(-far, far)))
  }

  points
}

// The tiles to check: all of them, or at each level the one at the focus and its neighbors.
pub fn Scene.ids(self) -> List<TileId> {
  focus = @focus else return all_ids()
  var ids = List<TileId>()
  for zoom in 0..=@deepest {
    (side, last) = (@world().side >> zoom, (1 << zoom) - 1)
    (column, row) = ((focus.x - @world().left) / side, (focus.y - @world().top) / side)
    for y in max(row - 1, 0)..=min(row + 1, last) {
      for x in max(column - 1, 0)..=min(column + 1, last) { ids.push(TileId { zoom, x, y }) }
    }
  }

  ids
}

// Those of them that show anything. A deep scene's are cut both by a walk and one at a time.
pub fn Scene.tiles(self, shapes: [Shape]) -> List<Tile<Int>> {
  pyramid = @pyramid(shapes)
  if @focus is none { return pyramid.tiles() }

  wanted = Set.of(@ids())
  var walked = Map<TileId, Tile<Int>>()
  pyramid.walk(tile => {
    if not wanted.has(tile.id) { return :skip }
    expect walked.put(tile.id, tile) is none
    :descend
  })

  for id in wanted { expect pyramid.tile(id) == walked.get(id) }
  walked.values()
}

pub fn Scene.origin(self, id: TileId) -> Point {
  side = @world().side >> id.zoom
  at(@world().left + id.x * side, @world().top + id.y * side)
}

// A tile without its margin, in its own coordinates.
pub fn Scene.square(self, id: TileId) -> Bounds {
  side = @world().side >> id.zoom
  Bounds { left: 0, top: 0, right: side, bottom: side }
}

// A tile with its margin, in its own coordinates.
pub fn Scene.window(self, id: TileId) -> Bounds {
  side = @world().side >> id.zoom
  margin = match @margin {
    :units(units) => units
    :fraction(part, whole) => (side * part).ceil_div(whole)
  }

  Bounds { left: -margin, top: -margin, right: side + margin, bottom: side + margin }
}

// Whether a tile shows what's exactly on the far border of its window, given its column or its row.
pub fn Scene.shows_far_border(self, zoom: Int, position: Int) -> Bool {
  @margin != :units(0) or position == (1 << zoom) - 1
}

pub fn Scene.localize(self, id: TileId, points: [Point]) -> List<Point> {
  origin = @origin(id)
  points.map(point => at(point.x - origin.x, point.y - origin.y))
}

pub fn all_ids() -> List<TileId> {
  var ids = List<TileId>()
  for zoom in 0..=max_zoom {
    for y in 0..1 << zoom {
      for x in 0..1 << zoom { ids.push(TileId { zoom, x, y }) }
    }
  }

  ids
}

pub table Border | margin: Margin {
  bare           | :units(0)
  thin           | :units(1)
  wide           | :units(3)
  scaled         | :fraction(1, 2)
}
