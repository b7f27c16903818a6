// Small generated drawings, and the plain arithmetic of where their tiles are.
import tileclip { Feature, Margin, Options, Piece, Point, Pyramid, Shape, Square, Tile, TileId }
import ../clip/geometry { Bounds }
import ./model { at }

// With so few places, vertices often fall on borders and corners, and edges along them.
pub type Step = Int where 0 <= it <= 8
pub type Spot = (Step, Step)
pub type Spots = List<Spot> where it.size <= 9

// A world of 8 by 8 steps, which is cut down to tiles of one step.
pub data Scene { step: Int, margin: Margin }

pub const max_zoom = 3

// The origin is inside the world, so that coordinates have both signs.
pub fn Scene.world(self) -> Square {
  Square { left: -3 * @step, top: -5 * @step, side: 8 * @step }
}

pub fn Scene.point(self, spot: Spot) -> Point { at((spot.0 - 3) * @step, (spot.1 - 5) * @step) }

pub fn Scene.points(self, spots: [Spot]) -> List<Point> { spots.map(spot => @point(spot)) }

pub fn Scene.pyramid(self, shapes: [Shape]) -> Pyramid<Int> {
  features = List.filled_by(shapes.size, i => Feature { label: 100 + i, shape: shapes[i] })
  Pyramid.new(features, Options { max_zoom, margin: @margin, world: @world() })
}

pub fn Scene.origin(self, id: TileId) -> Point {
  side = @world().side >> id.zoom
  at(@world().left + id.x * side, @world().top + id.y * side)
}

// A tile without its margin, in its own coordinates.
pub fn Scene.square(self, id: TileId) -> Bounds {
  side = @world().side >> id.zoom
  Bounds { left: 0, top: 0, right: side, bottom: side }
}

// A tile with its margin, in its own coordinates.
pub fn Scene.window(self, id: TileId) -> Bounds {
  side = @world().side >> id.zoom
  margin = match @margin {
    :units(units) => units
    :fraction(part, whole) => (side * part).ceil_div(whole)
  }

  Bounds { left: -margin, top: -margin, right: side + margin, bottom: side + margin }
}

// Whether a tile shows what's exactly on the far border of its window, given its column or its row.
pub fn Scene.shows_far_border(self, zoom: Int, position: Int) -> Bool {
  @margin != :units(0) or position == (1 << zoom) - 1
}

pub fn Scene.localize(self, id: TileId, points: [Point]) -> List<Point> {
  origin = @origin(id)
  points.map(point => at(point.x - origin.x, point.y - origin.y))
}

pub fn all_ids() -> List<TileId> {
  var ids = List<TileId>()
  for zoom in 0..=max_zoom {
    for y in 0..1 << zoom {
      for x in 0..1 << zoom { ids.push(TileId { zoom, x, y }) }
    }
  }

  ids
}

pub fn piece_in(tiles: [Tile<Int>], id: TileId, index: Int = 0) -> Piece? {
  tile = try tiles.first_where(tile => tile.id == id)
  (try tile.features.first_where(feature => feature.index == index)).piece
}

pub table Border | margin: Margin {
  bare           | :units(0)
  thin           | :units(1)
  wide           | :units(3)
  scaled         | :fraction(1, 2)
}
