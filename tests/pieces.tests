// Reads a feature's piece out of a list of tiles.
import tileclip { LinePart, Piece, Point, Polygon, Tile, TileId, Vertex }
import ../clip/geometry { Segment }
import ./model

pub fn piece_in(tiles: [Tile<Int>], id: TileId, index: Int = 0) -> Piece? {
  tile = try tiles.first_where(tile => tile.id == id)
  (try tile.features.first_where(feature => feature.index == index)).piece
}

// A line has no parts in a tile that doesn't show it, and only there.
pub fn parts_in(tiles: [Tile<Int>], id: TileId) -> List<LinePart> {
  piece = piece_in(tiles, id) else return []
  :line(parts) = piece else panic("a line's piece should be a line")
  expect not parts.is_empty()
  parts
}

// A polygon has no rings in a tile that doesn't show it, and only there.
pub fn polygon_in(tiles: [Tile<Int>], id: TileId, index: Int = 0) -> Polygon {
  piece = piece_in(tiles, id, index) else return Polygon { rings: [], fills_tile: false }
  :polygon(polygon) = piece else panic("a polygon's piece should be a polygon")
  expect not polygon.rings.is_empty()
  polygon
}

pub fn points_of(ring: [Vertex]) -> List<Point> { ring.map(vertex => vertex.point) }

// The edges that have this flag, in order. It also checks that every edge has some length.
pub fn edges_where(rings: [List<Vertex>], is_artificial: Bool) -> List<Segment> {
  var edges = List<Segment>()
  for ring in rings {
    for index, edge in model.edges_of(points_of(ring)) {
      expect edge.from != edge.to
      if ring[index].is_edge_artificial == is_artificial { edges.push(edge) }
    }
  }

  edges
}
