// Small drawings that are written out by hand, and the text that their tiles are compared with.
import tileclip { Feature, Options, Piece, Point, Pyramid, Shape, Square, Vertex }
import ./model { at }

pub fn path(places: [(Int, Int)]) -> List<Point> { places.map(((x, y)) => at(x, y)) }

// It goes clockwise from the top left corner.
pub fn box(left: Int, top: Int, right: Int, bottom: Int) -> List<Point> {
  [at(left, top), at(right, top), at(right, bottom), at(left, bottom)]
}

pub fn line(places: [(Int, Int)], tolerance: Int? = none) -> Feature<Int> {
  Feature { label: 0, shape: :line(path(places)), tolerance }
}

// A polygon of one ring.
pub fn parcel(places: [(Int, Int)], tolerance: Int? = none) -> Feature<Int> {
  Feature { label: 0, shape: :polygon([path(places)]), tolerance }
}

// The options for just one level of a world whose corner is the origin.
pub fn level(zoom: Int, side: Int, extent: Int? = none, tolerance: Int = 0) -> Options {
  Options { min_zoom: zoom, max_zoom: zoom, world: Square { side }, extent, tolerance }
}

// A ~ marks a line's artificial end, or follows a ring's vertex whose edge is artificial. A | comes
// between parts or rings.
pub fn sketch(piece: Piece?) -> Text {
  match piece {
    none => "nothing"
    some(:point(point)) => text_of(point)
    some(:line(parts)) => {
      texts = parts.map(part => {
        points = part.points.map(point => text_of(point)).join(" ")
        "{mark(part.is_start_artificial)}{points}{mark(part.is_end_artificial)}"
      })

      texts.join(" | ")
    }
    some(:polygon(polygon)) => {
      rings = polygon.rings.map(ring => sketch_ring(ring)).join(" | ")
      if polygon.fills_tile { "full: {rings}" } else { rings }
    }
  }
}

pub fn sketch_ring(ring: [Vertex]) -> Text {
  ring.map(vertex => "{text_of(vertex.point)}{mark(vertex.is_edge_artificial)}").join(" ")
}

fn text_of(point: Point) -> Text { "({point.x},{point.y})" }

fn mark(is_artificial: Bool) -> Str {
  if is_artificial { "~" } else { "" }
}

// A line of text for each feature of each tile.
pub fn sketch_features(features: [Feature<Int>], options: Options) -> List<Text> {
  Pyramid.new(features, options).tiles().flat_map(tile => {
    tile.features.map(feature => "{tile.id}: {sketch(feature.piece)}")
  })
}

pub fn sketch_shapes(shapes: [Shape], options: Options) -> List<Text> {
  sketch_features(shapes.map(shape => Feature { label: 0, shape }), options)
}
