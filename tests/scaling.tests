// Checks the tiles that an extent gives.
import random
import tileclip {
  Feature, LinePart, Options, Piece, Point, Polygon, Pyramid, Shape, Square, Tile, TileFeature,
  TileId, Vertex,
}
import ./drawings { Border, Depth, Scene, Spot, Spots }
import ./model { Ruler, at }
import ./sketches { box, level, path, sketch_shapes }

test "a point is rounded to the nearest step, and stays in its tile" {
  options = level(1, 200, 10)
  expect sketch_shapes([:point(at(14, 15))], options) == ["1/0/0: (1,2)"]
  expect sketch_shapes([:point(at(99, 0))], options) == ["1/0/0: (10,0)"]
  expect sketch_shapes([:point(at(100, 0))], options) == ["1/1/0: (0,0)"]
  expect sketch_shapes([:point(at(85, 50))], Options { ..options, margin: :units(20) })
    == ["1/0/0: (9,5)", "1/1/0: (-1,5)"]
}

test "the largest world can be scaled" {
  far = 1 << 60
  world = Square { left: -far, top: -far, side: 2 * far }
  expect sketch_shapes([:point(at(0, far))], Options { max_zoom: 0, world, extent: 1000 })
    == ["0/0/0: (500,1000)"]
}

test "an edge that comes to no length is left out, and the others keep their flags" {
  ring = path([(60, 20), (98, 20), (140, 20), (140, 80), (60, 80)])
  expect sketch_shapes([:polygon([ring])], level(1, 200, 10))[0]
    == "1/0/0: (10,8) (6,8) (6,2) (10,2)~"
}

test "parts aren't joined when the part between them is left out" {
  line = path([(50, 50), (102, 51), (50, 52)])
  expect sketch_shapes([:line(line)], level(1, 200, 10)) == ["1/0/0: (5,5) (10,5)~ | ~(10,5) (5,5)"]
}

test "a dot is kept, but a line that comes to one place isn't" {
  shapes = [Shape.line([at(14, 15)]), :line([at(14, 15), at(13, 16), at(14, 15)])]
  expect sketch_shapes(shapes, level(0, 100, 10)) == ["0/0/0: (1,2) (1,2)"]
}

test "a straight line looks like stairs in tiles that have fewer units than steps" {
  expect sketch_shapes([:line([at(0, 0), at(16, 3)])], level(2, 16, 64))
    .has("2/2/0: ~(0,32) (64,32)~")
  expect sketch_shapes([:line([at(0, 0), at(256, 48)])], level(2, 256, 64))
    .has("2/2/0: ~(0,24) (64,36)~")
}

fn speck() -> List<Point> { box(8, 8, 24, 24) }

test "a tile with nothing large enough to see is left out, but those below it aren't" {
  options = Options { max_zoom: 4, world: Square { side: 1024 }, extent: 8 }
  expect sketch_shapes([:polygon([speck()])], options) == [
    "2/0/0: (0,0) (1,0) (1,1) (0,1)",
    "3/0/0: (1,1) (2,1) (2,2) (1,2)",
    "4/0/0: (1,1) (3,1) (3,3) (1,3)",
  ]

  pyramid = Pyramid.new([Feature { label: 0, shape: :polygon([speck()]) }], options)
  var walked = List<Tile<Int>>()
  pyramid.walk(tile => {
    walked.push(tile)
    :descend
  })

  expect walked == pyramid.tiles()
  expect pyramid.tile(TileId { zoom: 0, x: 0, y: 0 }) is none
}

test "a hole that's too small to see still keeps a tile from being full" {
  shape = Shape.polygon([box(0, 0, 1024, 1024), speck()])
  expect sketch_shapes([shape], level(0, 1024, 8)) == ["0/0/0: (0,0) (8,0) (8,8) (0,8)"]

  tiles = Pyramid.new([Feature { label: 0, shape }], level(0, 1024, 8)).tiles()
  expect tiles[0].features[0].piece is :polygon(polygon) and not polygon.fills_tile
}

fn Ruler.part(self, part: LinePart) -> LinePart? {
  var points: List<Point> = [@point(part.points[0])]
  if Set.of(part.points).size == 1 { return LinePart { ..part, points: points + points } }
  for edge in model.edges_along(part.points) {
    if @point(edge.from) != @point(edge.to) { points.push(@point(edge.to)) }
  }

  if points.size == 1 { none } else { LinePart { ..part, points } }
}

fn Ruler.ring(self, ring: [Vertex]) -> List<Vertex>? {
  var vertices = List<Vertex>()
  for i, edge in model.edges_of(ring.map(vertex => vertex.point)) {
    point = @point(edge.from)
    if point != @point(edge.to) { vertices.push(Vertex { ..ring[i], point }) }
  }

  if vertices.is_empty() { none } else { vertices }
}

fn Ruler.piece(self, piece: Piece) -> Piece? {
  match piece {
    :point(point) => :point(@point(point))
    :line(parts) => {
      kept = parts.filter_map(part => @part(part))
      if kept.is_empty() { none } else { :line(kept) }
    }
    :polygon(polygon) => {
      rings = polygon.rings.filter_map(ring => @ring(ring))
      if rings.is_empty() { none } else { :polygon(Polygon { ..polygon, rings }) }
    }
  }
}

fn check_scaling(scene: Scene, shapes: [Shape], extent: Int) {
  expected = scene.tiles(shapes).filter_map(tile => {
    ruler = Ruler { extent, side: tile.square.side }
    features = tile.features.filter_map(feature => {
      TileFeature { ..feature, piece: try ruler.piece(feature.piece) }
    })

    if features.is_empty() { none } else { Tile { ..tile, features } }
  })

  expect Scene { ..scene, extent }.tiles(shapes) == expected
}

type Small = Int where 1 <= it <= 20

test "a tile with an extent is the tile without one, scaled" (
  a: Spots,
  b: Spots,
  spot: Spot,
  step: Small,
  extent: Small,
  border: Border,
) {
  scene = Scene { step, margin: border.margin }
  polygon = Shape.polygon([scene.points(a), scene.points(b)])
  check_scaling(scene, [polygon, :line(scene.points(b)), :point(scene.point(spot))], extent)
}

test "so it is at every level of the largest worlds" (seed: u32, depth: Depth, border: Border) {
  var rng = random.new(seed)
  scene = Scene.deep(depth, border.margin, edit rng)
  shapes = [Shape.polygon([scene.scatter(4, edit rng)]), :line(scene.scatter(4, edit rng))]
  check_scaling(scene, shapes, [1, 7, 4096, 65_536][rng.below(4)])
}
