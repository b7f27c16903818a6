// Checks the boundaries that rings share in the drawing.
import random
import tileclip { Feature, Margin, Options, Piece, Point, Pyramid, Shape, TileId }
import ../clip/geometry { Segment }
import ./drawings { Border, Scene }
import ./model { at }
import ./pieces { piece_in, points_of, polygon_in }
import ./sketches { level, line, parcel, path, sketch_features, sketch_shapes }
import ./thinning_rules { check_thinning }

test "parcels keep the place where three meet, and the same vertices on each boundary" {
  parcels = [
    parcel([(10, 10), (50, 10), (51, 30), (49, 50), (51, 70), (50, 90), (10, 90)]),
    parcel([(50, 10), (90, 10), (90, 50), (49, 50), (51, 30)]),
    parcel([(49, 50), (90, 50), (90, 90), (50, 90), (51, 70)]),
  ]

  expect sketch_features(parcels, level(0, 100, 100, 2)) == [
    "0/0/0: (50,10) (49,50) (50,90) (10,90) (10,10)",
    "0/0/0: (50,10) (90,10) (90,50) (49,50)",
    "0/0/0: (49,50) (90,50) (90,90) (50,90)",
  ]
}

test "a parcel's side stays put where a neighbor with other vertices lies along it" {
  parcels = [
    parcel([(10, 10), (50, 10), (50, 50), (52, 90), (10, 90)]),
    parcel([(50, 20), (90, 20), (90, 40), (50, 40), (50, 35), (50, 30)]),
  ]

  expect sketch_features(parcels, level(0, 100, 100, 2))
    == ["0/0/0: (50,10) (50,50) (52,90) (10,90) (10,10)", "0/0/0: (50,20) (90,20) (90,40) (50,40)"]
}

test "a run's ends stay even if the neighbor is too small to show" {
  land = parcel([(100, 100), (500, 100), (520, 500), (521, 502), (500, 900), (100, 900)])
  speck = parcel([(520, 500), (523, 500), (521, 502)])
  options = level(0, 1000, 100, 5)
  expect sketch_features([land], options) == ["0/0/0: (10,10) (50,10) (50,90) (10,90)"]
  expect sketch_features([land, speck], options)
    == ["0/0/0: (52,50) (50,90) (10,90) (10,10) (50,10)"]
}

test "rings that only touch at a corner share nothing" {
  house = parcel([(10, 50), (50, 47), (90, 50), (90, 90), (10, 90)])
  wedge = parcel([(50, 47), (30, 10), (70, 10)])
  expect sketch_features([house, wedge], level(0, 100, 100, 5))
    == ["0/0/0: (10,50) (90,50) (90,90) (10,90)", "0/0/0: (30,10) (70,10) (50,47)"]
}

test "a line shares nothing with the ring that it follows" {
  ring = [(10, 10), (50, 13), (90, 10), (90, 90), (10, 90)]
  expect sketch_features([parcel(ring), line(ring[..3], tolerance: 0)], level(0, 100, 100, 5))
    == ["0/0/0: (10,10) (90,10) (90,90) (10,90)", "0/0/0: (10,10) (50,13) (90,10)"]
}

test "a keyhole stays shut" {
  // Its slit runs from (50,11) to (50,40), and neither end is needed by just one side of it.
  keyhole = parcel([
    (10, 10),
    (50, 11),
    (51, 25),
    (50, 40),
    (49, 60),
    (70, 60),
    (50, 40),
    (51, 25),
    (50, 11),
    (50, 5),
    (90, 10),
    (90, 90),
    (10, 90),
  ])

  expect sketch_features([keyhole], level(0, 100, 100, 2)) == [
    "0/0/0: (50,11) (50,40) (49,60) (70,60) (50,40) (50,11) (50,5) (90,10) (90,90) (10,90) (10,10)",
  ]
}

test "a keyhole stays shut even if its sides have different vertices" {
  way_in = path([(10, 10), (50, 10), (50, 12), (50, 40), (40, 60), (60, 60)])
  way_out = path([(50, 40), (50, 25), (50, 10), (90, 10), (90, 90), (10, 90)])
  expect sketch_shapes([:polygon([way_in + way_out])], level(0, 100, 100, 2))
    == ["0/0/0: (50,10) (50,40) (40,60) (60,60) (50,40) (50,10) (90,10) (90,90) (10,90) (10,10)"]
}

test "a spike keeps its tip, where the run that its two sides share ends" {
  hooked = parcel([(10, 10), (50, 10), (50, 50), (51, 49), (50, 50), (50, 10), (30, 1)])
  expect sketch_features([hooked], level(0, 100, 100, 2))
    == ["0/0/0: (50,10) (51,49) (50,10) (30,1) (10,10)"]
}

test "a ring shares a run with itself only if it went over it twice before scaling" {
  // Both have the spike (50,10) (50,12) (50,10) in steps, but the second's is a unit wide.
  shut = parcel([(100, 100), (500, 100), (500, 120), (500, 100), (900, 100), (900, 900)])
  open = parcel([(100, 100), (500, 100), (500, 120), (501, 100), (900, 100), (900, 900)])
  options = level(0, 1000, 100, 3)
  expect sketch_features([shut], options)
    == ["0/0/0: (50,10) (50,12) (50,10) (90,10) (90,90) (10,10)"]
  expect sketch_features([open], options) == ["0/0/0: (10,10) (90,10) (90,90)"]
}

test "a ring that doubles back on a straight line keeps those corners, and a line doesn't" {
  ring = path([(10, 10), (52, 10), (50, 10), (90, 10), (90, 90), (10, 90)])
  expect sketch_shapes([:polygon([ring]), :line(ring.first_items(4))], level(0, 100, 100, 5))
    == ["0/0/0: (10,10) (52,10) (50,10) (90,10) (90,90) (10,90)", "0/0/0: (10,10) (90,10)"]
}

// Cuts some polygons, and returns the rings of each in a tile of the top row of the only level.
fn cut_rings(shapes: [Shape], options: Options, column: Int = 0) -> List<List<List<Point>>> {
  tiles = Pyramid.new(shapes.map(shape => Feature { label: 0, shape }), options).tiles()
  id = TileId { zoom: options.max_zoom, x: column, y: 0 }
  List.filled_by(shapes.size, i => polygon_in(tiles, id, i).rings.map(ring => points_of(ring)))
}

fn has_edge(rings: [List<Point>], from: Point, to: Point) -> Bool {
  edges = rings.flat_map(ring => model.edges_of(ring))
  edges.has(Segment { from, to }) or edges.has(Segment { from: to, to: from })
}

test "a notch stays open where cutting joins its hole to the outer ring" {
  outer = path([(10, 10), (50, 18), (90, 18), (150, 10), (150, 90), (10, 90)])
  hole = path([(60, 18), (60, 50), (120, 50), (120, 30), (80, 30), (80, 18)])
  rings = cut_rings([:polygon([outer, hole])], level(1, 200, 100, 5))[0]
  expect has_edge(rings, at(50, 18), at(90, 18)) and has_edge(rings, at(80, 18), at(60, 18))
}

test "a notch stays open where its rings only touch the world's border" {
  outer = path([(10, 10), (50, 14), (90, 14), (100, 10), (100, 90), (10, 90)])
  hole = path([(60, 14), (60, 50), (100, 50), (80, 30), (80, 14)])
  rings = cut_rings([:polygon([outer, hole])], level(0, 100, 100, 5))[0]
  expect has_edge(rings, at(50, 14), at(90, 14)) and has_edge(rings, at(80, 14), at(60, 14))
}

// Two corners of the second are exactly on the first's slanted edge.
fn slanted_neighbors() -> List<Shape> {
  [
    :polygon([path([(41, 20), (161, 60), (190, 58), (190, 5), (41, 5)])]),
    :polygon([path([(41, 20), (122, 47), (140, 53), (140, 90), (41, 90)])]),
  ]
}

test "neighbors still meet on a slanted boundary that's cut" {
  options = Options { ..level(1, 200, 100, 10), margin: Margin.units(each(0, 100)) }
  features = cut_rings(slanted_neighbors(), options, column: 1)
  expect has_edge(features[0], at(0, 40), at(61, 60))
  expect features[1][0].has(at(0, 40)) and features[1][0].has(at(40, 53))
}

test "neighbors still meet on a slanted boundary that scaling bends" {
  features = cut_rings(slanted_neighbors(), level(0, 200, 100, 5))
  expect has_edge(features[0], at(21, 10), at(81, 30))
  expect features[1][0].has(at(21, 10)) and features[1][0].has(at(70, 27))
}

// It's detailed enough for scaling to take it back over its own steps nearly everywhere.
fn border(shift: Int = 0) -> List<Point> {
  List.filled_by(97_001, i => at(1000 + i, 50_000 + shift + i * i % 97))
}

// The land from a border to the level line at y.
fn country(border: [Point], y: Int) -> Shape {
  :polygon([border + [at(border[border.size - 1].x, y), at(border[0].x, y)]])
}

fn thinned_countries(countries: [Shape]) -> List<List<Point>> {
  cut_rings(countries, level(0, 102_400, 4096, 16)).map(rings => rings[0])
}

test "two countries keep few vertices, and the same ones along their border" {
  rings = thinned_countries([country(border(), 1000), country(border(), 99_000)])
  expect rings.all(ring => ring.size <= 20 and ring.has(at(40, 2000)) and ring.has(at(3920, 2000)))
  borders = rings.map(ring => ring.filter(point => 40 < point.y < 3960))
  expect borders[0] == borders[1]
}

test "countries that are close but apart keep few vertices" {
  rings = thinned_countries([country(border(), 1000), country(border(5), 99_000)])
  expect rings.size == 2 and rings.all(ring => ring.size <= 20)
}

test "three countries keep few vertices, and the place where they meet" {
  (west, east) = (country(border()[..48_501], 99_000), country(border()[48_500..], 99_000))
  rings = thinned_countries([country(border(), 1000), west, east])
  expect rings.size == 3 and rings.all(ring => ring.size <= 20 and ring.has(at(1980, 2000)))
}

// A world of side 800, with 4 to 20 units to a step at its top.
fn coarse_scene(margin: Margin, edit rng: random.Rng) -> Scene {
  (extent, tolerance) = (40 + rng.below(161), 1 + rng.below(6))
  Scene { step: 100, margin, zero: (0, 0), deepest: 2, extent, tolerance }
}

// It goes ever to the right, so it lies along neither itself nor a copy that's moved down.
fn rough_border(edit rng: random.Rng) -> List<Point> {
  roughness = 1 + rng.below(60)
  List.filled_by(350, i => at(50 + 2 * i + rng.below(2), 200 + i + rng.below(roughness)))
}

test "rings that only rounding puts on each other are thinned as they are alone" (
  seed: u32,
  margin: Border,
) {
  var rng = random.new(seed)
  scene = coarse_scene(margin.margin, edit rng)
  (shore, gap) = (rough_border(edit rng), 1 + rng.below(10))
  countries = [country(shore, 10), country(shore.map(point => at(point.x, point.y + gap)), 790)]
  together = scene.tiles(countries)
  for index, shape in countries {
    for tile in scene.tiles([shape]) {
      expect piece_in(together, tile.id, index) == tile.features[0].piece
    }
  }
}

// The vertices that a tile strokes, but for those on its sides, where a line may be the neighbor's.
fn inner_vertices(piece: Piece?, extent: Int) -> Set<Point> {
  points = match piece {
    some(:line(parts)) => parts.flat_map(part => part.points)
    some(:polygon(polygon)) => polygon.outline().flat_map(stroke => stroke)
    else => []
  }

  Set.of(points.filter(point => 0 < point.x < extent and 0 < point.y < extent))
}

test "a border that rings share keeps no vertex that it wouldn't as a line" (seed: u32) {
  var rng = random.new(seed)
  scene = Scene { ..coarse_scene(:units(0), edit rng), own_tolerances: [0] }
  extent = scene.extent else panic("it has one")
  shore = rough_border(edit rng)
  (west, east) = (shore[0].x, shore[shore.size - 1].x)
  corners = Shape.line([at(west, 10), at(east, 10), at(east, 790), at(west, 790)])
  countries = [country(shore, 10), country(shore.reversed(), 790)]
  tiles = scene.tiles([corners, :line(shore), :line(shore.reversed())] + countries)
  for tile in tiles {
    kept = List.filled_by(5, index => inner_vertices(piece_in(tiles, tile.id, index), extent))
    expect kept[0].union(kept[1]).union(kept[2]).has_all(kept[3].union(kept[4]))
  }
}

// A random walk, which often crosses and retraces itself.
fn wander(from: Point, scene: Scene, edit rng: random.Rng) -> List<Point> {
  (world, reach) = (scene.world(), 1 + rng.below(6))
  var here = from
  List.filled_by(rng.below(12), _ => {
    (x, y) = (here.x + rng.below(2 * reach + 1) - reach, here.y + rng.below(2 * reach + 1) - reach)
    here =
      at(x.clamp(world.left, world.left + world.side), y.clamp(world.top, world.top + world.side))
    here
  })
}

// Three polygons, whose rings are made of the same few paths, in either direction.
fn tangle(scene: Scene, edit rng: random.Rng) -> List<Shape> {
  paths = List.filled_by(
    4,
    _ => wander(scene.point((2 + rng.below(3), 2 + rng.below(3))), scene, edit rng),
  )
  rings = List.filled_by(4, _ => {
    ring = List
      .filled_by(1 + rng.below(3), _ => {
        chosen = paths[rng.below(4)]
        if rng.below(2) == 0 { chosen } else { chosen.reversed() }
      })
      .flat_map(chosen => chosen)

    start = rng.below(ring.size + 1)
    ring[start..] + ring[..start]
  })

  [:polygon(copy rings[..2]), :polygon([rings[2]]), :polygon([rings[3]])]
}

test "rings that are made of the same few paths, in either direction, keep the rules" (
  seed: u32,
  border: Border,
) {
  var rng = random.new(seed)
  extent = 4 + rng.below(90)
  scene = Scene { step: 10, margin: border.margin, deepest: 1, extent, tolerance: 1 + rng.below(4) }
  check_thinning(scene, tangle(scene, edit rng))
}

test "so do such rings when their features have tolerances of their own" (
  seed: u32,
  border: Border,
) {
  var rng = random.new(seed)
  (extent, tolerance) = (4 + rng.below(90), rng.below(5))
  own_tolerances = List.filled_by(3, _ => if rng.below(4) > 0 { some(rng.below(5)) } else { none })
  scene = Scene { step: 10, margin: border.margin, deepest: 1, extent, tolerance, own_tolerances }
  check_thinning(scene, tangle(scene, edit rng))
}

// The same ring, with more vertices exactly on some of its edges.
fn subdivided(ring: [Point], edit rng: random.Rng) -> List<Point> {
  model.edges_of(ring).flat_map(edge => {
    (x, y) = (edge.to.x - edge.from.x, edge.to.y - edge.from.y)
    count = max(x.gcd(y), 1)
    List
      .filled_by(count, i => at(edge.from.x + i * x / count, edge.from.y + i * y / count))
      .filter(point => point == edge.from or rng.below(3) == 0)
  })
}

test "so do rings that follow the same paths with different vertices" (seed: u32, border: Border) {
  var rng = random.new(seed)
  (extent, tolerance) = (4 + rng.below(90), 1 + rng.below(4))
  own_tolerances = [some(rng.below(5))]
  scene = Scene { step: 10, margin: border.margin, deepest: 2, extent, tolerance, own_tolerances }
  shapes = tangle(scene, edit rng).map(shape => {
    :polygon(rings) = shape else panic("it's a polygon")
    Shape.polygon(rings.map(ring => subdivided(ring, edit rng)))
  })

  check_thinning(scene, shapes)
}

test "so do rings whose shared boundary comes back to the same steps" (seed: u32) {
  var rng = random.new(seed)
  scene = Scene {
    step: 1000,
    margin: :units(0),
    deepest: 0,
    extent: 16,
    tolerance: 1 + rng.below(2),
  }

  scribble = List.filled_by(rng.below(24), _ => at(rng.below(2000), -rng.below(2000)))
  (west, east) = ([scene.point((1, 1))], [scene.point((7, 7))])
  check_thinning(scene, [:polygon([scribble + west]), :polygon([scribble.reversed() + east])])
}
