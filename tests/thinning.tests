// Checks the tiles that a tolerance gives.
import math { tau }
import random
import tileclip { Feature, Options, Point, Pyramid, Shape }
import ./drawings { Border, Depth, Scene, Spots }
import ./model { at }
import ./pieces { polygon_in }
import ./sketches { level, line, parcel, path, sketch_features, sketch_shapes }
import ./thinning_rules { check_thinning }

test "a vertex on a side's line stays, and so do the ends of an edge across one" {
  options = level(1, 200, 10, 5)
  expect sketch_features([line([(70, 20), (130, 50)])], Options { ..options, margin: :units(10) })
    == ["1/0/0: (7,2) (10,4) (11,4)~", "1/1/0: ~(-1,3) (0,4) (3,5)"]

  road = line([(60, 30), (90, 20), (110, 20), (140, 30)])
  expect sketch_features([road], Options { ..options, margin: :units(45) })
    == ["1/0/0: (6,3) (9,2) (11,2) (14,3)", "1/1/0: (-4,3) (-1,2) (1,2) (4,3)"]
}

test "a vertex can go if it's within the tolerance of the edge's nearest place" {
  options = level(0, 100, 100, 2)
  expect sketch_features([line([(10, 50), (30, 52), (50, 50)])], options)
    == ["0/0/0: (10,50) (50,50)"]
  expect sketch_features([line([(10, 50), (30, 53), (50, 50)])], options)
    == ["0/0/0: (10,50) (30,53) (50,50)"]
  expect sketch_features([line([(10, 50), (60, 50), (40, 50)])], options)
    == ["0/0/0: (10,50) (60,50) (40,50)"]
  expect sketch_features([line([(10, 50), (42, 50), (40, 50)])], options)
    == ["0/0/0: (10,50) (40,50)"]
}

test "a tolerance of 0 thins nothing" {
  expect sketch_features([line([(10, 50), (30, 50), (50, 50)])], level(0, 100, 100))
    == ["0/0/0: (10,50) (30,50) (50,50)"]
}

test "a closed line keeps two places, and a dot stays a dot" {
  options = level(0, 100, 100, 9)
  expect sketch_features([line([(10, 10), (12, 10), (12, 12), (10, 10)])], options)
    == ["0/0/0: (10,10) (12,12) (10,10)"]
  expect sketch_features([line([(10, 10)])], options) == ["0/0/0: (10,10) (10,10)"]
}

test "a road may lose its junction, unless it's split there" {
  (options, side_road) = (level(0, 100, 100, 5), line([(50, 53), (50, 90)]))
  expect sketch_features([line([(10, 50), (50, 53), (90, 50)]), side_road], options)
    == ["0/0/0: (10,50) (90,50)", "0/0/0: (50,53) (50,90)"]

  (west, east) = (line([(10, 50), (50, 53)]), line([(50, 53), (90, 50)]))
  expect sketch_features([west, east, side_road], options)
    == ["0/0/0: (10,50) (50,53)", "0/0/0: (50,53) (90,50)", "0/0/0: (50,53) (50,90)"]
}

test "a hole may be left sticking out, unless its feature has a tolerance of 0" {
  outer = path([(10, 50), (50, 46), (90, 50), (90, 90), (10, 90)])
  shape = Shape.polygon([outer, path([(40, 48), (40, 70), (60, 70), (60, 48)])])
  options = level(0, 100, 100, 5)
  expect sketch_shapes([shape], options)
    == ["0/0/0: (10,50) (90,50) (90,90) (10,90) | (40,48) (40,70) (60,70) (60,48)"]
  expect sketch_features([Feature { label: 0, shape, tolerance: 0 }], options)
    == ["0/0/0: (10,50) (50,46) (90,50) (90,90) (10,90) | (40,48) (40,70) (60,70) (60,48)"]
}

test "parcels keep the place where three meet, and the same vertices on each boundary" {
  parcels = [
    parcel([(10, 10), (50, 10), (51, 30), (49, 50), (51, 70), (50, 90), (10, 90)]),
    parcel([(50, 10), (90, 10), (90, 50), (49, 50), (51, 30)]),
    parcel([(49, 50), (90, 50), (90, 90), (50, 90), (51, 70)]),
  ]

  expect sketch_features(parcels, level(0, 100, 100, 2)) == [
    "0/0/0: (50,10) (49,50) (50,90) (10,90) (10,10)",
    "0/0/0: (50,10) (90,10) (90,50) (49,50)",
    "0/0/0: (49,50) (90,50) (90,90) (50,90)",
  ]
}

test "a parcel's side stays put where a neighbor with other vertices lies along it" {
  parcels = [
    parcel([(10, 10), (50, 10), (50, 50), (52, 90), (10, 90)]),
    parcel([(50, 20), (90, 20), (90, 40), (50, 40), (50, 35), (50, 30)]),
  ]

  expect sketch_features(parcels, level(0, 100, 100, 2))
    == ["0/0/0: (50,10) (50,50) (52,90) (10,90) (10,10)", "0/0/0: (50,20) (90,20) (90,40) (50,40)"]
}

test "a ring that's smaller than the tolerance keeps two places" {
  expect sketch_features([parcel([(12, 10), (12, 12), (10, 12), (10, 10)])], level(0, 100, 100, 9))
    == ["0/0/0: (10,10) (12,12)"]
}

test "a keyhole stays shut" {
  // Its slit runs from (50,11) to (50,40), and neither end is needed by just one side of it.
  keyhole = parcel([
    (10, 10),
    (50, 11),
    (51, 25),
    (50, 40),
    (49, 60),
    (70, 60),
    (50, 40),
    (51, 25),
    (50, 11),
    (50, 5),
    (90, 10),
    (90, 90),
    (10, 90),
  ])

  expect sketch_features([keyhole], level(0, 100, 100, 2)) == [
    "0/0/0: (50,11) (50,40) (49,60) (70,60) (50,40) (50,11) (50,5) (90,10) (90,90) (10,90) (10,10)",
  ]
}

test "a spike keeps its tip, where the run that its two sides share ends" {
  hooked = parcel([(10, 10), (50, 10), (50, 50), (51, 49), (50, 50), (50, 10), (30, 1)])
  expect sketch_features([hooked], level(0, 100, 100, 2))
    == ["0/0/0: (50,10) (51,49) (50,10) (30,1) (10,10)"]
}

test "a ring shares a run with itself only if it went over it twice before scaling" {
  // Both have the spike (50,10) (50,12) (50,10) in steps, but the second's is a unit wide.
  shut = parcel([(100, 100), (500, 100), (500, 120), (500, 100), (900, 100), (900, 900)])
  open = parcel([(100, 100), (500, 100), (500, 120), (501, 100), (900, 100), (900, 900)])
  options = level(0, 1000, 100, 3)
  expect sketch_features([shut], options)
    == ["0/0/0: (50,10) (50,12) (50,10) (90,10) (90,90) (10,10)"]
  expect sketch_features([open], options) == ["0/0/0: (10,10) (90,10) (90,90)"]
}

// How many vertices stay of a circle whose own are moved at random by up to `noise` units.
fn circle_size(noise: Int) -> Int {
  var rng = random.new(1)
  ring = List.filled_by(100_000, i => {
    angle = tau * F64(i) / 100_000.0
    (x, y) = (rng.below(2 * noise + 1) - noise, rng.below(2 * noise + 1) - noise)
    at(x + on_circle(angle.cos()), y + on_circle(angle.sin()))
  })

  features = [Feature { label: 0, shape: :polygon([ring]) }]
  tiles = Pyramid.new(features, level(0, 1 << 20, 4096, 2)).tiles()
  polygon_in(tiles, tiles[0].id).rings[0].size
}

fn on_circle(share: F64) -> Int {
  (1 << 19) + ((500_000.0 * share).round().to_int() else panic("it's in the world"))
}

test "few vertices stay of a circle, even if rounding takes it back over its own steps" {
  expect circle_size(each(0, 64)) <= 200
}

type Small = Int where 1 <= it <= 20

test "thinned shapes keep the rules" (
  a: Spots,
  b: Spots,
  extent: Small,
  share: Small,
  border: Border,
) {
  scene = Scene { step: 5, margin: border.margin, extent, tolerance: max(extent / share, 1) }
  (first, second) = (scene.points(a), scene.points(b))
  check_thinning(scene, [:line(first), :polygon([first, second]), :polygon([first + second])])
}

// A random walk, which often crosses and retraces itself.
fn wander(from: Point, scene: Scene, edit rng: random.Rng) -> List<Point> {
  (world, reach) = (scene.world(), 1 + rng.below(6))
  var here = from
  List.filled_by(rng.below(12), _ => {
    (x, y) = (here.x + rng.below(2 * reach + 1) - reach, here.y + rng.below(2 * reach + 1) - reach)
    here =
      at(x.clamp(world.left, world.left + world.side), y.clamp(world.top, world.top + world.side))
    here
  })
}

// Three polygons, whose rings are made of the same few paths, in either direction.
fn tangle(scene: Scene, edit rng: random.Rng) -> List<Shape> {
  paths = List.filled_by(
    4,
    _ => wander(scene.point((2 + rng.below(3), 2 + rng.below(3))), scene, edit rng),
  )
  rings = List.filled_by(4, _ => {
    ring = List
      .filled_by(1 + rng.below(3), _ => {
        chosen = paths[rng.below(4)]
        if rng.below(2) == 0 { chosen } else { chosen.reversed() }
      })
      .flat_map(chosen => chosen)

    start = rng.below(ring.size + 1)
    ring[start..] + ring[..start]
  })

  [:polygon(copy rings[..2]), :polygon([rings[2]]), :polygon([rings[3]])]
}

test "so do rings that are made of the same few paths, in either direction" (
  seed: u32,
  border: Border,
) {
  var rng = random.new(seed)
  extent = 4 + rng.below(90)
  scene = Scene { step: 10, margin: border.margin, deepest: 1, extent, tolerance: 1 + rng.below(4) }
  check_thinning(scene, tangle(scene, edit rng))
}

test "so do such rings when their features have tolerances of their own" (
  seed: u32,
  border: Border,
) {
  var rng = random.new(seed)
  (extent, tolerance) = (4 + rng.below(90), rng.below(5))
  own_tolerances = List.filled_by(3, _ => if rng.below(4) > 0 { some(rng.below(5)) } else { none })
  scene = Scene { step: 10, margin: border.margin, deepest: 1, extent, tolerance, own_tolerances }
  check_thinning(scene, tangle(scene, edit rng))
}

// The same ring, with more vertices exactly on some of its edges.
fn subdivided(ring: [Point], edit rng: random.Rng) -> List<Point> {
  model.edges_of(ring).flat_map(edge => {
    (x, y) = (edge.to.x - edge.from.x, edge.to.y - edge.from.y)
    count = max(x.gcd(y), 1)
    List
      .filled_by(count, i => at(edge.from.x + i * x / count, edge.from.y + i * y / count))
      .filter(point => point == edge.from or rng.below(3) == 0)
  })
}

test "so do rings that follow the same paths with different vertices" (seed: u32, border: Border) {
  var rng = random.new(seed)
  (extent, tolerance) = (4 + rng.below(90), 1 + rng.below(4))
  own_tolerances = [some(rng.below(5))]
  scene = Scene { step: 10, margin: border.margin, deepest: 2, extent, tolerance, own_tolerances }
  shapes = tangle(scene, edit rng).map(shape => {
    :polygon(rings) = shape else panic("it's a polygon")
    Shape.polygon(rings.map(ring => subdivided(ring, edit rng)))
  })

  check_thinning(scene, shapes)
}

test "so do rings whose shared boundary comes back to the same steps" (seed: u32) {
  var rng = random.new(seed)
  scene = Scene {
    step: 1000,
    margin: :units(0),
    deepest: 0,
    extent: 16,
    tolerance: 1 + rng.below(2),
  }

  scribble = List.filled_by(rng.below(24), _ => at(rng.below(2000), -rng.below(2000)))
  (west, east) = ([scene.point((1, 1))], [scene.point((7, 7))])
  check_thinning(scene, [:polygon([scribble + west]), :polygon([scribble.reversed() + east])])
}

test "so do tiles of the largest worlds, whether walked or cut alone" (
  seed: u32,
  depth: Depth,
  border: Border,
) {
  set_time_limit(120s)
  var rng = random.new(seed)
  extent = [7, 4096, 65_536][rng.below(3)]
  scene = Scene {
    ..Scene.deep(depth, border.margin, edit rng),
    extent,
    tolerance: 1 + rng.below(extent),
  }

  points = scene.scatter(6, edit rng)
  check_thinning(scene, [:polygon([points]), :polygon([points[1..].reversed()]), :line(points)])
}
