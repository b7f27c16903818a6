// Checks the tiles that a tolerance gives. The boundaries that rings share are in sharing.tests.
import math { tau }
import random
import tileclip { Feature, Options, Pyramid, Shape }
import ./drawings { Border, Depth, Scene, Spots }
import ./model { at }
import ./pieces { polygon_in }
import ./sketches { level, line, parcel, path, sketch_features, sketch_shapes }
import ./thinning_rules { check_thinning }

test "a vertex on a side's line stays, and so do the ends of an edge across one" {
  options = level(1, 200, 10, 5)
  expect sketch_features([line([(70, 20), (130, 50)])], Options { ..options, margin: :units(10) })
    == ["1/0/0: (7,2) (10,4) (11,4)~", "1/1/0: ~(-1,3) (0,4) (3,5)"]

  road = line([(60, 30), (90, 20), (110, 20), (140, 30)])
  expect sketch_features([road], Options { ..options, margin: :units(45) })
    == ["1/0/0: (6,3) (9,2) (11,2) (14,3)", "1/1/0: (-4,3) (-1,2) (1,2) (4,3)"]
}

test "a vertex can go if it's within the tolerance of the edge's nearest place" {
  options = level(0, 100, 100, 2)
  expect sketch_features([line([(10, 50), (30, 52), (50, 50)])], options)
    == ["0/0/0: (10,50) (50,50)"]
  expect sketch_features([line([(10, 50), (30, 53), (50, 50)])], options)
    == ["0/0/0: (10,50) (30,53) (50,50)"]
  expect sketch_features([line([(10, 50), (60, 50), (40, 50)])], options)
    == ["0/0/0: (10,50) (60,50) (40,50)"]
  expect sketch_features([line([(10, 50), (42, 50), (40, 50)])], options)
    == ["0/0/0: (10,50) (40,50)"]
}

test "a tolerance of 0 thins nothing" {
  expect sketch_features([line([(10, 50), (30, 50), (50, 50)])], level(0, 100, 100))
    == ["0/0/0: (10,50) (30,50) (50,50)"]
}

test "a closed line keeps two places, and a dot stays a dot" {
  options = level(0, 100, 100, 9)
  expect sketch_features([line([(10, 10), (12, 10), (12, 12), (10, 10)])], options)
    == ["0/0/0: (10,10) (12,12) (10,10)"]
  expect sketch_features([line([(10, 10)])], options) == ["0/0/0: (10,10) (10,10)"]
}

test "a road may lose its junction, unless it's split there" {
  (options, side_road) = (level(0, 100, 100, 5), line([(50, 53), (50, 90)]))
  expect sketch_features([line([(10, 50), (50, 53), (90, 50)]), side_road], options)
    == ["0/0/0: (10,50) (90,50)", "0/0/0: (50,53) (50,90)"]

  (west, east) = (line([(10, 50), (50, 53)]), line([(50, 53), (90, 50)]))
  expect sketch_features([west, east, side_road], options)
    == ["0/0/0: (10,50) (50,53)", "0/0/0: (50,53) (90,50)", "0/0/0: (50,53) (50,90)"]
}

test "a hole may be left sticking out, unless its feature has a tolerance of 0" {
  outer = path([(10, 50), (50, 46), (90, 50), (90, 90), (10, 90)])
  shape = Shape.polygon([outer, path([(40, 48), (40, 70), (60, 70), (60, 48)])])
  options = level(0, 100, 100, 5)
  expect sketch_shapes([shape], options)
    == ["0/0/0: (10,50) (90,50) (90,90) (10,90) | (40,48) (40,70) (60,70) (60,48)"]
  expect sketch_features([Feature { label: 0, shape, tolerance: 0 }], options)
    == ["0/0/0: (10,50) (50,46) (90,50) (90,90) (10,90) | (40,48) (40,70) (60,70) (60,48)"]
}

test "a ring that's smaller than the tolerance keeps two places" {
  expect sketch_features([parcel([(12, 10), (12, 12), (10, 12), (10, 10)])], level(0, 100, 100, 9))
    == ["0/0/0: (10,10) (12,12)"]
}

// How many vertices stay of a circle whose own are moved at random by up to `noise` units.
fn circle_size(noise: Int) -> Int {
  var rng = random.new(1)
  ring = List.filled_by(100_000, i => {
    angle = tau * F64(i) / 100_000.0
    (x, y) = (rng.below(2 * noise + 1) - noise, rng.below(2 * noise + 1) - noise)
    at(x + on_circle(angle.cos()), y + on_circle(angle.sin()))
  })

  features = [Feature { label: 0, shape: :polygon([ring]) }]
  tiles = Pyramid.new(features, level(0, 1 << 20, 4096, 2)).tiles()
  polygon_in(tiles, tiles[0].id).rings[0].size
}

fn on_circle(share: F64) -> Int {
  (1 << 19) + ((500_000.0 * share).round().to_int() else panic("it's in the world"))
}

test "few vertices stay of a circle, even if rounding takes it back over its own steps" {
  expect circle_size(each(0, 64)) <= 200
}

type Small = Int where 1 <= it <= 20

test "thinned shapes keep the rules" (
  a: Spots,
  b: Spots,
  extent: Small,
  share: Small,
  border: Border,
) {
  scene = Scene { step: 5, margin: border.margin, extent, tolerance: max(extent / share, 1) }
  (first, second) = (scene.points(a), scene.points(b))
  check_thinning(scene, [:line(first), :polygon([first, second]), :polygon([first + second])])
}

test "so do tiles of the largest worlds, whether walked or cut alone" (
  seed: u32,
  depth: Depth,
  border: Border,
) {
  set_time_limit(120s)
  var rng = random.new(seed)
  extent = [7, 4096, 65_536][rng.below(3)]
  scene = Scene {
    ..Scene.deep(depth, border.margin, edit rng),
    extent,
    tolerance: 1 + rng.below(extent),
  }

  points = scene.scatter(6, edit rng)
  check_thinning(scene, [:polygon([points]), :polygon([points[1..].reversed()]), :line(points)])
}
