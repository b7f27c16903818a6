// Checks the tiles that a tolerance gives.
import tileclip { Options, Shape }
import ./drawings { Border, Scene, Spots, level, path, sketch_tiles }
import ./thinning_rules { check_thinning }

fn line(places: [(Int, Int)]) -> List<Shape> { [:line(path(places))] }

test "a vertex on a side's line stays, and so do the ends of an edge across one" {
  options = level(1, 200, 10, 5)
  expect sketch_tiles(line([(70, 20), (130, 50)]), Options { ..options, margin: :units(10) })
    == ["1/0/0: (7,2) (10,4) (11,4)~", "1/1/0: ~(-1,3) (0,4) (3,5)"]

  road = line([(60, 30), (90, 20), (110, 20), (140, 30)])
  expect sketch_tiles(road, Options { ..options, margin: :units(45) })
    == ["1/0/0: (6,3) (9,2) (11,2) (14,3)", "1/1/0: (-4,3) (-1,2) (1,2) (4,3)"]
}

test "a vertex can go if it's within the tolerance of the edge's nearest place" {
  options = level(0, 100, 100, 2)
  expect sketch_tiles(line([(10, 50), (30, 52), (50, 50)]), options) == ["0/0/0: (10,50) (50,50)"]
  expect sketch_tiles(line([(10, 50), (30, 53), (50, 50)]), options)
    == ["0/0/0: (10,50) (30,53) (50,50)"]
  expect sketch_tiles(line([(10, 50), (60, 50), (40, 50)]), options)
    == ["0/0/0: (10,50) (60,50) (40,50)"]
  expect sketch_tiles(line([(10, 50), (42, 50), (40, 50)]), options) == ["0/0/0: (10,50) (40,50)"]
}

test "a tolerance of 0 thins nothing" {
  expect sketch_tiles(line([(10, 50), (30, 50), (50, 50)]), level(0, 100, 100))
    == ["0/0/0: (10,50) (30,50) (50,50)"]
}

test "a closed line keeps two places, and a dot stays a dot" {
  options = level(0, 100, 100, 9)
  expect sketch_tiles(line([(10, 10), (12, 10), (12, 12), (10, 10)]), options)
    == ["0/0/0: (10,10) (12,12) (10,10)"]
  expect sketch_tiles(line([(10, 10)]), options) == ["0/0/0: (10,10) (10,10)"]
}

type Small = Int where 1 <= it <= 20

test "thinned lines keep the rules" (spots: Spots, extent: Small, share: Small, border: Border) {
  scene = Scene { step: 5, margin: border.margin, extent, tolerance: max(extent / share, 1) }
  check_thinning(scene, [:line(scene.points(spots))])
}
