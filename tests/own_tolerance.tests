// Checks features that have a tolerance of their own.
import tileclip { Feature, Options, Problem, Pyramid, Shape, Tile }
import ./drawings { Border, Scene, Spots, all_ids }
import ./model { at }
import ./pieces { piece_in }
import ./sketches { level, line, parcel, path, sketch_features }

fn make_points(tolerances: [Int?], extent: Int?) {
  features = tolerances.map(tolerance => Feature { label: 0, shape: :point(at(1, 1)), tolerance })
  _ = Pyramid.new(features, Options { max_zoom: 0, extent })
}

test "the first feature whose tolerance is out of range is named" {
  expect make_points([10, 11, -1], 10) fails :bad_feature_tolerance(1)
  expect make_points([none, 0, -1, 11], 10) fails :bad_feature_tolerance(2)
  expect make_points([each(Int.min_value(), Int.max_value())], 10) fails :bad_feature_tolerance(0)
  expect make_points([none, 0, 10], 10) succeeds
  expect "{Problem.bad_feature_tolerance(1)}"
    == "feature 1's tolerance must be from 0 to the extent"
}

test "a feature's tolerance above 0 needs an extent" {
  expect make_points([0], none) succeeds
  expect make_points([1], none) fails :feature_tolerance_without_extent(0)
  expect make_points([-1], none) fails :bad_feature_tolerance(0)
  expect make_points([none, 70_000, -1], none) fails :feature_tolerance_without_extent(1)
  expect make_points([0, -1, 1], none) fails :bad_feature_tolerance(1)
  expect "{Problem.feature_tolerance_without_extent(1)}"
    == "feature 1's tolerance is in steps, so it needs an extent"
}

test "an empty shape's tolerance is checked too" {
  features = [Feature { label: 0, shape: :line([]), tolerance: 11 }]
  expect Pyramid.new(features, Options { max_zoom: 0, extent: 10 }) fails :bad_feature_tolerance(0)
}

test "a feature may be finer than the pyramid" {
  features = [
    parcel([(10, 10), (14, 10), (14, 14), (10, 14)], 0),
    line([(10, 50), (30, 53), (50, 50)], none),
  ]

  expect sketch_features(features, level(0, 100, 100, 5))
    == ["0/0/0: (10,10) (14,10) (14,14) (10,14)", "0/0/0: (10,50) (50,50)"]
}

test "a feature may be coarser than the pyramid, even one that thins nothing" {
  features = [
    line([(10, 20), (30, 23), (50, 20)], 3),
    line([(10, 50), (30, 53), (50, 50)], 2),
    line([(10, 80), (30, 80), (50, 80)], none),
  ]

  expect sketch_features(features, level(0, 100, 100)) == [
    "0/0/0: (10,20) (50,20)",
    "0/0/0: (10,50) (30,53) (50,50)",
    "0/0/0: (10,80) (30,80) (50,80)",
  ]
}

test "a feature's tolerance is for all its rings" {
  outer = path([(10, 10), (50, 12), (90, 10), (90, 90), (10, 90)])
  hole = path([(30, 30), (30, 70), (70, 70), (70, 30), (50, 31)])
  features = [Feature { label: 0, shape: :polygon([outer, hole]), tolerance: 2 }]
  expect sketch_features(features, level(0, 100, 100))
    == ["0/0/0: (10,10) (90,10) (90,90) (10,90) | (30,30) (30,70) (70,70) (70,30)"]
}

test "a feature's tolerance is for every level, whether listed, walked or cut alone" {
  features = [line([(10, 50), (30, 54), (50, 50)], 2)]
  options = Options { ..level(1, 200, 100, 10), min_zoom: 0 }
  expect sketch_features(features, options)
    == ["0/0/0: (5,25) (25,25)", "1/0/0: (10,50) (30,54) (50,50)"]

  pyramid = Pyramid.new(features, options)
  var walked = List<Tile<Int>>()
  pyramid.walk(tile => {
    walked.push(tile)
    :descend
  })

  expect walked == pyramid.tiles() and walked.all(tile => pyramid.tile(tile.id) == tile)
}

test "a feature with a tolerance of 0 is still scaled, and a point's changes nothing" {
  features = [
    line([(100, 500), (101, 501), (300, 500), (500, 500)], 0),
    parcel([(101, 101), (103, 101), (103, 103)], 0),
    Feature { label: 0, shape: :point(at(705, 704)), tolerance: 100 },
  ]

  expect sketch_features(features, level(0, 1000, 100, 5))
    == ["0/0/0: (10,50) (30,50) (50,50)", "0/0/0: (71,70)"]
}

type Steps = Int where 0 <= it <= 12

test "a feature that shares no boundary is thinned as if its tolerance were the pyramid's" (
  spots: Spots,
  tolerance: Steps,
  own: (Steps?, Steps?, Steps?),
  border: Border,
) {
  plain = Scene { step: 5, margin: border.margin, extent: 20 }
  scene = Scene { ..plain, tolerance, own_tolerances: [own.0, own.1, own.2] }
  points = scene.points(spots)
  shapes = [Shape.line(points.first_items(2)), :line(points), :polygon([points])]
  tiles = scene.tiles(shapes)
  for index in 0..shapes.size {
    alike = Scene { ..plain, tolerance: scene.tolerance_of(index) }.tiles(shapes)
    for id in all_ids() {
      expect piece_in(tiles, id, index) == piece_in(alike, id, index)
    }
  }
}

// The boundary strays by 3 steps, and from (53,30) on by 1. Each far side has a dent of 3.
fn neighbors(west: Int?, east: Int?) -> List<Feature<Int>> {
  [
    parcel([(50, 10), (53, 30), (53, 50), (50, 90), (10, 90), (13, 50), (10, 10)], west),
    parcel([(50, 10), (90, 10), (87, 50), (90, 90), (50, 90), (53, 50), (53, 30)], east),
  ]
}

test "neighbors thin their boundary by the lesser tolerance, and the rest by their own" {
  options = level(0, 100, 100, 5)
  expect sketch_features(neighbors(none, 2), options) == [
    "0/0/0: (50,10) (53,30) (50,90) (10,90) (10,10)",
    "0/0/0: (50,10) (90,10) (87,50) (90,90) (50,90) (53,30)",
  ]

  expect sketch_features(neighbors(2, 9), options) == [
    "0/0/0: (50,10) (53,30) (50,90) (10,90) (13,50) (10,10)",
    "0/0/0: (50,10) (90,10) (90,90) (50,90) (53,30)",
  ]
}

test "a finer feature doesn't hold back a boundary that isn't its own" {
  features = neighbors(4, 5) + [parcel([(10, 10), (50, 10), (30, 2)], each(0, 1))]
  expect sketch_features(features, level(0, 100, 100)).first_items(2)
    == ["0/0/0: (50,10) (50,90) (10,90) (10,10)", "0/0/0: (50,10) (90,10) (90,90) (50,90)"]
}

test "a neighbor with a tolerance of 0 holds every shared vertex, even on a straight boundary" {
  features = [
    parcel([(50, 10), (50, 30), (50, 50), (50, 90), (10, 90), (10, 50), (10, 10)], 5),
    parcel([(50, 10), (90, 10), (90, 50), (90, 90), (50, 90), (50, 50), (50, 30)], each(0, none)),
  ]

  expect sketch_features(features, level(0, 100, 100)) == [
    "0/0/0: (50,10) (50,30) (50,50) (50,90) (10,90) (10,10)",
    "0/0/0: (50,10) (90,10) (90,50) (90,90) (50,90) (50,50) (50,30)",
  ]
}

test "a hole is thinned as finely as the island that fills it" {
  shore = [(30, 30), (50, 27), (70, 30), (71, 50), (70, 70), (30, 70)]
  outer = path([(10, 10), (50, 7), (90, 10), (90, 90), (10, 90)])
  lake = Feature { label: 0, shape: :polygon([outer, path(shore).reversed()]), tolerance: 5 }
  expect sketch_features([lake, parcel(shore, 2)], level(0, 100, 100)) == [
    "0/0/0: (10,10) (90,10) (90,90) (10,90) | (30,30) (30,70) (70,70) (70,30) (50,27)",
    "0/0/0: (30,30) (50,27) (70,30) (70,70) (30,70)",
  ]
}
