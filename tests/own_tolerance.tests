// Checks features that have a tolerance of their own.
import tileclip { Feature, Options, Problem, Pyramid }
import ./model { at }

fn make_points(tolerances: [Int?], extent: Int?) {
  features = tolerances.map(tolerance => Feature { label: 0, shape: :point(at(1, 1)), tolerance })
  _ = Pyramid.new(features, Options { max_zoom: 0, extent })
}

test "the first feature whose tolerance is out of range is named" {
  expect make_points([10, 11, -1], 10) fails :bad_feature_tolerance(1)
  expect make_points([none, 0, -1, 11], 10) fails :bad_feature_tolerance(2)
  expect make_points([each(Int.min_value(), Int.max_value())], 10) fails :bad_feature_tolerance(0)
  expect make_points([none, 0, 10], 10) succeeds
  expect "{Problem.bad_feature_tolerance(1)}"
    == "feature 1's tolerance must be from 0 to the extent"
}

test "a feature's tolerance above 0 needs an extent" {
  expect make_points([0], none) succeeds
  expect make_points([1], none) fails :feature_tolerance_without_extent(0)
  expect make_points([-1], none) fails :bad_feature_tolerance(0)
  expect make_points([none, 70_000, -1], none) fails :feature_tolerance_without_extent(1)
  expect make_points([0, -1, 1], none) fails :bad_feature_tolerance(1)
  expect "{Problem.feature_tolerance_without_extent(1)}"
    == "feature 1's tolerance is in steps, so it needs an extent"
}

test "an empty shape's tolerance is checked too" {
  features = [Feature { label: 0, shape: :line([]), tolerance: 11 }]
  expect Pyramid.new(features, Options { max_zoom: 0, extent: 10 }) fails :bad_feature_tolerance(0)
}
