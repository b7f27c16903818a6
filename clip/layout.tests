import ./geometry { Point }
import ../tests/model { at }

fn world_of(options: Options, points: [Point]) -> Square {
  Layout.new(options, points.map(point => Bounds.around([point]))).world
}

test "the default world is the least power of two that holds the shapes and can be quartered" {
  options = Options { max_zoom: 2 }
  expect world_of(options, []) == Square { side: 4 }
  expect world_of(options, [at(7, -3)]) == Square { left: 7, top: -3, side: 4 }
  expect world_of(options, [at(7, -3), at(-9, 0)]) == Square { left: -9, top: -3, side: 16 }
  expect world_of(options, [at(7, -3), at(0, 14)]) == Square { left: 0, top: -3, side: 32 }

  far = max_coordinate
  expect world_of(options, [at(-far, -far), at(far, far)]).side == max_side
}

test "bad options are refused" {
  expect world_of(Options { min_zoom: each(-1, 3), max_zoom: 2 }, []) fails :bad_zoom_range
  expect world_of(Options { max_zoom: 62 }, []) fails :bad_zoom_range
  expect world_of(Options { max_zoom: 2, margin: :units(-1) }, []) fails :bad_margin
  expect world_of(Options { max_zoom: 2, world: Square { side: 10 } }, []) fails :uneven_world
  expect world_of(Options { max_zoom: 2, world: Square { side: 12 } }, []) succeeds

  world = each(Square { side: 0 }, Square { side: max_side + 4 }, Square { top: 1 << 62, side: 4 })
  expect world_of(Options { max_zoom: 2, world }, []) fails :bad_world
}

test "the first feature that's out of range is named" {
  options = Options { max_zoom: 1, world: Square { side: 8 } }
  expect world_of(options, [at(0, 0), at(8, 8)]) succeeds
  expect world_of(options, [at(0, 0), at(9, 0), at(0, -1)]) fails :outside_world(1)
  expect world_of(Options { max_zoom: 1 }, [at(0, 0), at(0, max_coordinate + 1)]) fails :too_far(1)
  expect "{Problem.outside_world(1)}" == "feature 1 isn't inside the world's square"
}

test "any options are either refused or hold every shape" (options: Options, points: [Point]) {
  world = world_of(options, points) catch _ { return }
  expect points.all(point => world.bounds().has(point))
}

test "an extent is from 1 to 65,536" {
  expect world_of(Options { max_zoom: 0, extent: each(-1, 0, 65_537) }, []) fails :bad_extent
  expect world_of(Options { max_zoom: 0, extent: each(1, 65_536) }, []) succeeds
}

test "a margin is at most a million steps at the deepest level, before it's rounded to them" {
  options = Options { max_zoom: 4, world: Square { side: 16 }, extent: 1000 }
  expect world_of(Options { ..options, margin: :units(1000) }, []) succeeds
  expect world_of(Options { ..options, margin: :units(1001) }, []) fails :too_many_margin_steps
  expect world_of(Options { ..options, margin: :units(1001), max_zoom: 3 }, []) succeeds
  expect world_of(Options { ..options, margin: :units(1001), extent: none }, []) succeeds

  // These are a tenth of a step over, and a fraction that's only over once it's in whole units.
  tight = each(
    Options { max_zoom: 0, world: Square { side: 10 }, extent: 1, margin: :units(10_000_001) },
    Options { max_zoom: 0, world: Square { side: 1 }, extent: 65_536, margin: :fraction(151, 10) },
  )

  expect world_of(tight, []) fails :too_many_margin_steps
}

test "a tolerance is from 0 to the extent, and needs one" {
  options = Options { max_zoom: 0, extent: 10 }
  expect world_of(Options { ..options, tolerance: each(-1, 11) }, []) fails :bad_tolerance
  expect world_of(Options { ..options, tolerance: each(0, 10) }, []) succeeds
  expect world_of(Options { max_zoom: 0, tolerance: 1 }, []) fails :tolerance_without_extent
  expect world_of(Options { max_zoom: 0, tolerance: -1 }, []) fails :bad_tolerance
}
