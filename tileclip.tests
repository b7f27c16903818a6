import ./tests/drawings { Border, Scene, Spots, all_ids }
import ./tests/model { at }

test "a tile that's cut alone is the one that a walk gives" (a: Spots, b: Spots, border: Border) {
  scene = Scene { step: 3, margin: border.margin }
  drawing = [Shape.polygon([scene.points(a)]), :line(scene.points(b)), :point(scene.point((4, 4)))]
  pyramid = scene.pyramid(drawing)
  tiles = pyramid.tiles()
  expect Set.of(tiles.map(tile => tile.id)).size == tiles.size
  expect tiles.all(tile => tile.features.all(feature => feature.label == 100 + feature.index))
  for id in all_ids() {
    expect pyramid.tile(id) == tiles.first_where(tile => tile.id == id)
  }
}

test "a walk gives what `tiles` does, less what's skipped" (
  a: Spots,
  b: Spots,
  border: Border,
  answers: [Next],
) {
  scene = Scene { step: 3, margin: border.margin }
  features = [
    Feature { label: 0, shape: :polygon([scene.points(a)]) },
    Feature { label: 1, shape: :line(scene.points(b)) },
  ]
  options = Options {
    min_zoom: each(0, 2),
    max_zoom: 3,
    margin: scene.margin,
    world: scene.world(),
  }

  pyramid = Pyramid.new(features, options)
  var walked = List<Tile<Int>>()
  pyramid.walk(tile => {
    walked.push(tile)
    answers.get(walked.size - 1) else :descend
  })

  var expected = List<Tile<Int>>(), skipped = List<TileId>()
  for tile in pyramid.tiles() {
    if skipped.any(top => is_below(tile.id, top)) { continue }
    expected.push(tile)
    if answers.get(expected.size - 1) == :skip { skipped.push(tile.id) }
    if answers.get(expected.size - 1) == :stop { break }
  }

  expect walked == expected
}

fn is_below(id: TileId, top: TileId) -> Bool {
  levels = id.zoom - top.zoom
  levels > 0 and id.x >> levels == top.x and id.y >> levels == top.y
}

// A square polygon that's as large as any can be.
fn everything(min_zoom: Int, max_zoom: Int) -> Pyramid<Int> {
  far = 1 << 60
  ring = [at(-far, -far), at(far, -far), at(far, far), at(-far, far)]
  Pyramid.new([Feature { label: 0, shape: :polygon([ring]) }], Options { min_zoom, max_zoom })
}

test "one tile of the deepest pyramid can be cut, and is known to be full" {
  tile = everything(0, 61).tile(TileId { zoom: 61, x: 1 << 60, y: 5 }) else panic("it has a tile")
  expect tile.square == Square { left: 0, top: 5 - (1 << 60), side: 1 }
  expect tile.features[0].piece is :polygon(polygon) and polygon.fills_tile
}

test "a tile that the pyramid doesn't have is none" {
  pyramid = everything(1, 2)
  expect pyramid.tile(TileId { zoom: each(-1, 0, 3, 64), x: 0, y: 0 }) is none
  expect pyramid.tile(TileId { zoom: 2, x: each(-1, 4), y: 0 }) is none
  expect pyramid.tile(TileId { zoom: 2, x: 0, y: each(-1, 4) }) is none
}

test "a walk can skip what's below a tile, and stop" {
  var seen = List<Text>()
  everything(1, 2).walk(tile => {
    seen.push("{tile.id}")
    match "{tile.id}" {
      "1/0/0" => :skip
      "2/2/1" => :stop
      else => :descend
    }
  })

  expect seen == ["1/0/0", "1/1/0", "2/2/0", "2/3/0", "2/2/1"]
}

// A visitor never sees an empty tile, so it can't skip the 2^60 that are below it along a border.
test "a walk doesn't go down through empty tiles that a shape only borders" {
  half = 1 << 60
  (shape, margin) = each(
    (Shape.polygon([[at(0, -half), at(half, 0), at(0, half)]]), 0),
    (Shape.line([at(0, -half), at(0, half)]), 0),
    (Shape.line([at(half / 2, 0), at(half, 0)]), half / 2),
  )

  world = Square { left: -half, top: -half, side: 2 * half }
  options = Options { min_zoom: 1, max_zoom: 61, margin: :units(margin), world }
  var seen = List<Text>()
  Pyramid.new([Feature { label: 0, shape }], options).walk(tile => {
    seen.push("{tile.id}")
    :skip
  })

  expect seen == ["1/1/0", "1/1/1"]
}

type DiskFull {}

test "a visitor's failure ends the walk" {
  expect everything(0, 61).walk(tile => {
    if tile.id.zoom == 61 { fail DiskFull {} }
    :descend
  }) fails DiskFull {}
}

test "the widest margin works on the largest world" {
  far = 1 << 60
  ring = [at(-far, -far), at(far, far - 1), at(far, -far), at(1 - far, far)]
  features = [
    Feature { label: 0, shape: :polygon([ring]) },
    Feature { label: 1, shape: :line(ring) },
  ]
  margin = each(Margin.units(2 * far), :fraction(1, 1))
  pyramid = Pyramid.new(features, Options { max_zoom: 3, margin })
  expect pyramid.world().side == 2 * far

  // With a margin of one tile, the bow tie's edges miss two windows, and graze a third.
  shown = pyramid.tiles().map(tile => tile.id)
  empty = all_ids().filter(id => not shown.has(id)).map(id => "{id}")
  expect empty.join(" ") == if margin is :units(_) { "" } else { "3/3/0 3/4/0 3/4/7" }
}
