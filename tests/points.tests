import random
import tileclip {
  Feature, Options, Piece, Point, Pyramid, Shape, Square, Tile, TileFeature, TileId,
}
import ./drawings { Border, Depth, Scene, Spots, max_zoom }
import ./model { at }
import ./pieces { piece_in }

test "a point comes back with its label, in local coordinates, at the levels asked for" {
  features = [Feature { label: Text("well"), shape: :point(at(70, 10)) }]
  options = Options { min_zoom: 1, max_zoom: 2, world: Square { side: 128 } }
  [upper, lower] = Pyramid.new(features, options).tiles() else panic("there should be two tiles")
  expect "{upper.id}" == "1/1/0"
  expect lower == Tile {
    id: TileId { zoom: 2, x: 2, y: 0 },
    square: Square { left: 64, top: 0, side: 32 },
    margin: 0,
    features: [TileFeature { index: 0, label: Text("well"), piece: :point(at(6, 10)) }],
  }
}

test "with no margin, every point of the world is in exactly one tile per level" {
  scene = Scene { step: 1, margin: :units(0) }
  shapes = List.filled_by(81, i => Shape.point(scene.point((i % 9, i / 9))))
  tiles = scene.pyramid(shapes).tiles()
  for zoom in 0..=max_zoom {
    level = tiles.filter(tile => tile.id.zoom == zoom)
    labels = level.flat_map(tile => tile.features.map(feature => feature.label))
    expect labels.sorted() == List.filled_by(81, i => 100 + i)
  }
}

test "a tile has the points of its square and margin, in order" (spots: Spots, border: Border) {
  scene = Scene { step: 2, margin: border.margin }
  expect_true_points(scene, scene.points(spots))
}

test "so do the tiles of the deepest levels" (seed: u32, depth: Depth, border: Border) {
  var rng = random.new(seed)
  scene = Scene.deep(depth, border.margin, edit rng)
  expect_true_points(scene, scene.scatter(8, edit rng))
}

fn expect_true_points(scene: Scene, points: [Point]) {
  tiles = scene.tiles(points.map(point => Shape.point(point)))
  expect tiles.all(tile => tile.features.size > 0 and tile.features.map(f => f.index).is_sorted())
  expect tiles.all(tile => tile.margin == -scene.window(tile.id).left)

  for id in scene.ids() {
    window = scene.window(id)
    for index, point in scene.localize(id, points) {
      is_shown = window.left <= point.x < window.right + Int(scene.shows_far_border(id.zoom, id.x))
        and window.top <= point.y < window.bottom + Int(scene.shows_far_border(id.zoom, id.y))
      expect piece_in(tiles, id, index) == if is_shown { Piece.point(point) } else { none }
    }
  }
}

test "a drawing with no features has no tiles" {
  expect Pyramid.new(List<Feature<Int>>(), Options { max_zoom: 61 }).tiles().is_empty()
}
