// Checks that a caller can send a tile as JSON.
import json { Json }
import tileclip { Feature, Options, Pyramid, Square, Tile }
import ./drawings { Border, Scene, Spots }
import ./model { at }

test "a tile's id is three numbers in JSON, and a path in text" {
  features: List<Feature<Text>> = [Feature { label: "well", shape: :point(at(20, 490)) }]
  options = Options { min_zoom: 1, max_zoom: 1, margin: :units(8), world: Square { side: 512 } }
  tile = Pyramid.new(features, options).tiles()[0]
  expect "{tile.id}" == "1/0/1"
  expect json.encode(tile)
    == `{"id":{"zoom":1,"x":0,"y":1},"square":{"left":0,"top":256,"side":256},"margin":8,`
      + `"features":[{"index":0,"label":"well","piece":{"point":{"x":20,"y":234}}}]}`
}

data Reply is Json { tiles: List<Tile<Int>> }

test "any tiles can be written inside a caller's own record, with nothing lost" (
  spots: Spots,
  border: Border,
) {
  scene = Scene { step: 3, margin: border.margin, deepest: 1 }
  points = scene.points(spots)
  tiles = scene.tiles([:polygon([points]), :line(points), :point(scene.point((4, 4)))])
  expect json.decode<Reply>(json.encode(Reply { tiles })).tiles == tiles
}
