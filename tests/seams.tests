// Checks the vertices that a tile with a margin has where edges cross the sides of its square.
import random
import tileclip { Feature, Margin, Options, Pyramid, Shape, Square, Tile, TileId }
import ../clip/geometry { Bounds, Segment }
import ./drawings { Border, Scene, Spots, all_ids }
import ./model { at, covers, is_on }
import ./pieces { piece_in }
import ./sketches { level, sketch_shapes }

// Level 1, which has four tiles.
fn quarters(margin: Margin, side: Int = 20) -> Options { Options { ..level(1, side), margin } }

test "neighbors with a margin agree on where a road crosses their border" {
  expect sketch_shapes([:line([at(250, 10), at(270, 360)])], quarters(:units(8), 512)) == [
    "1/0/0: (250,10) (256,115) (264,255)~",
    "1/1/0: (-6,10) (0,115) (8,256) (9,264)~",
    "1/0/1: ~(264,-8) (264,-1)~",
    "1/1/1: ~(8,-8) (8,0) (14,104)",
  ]
}

test "a crossing at a half is rounded the same way in both directions" {
  expect sketch_shapes([:line([at(0, 0), at(20, 3)])], quarters(:units(1)))
    == ["1/0/0: (0,0) (10,2) (11,2)~", "1/1/0: ~(-1,1) (0,2) (10,3)"]
  expect sketch_shapes([:line([at(20, 3), at(0, 0)])], quarters(:units(1)))
    == ["1/0/0: ~(11,2) (10,2) (0,0)", "1/1/0: (10,3) (0,2) (-1,1)~"]
}

test "crossings near a corner come in the edge's order" {
  expect sketch_shapes([:line([at(2, 4), at(18, 17)])], quarters(:units(3))) == [
    "1/0/0: (2,4) (9,10) (10,11) (13,13)~",
    "1/1/0: ~(-3,8) (-1,10) (0,11) (3,13)~",
    "1/0/1: ~(6,-3) (9,0) (10,1) (13,3)~",
    "1/1/1: ~(-3,-2) (-1,0) (0,1) (8,7)",
  ]
}

test "a line through a corner gains one vertex, and a level or upright line gains none" {
  expect sketch_shapes([:line([at(2, 2), at(18, 18)])], quarters(:units(2)))[0]
    == "1/0/0: (2,2) (10,10) (12,12)~"
  expect sketch_shapes([:line([at(2, 5), at(18, 5)])], quarters(:units(2)))[0]
    == "1/0/0: (2,5) (12,5)~"
  expect sketch_shapes([:line([at(5, 2), at(5, 18)])], quarters(:units(2)))[0]
    == "1/0/0: (5,2) (5,12)~"
}

test "a line that isn't cut still has a vertex at the border" {
  expect sketch_shapes([:line([at(7, 2), at(13, 5)])], quarters(:fraction(1, 2)))
    == ["1/0/0: (7,2) (10,4) (13,5)", "1/1/0: (-3,2) (0,4) (3,5)"]
}

test "a polygon's real edges have vertices at the border, and its outline stays one path" {
  shape = Shape.polygon([[at(2, 1), at(18, 4), at(2, 7)]])
  expect sketch_shapes([shape], quarters(:units(2))) == [
    "1/0/0: (12,5) (10,6) (2,7) (2,1) (10,3) (12,3)~",
    "1/1/0: (-2,2) (0,3) (8,4) (0,6) (-2,6)~",
  ]

  options = Options { max_zoom: 1, margin: :units(2), world: Square { side: 20 } }
  for tile in Pyramid.new([Feature { label: 0, shape }], options).tiles() {
    expect tile.features[0].piece is :polygon(polygon) and polygon.outline().size == 1
  }
}

test "it's the true crossing that has to be in the margin, wherever the cuts are rounded to" {
  // This crosses x = 10 at y = 13.3. At y = 12, where the upper margins end, x is 9.8.
  line = Shape.line([at(8, 0), at(11, 20)])
  expect sketch_shapes([line], quarters(:units(2)))[0] == "1/0/0: (8,0) (10,10) (10,12)~"
  expect sketch_shapes([line], quarters(:units(2)))[2] == "1/0/1: ~(9,-2) (10,0) (10,3) (11,10)"

  // At y = 15 it has crossed, though the cut is rounded back onto the border.
  expect sketch_shapes([line], quarters(:units(5)))[0] == "1/0/0: (8,0) (10,10) (10,13) (10,15)~"
}

test "a sliver keeps its order when a rounded crossing moves one edge past another" {
  // The first edge passes just above (9,4), and then just below it, with a margin or without.
  sliver = Shape.polygon([[at(2, 0), at(18, 9), at(9, 4)]])
  expect sketch_shapes([sliver], quarters(:units(0)))[0] == "1/0/0: (2,0) (10,5) (9,4)"
  expect sketch_shapes([sliver], quarters(:units(10)))[0]
    == "1/0/0: (2,0) (10,5) (18,9) (10,5) (9,4)"
}

// The straight strokes that draw a tile's line, or its polygon's outline.
fn strokes_in(tiles: [Tile<Int>], id: TileId) -> List<Segment> {
  piece = piece_in(tiles, id) else return []
  paths = match piece {
    :point(_) => panic("a point isn't stroked")
    :line(parts) => parts.map(part => part.points)
    :polygon(polygon) => polygon.outline()
  }

  paths.flat_map(path => model.edges_along(path))
}

// What's seen of the strokes inside a square, in an order that ignores their directions.
fn seen_in(square: Bounds, strokes: [Segment]) -> List<List<(Int, Int)>> {
  var seen = List<List<(Int, Int)>>()
  for stroke in strokes {
    if not model.enters(square, stroke) { continue }

    stretch = model.stretch_in(square, stroke) else panic("it enters")
    Segment { from, to } = model.rounded(stroke, stretch)

    // Hiding a margin rounds nothing, so the stroke has to pass through these very points.
    expect covers(stroke, Segment { from, to })
    seen.push([(from.x, from.y), (to.x, to.y)].sorted())
  }

  seen.sorted()
}

type Small = Int where 1 <= it <= 40

// Tiles with no margin meet their neighbors, so tiles that look just like them do too.
test "with its margin hidden, a tile is drawn as it is with no margin" (
  spots: Spots,
  step: Small,
  border: Border,
) {
  scene = Scene { step, margin: border.margin }
  for shape in [Shape.line(scene.points(spots)), :polygon([scene.points(spots)])] {
    tiles = scene.pyramid([shape]).tiles()
    bare_tiles = Scene { step, margin: :units(0) }.pyramid([shape]).tiles()
    for id in all_ids() {
      (strokes, bare) = (strokes_in(tiles, id), strokes_in(bare_tiles, id))
      expect seen_in(scene.square(id), strokes) == seen_in(scene.square(id), bare)

      // This also covers the strokes that lie along the border.
      for part in bare { expect strokes.any(stroke => covers(stroke, part)) }
    }
  }
}

// The place is worked out from the world's corner, so it's the same one for both neighbors.
test "with any extent and tolerance, a tile's strokes reach each place where it's cut with none" (
  spots: Spots,
  step: Small,
  extent: Small,
  share: Small,
  border: Border,
) {
  scene = Scene { step, margin: border.margin, extent, tolerance: extent / share }
  for shape in [Shape.line(scene.points(spots)), :polygon([scene.points(spots)])] {
    tiles = scene.pyramid([shape]).tiles()
    bare_tiles = Scene { step, margin: :units(0) }.pyramid([shape]).tiles()
    for id in all_ids() {
      (square, strokes) = (scene.square(id), strokes_in(tiles, id))
      for Segment { from, to } in strokes_in(bare_tiles, id) {
        ends = [from, to].map(end => {
          at(
            in_steps(end.x, id.x, square.right, extent),
            in_steps(end.y, id.y, square.right, extent),
          )
        })

        if ends[0] == ends[1] { continue }
        for i, end in [from, to] {
          expect square.has_off_border(end) or strokes.any(stroke => is_on(stroke, ends[i]))
        }
      }
    }
  }
}

fn in_steps(units: Int, position: Int, side: Int, extent: Int) -> Int {
  (2 * (position * side + units) * extent + side) / (2 * side) - position * extent
}

test "a margin moves no slanted stroke in a world near the size limit" (seed: u32, border: Border) {
  scene = Scene { step: 1 << 57, margin: border.margin }
  Square { left, top, side } = scene.world()
  var rng = random.new(seed)
  points = List.filled_by(4, _ => at(left + rng.below(side), top + rng.below(side)))
  for shape in [Shape.line(points), :polygon([points])] {
    tiles = scene.pyramid([shape]).tiles()
    bare_tiles = Scene { ..scene, margin: :units(0) }.pyramid([shape]).tiles()
    for id in all_ids() {
      slanted = strokes_in(bare_tiles, id).filter(s => s.from.x != s.to.x and s.from.y != s.to.y)
      expect Set.of(strokes_in(tiles, id)).has_all(Set.of(slanted))
    }
  }
}
