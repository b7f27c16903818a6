import tileclip { Feature, Options, Point, Pyramid, Square, Tile, TileId }
import ./model { at }
import ./pieces { piece_in, polygon_in }
import ./sketches { box, sketch }

// The sixteen tiles, of side 10, that make up a world with one polygon in it.
fn tiles_of(rings: [List<Point>], margin: Int = 0) -> List<Tile<Int>> {
  options = Options { max_zoom: 2, margin: :units(margin), world: Square { side: 40 } }
  Pyramid.new([Feature { label: 0, shape: :polygon(copy rings) }], options).tiles()
}

fn outline_at(x: Int, y: Int, rings: [List<Point>]) -> List<List<Point>> {
  polygon = polygon_in(tiles_of(rings), TileId { zoom: 2, x, y })
  expect not polygon.rings.is_empty()
  polygon.outline()
}

fn sketch_at(x: Int, y: Int, rings: [List<Point>], margin: Int = 0) -> Text {
  sketch(piece_in(tiles_of(rings, margin), TileId { zoom: 2, x, y }))
}

test "a polygon that fits in a tile is unchanged, whether or not it repeats points" {
  ring = each(box(12, 2, 18, 8), box(12, 2, 18, 8) + [at(12, 8), at(12, 2)])
  expect sketch_at(1, 0, [ring]) == "(2,2) (8,2) (8,8) (2,8)"
  expect sketch_at(0, 0, [ring]) == "nothing"
}

test "the edges that cutting makes are flagged, and are at the edge of the margin" {
  expect sketch_at(0, 0, [box(5, 5, 35, 35)]) == "(5,10) (5,5) (10,5)~ (10,10)~"
  expect sketch_at(0, 0, [box(5, 5, 35, 35)], 2) == "(5,12) (5,5) (12,5)~ (12,12)~"
}

test "a tile is full only if its margin is inside the polygon too" {
  expect sketch_at(1, 1, [box(5, 5, 35, 35)]) == "full: (0,0)~ (10,0)~ (10,10)~ (0,10)~"
  expect sketch_at(1, 1, [box(5, 5, 35, 35)], 2) == "full: (-2,-2)~ (12,-2)~ (12,12)~ (-2,12)~"
  expect sketch_at(1, 1, [box(5, 5, 35, 35)], 6) == "(-5,16) (-5,-5) (16,-5)~ (16,16)~"
}

test "a tile with a hole isn't full, and one that's in a hole is empty" {
  land = box(5, 5, 35, 35)
  expect sketch_at(1, 1, [land, box(12, 12, 14, 14)])
    == "(0,0)~ (10,0)~ (10,10)~ (0,10)~ | (2,2) (4,2) (4,4) (2,4)"
  expect sketch_at(1, 1, [land, box(8, 8, 22, 22)]) == "nothing"
}

test "the ring round a tile goes the same way as the polygon's outer ring" {
  (land, lake) = (box(5, 5, 35, 35).reversed(), box(12, 12, 14, 14))
  expect sketch_at(1, 1, [lake, land])
    == "(0,0)~ (0,10)~ (10,10)~ (10,0)~ | (2,2) (4,2) (4,4) (2,4)"
}

test "a lake stays a lake when a larger island goes the other way round" {
  (island, lake) = (box(5, 5, 25, 25).reversed(), box(12, 12, 14, 14))
  rings = [island, lake, box(26, 0, 40, 40), box(32, 12, 34, 14).reversed()]
  expect sketch_at(1, 1, rings) == "(0,0)~ (0,10)~ (10,10)~ (10,0)~ | (2,2) (4,2) (4,4) (2,4)"
  expect sketch_at(3, 1, rings) == "(0,0)~ (10,0) (10,10)~ (0,10)~ | (2,4) (4,4) (4,2) (2,2)"
}

test "a polygon that reaches into a tile twice gives two rings, with no bridge between them" {
  fork = [at(5, 1), at(15, 1), at(15, 3), at(8, 3), at(8, 6), at(15, 6), at(15, 8), at(5, 8)]
  expect sketch_at(1, 0, [fork]) == "(0,1) (5,1) (5,3) (0,3)~ | (0,6) (5,6) (5,8) (0,8)~"
}

test "a real edge along a border is real, and is in the tile that has the polygon" {
  expect sketch_at(1, 1, [box(10, 10, 30, 20)]) == "full: (0,0) (10,0)~ (10,10) (0,10)"
  expect sketch_at(each(0, 3), 1, [box(10, 10, 30, 20)]) == "nothing"
  expect sketch_at(1, each(0, 2), [box(10, 10, 30, 20)]) == "nothing"
}

test "a sliver that rounding flattens keeps its real edge" {
  // The first edge crosses y = 10 at x = 17, and is at y = 9.8 when it leaves the tile.
  expect sketch_at(1, 0, [[at(2, 11), at(32, 9), at(32, 20)]]) == "(7,10) (10,10)~"
}

// The claims would let these tiles be empty, since they aren't full and have no real edge.
test "a tile keeps a polygon that covers all but a corner which rounds away" {
  expect sketch_at(1, 1, [[at(0, 0), at(40, 1), at(1, 38)]]) == "(10,10)~ (0,10)~ (0,0)~ (10,0)~"
  expect sketch_at(2, 2, [[at(39, 2), at(40, 40), at(0, 39)]]) == "(0,0)~ (10,0)~ (10,10)~ (0,10)~"
}

test "a spike along a border is in neither tile, unless there's a margin" {
  flag = [at(2, 2), at(10, 2), at(10, 18), at(10, 8), at(2, 8)]
  expect sketch_at(each(0, 1), 1, [flag]) == "nothing"
  expect sketch_at(0, 1, [flag], 1) == "(10,-1) (10,8)"
  expect sketch_at(1, 1, [flag], 1) == "(0,-1) (0,8)"
}

test "an edge along a border with the inside on neither side is in no tile" {
  // The hole shares the right side of its outer ring, from y = 2 to y = 8.
  notched = [box(2, 1, 10, 9), box(6, 2, 10, 8)]
  expect outline_at(0, 0, notched).all(path => model.edges_along(path).all(edge => {
    edge.from.x < 10 or edge.to.x < 10 or (edge.from.y - edge.to.y).abs() == 1
  }))

  expect sketch_at(1, 0, notched) == "nothing"
  expect sketch_at(each(0, 1), 0, [[at(10, 2), at(10, 8)]]) == "nothing"
}

test "a tile that a shared edge passes through isn't full" {
  expect sketch_at(1, 1, [box(5, 5, 15, 35), box(15, 5, 35, 35)])
    == "(5,0) (5,10)~ (0,10)~ (0,0)~ | (5,10) (5,0)~ (10,0)~ (10,10)~"
}

test "a ring with fewer than two different points shows nothing" {
  expect sketch_at(0, 0, [[], [at(3, 3)], [at(4, 4), at(4, 4)]]) == "nothing"
  expect sketch_at(0, 0, []) == "nothing"
}

test "an outline has the real edges, in unbroken paths" {
  land = box(5, 5, 35, 35)
  expect outline_at(0, 0, [land]) == [[at(5, 10), at(5, 5), at(10, 5)]]
  expect outline_at(1, 1, [land]) == []
  expect outline_at(1, 1, [land, box(12, 12, 14, 14)]) == [box(2, 2, 4, 4) + [at(2, 2)]]
  expect outline_at(1, 1, [box(10, 10, 20, 30)]) == [[at(0, 10), at(0, 0), at(10, 0), at(10, 10)]]
}
