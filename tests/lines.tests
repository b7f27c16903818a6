import random
import tileclip { Feature, LinePart, Options, Point, Pyramid, Square, TileId }
import ../clip/geometry { Segment }
import ./drawings { Border, Depth, Scene, Spots, max_zoom }
import ./model { at }
import ./pieces { parts_in }

// The parts of a line in one of the four tiles, of side 10, that make up a world.
fn parts_at(x: Int, y: Int, points: [Point], margin: Int = 0) -> List<LinePart> {
  options = Options { max_zoom: 1, margin: :units(margin), world: Square { side: 20 } }
  tiles = Pyramid.new([Feature { label: 0, shape: :line(copy points) }], options).tiles()
  parts_in(tiles, TileId { zoom: 1, x, y })
}

fn part(is_start_artificial: Bool, points: [Point], is_end_artificial: Bool) -> LinePart {
  LinePart { points, is_start_artificial, is_end_artificial }
}

test "a line that leaves and returns is split, and the ends that were cut are flagged" {
  line = [at(2, 2), at(14, 5), at(14, 8), at(2, 8)]
  expect parts_at(0, 0, line)
    == [part(false, [at(2, 2), at(10, 4)], true), part(true, [at(10, 8), at(2, 8)], false)]
  expect parts_at(1, 0, line) == [part(true, [at(0, 4), at(4, 5), at(4, 8), at(0, 8)], true)]
  expect parts_at(0, 0, line, 4)
    == [part(false, [at(2, 2), at(10, 4), at(14, 5), at(14, 8), at(2, 8)], false)]
}

test "a line that only touches a border stays whole" {
  line = [at(2, 2), at(10, 5), at(2, 8)]
  expect parts_at(0, 0, line) == [part(false, line, false)]
  expect parts_at(1, 0, line) == []
}

test "a stretch along a border is in one tile" {
  line = [at(10, 2), at(10, 8)]
  expect parts_at(0, 0, line) == []
  expect parts_at(1, 0, line) == [part(false, [at(0, 2), at(0, 8)], false)]
  expect parts_at(1, 0, [at(20, 2), at(20, 8)]) == [part(false, [at(10, 2), at(10, 8)], false)]
}

test "a line with no length is kept as a dot, and one with no points is nowhere" {
  expect parts_at(1, 1, [at(10, 10)]) == [part(false, [at(0, 0), at(0, 0)], false)]
  expect parts_at(0, 1, [at(10, 10), at(10, 10)]) == []
  expect parts_at(0, 0, []) == []
}

type Small = Int where 1 <= it <= 5

test "each tile has the model's parts" (spots: Spots, step: Small, border: Border) {
  scene = Scene { step, margin: border.margin }
  expect_model_parts(scene, scene.points(spots))
}

test "so do the tiles of the deepest levels" (seed: u32, depth: Depth, border: Border) {
  set_time_limit(120s)
  var rng = random.new(seed)
  scene = Scene.deep(depth, border.margin, edit rng)
  expect_model_parts(scene, scene.scatter(8, edit rng))
}

fn expect_model_parts(scene: Scene, take points: List<Point>) {
  tiles = scene.tiles([:line(points)])
  points.dedup()
  if points.size < 2 { return }

  for id in scene.ids() {
    window = scene.window(id)
    line = scene.localize(id, points)
    (shows_right, shows_bottom) =
      (scene.shows_far_border(id.zoom, id.x), scene.shows_far_border(id.zoom, id.y))

    // Each edge's stretch starts as a part of its own, and joins the one before if they share a
    // vertex of the line.
    var expected = List<LinePart>(), was_at_vertex = false
    for i in 1..line.size {
      edge = Segment { from: line[i - 1], to: line[i] }
      follows = replace(edit was_at_vertex, false)
      stretch = model.stretch_in(window, edge) else continue
      path = model.path(edge, stretch, scene.square(id))
      if path.size < 2 { continue }
      if edge.from.x == edge.to.x == window.right and not shows_right { continue }
      if edge.from.y == edge.to.y == window.bottom and not shows_bottom { continue }

      was_at_vertex = stretch.last.part == stretch.last.whole
      var next = part(i > 1 or stretch.first.part > 0, path, i < line.size - 1 or not was_at_vertex)
      if follows and expected.pop() is some(before) {
        next = part(before.is_start_artificial, before.points + path[1..], next.is_end_artificial)
      }

      expected.push(next)
    }

    expect parts_in(tiles, id) == expected
  }
}

// This needs no model, so the line can be anywhere in the largest world.
type Far = Int where -(1 << 60) <= it <= 1 << 60

fn expect_cuts_to_meet(line: [Point], world: Square) {
  options = Options { max_zoom, world }
  tiles = Pyramid.new([Feature { label: 0, shape: :line(copy line) }], options).tiles()
  for zoom in 0..=max_zoom {
    var starts = List<(Int, Int)>(), ends = List<(Int, Int)>(), real_ends = 0
    for tile in tiles.filter(tile => tile.id.zoom == zoom) {
      Square { left, top, .. } = tile.square
      for cut in parts_in(tiles, tile.id) {
        (first, last) = (cut.points[0], cut.points[cut.points.size - 1])
        if cut.is_start_artificial { starts.push((left + first.x, top + first.y)) }
        if cut.is_end_artificial { ends.push((left + last.x, top + last.y)) }
        real_ends += Int(not cut.is_start_artificial) + Int(not cut.is_end_artificial)
      }
    }

    expect starts.sorted() == ends.sorted()
    expect real_ends == if line.is_empty() { 0 } else { 2 }
  }
}

test "wherever one tile cuts a line off, another takes it up" (spots: Spots, step: Small) {
  scene = Scene { step, margin: :units(0) }
  expect_cuts_to_meet(scene.points(spots), scene.world())
}

test "cuts meet in the largest world too" (places: [(Far, Far)]) {
  world = Square { left: -(1 << 60), top: -(1 << 60), side: 1 << 61 }
  expect_cuts_to_meet(places.map(((x, y)) => at(x, y)), world)
}
