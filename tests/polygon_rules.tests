// Checks every tile of generated polygons, which may cross themselves, against the model.
import random
import tileclip { Point, Polygon }
import ../clip/geometry { Bounds, Segment }
import ./drawings { Border, Depth, Scene, Spot, Spots, all_ids }
import ./model { Sample, at, covers }
import ./pieces { edges_where, polygon_in }
import ./sketches { box }

fn is_along_border(window: Bounds, edge: Segment) -> Bool {
  model.stretch_in(window, edge) is some(stretch)
    and model.rounded(edge, stretch) == edge
    and not model.enters(window, edge)
}

// Whether an edge shares some length with one that's level or upright.
fn overlaps(edge: Segment, straight: Segment) -> Bool {
  Segment { from, to } = straight
  line = Bounds {
    left: min(from.x, to.x),
    top: min(from.y, to.y),
    right: max(from.x, to.x),
    bottom: max(from.y, to.y),
  }

  edge.from != edge.to and model.stretch_in(line, edge) is some(s) and s.first.is_below(s.last)
}

fn expect_true_flags(polygon: Polygon, original: [Segment], window: Bounds, square: Bounds) {
  // Each original edge that passes through the window is there once, as real edges in a row.
  var real = edges_where(polygon.rings, false)
  for edge in original {
    if not model.enters(window, edge) { continue }
    stretch = model.stretch_in(window, edge) else panic("it enters")
    for part in model.edges_along(model.path(edge, stretch, square)) {
      found = real.find(part) else real.find(Segment { from: part.to, to: part.from })
      real.remove(found else panic("the edge {part} is missing"))
    }
  }

  // The rest run along the border, once, and are artificial just where the original has no edge.
  artificial = edges_where(polygon.rings, true)
  expect real.all(edge => original.any(source => covers(source, edge)))
  expect artificial.all(edge => not original.any(source => overlaps(source, edge)))

  border = real + artificial
  expect border.all(edge => is_along_border(window, edge))
  expect border.all(edge => border.count(other => overlaps(other, edge)) == 1)
}

// Places in the window, in eighths of a unit, that are too far from any edge for rounding to
// matter.
fn samples(original: [Segment], window: Bounds) -> List<Sample> {
  List
    .filled_by(16, i => sample_at(window, 2 * (i % 4) + 1, 2 * (i / 4) + 1))
    .filter(sample => not original.any(edge => sample.is_near(edge)))
}

// The place that's so many eighths of the way across and down a window.
fn sample_at(window: Bounds, across: i128, down: i128) -> Sample {
  Sample {
    x: (8 - across) * window.left + across * window.right,
    y: (8 - down) * window.top + down * window.bottom,
    scale: 8,
  }
}

fn expect_true_tiles(scene: Scene, rings: [List<Point>]) {
  tiles = scene.tiles([:polygon(copy rings)])
  for id in scene.ids() {
    window = scene.window(id)
    original = rings
      .flat_map(ring => model.edges_of(scene.localize(id, ring)))
      .filter(edge => edge.from != edge.to)
    polygon = polygon_in(tiles, id)
    expect_true_flags(polygon, original, window, scene.square(id))

    real = edges_where(polygon.rings, false)
    stroked = polygon.outline().flat_map(path => model.edges_along(path))
    expect stroked.size == real.size and Set.of(stroked) == Set.of(real)

    shown = real + edges_where(polygon.rings, true)
    for sample in samples(original, window) {
      expect (model.winding(shown, sample) - model.winding(original, sample)) % 2 == 0
    }

    middle = sample_at(window, 4, 4)
    is_crossed = original.any(edge => model.enters(window, edge))
    expect polygon.fills_tile == (not is_crossed and model.winding(original, middle) % 2 != 0)
  }
}

// How many units apart a scene's spots are.
table Spacing | step: Int {
  tiny        | 1
  small       | 3
  large       | 100
}

test "each tile has the right inside, edges and flags" (
  a: Spots,
  b: Spots,
  spacing: Spacing,
  border: Border,
) {
  scene = Scene { step: spacing.step, margin: border.margin }
  expect_true_tiles(scene, [scene.points(a), scene.points(b)])
}

// Generated rings are mostly short, and their edges seldom level or upright.
test "so does each tile of a long ring that often runs along borders" (
  seed: u32,
  spacing: Spacing,
) {
  var rng = random.new(seed), spot = (4, 4), ring = List<Point>()
  scene = Scene { step: spacing.step, margin: :units(rng.below(2) * spacing.step) }
  for _ in 0..14 {
    way = rng.below(3)
    spot =
      (if way == 0 { spot.0 } else { rng.below(9) }, if way == 1 { spot.1 } else { rng.below(9) })
    ring.push(scene.point(spot))
  }

  expect_true_tiles(scene, [ring])
}

test "so do the tiles of the deepest levels" (seed: u32, depth: Depth, border: Border) {
  set_time_limit(120s)
  var rng = random.new(seed)
  scene = Scene.deep(depth, border.margin, edit rng)
  expect_true_tiles(scene, [scene.scatter(6, edit rng), scene.scatter(3, edit rng)])
}

test "a polygon near the size limit is cut like a small copy of it" (spots: Spots) {
  // At a multiple of 840, every crossing is at a whole number, so there's no rounding to differ.
  factor = 1 << 47
  small = Scene { step: 840, margin: :fraction(1, 1) }
  large = Scene { ..small, step: small.step * factor }
  small_tiles = small.pyramid([:polygon([small.points(spots)])]).tiles()
  large_tiles = large.pyramid([:polygon([large.points(spots)])]).tiles()
  for id in all_ids() {
    var expected = polygon_in(small_tiles, id)
    for edit ring in expected.rings {
      for edit vertex in ring {
        vertex.point = at(vertex.point.x * factor, vertex.point.y * factor)
      }
    }

    expect polygon_in(large_tiles, id) == expected
  }
}

fn directed(ring: [Point], is_reversed: Bool) -> List<Point> {
  if is_reversed { ring.reversed() } else { copy ring }
}

fn expect_same_winding(scene: Scene, given: [List<Point>], is_reversed: Bool = false) {
  rings = given.map(ring => directed(ring, is_reversed))
  tiles = scene.pyramid([:polygon(rings)]).tiles()
  for id in all_ids() {
    original = rings.flat_map(ring => model.edges_of(scene.localize(id, ring)))
    polygon = polygon_in(tiles, id)
    shown = edges_where(polygon.rings, false) + edges_where(polygon.rings, true)
    for sample in samples(original, scene.window(id)) {
      expect model.winding(shown, sample) == model.winding(original, sample)
    }
  }
}

type Level = Int where 1 <= it <= 4
type Columns = List<(Level, Level)> where 2 <= it.size <= 9

const frame: List<Spot> = [(0, 0), (8, 0), (8, 8), (0, 8)]

test "rings keep their direction, so nonzero filling works too" (
  columns: Columns,
  spacing: Spacing,
) {
  // This ring never crosses itself, since half of it is above the middle and half is below.
  scene = Scene { step: spacing.step, margin: :units(0) }
  upper = List.filled_by(columns.size, x => scene.point((x, 4 - columns[x].0)))
  lower = List.filled_by(columns.size, x => scene.point((x, 4 + columns[x].1)))
  ring = upper + lower.reversed()
  is_reversed = each(false, true)
  expect_same_winding(scene, [ring], is_reversed)
  expect_same_winding(scene, [ring.reversed(), scene.points(frame)], is_reversed)
  expect_same_winding(Scene { ..scene, margin: :fraction(1, 2) }, [ring], is_reversed)
}

test "rings keep their direction when a hole is flush with the outer ring" {
  scene = Scene { step: 100, margin: :units(0) }
  hole = scene.points([(0, 5), (1, 5), (1, 0), (0, 0)])
  expect_same_winding(scene, [hole, scene.points(frame)], each(false, true))
}

test "rings keep their direction when they share edges" (chosen: [Bool; 9], is_reversed: Bool) {
  scene = Scene { step: 100, margin: :units(0) }
  var plots = List<List<Point>>()
  for i, is_chosen in chosen {
    (x, y) = (1 + 2 * (i % 3), 1 + 2 * (i / 3))
    if is_chosen {
      plots.push(scene.points([(x, y), (x + 2, y), (x + 2, y + 2), (x, y + 2)]))
    }
  }

  expect_same_winding(scene, plots, is_reversed)
  expect_same_winding(
    scene,
    plots.map(plot => plot.reversed()) + [scene.points(frame)],
    is_reversed,
  )
}

// A plot is left out, or has rings that go round each place in it at most once, either way.
type Plot = vacant | whole(Bool) | halved(Bool, Bool) | with_hole(Bool) | with_keyhole(Bool)

fn Plot.rings(self, left: Int, top: Int, side: Int) -> List<List<Point>> {
  (x, y) = (left + side / 2, top + side / 2)
  corners = box(left, top, left + side, top + side) + box(x, y, x + side / 10, y + side / 10)
  [a, b, c, d, e, f, g, h] = corners else panic("a box has four corners")
  match self {
    :vacant => []
    :whole(is_reversed) => [directed([a, b, c, d], is_reversed)]
    :halved(upper, lower) => [directed([a, b, c], upper), directed([a, c, d], lower)]
    :with_hole(is_reversed) => [
      directed([a, b, c, d], is_reversed),
      directed([h, g, f, e], is_reversed),
    ]
    :with_keyhole(is_reversed) => [directed([a, b, c, d, a, e, h, g, f, e], is_reversed)]
  }
}

// The plots share edges, which are on tiles' borders for some sides and not for others.
test "each part of a polygon keeps its own direction" (
  plots: [Plot; 9],
  spike: (Spot, Spot),
  border: Border,
) {
  scene = Scene { step: 100, margin: border.margin, zero: (0, 0) }
  side = each(200, 260)
  var rings: List<List<Point>> = [scene.points([spike.0, spike.1])]
  for i, plot in plots { rings.append(plot.rings(i % 3 * side, i / 3 * side, side)) }
  expect_same_winding(scene, rings)
}

// A ring of four points may cross itself, but can't go round any place twice.
test "so does each loop of a ring that crosses itself" (
  seed: u32,
  spacing: Spacing,
  border: Border,
) {
  var rng = random.new(seed)
  scene = Scene { step: spacing.step, margin: border.margin }

  // Few of them have a whole tile inside the smaller loop, so each seed makes several.
  for _ in 0..10 {
    expect_same_winding(scene, [List.filled_by(4, _ => scene.point((rng.below(9), rng.below(9))))])
  }
}
