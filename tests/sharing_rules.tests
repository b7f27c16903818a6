// The rules for the boundaries that rings share. They're found in the drawing, by comparing every
// two edges, and then followed into each tile. This shares no code with the package.
import tileclip { Point, Shape, Tile, TileId }
import ../clip/geometry { Bounds, Segment }
import ./drawings { Scene }
import ./model { covers, is_on, is_thinned }
import ./pieces { edges_where, points_of, polygon_in }

// A ring of the drawing, without its repeated points.
data Ring { feature: Int, points: List<Point> }

fn rings_of(shapes: [Shape]) -> List<Ring> {
  var found = List<Ring>()
  for feature, shape in shapes {
    :polygon(rings) = shape else continue
    for ring in rings {
      edges = model.edges_of(ring).filter(edge => edge.from != edge.to)
      found.push(Ring { feature, points: edges.map(edge => edge.from) })
    }
  }

  found
}

fn lie_along(a: Segment, b: Segment) -> Bool {
  Set.of([a.from, a.to, b.from, b.to].filter(end => is_on(a, end) and is_on(b, end))).size > 1
}

// The edges that another lies along, with different vertices.
fn overlapped_edges(rings: [Ring]) -> List<(Int, Segment)> {
  edges = rings.flat_map(ring => model.edges_of(ring.points).map(edge => (ring.feature, edge)))
  edges.filter(((_, ours)) => edges.any(((_, theirs)) => {
    ours != theirs and ours != theirs.reversed() and lie_along(ours, theirs)
  }))
}

// Vertices that two features both have in a row, or that one has twice. A run that goes all the way
// round its rings has no ends, and repeats its first vertex.
data Run { features: (Int, Int), points: List<Point>, has_ends: Bool }

fn round_at(ring: [Point], index: Int) -> Point { ring[index.floor_mod(ring.size)] }

// How many vertices two rings have in common from these on, up to a limit.
fn common_size(a: [Point], i: Int, b: [Point], j: Int, limit: Int) -> Int {
  var size = 0
  while size < limit and round_at(a, i + size) == round_at(b, j + size) { size += 1 }
  size
}

fn runs_of(rings: [Ring]) -> List<Run> {
  var runs = List<Run>()
  for later, ours in rings {
    for earlier, theirs in rings[..later + 1] {
      a = ours.points
      for way, b in [theirs.points, theirs.points.reversed()] {
        for i in 0..a.size {
          for j in 0..b.size {
            size = common_size(a, i, b, j, a.size + b.size + 1)
            has_ends = size <= a.size + b.size
            is_new = if has_ends {
              size > 1 and round_at(a, i - 1) != round_at(b, j - 1)
            } else {
              i == 0 and a.size == b.size and (earlier, way, j) != (later, 0, 0)
            }

            if not is_new { continue }
            points =
              List.filled_by(if has_ends { size } else { a.size + 1 }, k => round_at(a, i + k))
            runs.push(Run { features: (ours.feature, theirs.feature), points, has_ends })
          }
        }
      }
    }
  }

  runs
}

// One tile, both as it's cut, in units, and as it's shown, in steps.
data View { scene: Scene, id: TileId, cut: Tile<Int>, shown: Tile<Int> }

fn View.window(self) -> Bounds { @scene.window(@id) }

fn View.in_steps(self, points: [Point]) -> List<Point> {
  ruler = model.Ruler { extent: @scene.extent else panic("it's thinned"), side: @cut.square.side }
  var places = points.map(point => ruler.point(point))
  places.dedup()
  places
}

// The vertices of an edge that's in the tile's coordinates, or none if it misses the tile.
fn View.path_of(self, edge: Segment) -> List<Point>? {
  model.path(edge, try model.stretch_in(@window(), edge), @scene.square(@id))
}

fn real_edges(tile: Tile<Int>, feature: Int) -> List<Segment> {
  edges_where(polygon_in([tile], tile.id, feature).rings, false)
}

// Each stroke of the edge is just where cutting and scaling put it.
fn View.check_unmoved(self, feature: Int, given: Segment) {
  ends = @scene.localize(@id, [given.from, given.to])
  edge = Segment { from: ends[0], to: ends[1] }
  points = @path_of(edge) else return

  // Along the border, a tile may have only some of an edge, in several pieces.
  strokes = if model.enters(@window(), edge) {
    model.edges_along(points)
  } else {
    real_edges(@cut, feature).filter(piece => covers(edge, piece))
  }

  for stroke in strokes {
    [from, to] = @in_steps([stroke.from, stroke.to]) else continue
    expect real_edges(@shown, feature).any(shown => covers(shown, Segment { from, to }))
  }
}

// The paths that the window's border cuts a run into, in steps.
fn View.pieces_of(self, points: [Point]) -> List<List<Point>> {
  var pieces = List<List<Point>>()
  for i, edge in model.edges_along(points) {
    if not model.enters(@window(), edge) { continue }
    if i == 0 or not @window().has_off_border(edge.from) { pieces.push([]) }
    pieces[pieces.size - 1].append(@path_of(edge) else panic("it enters"))
  }

  pieces.map(piece => @in_steps(piece)).filter(piece => piece.size > 1)
}

// A stretch of a thinned ring. `start` is its feature, its ring and its first edge.
data Stretch { start: (Int, Int, Int), points: List<Point> }

// The stretches of a feature's rings, in either direction, that are thinnings of a path.
fn View.thinnings(self, feature: Int, full: [Point], tolerance: Int) -> List<Stretch> {
  var found = List<Stretch>()
  for which, vertices in polygon_in([@shown], @id, feature).rings {
    ring = points_of(vertices)
    for i, point in ring {
      if point != full[0] { continue }
      for way in [1, -1] {
        for size in 2..=full.size {
          if round_at(ring, i + way * (size - 1)) != full[full.size - 1] { continue }
          points = List.filled_by(size, k => round_at(ring, i + way * k))
          if is_thinned(full, List.filled(full.size, false), points, tolerance) {
            found.push(Stretch {
              start: (feature, which, min(i, i + way).floor_mod(ring.size)),
              points,
            })
          }
        }
      }
    }
  }

  found
}

// Whether both sides keep a path's ends and the same vertices along it, by the lesser tolerance.
fn View.agree_on(self, full: [Point], features: (Int, Int)) -> Bool {
  tolerance = min(@scene.tolerance_of(features.0), @scene.tolerance_of(features.1))
  theirs = @thinnings(features.1, full, tolerance)
  @thinnings(features.0, full, tolerance)
    .any(a => { theirs.any(b => a.points == b.points and a.start != b.start) })
}

// The same closed path, from another of its vertices.
fn turned(lap: [Point], start: Int) -> List<Point> { lap[start..] + lap[1..start + 1] }

fn View.check_run(self, run: Run) {
  points = @scene.localize(@id, run.points)
  exit = points.find_where(point => not @window().has_off_border(point))
  if run.has_ends or exit is not none {
    start = if run.has_ends { 0 } else { exit else 0 }
    for piece in @pieces_of(turned(points, start)) { expect @agree_on(piece, run.features) }
  } else {
    for lap in @pieces_of(points) {
      expect List
        .filled_by(lap.size, i => turned(lap, i))
        .any(full => @agree_on(full, run.features))
    }
  }
}

// `tiles` are the scene's.
pub fn check_sharing(scene: Scene, shapes: [Shape], tiles: [Tile<Int>]) {
  rings = rings_of(shapes)
  (overlapped, runs) = (overlapped_edges(rings), runs_of(rings))
  for cut in Scene { ..scene, extent: none, tolerance: 0, own_tolerances: [] }.tiles(shapes) {
    shown = tiles.first_where(tile => tile.id == cut.id) else continue
    view = View { scene, id: cut.id, cut, shown }
    for (feature, edge) in overlapped { view.check_unmoved(feature, edge) }
    for run in runs { view.check_run(run) }
  }
}
