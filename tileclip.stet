// Cuts labeled points, lines and polygons into a pyramid of square tiles with margins, and marks
// the edges that cutting made. As on a screen, x grows to the right and y grows downward.

pub module

part promises, laws, proofs/tileclip

import json { Json }
import ./clip/geometry
import ./clip/grid { Cell, Quarter, Window, child_of }
import ./clip/layout { Layout }
import ./clip/limits
import ./clip/lines
import ./clip/paths
import ./clip/polygons
import ./clip/reducing { Reduction, is_reduced }
import ./clip/rim
import ./clip/scaling { Scale }
import ./clip/shapes { Share, Source, is_piece_in, is_shape_in }
import ./clip/sharing { Boundaries }
import ./clip/strokes
import ./clip/tallies

// An alias exports a type with all its `pub` methods, and each type that those mention would need
// one too. So a claim's helper that takes an inner type, such as `is_shape_in`, is a plain
// function.
pub type Point = geometry.Point
pub type Shape = shapes.Shape
pub type Options = layout.Options
pub type Margin = grid.Margin
pub type Square = grid.Square
pub type Problem = layout.Problem
pub type TileId = grid.TileId
pub type Piece = shapes.Piece
pub type LinePart = lines.LinePart
pub type Polygon = polygons.Polygon
pub type Vertex = rim.Vertex

// A label is copied into each tile that shows its shape, so make a large one `Frozen`.
pub data Feature<Label: Owned + Copy> {
  label: Label,
  shape: Shape,

  // In steps, up to the extent. It takes the place of the pyramid's tolerance for this feature.
  tolerance: Int? = none,
}

// `index` is the feature's position in the list that the pyramid was made from.
pub data TileFeature<Label: Owned + Copy> { index: Int, label: Label, piece: Piece }

// The features are in their original order. Their coordinates are from the top left corner of
// `square`. They're in the drawing's units, and so run from `-margin` to `square.side + margin`,
// unless there's an extent. Then they're in steps, though `square` and `margin` are still in units.
pub data Tile<Label: Owned + Copy> {
  id: TileId,
  square: Square,
  margin: Int,
  features: List<TileFeature<Label>>,
}

Tile<Label: Json> is Json

// A drawing that's ready to be cut. Its tiles are only made when they're asked for.
pub type Pyramid<Label: Owned + Copy> {
  layout: Layout,
  labels: List<Label>,
  sources: List<Source>,
  tolerances: List<Int>,
  boundaries: Boundaries,
  root: Node,
}
  claim @labels.size == @sources.size and @tolerances.size == @sources.size
  claim every tolerance in @tolerances { layout.is_usable_tolerance(tolerance, @layout.extent) }
  claim @root.cell == Cell.root(@layout.world) and @root.is_right(@layout, @sources)

// A tile that hasn't been cut yet, with its share of each feature that reaches it.
type Node { cell: Cell, window: Window, shares: List<Share> }

pub fn Pyramid.new(features: [Feature<Label>], options: Options) -> Pyramid<Label> fails Problem {
  claim never panics
  claim if succeeds { result.is_made_from(features, options) }

  // Nothing valid is refused.
  claim every room: geometry.Bounds {
    are_valid = every feature in features {
      is_shape_in(room, feature.shape)
        and layout.is_usable_tolerance(feature.tolerance, options.extent)
    }

    if layout.are_usable(options) and layout.has_room_for(options, room) and are_valid { succeeds }
  }

  checked = Layout.new(options, features.map(feature => shapes.bounds_of(feature.shape)))
  tolerances = tolerances_of(features, checked)
  cell = Cell.root(checked.world)
  var root = Node { cell, window: checked.window_of(cell), shares: [] }, sources = List<Source>()

  // Every shape is in the world, and so in the root's window.
  proof layout.the_root_is_the_world(checked)
  for index, feature in features {
    invariant sources.size == index and root.shares.size == index

    (source, share) = shapes.prepare(index, feature.shape, root.window)
    sources.push(source)
    root.shares.push(share)
  }

  labels = features.map(feature => feature.label)
  boundaries = boundaries_of(features, tolerances)
  Pyramid { layout: checked, labels, sources, tolerances, boundaries, root }
}

// Only thinning needs these, so they aren't looked for unless some ring may be thinned.
fn boundaries_of<Label: Owned + Copy>(features: [Feature<Label>], tolerances: [Int]) -> Boundaries {
  proved require every feature in features { is_shape_in(geometry.drawing_bounds(), feature.shape) }
  proved require tolerances.size == features.size,
    every tolerance in tolerances { limits.allow_tolerance(tolerance) }
  claim never panics

  var is_needed = false
  for index, feature in features {
    if tolerances[index] > 0 and feature.shape is :polygon(_) { is_needed = true }
  }

  if not is_needed { return Boundaries {} }
  Boundaries.new(features.map(feature => feature.shape), tolerances)
}

fn tolerances_of<Label: Owned + Copy>(features: [Feature<Label>], plan: Layout) -> List<Int>
    fails Problem {
  claim never panics
  claim succeeds
    == every feature in features { layout.is_usable_tolerance(feature.tolerance, plan.extent) }

  claim if succeeds {
    result == features.map(feature => feature.tolerance else plan.tolerance)
  }

  var tolerances = List<Int>()
  for index, feature in features {
    tolerances.push(plan.tolerance_for(index, feature.tolerance))
  }

  tolerances
}

// The square of tile 0/0/0.
pub fn Pyramid.world(self) -> Square {
  claim result == @layout.cell_at(TileId { zoom: 0, x: 0, y: 0 }).square

  @layout.world
}

// Returns every tile that shows anything, in the order of `walk`. A polygon's tiles are four times
// as many at each level, so for a deep pyramid use `walk` or `tile`.
pub fn Pyramid.tiles(self) -> List<Tile<Label>> {
  claim never panics except [polygons.ring_is_broken, "deep recursion"]
  claim every tile in result { @is_true(tile) }
  claim every j in 0..result.size {
    every i in 0..j { result[i].id != result[j].id }
  }

  claim every id: TileId {
    if @has(id) {
      @is_blank(id) or any tile in result { tile.id == id }
    }
  } by {
    layout.the_root_covers_all(@layout, id)
  }

  var tiles = List<Tile<Label>>()
  @collect_from(@root, edit tiles)
  tiles
}

// This is a walk that keeps its tiles. It has no visitor, since a proof can't follow one through a
// recursion.
fn Pyramid.collect_from(self, node: Node, edit tiles: List<Tile<Label>>) {
  spec top = node.cell.id
  spec start = old tiles.size

  proved require node.is_right(@layout, @sources)
  claim never panics except [polygons.ring_is_broken, "deep recursion"]
  claim tiles.size >= start and identical(tiles[..start], old tiles)
  claim tiles.size >= start and @are_all_from(top, tiles[start..])
  decreases @layout.max_zoom - node.cell.id.zoom

  zoom = node.cell.id.zoom
  if node.shares.is_empty() {
    prove every id: TileId {
      if @has(id) and top.covers(id) { @is_blank(id) }
    } by {
      unshared_shapes_show_nothing(@layout, @sources, node, id)
    }

    return
  }

  if zoom >= @layout.min_zoom and @cut(node) is some(tile) { tiles.push(tile) }
  if zoom >= @layout.max_zoom { return }

  proof branches_are_quarters(@layout, top, :top_left)
  for at, quarter in Quarter.all {
    invariant @are_all_before(top, at, tiles[start..])

    spec earlier = tiles
    proof layout.quarters_nest(@layout, top, quarter)

    // allow(deep-input): It goes one call deeper for each zoom level, and there are at most 62.
    @collect_from(@narrow(node, node.cell.quarter(quarter)), edit tiles)
    proof @adds_a_quarter(top, quarter, earlier[start..], tiles[earlier.size..])
  }
}

// What a walk does after a tile: go on to its quarters, leave out all that's below it, or end.
pub type Next = descend | skip | stop

// Passes `visit` each tile that shows anything, and keeps none of them. A tile comes before its
// quarters, which are in reading order. If `visit` fails, the walk ends with that failure.
pub fn Pyramid.walk<Label: Owned + Copy, E>(self, visit: fn(take Tile<Label>) -> Next fails E)
    fails E {
  _ = @walk_from(@root, visit)
}

// Returns false if the walk was stopped.
fn Pyramid.walk_from<Label: Owned + Copy, E>(
  self,
  node: Node,
  visit: fn(take Tile<Label>) -> Next fails E,
) -> Bool fails E {
  proved require node.is_right(@layout, @sources)
  decreases @layout.max_zoom - node.cell.id.zoom

  zoom = node.cell.id.zoom
  if node.shares.is_empty() { return true }
  if zoom >= @layout.min_zoom and @cut(node) is some(tile) {
    match @hand_over(tile, visit) {
      :descend => {}
      :skip => return true
      :stop => return false
    }
  }

  if zoom >= @layout.max_zoom { return true }
  for quarter in Quarter.all {
    proof layout.quarters_nest(@layout, node.cell.id, quarter)

    // allow(deep-input): It goes one call deeper for each zoom level, and there are at most 62.
    if not @walk_from(@narrow(node, node.cell.quarter(quarter)), visit) { return false }
  }

  true
}

fn Pyramid.hand_over<Label: Owned + Copy, E>(
  self,
  take tile: Tile<Label>,
  visit: fn(take Tile<Label>) -> Next fails E,
) -> Next fails E {
  // A visitor only ever gets true tiles.
  proved require @is_true(tile)

  visit(tile)
}

// Cuts just one tile. Returns none if it shows nothing, or if the pyramid has no such tile. Each
// call reads the whole drawing, so `walk` is much faster for many tiles.
pub fn Pyramid.tile(self, id: TileId) -> Tile<Label>? {
  claim never panics except [polygons.ring_is_broken]
  claim if result is some(tile) {
    tile.id == id and @is_true(tile)
  } else {
    not @has(id) or @is_blank(id)
  }

  if not (@layout.min_zoom <= id.zoom <= @layout.max_zoom) { return none }
  proof layout.count_is_a_shift(id.zoom)
  if not (0 <= id.x < 1 << id.zoom and 0 <= id.y < 1 << id.zoom) { return none }

  var cell = @root.cell
  for level in reverse 0..id.zoom {
    invariant @layout.has_cell(cell)
    invariant cell.id.zoom == id.zoom - level
      and cell.id.x == id.x >> level
      and cell.id.y == id.y >> level

    quarter = grid.quarter_at((id.x >> level) % 2, (id.y >> level) % 2)
    proof layout.quarters_nest(@layout, cell.id, quarter)
    cell = cell.quarter(quarter)
  }

  proof layout.the_root_covers_all(@layout, id)
  @cut(@narrow(@root, cell))
}

fn Pyramid.narrow(self, node: Node, cell: Cell) -> Node {
  proved require node.is_right(@layout, @sources)
  proved require @layout.has_cell(cell), node.cell.id.covers(cell.id)
  claim never panics
  claim result.is_right(@layout, @sources)
  claim result.cell == cell

  window = @layout.window_of(cell)
  proof layout.windows_nest(@layout, node.cell.id, cell.id)
  prove every source in @sources {
    if source.reaches(window) { source.reaches(node.window) }
  } by {
    shapes.reaches_the_outer(source, node.window, window)
  }

  var shares = List<Share>()
  for at, share in node.shares {
    invariant every kept in shares {
      at > 0
        and 0 <= kept.feature <= node.shares[at - 1].feature
        and @sources[kept.feature].is_shared(kept, window)
    }

    invariant every j in 0..shares.size {
      every i in 0..j { shares[i].feature < shares[j].feature }
    }

    if @sources[share.feature].narrow(share, node.window, window) is some(kept) {
      shares.push(kept)
    }
  }

  Node { cell, window, shares }
}

// Returns none if the tile would be empty.
fn Pyramid.cut(self, node: Node) -> Tile<Label>? {
  proved require node.is_right(@layout, @sources), @has(node.cell.id)
  claim never panics except [polygons.ring_is_broken]
  claim if result is some(tile) {
    tile.id == node.cell.id and @is_true(tile)
  } else {
    @is_blank(node.cell.id)
  }

  Cell { id, square, .. } = node.cell
  var features = @clip(node)
  if @layout.scale_of(node.cell) is some(scale) {
    features = reduced(features, scale, @tolerances, @boundaries, square.top_left())
  }

  if features.is_empty() { return none }
  Tile { id, square, margin: @layout.margin_of(node.cell), features }
}

// Returns a tile's features in the drawing's units.
fn Pyramid.clip(self, node: Node) -> List<TileFeature<Label>> {
  proved require node.is_right(@layout, @sources)
  claim never panics except [polygons.ring_is_broken]
  claim are_in_order(result)
  claim every feature in result {
    @is_labeled(feature)
      and @sources[feature.index].is_cut_to(feature.piece, node.window)
      and is_piece_in(node.window.local_bounds(), feature.piece)
  }

  claim every index, source in @sources {
    source.is_cut_to(none, node.window) or any feature in result { feature.index == index }
  }

  var features = List<TileFeature<Label>>()
  for at, share in node.shares {
    invariant every feature in features { at > 0 and feature.index <= node.shares[at - 1].feature }

    invariant every done in node.shares[..at] {
      @sources[done.feature].is_cut_to(none, node.window)
        or any feature in features { feature.index == done.feature }
    }

    piece = @sources[share.feature].clip(share, node.window) else continue
    features.push(TileFeature { index: share.feature, label: @labels[share.feature], piece })
  }

  features
}

// Scales and thins a tile's features, and leaves out those that are too small to see.
// `tolerances` has one for each feature of the drawing, and `origin` is the tile's corner there.
fn reduced<Label: Owned + Copy>(
  features: [TileFeature<Label>],
  scale: Scale,
  tolerances: [Int],
  boundaries: Boundaries,
  origin: Point,
) -> List<TileFeature<Label>> {
  proved require sharing.is_corner(origin), scale.is_valid(), are_in_order(features)
  proved require every tolerance in tolerances { 0 <= tolerance <= scale.extent }
  proved require every feature in features {
    0 <= feature.index < tolerances.size and is_piece_in(scale.bounds(), feature.piece)
  }

  claim never panics
  claim are_in_order(result) and are_reduced(features, result, scale, tolerances)

  var kept = List<TileFeature<Label>>()
  for at, feature in features {
    // This spares an importer a search, which it would repeat for each type of label.
    invariant are_reduced(features[..at], kept, scale, tolerances)

    index = feature.index
    reduction = Reduction {
      feature: index,
      tolerance: tolerances[index],
      scale,
      origin,
      boundaries,
    }

    piece = reduction.piece(feature.piece) else continue
    kept.push(TileFeature { ..feature, piece })
  }

  kept
}
