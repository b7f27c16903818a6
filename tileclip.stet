// Cuts labeled points, lines and polygons into a pyramid of square tiles with margins, and marks
// the edges that cutting made. As on a screen, x grows to the right and y grows downward.
//
// This file is the package's whole interface. Its private functions are in cutting.stet, and the
// terms that its claims use are in promises.stet.

pub module

part cutting, promises, proofs/tileclip

import json { Json }
import ./clip/geometry
import ./clip/grid { Cell, Quarter, Window, child_of }
import ./clip/layout { Layout }
import ./clip/limits
import ./clip/lines
import ./clip/polygons
import ./clip/reducing { Reduction, is_reduced }
import ./clip/rim
import ./clip/scaling { Scale }
import ./clip/shapes { Share, Source, is_piece_in, is_shape_in }
import ./clip/sharing { Boundaries }

// What a caller gives.
pub type Point = geometry.Point
pub type Shape = shapes.Shape
pub type Options = layout.Options
pub type Margin = grid.Margin
pub type Square = grid.Square

// What it gets back.
pub type Problem = layout.Problem
pub type TileId = grid.TileId
pub type Piece = shapes.Piece
pub type LinePart = lines.LinePart
pub type Polygon = polygons.Polygon
pub type Vertex = rim.Vertex

// A label is copied into each tile that shows its shape, so make a large one `Frozen`.
pub data Feature<Label: Owned + Copy> {
  label: Label,
  shape: Shape,

  // In steps, up to the extent. It takes the place of the pyramid's tolerance for this feature.
  tolerance: Int? = none,
}

// `index` is the feature's position in the list that the pyramid was made from.
pub data TileFeature<Label: Owned + Copy> { index: Int, label: Label, piece: Piece }

// The features are in their original order. Their coordinates are from the top left corner of
// `square`. They're in the drawing's units, and so run from `-margin` to `square.side + margin`,
// unless there's an extent. Then they're in steps, though `square` and `margin` are still in units.
pub data Tile<Label: Owned + Copy> {
  id: TileId,
  square: Square,
  margin: Int,
  features: List<TileFeature<Label>>,
}

Tile<Label: Json> is Json

// A drawing that's ready to be cut. Its tiles are only made when they're asked for.
pub type Pyramid<Label: Owned + Copy> {
  layout: Layout,
  labels: List<Label>,
  sources: List<Source>,
  tolerances: List<Int>,
  boundaries: Boundaries,
  root: Node,
}
  claim @labels.size == @sources.size and @tolerances.size == @sources.size
  claim every tolerance in @tolerances { layout.is_usable_tolerance(tolerance, @layout.extent) }
  claim @root.cell == Cell.root(@layout.world) and @root.is_right(@layout, @sources)

// Prepares a drawing. Fails if an option or a feature's tolerance is bad, or if a shape isn't
// inside the world.
pub fn Pyramid.new(features: [Feature<Label>], options: Options) -> Pyramid<Label> fails Problem {
  claim never panics
  claim if succeeds { result.is_made_from(features, options) }

  // Nothing valid is refused.
  claim every room: geometry.Bounds {
    are_valid = every feature in features {
      is_shape_in(room, feature.shape)
        and layout.is_usable_tolerance(feature.tolerance, options.extent)
    }

    if layout.are_usable(options) and layout.has_room_for(options, room) and are_valid { succeeds }
  }

  checked = Layout.new(options, features.map(feature => shapes.bounds_of(feature.shape)))
  tolerances = tolerances_of(features, checked)
  cell = Cell.root(checked.world)
  var root = Node { cell, window: checked.window_of(cell), shares: [] }, sources = List<Source>()

  // Every shape is in the world, and so in the root's window.
  proof layout.the_root_is_the_world(checked)
  for index, feature in features {
    invariant sources.size == index and root.shares.size == index

    (source, share) = shapes.prepare(index, feature.shape, root.window)
    sources.push(source)
    root.shares.push(share)
  }

  labels = features.map(feature => feature.label)
  boundaries = boundaries_of(features, tolerances)
  Pyramid { layout: checked, labels, sources, tolerances, boundaries, root }
}

// The square of tile 0/0/0.
pub fn Pyramid.world(self) -> Square {
  claim result == @layout.cell_at(TileId { zoom: 0, x: 0, y: 0 }).square

  @layout.world
}

// Returns every tile that shows anything, in the order of `walk`. A polygon's tiles are four times
// as many at each level, so for a deep pyramid use `walk` or `tile`.
pub fn Pyramid.tiles(self) -> List<Tile<Label>> {
  claim never panics except [polygons.ring_is_broken, "deep recursion"]
  claim every tile in result { @is_true(tile) }
  claim every j in 0..result.size {
    every i in 0..j { result[i].id != result[j].id }
  }

  claim every id: TileId {
    if @has(id) {
      @is_blank(id) or any tile in result { tile.id == id }
    }
  } by {
    layout.the_root_covers_all(@layout, id)
  }

  var tiles = List<Tile<Label>>()
  @collect_from(@root, edit tiles)
  tiles
}

// What a walk does after a tile: go on to its quarters, leave out all that's below it, or end.
pub type Next = descend | skip | stop

// Passes `visit` each tile that shows anything, and keeps none of them. A tile comes before its
// quarters, which are in reading order. If `visit` fails, the walk ends with that failure.
pub fn Pyramid.walk<Label: Owned + Copy, E>(self, visit: fn(take Tile<Label>) -> Next fails E)
    fails E {
  _ = @walk_from(@root, visit)
}

// Cuts just one tile. Returns none if it shows nothing, or if the pyramid has no such tile. Each
// call reads the whole drawing, so `walk` is much faster for many tiles.
pub fn Pyramid.tile(self, id: TileId) -> Tile<Label>? {
  claim never panics except [polygons.ring_is_broken]
  claim if result is some(tile) {
    tile.id == id and @is_true(tile)
  } else {
    not @has(id) or @is_blank(id)
  }

  if not (@layout.min_zoom <= id.zoom <= @layout.max_zoom) { return none }
  proof layout.count_is_a_shift(id.zoom)
  if not (0 <= id.x < 1 << id.zoom and 0 <= id.y < 1 << id.zoom) { return none }

  var cell = @root.cell
  for level in reverse 0..id.zoom {
    invariant @layout.has_cell(cell)
    invariant cell.id.zoom == id.zoom - level
      and cell.id.x == id.x >> level
      and cell.id.y == id.y >> level

    quarter = grid.quarter_at((id.x >> level) % 2, (id.y >> level) % 2)
    proof layout.quarters_nest(@layout, cell.id, quarter)
    cell = cell.quarter(quarter)
  }

  proof layout.the_root_covers_all(@layout, id)
  @cut(@narrow(@root, cell))
}
