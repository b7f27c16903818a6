// Gives a piece that was cut only the detail that its tile can show: it scales each part or ring,
// and then thins it.
import ./geometry { Point }
import ./holds { HeldVertex, vertices_of }
import ./lines { LinePart }
import ./polygons { Polygon }
import ./rim { Vertex, is_ring_in }
import ./scaling { Scale }
import ./shapes { Piece, is_piece_in }
import ./sharing { Boundaries }
import ./thinning { Thinning }

// Only scaling can leave a piece out, and a tolerance of 0 thins nothing.
pub spec fn is_reduced(piece: Piece, shown: Piece?, scale: Scale, tolerance: Int) -> Bool {
  opaque

  if tolerance > 0 and shown is some(thinned) {
    any scaled: Piece {
      scale.gives(piece, scaled) and thinning.is_thinned(scaled, thinned, scale.extent, tolerance)
    }
  } else {
    scale.gives(piece, shown)
  }
}

// How to reduce one feature in a tile, whose top left corner is at `origin` in the drawing.
pub data Reduction {
  feature: Int,
  tolerance: Int,
  scale: Scale,
  origin: Point,
  boundaries: read Boundaries,
}

pub spec fn Reduction.is_valid(self) -> Bool {
  @scale.is_valid() and sharing.is_corner(@origin) and 0 <= @tolerance <= @scale.extent
}

fn Reduction.thinning(self) -> Thinning {
  Thinning { extent: @scale.extent, tolerance: @tolerance }
}

// Returns none if all of the piece comes to single places. For a point, a call would be a good part
// of the work, so this is inline.
pub inline fn Reduction.piece(self, piece: Piece) -> Piece? {
  proved require @is_valid(), is_piece_in(@scale.bounds(), piece)
  claim never panics
  claim is_reduced(piece, result, @scale, @tolerance)

  match piece {
    :point(point) => :point(@scale.point(point))
    :line(parts) => @line(parts)
    :polygon(polygon) => @polygon(polygon)
  }
}

fn Reduction.line(self, parts: List<LinePart>) -> Piece? {
  proved require @is_valid(), every part in parts { @scale.bounds().has_all(part.points) }
  claim never panics
  claim is_reduced(:line(parts), result, @scale, @tolerance)

  var kept = List<LinePart>()
  spec var unthinned = List<LinePart>()
  for at, part in parts {
    invariant @scale.gives_parts(parts[..at], unthinned)
    invariant if @tolerance == 0 {
      kept == unthinned
    } else {
      thinning.are_thinned_parts(unthinned, kept, @scale.extent, @tolerance)
    }

    scaled = @scale.part(part) else continue
    spec unthinned = unthinned + [scaled]
    kept.push(if @tolerance == 0 { scaled } else { @thinning().part(scaled) })
  }

  if kept.is_empty() { return none }
  prove @scale.gives(:line(parts), Piece.line(unthinned))
  :line(kept)
}

fn Reduction.polygon(self, polygon: Polygon) -> Piece? {
  proved require @is_valid(), every ring in polygon.rings { is_ring_in(@scale.bounds(), ring) }
  claim never panics
  claim is_reduced(:polygon(polygon), result, @scale, @tolerance)

  var rings = List<List<Vertex>>()
  spec var unthinned = List<List<Vertex>>()
  for at, cut in polygon.rings {
    invariant @scale.gives_rings(polygon.rings[..at], unthinned)
    invariant if @tolerance == 0 {
      rings == unthinned
    } else {
      thinning.are_thinned_rings(unthinned, rings, @scale.extent, @tolerance)
    }

    ring = @ring(cut)
    if ring.is_empty() { continue }
    spec unthinned = unthinned + [@scale.ring_of(cut)]
    rings.push(ring)
  }

  if rings.is_empty() { return none }
  prove @scale.gives(:polygon(polygon), Piece.polygon(Polygon { ..polygon, rings: unthinned }))
  :polygon(Polygon { rings, fills_tile: polygon.fills_tile })
}

// A ring that comes to one place has no vertices left.
fn Reduction.ring(self, cut: [Vertex]) -> List<Vertex> {
  proved require @is_valid(), is_ring_in(@scale.bounds(), cut)
  claim never panics
  claim result.is_empty() == @scale.hides_ring(cut)
  claim if @tolerance == 0 {
    result == @scale.ring_of(cut)
  } else {
    result.is_empty()
      or thinning.is_thinned_ring(@scale.ring_of(cut), result, @scale.extent, @tolerance)
  }

  if @tolerance == 0 { return @scale.ring(cut, (vertex, _) => vertex) }

  var ring = @scale.ring(cut, (vertex, cut_edge) => HeldVertex { vertex, cut_edge })
  prove vertices_of(ring) == @scale.ring_of(cut)
  if ring.is_empty() { return [] }
  if @boundaries.are_shared_by(@feature) { @boundaries.put_holds(edit ring, cut, @scale, @origin) }
  @thinning().ring(ring)
}
