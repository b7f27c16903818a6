// Lemmas for the claims in polygons.stet.
part of polygons

spec fn Strand.is_cut_by(self, bounds: Bounds) -> Bool {
  @first.is_in_range()
    and @last.is_in_range()
    and bounds.has_all(@points)
    and bounds.is_crossed_by(@first)
    and bounds.is_crossed_by(@last.reversed())
    and bounds.meets(@first)
    and bounds.meets(@last.reversed())
    and @points.first() == bounds.part_of(@first).from
    and @points.last() == bounds.part_of(@last).to
}

spec fn Strand.is_open(self, bounds: Bounds) -> Bool {
  not bounds.has_off_border(@first.from) and not bounds.has_off_border(@last.to)
}

spec fn parts_on_border(bounds: Bounds, edges: [Segment]) -> [Segment] {
  edges.filter(edge => bounds.is_skirted_by(edge)).map(edge => bounds.part_of(edge))
}

proof fn parts_are_on_border(bounds: Bounds, edges: [Segment]) {
  require bounds.has_area()
  claim every part in parts_on_border(bounds, edges) {
    bounds.has_on_border(part) and part.from != part.to
  }

  prove every edge in edges {
    if bounds.is_skirted_by(edge) { bounds.has_on_border(bounds.part_of(edge)) }
  } by {
    geometry.skirts_along_a_side(bounds, edge)
  }
}

pub proof fn one_corner_decides(rings: Rings, bounds: Bounds) {
  spec is_crossed = bounds.is_crossed_by_any(rings.all_edges())

  require bounds.has_area()

  claim rings.fills(bounds) == (not is_crossed and is_inside(rings.all_edges(), bounds.top_left()))

  prove every corner: Point {
    if not is_crossed and has_probe(bounds, corner) {
      is_inside(rings.all_edges(), corner) == is_inside(rings.all_edges(), bounds.top_left())
    }
  } by {
    winding.is_all_on_one_side(rings.all_edges(), bounds, corner)
  }
}

spec fn has_length(ring: [Vertex]) -> Bool {
  any vertex in ring { vertex.point != ring[0].point }
}

spec fn count_in(edge: Edge, strands: [Strand]) -> Int {
  strands.sum(strand => edge.count_along(strand.points))
}

spec fn count_in_used(edge: Edge, strands: [Strand], is_used: [Bool]) -> Int {
  last = strands.last() else return 0
  count_in_used(edge, strands[..strands.size - 1], is_used)
    + if is_used.get(strands.size - 1) == true { edge.count_along(last.points) } else { 0 }
}

proof fn using_adds_a_strand(strands: [Strand], is_used: [Bool], at: Int) {
  require strands.size <= is_used.size, 0 <= at < is_used.size, not is_used[at]
  claim every edge: Edge {
    count_in_used(edge, strands, is_used.with_item_at(at, true))
      == count_in_used(edge, strands, is_used)
        + if at < strands.size { edge.count_along(strands[at].points) } else { 0 }
  }

  if strands.size > 0 {
    using_adds_a_strand(strands[..strands.size - 1], is_used, at)
  }
}

proof fn parts_stand_for_edges(bounds: Bounds, edges: [Segment], edge: Edge) {
  spec parts = parts_on_border(bounds, edges)

  require bounds.has_area()

  claim if is_true_border(bounds, parts, edge.segment, edge.is_artificial) {
    is_true_border(bounds, edges, edge.segment, edge.is_artificial)
  }

  border = edge.segment
  if bounds.has_on_border(border) {
    prove every own in edges {
      if own.overlaps(border) {
        parts.has(bounds.part_of(own)) and bounds.part_of(own).overlaps(border)
      }
    } by {
      geometry.overlaps_as_its_part_does(bounds, own, border)
    }

    prove every own in edges {
      part = bounds.part_of(own)
      if bounds.is_skirted_by(own)
          and part.overlaps(border)
          and part.spans(border.from)
          and part.spans(border.to) {
        own.overlaps(border) and own.spans(border.from) and own.spans(border.to)
      }
    } by {
      geometry.overlaps_as_its_part_does(bounds, own, border)
    }
  }
}

// Edges that don't meet a window make no difference to which edges it should have.
pub proof fn far_edges_add_nothing(source: Rings, rings: [List<Vertex>], window: Window) {
  spec bounds = window.bounds
  spec near = segments_at(source.vertices, bounds.edges_met(source.vertices, source.edges))

  require window.is_valid(), has_true_edges(rings, near, window)

  claim has_true_edges(rings, source.all_edges(), window)

  prove near == source.all_edges().filter(own => bounds.meets(own))
  prove every edge: Edge {
    count_due(edge, near, window) == count_due(edge, source.all_edges(), window)
  } by {
    far_edges_are_not_due(edge, source.all_edges(), window)
  }

  prove every edge: Edge {
    if is_true_border(bounds, near, edge.segment, edge.is_artificial) {
      is_true_border(bounds, source.all_edges(), edge.segment, edge.is_artificial)
    }
  } by {
    prove every own in source.all_edges() {
      if own.overlaps(edge.segment) { near.has(own) }
    } by {
      geometry.overlaps_as_its_part_does(bounds, own, edge.segment)
    }
  }
}

proof fn far_edges_are_not_due(edge: Edge, originals: [Segment], window: Window) {
  claim count_due(edge, originals.filter(own => window.bounds.meets(own)), window)
    == count_due(edge, originals, window)

  if originals.last() is some(last) {
    far_edges_are_not_due(edge, originals[..originals.size - 1], window)
    geometry.meets_the_outer(window.bounds, window.bounds, last)
  }
}

pub proof fn only_strokes_are_due(edge: Edge, originals: [Segment], window: Window) {
  claim count_due(edge, originals, window) == 0
    or (not edge.is_artificial and any own in originals {
      path = path_of(window, own)
      window.bounds.is_crossed_by(own) and path.has(edge.segment.from) and path.has(edge.segment.to)
    })

  if originals.size > 0 {
    only_strokes_are_due(edge, originals[..originals.size - 1], window)
  }
}

// How often an edge comes before vertex `end`, which may be on a second lap of the ring.
spec fn count_up_to(edge: Edge, ring: [Vertex], end: Int) -> Int {
  decreases max(end, 0)

  if end <= 0 or ring.is_empty() { return 0 }
  if end < ring.size {
    return edge.count_in_path(ring[..end], ring[end].point, zero())
  }

  edge.count_in_ring(ring, zero()) + count_up_to(edge, ring, end - ring.size)
}

proof fn counts_one_more(ring: [Vertex], at: Int) {
  require 0 <= at < 2 * ring.size

  spec (here, next) = (ring[at % ring.size], ring[(at + 1) % ring.size])

  claim every edge: Edge {
    count_up_to(edge, ring, at + 1)
      == count_up_to(edge, ring, at)
        + edge.count_between(here.point, next.point, here.is_edge_artificial, zero())
  }

  decreases at

  if at >= ring.size { counts_one_more(ring, at - ring.size) }
}
