// Lemmas for the claims in polygons.stet.
part of polygons

spec fn Strand.is_cut_by(self, bounds: Bounds) -> Bool {
  bounds.is_crossed_by(@first)
    and bounds.is_crossed_by(@last)
    and bounds.meets(@first)
    and bounds.meets(@last.reversed())
    and @points.first() == bounds.part_of(@first).from
    and @points.last() == bounds.part_of(@last).to
}

spec fn parts_on_border(bounds: Bounds, edges: [Segment]) -> [Segment] {
  edges.filter(edge => bounds.is_skirted_by(edge)).map(edge => bounds.part_of(edge))
}

proof fn parts_are_on_border(bounds: Bounds, edges: [Segment]) {
  require bounds.has_area()
  claim every part in parts_on_border(bounds, edges) {
    bounds.has_on_border(part) and part.from != part.to
  }

  prove every edge in edges {
    if bounds.is_skirted_by(edge) { bounds.has_on_border(bounds.part_of(edge)) }
  } by {
    geometry.skirts_along_a_side(bounds, edge)
  }
}
