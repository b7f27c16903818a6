// Lemmas for the claims in lines.stet.
part of lines

spec fn between(points: [Point], part: Segment) -> [Point] {
  points.filter(point => point != part.from and point != part.to)
}

// A seam point at an end of its edge's part is next to that end, so dropping it loses no stroke.
proof fn repeated_ends_draw_nothing(window: Window, edge: Segment) {
  spec part = window.bounds.part_of(edge)

  require window.is_valid(), window.bounds.meets(edge)

  claim strokes_of(window, edge) == strokes_along(
    [local(window, part.from)]
      + (all_local(window, between(seams_of(window, edge), part)) + [local(window, part.to)])
  )

  seams = seams_of(window, edge)
  strokes.stays_on_the_edge(window, edge)
  geometry.ends_are_in_order(window.bounds, edge)
  drops_ends(window, seams, part)
}

proof fn drops_ends(window: Window, seams: [Point], part: Segment) {
  spec (from, to) = (local(window, part.from), local(window, part.to))

  require every i in 1..seams.size { seams[i] != part.from and seams[i - 1] != part.to }

  claim strokes_along([from] + all_local(window, seams) + [to])
    == strokes_along([from] + (all_local(window, between(seams, part)) + [to]))

  decreases seams.size

  if seams.first() == part.from {
    drops_ends(window, seams[1..], part)
    prove [from] + all_local(window, seams) + [to]
      == [from, from] + (all_local(window, seams[1..]) + [to])
    strokes.strokes_join([from, from], all_local(window, seams[1..]) + [to])
  } else if seams.last() == part.to {
    drops_ends(window, seams[..seams.size - 1], part)
    prove [from] + all_local(window, seams)
      == [from] + all_local(window, seams[..seams.size - 1]) + [to]
  } else {
    prove between(seams, part) == seams
  }
}

// What a window shows of an edge, any window that contains it shows too.
pub proof fn shows_in_the_outer(outer: Window, inner: Window, edge: Segment) {
  require outer.contains(inner)
  claim if shows(inner, edge) { shows(outer, edge) and inner.bounds.meets(edge) }

  if shows(inner, edge) {
    part = inner.bounds.part_of(edge)
    geometry.meets_the_outer(outer.bounds, inner.bounds, edge)
    geometry.ends_are_shown(inner.bounds, edge)
    geometry.shown_point_is_in_part(outer.bounds, inner.bounds, edge, part.from)
    geometry.shown_point_is_in_part(outer.bounds, inner.bounds, edge, part.to)
  }
}

pub proof fn far_edges_add_nothing(vertices: [Point], window: Window) {
  spec all = range_list(0, vertices.size - 1)
  spec met = window.bounds.edges_met(vertices, all)

  claim strokes_due(vertices, met, window) == strokes_due(vertices, all, window)
  claim if all.first() is some(first) and shows(window, segment_at(vertices, first)) {
    met.first() == first
  }

  claim if all.last() is some(last) and shows(window, segment_at(vertices, last)) {
    met.last() == last
  }

  filter_flat_map(
    all,
    index => window.bounds.meets(segment_at(vertices, index)),
    index => strokes_shown(window, segment_at(vertices, index)),
  )
  if all.size > 0 {
    filter_join([all[0]], all[1..], index => window.bounds.meets(segment_at(vertices, index)))
  }
}
