// Why handing a shape down from window to window loses nothing.
part of shapes

proof fn rings_are_closed(rings: [List<Point>]) {
  claim is_closed(all_edges_of(rings))

  if rings.last() is some(ring) {
    rings_are_closed(rings[..rings.size - 1])
    loop_is_closed(loop_of(ring))
    closed_join(all_edges_of(rings[..rings.size - 1]), edges_along(loop_of(ring)))
  }
}

proof fn closed_join(a: [Segment], b: [Segment]) {
  require is_closed(a), is_closed(b)
  claim is_closed(a + b)
}

proof fn loop_is_closed(path: [Point]) {
  require path.first() == path.last()
  claim is_closed(edges_along(path))

  if path.size > 1 {
    middle = path[1..path.size - 1]
    prove edges_along(path).map(edge => edge.from) == [path[0]] + middle
    prove edges_along(path).map(edge => edge.to) == middle + [path[0]]
  }
}

proof fn appending_adds_edges(vertices: [Point], edges: [Int], path: [Point]) {
  spec added = range_list(vertices.size, vertices.size + path.size - 1)

  require are_edges_of(vertices, edges), are_in_range(path)

  claim are_edges_of(vertices + path, edges + added)
  claim segments_at(vertices + path, edges + added)
    == segments_at(vertices, edges) + edges_along(path)
}

proof fn narrowing_twice_is_once(vertices: [Point], edges: [Int], outer: Bounds, inner: Bounds) {
  require outer.contains(inner)
  claim inner.edges_met(vertices, outer.edges_met(vertices, edges))
    == inner.edges_met(vertices, edges)

  if edges.last() is some(last) {
    narrowing_twice_is_once(vertices, edges[..edges.size - 1], outer, inner)
    geometry.meets_the_outer(outer, inner, segment_at(vertices, last))
  }
}

// A window's share is all that it takes to work out the share of a window inside it.
proof fn share_is_enough(source: Source, share: Share, outer: Window, inner: Window) {
  spec (bounds, corner) = (inner.bounds, inner.bounds.top_left())

  require inner.is_valid(), outer.contains(inner), source.is_shared(share, outer)

  claim if source is :line(vertices) {
    edges = bounds.edges_met(vertices, share.edges)
    are_edges_of(vertices, share.edges)
      and bounds.meets_all(vertices, edges)
      and edges == bounds.edges_met(vertices, range_list(0, vertices.size - 1))
      and source.reaches(inner)
        == any index in edges { lines.shows(inner, segment_at(vertices, index)) }
  }

  claim if source is :polygon(rings) {
    edges = bounds.edges_met(rings.vertices, share.edges)
    crossings = segments_at(rings.vertices, share.edges)
      .sum(edge => winding.crossings_of(edge, outer.bounds.top_left(), corner))
    are_edges_of(rings.vertices, share.edges)
      and bounds.meets_all(rings.vertices, edges)
      and edges == bounds.edges_met(rings.vertices, rings.edges)
      and winding_at(rings.all_edges(), corner) == share.corner_winding + crossings
      and bounds.is_crossed_by_any(rings.all_edges())
        == bounds.is_crossed_by_any(segments_at(rings.vertices, edges))
  }

  unfold source.reaches(inner)
  if source is :line(vertices) {
    all = range_list(0, vertices.size - 1)
    narrowing_twice_is_once(vertices, all, outer.bounds, bounds)
    geometry.met_edges_are_enough(bounds, vertices, all)
    geometry.met_edges_are_enough(outer.bounds, vertices, all)
  }

  if source is :polygon(rings) {
    geometry.met_edges_are_enough(bounds, rings.vertices, rings.edges)
    geometry.met_edges_are_enough(outer.bounds, rings.vertices, rings.edges)
    winding.far_edges_add_nothing(rings.vertices, rings.edges, outer.bounds, corner)
    winding.crossings_add_up(rings.all_edges(), outer.bounds.top_left(), corner)
  }
}

// So a shape that's dropped at one tile has nothing to show in any below it.
pub proof fn reaches_the_outer(source: Source, outer: Window, inner: Window) {
  require outer.contains(inner), inner.is_valid()
  claim if source.reaches(inner) { source.reaches(outer) }

  match source {
    :point(_) => {}
    :line(vertices) => {
      prove every index in 0..vertices.size - 1 {
        if lines.shows(inner, segment_at(vertices, index)) {
          lines.shows(outer, segment_at(vertices, index))
        }
      } by {
        lines.shows_in_the_outer(outer, inner, segment_at(vertices, index))
      }
    }
    :polygon(rings) => if not source.reaches(outer) {
      prove every edge in rings.all_edges() { not inner.bounds.is_crossed_by(edge) } by {
        geometry.meets_the_outer(outer.bounds, inner.bounds, edge)
      }

      winding.is_all_on_one_side(rings.all_edges(), outer.bounds, inner.bounds.top_left())
    }
  }
}

proof fn dedup_keeps_the_ends(points: [Point]) {
  claim points.deduped().first() == points.first() and points.deduped().last() == points.last()

  if points.size > 0 { dedup_keeps_the_ends(points[..points.size - 1]) }
}

pub proof fn shows_nothing_below(source: Source, outer: Window, inner: Window) {
  require outer.contains(inner), inner.is_valid(), not source.reaches(outer)
  claim source.is_cut_to(none, inner)

  reaches_the_outer(source, outer, inner)
}
