import ../tests/model { Sample, at }

type Small = Int where 0 <= it <= 4

test "the winding number changes between two probes as the model's does" (spots: [(Small, Small)]) {
  ring = spots.map(((x, y)) => at(x, y))
  vertices = ring + ring.first_items(1)
  edges = List.filled_by(ring.size, index => index)
  corners = List.filled_by(36, i => at(i % 6 - 1, i / 6 - 1))
  windings = corners.map(corner => {
    probe = Sample { x: corner.x * 1000 + 1, y: corner.y * 1000 + 30, scale: 1000 }
    model.winding(model.edges_of(ring), probe)
  })

  for i, start in corners {
    for j, end in corners {
      expect change(vertices, edges, start, end) == windings[j] - windings[i]
    }
  }
}
