import ../tests/model { Sample, at }

type Small = Int where 0 <= it <= 4

test "two probes differ exactly when the model has one inside" (spots: [(Small, Small)]) {
  ring = spots.map(((x, y)) => at(x, y))
  vertices = ring + ring.first_items(1)
  edges = List.filled_by(ring.size, index => index)
  corners = List.filled_by(36, i => at(i % 6 - 1, i / 6 - 1))
  inside = corners.map(corner => {
    probe = Sample { x: corner.x * 1000 + 1, y: corner.y * 1000 + 30, scale: 1000 }
    model.winding(model.edges_of(ring), probe) % 2 != 0
  })

  for i, start in corners {
    for j, end in corners {
      expect differs(vertices, edges, start, end) == (inside[i] != inside[j])
    }
  }
}
