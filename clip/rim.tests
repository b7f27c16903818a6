import ../tests/model { at }
import ../tests/sketches { sketch_ring }

const square = Bounds { left: 0, top: 0, right: 10, bottom: 10 }

fn segment(x0: Int, y0: Int, x1: Int, y1: Int) -> Segment {
  Segment { from: at(x0, y0), to: at(x1, y1) }
}

// Each gate's edge points into the square.
fn rim_of(gates: [Segment], border_parts: [Segment] = [], corner_winding: Int = 0) -> Rim {
  passages = List.filled_by(gates.size / 2, i => {
    Passage { inward: gates[2 * i], outward: gates[2 * i + 1].reversed() }
  })

  Rim.new(square, passages, border_parts, corner_winding)
}

// The border that a ring follows from a gate, and the gate that it comes to.
fn route(rim: Rim, gate: Int) -> Text {
  var ring = List<Vertex>()
  next = rim.follow(gate, edit ring)
  "{sketch_ring(ring)} gate {next}"
}

test "a ring follows the side of the border that's inside the polygon, either way round" {
  gates = [segment(4, -5, 4, 5), segment(15, 6, 5, 6)]
  expect route(rim_of(gates), 0) == "(4,0)~ (10,0)~ gate 1"
  expect route(rim_of(gates), 1) == "(10,6)~ (10,0)~ gate 0"
  expect route(rim_of(gates, corner_winding: 1), 1) == "(10,6)~ (10,10)~ (0,10)~ (0,0)~ gate 0"
}

test "the polygon's own edge along the border isn't artificial" {
  gates = [segment(1, -5, 1, 5), segment(9, -5, 9, 5)]
  rim = rim_of(gates, [segment(6, 0, 3, 0)])
  expect route(rim, 0) == "(1,0)~ (3,0) (6,0)~ gate 1"
  expect route(rim, 1) == "(9,0)~ (6,0) (3,0)~ gate 0"
}

test "gates that round to one point keep their true order" {
  // These cross the top at 5.4, at 5.1, at 5 leaning right, and at 5 leaning left.
  gates = [segment(5, -4, 6, 6), segment(5, -1, 6, 9), segment(5, 0, 6, 9), segment(5, 0, 4, 9)]
  rim = rim_of(gates)
  expect route(rim, 3) == "(5,0)~ gate 2"
  expect route(rim, 1) == "(5,0)~ gate 0"
}
