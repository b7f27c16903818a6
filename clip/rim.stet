// The border of a window, as a path along which a clipped polygon's rings are closed.
//
// The polygon's outline reaches the border from within at a number of gates. Going round the
// border, each gate switches between inside the polygon and outside it. So a ring that comes out at
// one gate follows the inside stretch of the border, and goes back in at the next.
import ./geometry { Bounds, Point, Segment }

// A corner of a ring. The flag is about the edge that runs from here to the ring's next vertex, or
// from the last to the first. An edge is artificial if cutting made it.
pub data Vertex { point: Point, is_edge_artificial: Bool }

// These go clockwise, and each includes the corner where it starts.
type Side = top | right | bottom | left

// Measures a point as if this side were the top: x is the distance along it, and y is the distance
// inward.
fn Side.measure(self, bounds: Bounds, point: Point) -> Point {
  match self {
    :top => Point { x: point.x - bounds.left, y: point.y - bounds.top }
    :right => Point { x: point.y - bounds.top, y: bounds.right - point.x }
    :bottom => Point { x: bounds.right - point.x, y: bounds.bottom - point.y }
    :left => Point { x: bounds.bottom - point.y, y: point.x - bounds.left }
  }
}

fn Side.start(self, bounds: Bounds) -> Point {
  match self {
    :top => Point { x: bounds.left, y: bounds.top }
    :right => Point { x: bounds.right, y: bounds.top }
    :bottom => Point { x: bounds.right, y: bounds.bottom }
    :left => Point { x: bounds.left, y: bounds.bottom }
  }
}

fn Side.length(self, bounds: Bounds) -> Int {
  if self is :top | :bottom { bounds.right - bounds.left } else { bounds.bottom - bounds.top }
}

// An exact place on the border, which is `whole + remainder / depth` along its side. A gate's edge
// moves `drift` along the side for each `depth` that it moves inward.
type Place { side: Side, whole: Int, remainder: Int = 0, depth: Int = 1, drift: Int = 0 }

// Gates are ordered before rounding, and those at one place by which way their edges lean.
// Otherwise two that are close could swap, and the rings through them would cross.
fn Place.is_before(self, other: Place) -> Bool {
  if @side != other.side { return Int(@side) < Int(other.side) }
  if @whole != other.whole { return @whole < other.whole }
  (ours, theirs) = (i128(@remainder) * other.depth, i128(other.remainder) * @depth)
  if ours != theirs { return ours < theirs }
  i128(@drift) * other.depth < i128(other.drift) * @depth
}

fn place_of_gate(bounds: Bounds, gate: Segment) -> Place {
  for side in Side.all {
    (from, to) = (side.measure(bounds, gate.from), side.measure(bounds, gate.to))
    if not (from.y <= 0 < to.y) { continue }

    (depth, drift) = (to.y - from.y, to.x - from.x)
    moved = i128(drift) * -from.y
    whole = from.x + Int(moved.floor_div(depth))
    if 0 <= whole < side.length(bounds) {
      return Place { side, whole, remainder: Int(moved.floor_mod(depth)), depth, drift }
    }
  }

  panic("an edge that enters a window crosses one of its sides")
}

type Event = corner | outline_starts | outline_ends | gate(Int)
type Stop { place: Place, point: Point, event: Event }

fn sort_clockwise(edit stops: [Stop]) { stops.sort_with((a, b) => a.place.is_before(b.place)) }

// `edge` is pointed so that it enters the window, from outside or from the border.
fn stop_of_gate(bounds: Bounds, edge: Segment, gate: Int) -> Stop {
  Stop {
    place: place_of_gate(bounds, edge),
    point: bounds.first_point_of(edge),
    event: :gate(gate),
  }
}

// The two stops of a segment that lies along the border.
fn stops_of_outline(bounds: Bounds, segment: Segment) -> [Stop; 2] {
  for side in Side.all {
    (from, to) = (side.measure(bounds, segment.from), side.measure(bounds, segment.to))
    if from.y != 0 or to.y != 0 { continue }

    forward = if from.x < to.x { segment } else { segment.reversed() }
    (first, last) =
      (Place { side, whole: min(from.x, to.x) }, Place { side, whole: max(from.x, to.x) })
    return [
      Stop { place: first, point: forward.from, event: :outline_starts },
      Stop { place: last, point: forward.to, event: :outline_ends },
    ]
  }

  panic("the segment lies along one of the sides")
}

// The stretch of the border from one stop to the next, going clockwise.
type Stretch { start: Point, gate: Int?, is_inside: Bool, is_artificial: Bool }

// The original edges on which a ring comes into the window, and next goes out of it.
pub data Passage { inward: Segment, outward: Segment }

// Returns the gates, with ways in and ways out taking turns. That's their order round the border if
// the rings' directions agree, and it's the only thing that can order edges which lie on each
// other.
fn gates_in_turn(bounds: Bounds, passages: [Passage], is_way_out_first: Bool) -> List<Stop> {
  var ways_in = List<Stop>(), ways_out = List<Stop>()
  for index, passage in passages {
    ways_in.push(stop_of_gate(bounds, passage.inward, 2 * index))
    ways_out.push(stop_of_gate(bounds, passage.outward.reversed(), 2 * index + 1))
  }

  sort_clockwise(edit ways_in)
  sort_clockwise(edit ways_out)
  List.filled_by(2 * passages.size, i => {
    if (i % 2 == 0) == is_way_out_first { ways_out[i / 2] } else { ways_in[i / 2] }
  })
}

// Gate i is at the start of `stretches[gate_positions[i]]`.
pub type Rim { stretches: List<Stretch>, gate_positions: List<Int> }

pub spec fn Rim.passes(self, point: Point) -> Bool {
  any stretch in @stretches { stretch.start == point }
}

// Passage i comes in by gate 2i, and goes out by gate 2i + 1. `outline` is the parts of the
// polygon's edges that lie along the border, and `is_clockwise` is the polygon's direction.
pub fn Rim.new(
  bounds: Bounds,
  passages: [Passage],
  outline: [Segment],
  is_corner_inside: Bool,
  is_clockwise: Bool,
) -> Rim {
  claim result.passes(bounds.top_left()) and result.passes(Point { x: bounds.right, y: bounds.top })

  var stops = Side.all.map(side => {
    Stop { place: Place { side, whole: 0 }, point: side.start(bounds), event: :corner }
  })

  for segment in outline { stops.extend(stops_of_outline(bounds, segment)) }
  stops.append(gates_in_turn(bounds, passages, is_clockwise != is_corner_inside))
  prove stops[0].point == bounds.top_left()
    and stops[1].point == Point { x: bounds.right, y: bounds.top }
  sort_clockwise(edit stops)

  var rim = Rim { stretches: [], gate_positions: List.filled(2 * passages.size, 0) }
  var is_inside = is_corner_inside, outline_count = 0
  for position, stop in stops {
    invariant rim.stretches.size == position
    invariant every i in 0..position { rim.stretches[i].start == stops[i].point }

    var gate: Int? = none
    match stop.event {
      :corner => {}
      :outline_starts => outline_count += 1
      :outline_ends => outline_count -= 1
      :gate(index) => {
        gate = index
        is_inside = not is_inside
        rim.gate_positions[index] = position
      }
    }

    is_artificial = outline_count == 0
    rim.stretches.push(Stretch { start: stop.point, gate, is_inside, is_artificial })
  }

  rim
}

// Adds to a ring the border that's inside the polygon, from this gate up to the next one, and
// returns that gate. Points may repeat.
pub fn Rim.follow(self, gate: Int, edit ring: List<Vertex>) -> Int {
  var here = @gate_positions[gate]
  is_clockwise = @stretches[here].is_inside
  for _ in 0..@stretches.size {
    (vertex, next) = @step_from(here, is_clockwise)
    ring.push(vertex)
    if @stretches[next].gate is some(found) { return found }
    here = next
  }

  panic("a whole lap comes back to the gate where it began")
}

// The whole border as a ring. Points may repeat.
pub fn Rim.lap(self, is_clockwise: Bool) -> List<Vertex> {
  claim every point: Point {
    if @passes(point) {
      any vertex in result { vertex.point == point }
    }
  }

  count = @stretches.size
  ring = List.filled_by(count, step => {
    here = if is_clockwise { step } else { (count - step) % count }
    @step_from(here, is_clockwise).0
  })

  prove every here in 0..count {
    ring[if is_clockwise or here == 0 { here } else { count - here }].point
      == @stretches[here].start
  }

  ring
}

// Returns the vertex at a stop, flagged for the stretch that leaves it, and the stop that's next.
fn Rim.step_from(self, here: Int, is_clockwise: Bool) -> (Vertex, Int) {
  count = @stretches.size
  next = (here + if is_clockwise { 1 } else { count - 1 }) % count
  passed = @stretches[if is_clockwise { here } else { next }]
  (Vertex { point: @stretches[here].start, is_edge_artificial: passed.is_artificial }, next)
}
