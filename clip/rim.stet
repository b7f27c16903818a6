// The border of a window, as a path along which a clipped polygon's rings are closed.
//
// The polygon's edges reach the border from within at a number of gates. Going round the
// border, each gate switches between inside the polygon and outside it. So a ring that comes out at
// one gate follows the inside stretch of the border, and goes back in at the next.
part proofs/rim

import ./geometry { Bounds, Point, Segment }
import ./tallies { Edge, start_of, zero }

// A corner of a ring. The flag is about the edge that runs from here to the ring's next vertex, or
// from the last to the first. An edge is artificial if cutting made it.
pub data Vertex { point: Point, is_edge_artificial: Bool }

// The edge that leaves a ring's vertex.
pub fn edge_of(ring: [Vertex], index: Int) -> Segment {
  Segment {
    from: ring[index].point,
    to: ring[if index + 1 < ring.size { index + 1 } else { 0 }].point,
  }
}

// Whether an edge runs along the border with the right flag: it's real if it's all part of one of
// the polygon's own, and artificial if it shares no length with any.
pub spec fn is_true_border(
  bounds: Bounds,
  originals: [Segment],
  edge: Segment,
  is_artificial: Bool,
) -> Bool {
  opaque

  bounds.has_on_border(edge)
    and if is_artificial {
      every own in originals { not own.overlaps(edge) }
    } else {
      any own in originals {
        own.overlaps(edge) and own.spans(edge.from) and own.spans(edge.to)
      }
    }
}

// These go clockwise, and each includes the corner where it starts.
type Side = top | right | bottom | left

// Measures a point as if this side were the top: x is the distance along it, and y is the distance
// inward.
fn Side.measure(self, bounds: Bounds, point: Point) -> Point {
  claim result.x == @along(bounds, point) and result.y == @inward(bounds, point)

  match self {
    :top => Point { x: point.x - bounds.left, y: point.y - bounds.top }
    :right => Point { x: point.y - bounds.top, y: bounds.right - point.x }
    :bottom => Point { x: bounds.right - point.x, y: bounds.bottom - point.y }
    :left => Point { x: bounds.bottom - point.y, y: point.x - bounds.left }
  }
}

fn Side.start(self, bounds: Bounds) -> Point {
  match self {
    :top => Point { x: bounds.left, y: bounds.top }
    :right => Point { x: bounds.right, y: bounds.top }
    :bottom => Point { x: bounds.right, y: bounds.bottom }
    :left => Point { x: bounds.left, y: bounds.bottom }
  }
}

fn Side.length(self, bounds: Bounds) -> Int {
  if self is :top | :bottom { bounds.right - bounds.left } else { bounds.bottom - bounds.top }
}

// An exact place on the border, which is `whole + remainder / depth` along its side. A gate's edge
// moves `drift` along the side for each `depth` that it moves inward.
type Place { side: Side, whole: Int, remainder: Int = 0, depth: Int = 1, drift: Int = 0 }

// Gates are ordered before rounding, and those at one place by which way their edges lean.
// Otherwise two that are close could swap, and the rings through them would cross.
fn Place.is_before(self, other: Place) -> Bool {
  claim never panics
  claim result == @precedes(other)

  if @side != other.side { return Int(@side) < Int(other.side) }
  if @whole != other.whole { return @whole < other.whole }
  (ours, theirs) = (i128(@remainder) * other.depth, i128(other.remainder) * @depth)
  if ours != theirs { return ours < theirs }
  i128(@drift) * other.depth < i128(other.drift) * @depth
}

fn place_of_gate(bounds: Bounds, gate: Segment) -> Place {
  proved require bounds.is_in_range(), is_way_in(bounds, gate)
  claim never panics
  claim result.is_crossing_of(bounds, gate)

  proof comes_in_by_a_side(bounds, gate)
  for at, side in Side.all {
    invariant every tried: Side {
      if Int(tried) < at { not tried.lets_in(bounds, gate) }
    }

    (from, to) = (side.measure(bounds, gate.from), side.measure(bounds, gate.to))
    if not (from.y <= 0 < to.y) { continue }

    (depth, drift) = (to.y - from.y, to.x - from.x)
    moved = i128(drift) * -from.y
    proof quotient_is_on_the_side(from, to, side.exact_length(bounds))
    whole = from.x + Int(moved.floor_div(depth))
    if 0 <= whole < side.length(bounds) {
      return Place { side, whole, remainder: Int(moved.floor_mod(depth)), depth, drift }
    }
  }

  panic("an edge that enters a window crosses one of its sides")
}

type Event = corner | part_starts | part_ends | gate(Int)
type Stop { place: Place, point: Point, event: Event }

fn sort_clockwise(edit stops: [Stop]) {
  proved require every stop in stops { stop.place.is_valid() }
  claim never panics
  claim is_permutation(stops, old stops)
  claim is_clockwise_order(stops)

  prove every a in stops {
    every b in stops {
      every c in stops {
        not a.place.precedes(c.place) or a.place.precedes(b.place) or b.place.precedes(c.place)
      }
    }
  }

  prove every a in stops {
    every b in stops {
      if a.place.precedes(b.place) {
        not b.place.precedes(a.place)
      } else {
        b.place.is_at_most(a.place)
      }
    }
  }

  stops.sort_with((a, b) => a.place.is_before(b.place))
}

// `edge` is pointed so that it enters the window, from outside or from the border.
fn stop_of_gate(bounds: Bounds, edge: Segment, gate: Int) -> Stop {
  proved require bounds.is_in_range(), bounds.has_area(), is_way_in(bounds, edge)
  claim never panics
  claim result.is_on(bounds)
    and result.event == :gate(gate)
    and result.point == bounds.part_of(edge).from

  (place, point) = (place_of_gate(bounds, edge), bounds.first_point_of(edge))
  proof gate_is_at_its_place(bounds, edge, place, point)
  Stop { place, point, event: :gate(gate) }
}

// The two stops of a segment that lies along the border.
fn stops_of_part(bounds: Bounds, segment: Segment) -> [Stop; 2] {
  proved require bounds.is_in_range(),
    bounds.has_area(),
    bounds.has_on_border(segment),
    segment.from != segment.to
  claim never panics
  claim every stop in result {
    stop.is_on(bounds) and stop.event is not :gate(_) and stop.place.remainder == 0
  }

  claim every side: Side { has_stops_for(result, bounds, segment, side) }
  claim every place: Place {
    result[0].opens(place) + result[1].opens(place) == Int(place.is_covered_by(bounds, segment))
  }

  for side in Side.all {
    (from, to) = (side.measure(bounds, segment.from), side.measure(bounds, segment.to))
    if from.y != 0 or to.y != 0 { continue }

    forward = if from.x < to.x { segment } else { segment.reversed() }
    (first, last) =
      (Place { side, whole: min(from.x, to.x) }, Place { side, whole: max(from.x, to.x) })
    return [
      Stop { place: first, point: forward.from, event: :part_starts },
      Stop { place: last, point: forward.to, event: :part_ends },
    ]
  }

  panic("the segment lies along one of the sides")
}

// The stretch of the border from one stop to the next, going clockwise.
type Stretch { start: Point, gate: Int?, is_inside: Bool, is_artificial: Bool }

// The original edges on which a ring comes into the window, and next goes out of it.
pub data Passage { inward: Segment, outward: Segment }

pub spec fn Passage.goes_through(self, bounds: Bounds) -> Bool {
  is_way_in(bounds, @inward) and is_way_in(bounds, @outward.reversed())
}

pub spec fn is_way_in(bounds: Bounds, edge: Segment) -> Bool {
  edge.is_in_range()
    and bounds.meets(edge)
    and bounds.is_crossed_by(edge)
    and not bounds.has_off_border(edge.from)
}

// Returns the gates, going clockwise. A way out adds one to the border's winding number, and a way
// in takes one off. Where edges lie on each other, the gate that brings it toward zero goes first,
// so that ways out are joined to ways in, and the rings keep their directions.
fn gates_in_turn(bounds: Bounds, passages: [Passage], corner_winding: Int) -> List<Stop> {
  proved require bounds.is_in_range(),
    bounds.has_area(),
    every passage in passages { passage.goes_through(bounds) }
  claim never panics
  claim every stop in result { stop.is_gate_of(bounds, passages) }
  claim every gate in 0..2 * passages.size { has_gate(result, gate) }

  var ways_in = List<Stop>(), ways_out = List<Stop>()
  for index, passage in passages {
    invariant ways_in.size == index and ways_out.size == index
    invariant every i, stop in ways_in {
      stop.is_gate_of(bounds, passages) and stop.gate() == 2 * i
    }

    invariant every i, stop in ways_out {
      stop.is_gate_of(bounds, passages) and stop.gate() == 2 * i + 1
    }

    ways_in.push(stop_of_gate(bounds, passage.inward, 2 * index))
    ways_out.push(stop_of_gate(bounds, passage.outward.reversed(), 2 * index + 1))
  }

  prove every gate in 0..2 * passages.size {
    has_gate(ways_in, gate) or has_gate(ways_out, gate)
  } by {
    prove ways_in[gate / 2].gate() == gate or ways_out[gate / 2].gate() == gate
  }

  sort_clockwise(edit ways_in)
  sort_clockwise(edit ways_out)
  var gates = List<Stop>(), ins = 0, outs = 0
  while ins < ways_in.size and outs < ways_out.size {
    (way_in, way_out) = (ways_in[ins], ways_out[outs])
    is_way_in_next = if corner_winding > ins - outs {
      not way_out.place.is_before(way_in.place)
    } else {
      way_in.place.is_before(way_out.place)
    }

    gates.push(if is_way_in_next { way_in } else { way_out })
    if is_way_in_next { ins += 1 } else { outs += 1 }
  }

  gates.extend(ways_in[ins..])
  gates.extend(ways_out[outs..])
  gates
}

// Gate i is at the start of `stretches[gate_positions[i]]`.
pub type Rim { stretches: List<Stretch>, gate_positions: List<Int> }
  claim @stretches.size > 0
  claim every gate, position in @gate_positions {
    0 <= position < @stretches.size and @stretches[position].gate == gate
  }
  claim every stretch in @stretches {
    if stretch.gate is some(gate) {
      @gate_positions.get(gate) is some(at)
        and @stretches.get(at) is some(own)
        and own.start == stretch.start
    }
  }

pub spec fn Rim.gate_count(self) -> Int { @gate_positions.size }

pub spec fn Rim.point_of(self, gate: Int) -> Point {
  @stretches[@gate_positions.get(gate) else 0].start
}

// Whether a stretch joins these two points, in either direction, and has this flag.
pub spec fn Rim.has_edge(self, edge: Segment, is_artificial: Bool) -> Bool {
  opaque

  any at, stretch in @stretches {
    own = Segment {
      from: stretch.start,
      to: @stretches[if at + 1 < @stretches.size { at + 1 } else { 0 }].start,
    }

    stretch.is_artificial == is_artificial and (edge == own or edge == own.reversed())
  }
}

pub spec fn Rim.passes(self, point: Point) -> Bool {
  any stretch in @stretches { stretch.start == point }
}

pub spec fn Rim.is_in(self, bounds: Bounds) -> Bool {
  every stretch in @stretches { bounds.has(stretch.start) }
}

pub spec fn is_ring_in(bounds: Bounds, ring: [Vertex]) -> Bool {
  every vertex in ring { bounds.has(vertex.point) }
}

pub spec fn Rim.has_true_flags(self, bounds: Bounds, border_parts: [Segment]) -> Bool {
  every edge: Segment {
    every is_artificial: Bool {
      if @has_edge(edge, is_artificial) and edge.from != edge.to {
        is_true_border(bounds, border_parts, edge, is_artificial)
      }
    }
  }
}

// Passage i comes in by gate 2i, and goes out by gate 2i + 1. `border_parts` are the parts of the
// polygon's edges that lie along the border, and `corner_winding` is its winding number at the top
// left corner.
pub fn Rim.new(
  bounds: Bounds,
  passages: [Passage],
  border_parts: [Segment],
  corner_winding: Int,
) -> Rim {
  proved require bounds.is_in_range(),
    bounds.has_area(),
    every passage in passages { passage.goes_through(bounds) }
  proved require every part in border_parts { bounds.has_on_border(part) and part.from != part.to }
  claim never panics
  claim result.passes(bounds.top_left()) and result.passes(Point { x: bounds.right, y: bounds.top })
  claim result.is_in(bounds)
  claim result.gate_count() == 2 * passages.size
  claim every i, passage in passages {
    result.point_of(2 * i) == bounds.part_of(passage.inward).from
      and result.point_of(2 * i + 1) == bounds.part_of(passage.outward).to
  }

  claim result.has_true_flags(bounds, border_parts)

  stops = all_stops(bounds, passages, border_parts, corner_winding)
  var stretches = List<Stretch>(), gate_positions = List.filled(2 * passages.size, 0)
  var is_inside = corner_winding % 2 != 0, open_parts = 0
  for position, stop in stops {
    invariant stretches.size == position and gate_positions.size == 2 * passages.size
    invariant -position <= open_parts <= position
    invariant open_parts == open_count(stops[..position])
    invariant every i, stretch in stretches { stretch.is_after(stops, i) }
    invariant every done in stops[..position] {
      if done.event is :gate(index) {
        0 <= gate_positions[index] < position and stops[gate_positions[index]].gate() == index
      }
    }

    var gate: Int? = none
    match stop.event {
      :corner => {}
      :part_starts => open_parts += 1
      :part_ends => open_parts -= 1
      :gate(index) => {
        gate = index
        is_inside = not is_inside
        gate_positions[index] = position
      }
    }

    is_artificial = open_parts == 0
    stretches.push(Stretch { start: stop.point, gate, is_inside, is_artificial })
  }

  prove every gate, position in gate_positions {
    0 <= position < stops.size and stops[position].gate() == gate
  } by {
    prove has_gate(stops, gate)
  }

  prove every i, stop in stops { stretches[i].start == stop.point }
  rim = Rim { stretches, gate_positions }
  proof flags_are_true(rim, bounds, border_parts, stops)
  rim
}

// The corners, the gates and the ends of the border parts, going clockwise.
fn all_stops(
  bounds: Bounds,
  passages: [Passage],
  border_parts: [Segment],
  corner_winding: Int,
) -> List<Stop> {
  proved require bounds.is_in_range(),
    bounds.has_area(),
    every passage in passages { passage.goes_through(bounds) }
  proved require every part in border_parts { bounds.has_on_border(part) and part.from != part.to }
  claim never panics
  claim go_round(result, bounds, border_parts)
  claim every stop in result {
    if stop.event is :gate(_) { stop.is_gate_of(bounds, passages) }
  }

  claim every gate in 0..2 * passages.size { has_gate(result, gate) }

  var stops = Side.all.map(side => {
    Stop { place: Place { side, whole: 0 }, point: side.start(bounds), event: :corner }
  })

  prove stops[0].is_corner_of(:top)
    and stops[1].is_corner_of(:right)
    and stops[2].is_corner_of(:bottom)
    and stops[3].is_corner_of(:left)
  for at, segment in border_parts {
    invariant has_corners(stops)
    invariant every stop in stops {
      stop.is_on(bounds) and stop.event is not :gate(_) and stop.place.remainder == 0
    }

    invariant counts_the_parts(stops, bounds, border_parts[..at])
    invariant marks_the_parts(stops, bounds, border_parts[..at])

    stops.extend(stops_of_part(bounds, segment))
  }

  gates = gates_in_turn(bounds, passages, corner_winding)
  proof gates_open_nothing(stops, gates, bounds, border_parts)
  stops.append(gates)
  spec unsorted = stops
  sort_clockwise(edit stops)
  proof sorting_keeps_the_count(unsorted, stops, bounds, border_parts)
  stops
}

// Whether the longer path is the shorter one, and then only stretches of the rim.
pub spec fn Rim.extends(
  self,
  short: [Vertex],
  short_end: Point,
  long: [Vertex],
  long_end: Point,
) -> Bool {
  start_of(long, long_end) == start_of(short, short_end) and every edge: Edge {
    @may_add(
      edge,
      edge.count_in_path(long, long_end, zero()) - edge.count_in_path(short, short_end, zero()),
    )
  }
}

pub spec fn Rim.may_add(self, edge: Edge, count: Int) -> Bool {
  count == 0
    or (count > 0
      and edge.segment.from != edge.segment.to
      and @has_edge(edge.segment, edge.is_artificial))
}

// Adds to a ring the border that's inside the polygon, from this gate up to the next one, and
// returns that gate. Points may repeat.
pub fn Rim.follow(self, gate: Int, edit ring: List<Vertex>) -> Int {
  proved require 0 <= gate < @gate_count()
  claim never panics
  claim 0 <= result < @gate_count() and ring.size > 0
  claim every bounds: Bounds {
    if @is_in(bounds) and is_ring_in(bounds, old ring) { is_ring_in(bounds, ring) }
  }

  claim @extends(old ring, @point_of(gate), ring, @point_of(result))

  var here = @gate_positions[gate]
  is_clockwise = @stretches[here].is_inside
  spec first = here
  for steps in 0..@stretches.size {
    invariant steps < @stretches.size
      and steps
        == distance_round(if is_clockwise { here - first } else { first - here }, @stretches.size)

    invariant @extends(old ring, @point_of(gate), ring, @stretches[here].start)

    (vertex, next) = @step_from(here, is_clockwise)
    ring.push(vertex)
    if @stretches[next].gate is some(found) { return found }
    here = next
  }

  panic("a whole lap comes back to the gate where it began")
}

// The whole border as a ring. Points may repeat.
pub fn Rim.lap(self, is_clockwise: Bool) -> List<Vertex> {
  claim never panics
  claim result.size > 0 and every bounds: Bounds {
    if @is_in(bounds) { is_ring_in(bounds, result) }
  }

  claim every edge: Edge { @may_add(edge, edge.count_in_ring(result, zero())) }
  claim every point: Point {
    if @passes(point) {
      any vertex in result { vertex.point == point }
    }
  }

  count = @stretches.size
  ring = List.filled_by(count, step => {
    here = if is_clockwise { step } else { (count - step) % count }
    @step_from(here, is_clockwise).0
  })

  prove every edge: Edge {
    @has_edge(edge.segment, edge.is_artificial) or edge.count_in_ring(ring, zero()) == 0
  } by {
    if not @has_edge(edge.segment, edge.is_artificial) {
      tallies.is_counted_somewhere(edge, ring, ring[0].point)
    }
  }

  prove every here in 0..count {
    ring[if is_clockwise or here == 0 { here } else { count - here }].point
      == @stretches[here].start
  }

  ring
}

// Returns the vertex at a stop, flagged for the stretch that leaves it, and the stop that's next.
fn Rim.step_from(self, here: Int, is_clockwise: Bool) -> (Vertex, Int) {
  proved require 0 <= here < @stretches.size
  claim never panics
  claim result.1
    == if is_clockwise {
      if here + 1 < @stretches.size { here + 1 } else { 0 }
    } else if here > 0 {
      here - 1
    } else {
      @stretches.size - 1
    }

  claim result.0.point == @stretches[here].start
  claim @has_edge(
    Segment { from: result.0.point, to: @stretches[result.1].start },
    result.0.is_edge_artificial,
  )
  claim @has_edge(
    Segment { to: result.0.point, from: @stretches[result.1].start },
    result.0.is_edge_artificial,
  )

  count = @stretches.size
  next = (here + if is_clockwise { 1 } else { count - 1 }) % count
  passed = @stretches[if is_clockwise { here } else { next }]

  (Vertex { point: @stretches[here].start, is_edge_artificial: passed.is_artificial }, next)
}
