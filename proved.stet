// Laws that compare several calls. This file is only here for its proofs, and users can't import
// it.
import ./clip/geometry { Bounds, Point, Segment, rounds_one_way }
import ./clip/grid { Cell, Square }
import ./clip/limits
import ./clip/polygons
import ./tileclip { Feature, Next, Options, Pyramid, Tile, TileId }

// With no margin, tile 0/0/0 has every point of the world, even one on its border.
pub proof fn the_root_owns_the_world(world: Square, point: Point) {
  claim Cell.root(world).window(0).owns(point)
    == (world.left <= point.x <= world.left + world.side
      and world.top <= point.y <= world.top + world.side)
}

// With no margin, each point of a tile is in exactly one of its quarters, and they have no others.
pub proof fn one_quarter_owns_each_point(cell: Cell, point: Point) {
  require cell.square.side > 0, cell.square.side % 2 == 0
  claim Int(cell.quarter(:top_left).window(0).owns(point))
      + Int(cell.quarter(:top_right).window(0).owns(point))
      + Int(cell.quarter(:bottom_left).window(0).owns(point))
      + Int(cell.quarter(:bottom_right).window(0).owns(point))
    == Int(cell.window(0).owns(point))
}

// Where a segment crosses the border between two tiles, in either direction, its part in one ends
// at the very point where its part in the other begins.
pub fn agree_side_by_side(west: Bounds, east: Bounds, segment: Segment) -> Bool {
  proved require west.is_in_range(), east.is_in_range(), segment.is_in_range()
  proved require west.left < west.right, west.right == east.left, east.left < east.right
  proved require west.top == east.top, west.bottom == east.bottom
  proved require segment.across_x(east.left).is_within(east.top, east.bottom)
  claim result

  proof rounds_one_way(segment.across_x(east.left))
  if not (west.is_touched_by(segment) and east.is_touched_by(segment)) { return false }

  (in_west, in_east) = (west.clip(segment), east.clip(segment))
  if segment.from.x < segment.to.x {
    in_west.to == in_east.from
  } else {
    in_east.to == in_west.from
  }
}

pub fn agree_one_above_the_other(north: Bounds, south: Bounds, segment: Segment) -> Bool {
  proved require north.is_in_range(), south.is_in_range(), segment.is_in_range()
  proved require north.top < north.bottom, north.bottom == south.top, south.top < south.bottom
  proved require north.left == south.left, north.right == south.right
  proved require segment.across_y(south.top).is_within(south.left, south.right)
  claim result

  proof rounds_one_way(segment.across_y(south.top))
  if not (north.is_touched_by(segment) and south.is_touched_by(segment)) { return false }

  (in_north, in_south) = (north.clip(segment), south.clip(segment))
  if segment.from.y < segment.to.y {
    in_north.to == in_south.from
  } else {
    in_south.to == in_north.from
  }
}

// Every tile of every pyramid is within these limits.
pub spec fn is_in_range(square: Square, margin: Int) -> Bool {
  -limits.coordinate <= min(square.left, square.top)
    and max(square.left, square.top) + square.side <= limits.square_end
    and square.side <= limits.side
    and margin <= limits.margin
}

// With a margin, two tiles both have a seam point just where a slanted segment would pass from one
// to the other with no margin.
pub fn share_a_seam_side_by_side(west: Cell, east: Cell, margin: Int, segment: Segment) -> Bool {
  spec a = west.square
  spec b = east.square

  proved require margin > 0, segment.is_slanted()
  proved require is_in_range(a, margin), is_in_range(b, margin), segment.is_in_range()
  proved require a.side > 0, a.side == b.side, a.top == b.top, a.left + a.side == b.left
  proved require segment.across_x(b.left).is_within(b.top, b.top + b.side)
  claim result

  if not east.window(0).bounds.is_touched_by(segment) { return false }
  bare = east.window(0).bounds.clip(segment)
  meeting = if segment.from.x < segment.to.x { bare.from } else { bare.to }
  west.window(margin).seam_points(segment).has(meeting)
    and east.window(margin).seam_points(segment).has(meeting)
}

pub fn share_a_seam_one_above_the_other(
  north: Cell,
  south: Cell,
  margin: Int,
  segment: Segment,
) -> Bool {
  spec a = north.square
  spec b = south.square

  proved require margin > 0, segment.is_slanted()
  proved require is_in_range(a, margin), is_in_range(b, margin), segment.is_in_range()
  proved require a.side > 0, a.side == b.side, a.left == b.left, a.top + a.side == b.top
  proved require segment.across_y(b.top).is_within(b.left, b.left + b.side)
  claim result

  if not south.window(0).bounds.is_touched_by(segment) { return false }
  bare = south.window(0).bounds.clip(segment)
  meeting = if segment.from.y < segment.to.y { bare.from } else { bare.to }
  north.window(margin).seam_points(segment).has(meeting)
    and south.window(margin).seam_points(segment).has(meeting)
}

// A walk doesn't overflow either, whichever tiles its visitor skips or stops at.
pub fn walks_safely(pyramid: Pyramid<Int>, answers: Map<TileId, Next>) {
  claim never panics except [polygons.ring_is_broken, "deep recursion"]

  pyramid.walk(tile => answers.get(tile.id) else :descend)
}

// A generic function's claims are only proved for the types that it's called with. So this calls
// them all, with a label that owns memory.
pub fn cuts_safely(
  features: [Feature<Text>],
  options: Options,
  id: TileId,
) -> (List<Tile<Text>>, Tile<Text>?) {
  claim never panics except [polygons.ring_is_broken, "deep recursion"]

  pyramid = Pyramid.new(features, options)
  (pyramid.tiles(), pyramid.tile(id))
}
