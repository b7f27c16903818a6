// Cuts drawings of a million vertices each, prints how long that took, and checks each level.
import math { tau }
import random
import tileclip { Feature, Margin, Options, Piece, Point, Pyramid, Shape, Square }

const side = 1 << 30
const million = 1_000_000

// Sums over one level. With no margin, `cuts` is zero if each cut end meets a cut start, and
// `double_area` is exact if no crossing had to be rounded. `jogs` counts the slanted edges that
// pass a side of their square with no vertex there.
data Totals {
  points: Int = 0,
  real_ends: Int = 0,
  cuts: Int = 0,
  double_area: i128 = 0,
  jogs: Int = 0,
}

fn Totals.add(edit self, piece: Piece, square: Square) {
  match piece {
    :point(_) => @points += 1
    :line(parts) => for part in parts {
      (first, last) = (part.points[0], part.points[part.points.size - 1])
      if part.is_start_artificial { @cuts += mark(first, square) } else { @real_ends += 1 }
      if part.is_end_artificial { @cuts -= mark(last, square) } else { @real_ends += 1 }
      for i in 1..part.points.size {
        @jogs += Int(may_jog(part.points[i - 1], part.points[i], square))
      }
    }
    :polygon(polygon) => for ring in polygon.rings {
      for i, vertex in ring {
        (a, b) = (vertex.point, ring[(i + 1) % ring.size].point)
        @double_area += i128(a.x) * b.y - i128(a.y) * b.x
        @jogs += Int(may_jog(a, b, square))
      }
    }
  }
}

fn mark(point: Point, square: Square) -> Int { 3 * (square.left + point.x) + square.top + point.y }

fn may_jog(a: Point, b: Point, square: Square) -> Bool {
  a.x != b.x and a.y != b.y and [0, square.side].any(border => {
    min(a.x, b.x) < border < max(a.x, b.x) or min(a.y, b.y) < border < max(a.y, b.y)
  })
}

fn cut(name: Str, shapes: [Shape], max_zoom: Int, margin: Margin = :units(0)) -> List<Totals> {
  features = shapes.map(shape => Feature { label: 0, shape })
  var levels = List.filled(max_zoom + 1, Totals {}), tiles = 0
  start = Clock.monotonic()
  Pyramid.new(features, Options { max_zoom, margin, world: Square { side } }).walk(tile => {
    tiles += 1
    for feature in tile.features { levels[tile.id.zoom].add(feature.piece, tile.square) }
    :descend
  })

  Console.print("{name}: {tiles} tiles at zooms 0 to {max_zoom}, in {Clock.monotonic() - start}")
  levels
}

// Returns how many vertices the top tile keeps, or none if it took 10 seconds to cut. The features
// take their own tolerances from `own`, in turn.
fn thin(
  name: Str,
  shapes: [Shape],
  world_side: Int,
  extent: Int,
  tolerance: Int,
  own: [Int?] = [none],
) -> Int? {
  features = List.filled_by(shapes.size, i => Feature {
    label: 0,
    shape: shapes[i],
    tolerance: own[i % own.size],
  })

  options = Options { max_zoom: 0, world: Square { side: world_side }, extent, tolerance }
  start = Clock.monotonic()
  tiles = Pyramid.new(features, options).tiles()
  time = Clock.monotonic() - start
  size = tiles[0].features.sum(feature => match feature.piece {
    :point(_) => 1
    :line(parts) => parts.sum(part => part.points.size)
    :polygon(polygon) => polygon.rings.sum(ring => ring.size)
  })

  Console.print("{name}: {size} vertices stay, in {time}")
  if time < 10s { size } else { none }
}

// Each parcel shares all its sides, and each side has three vertices that can go.
fn parcel(column: Int, row: Int) -> Shape {
  corners = [(0, 0), (1, 0), (1, 1), (0, 1), (0, 0)]
  ring = List.filled_by(16, i => {
    (from, to, part) = (corners[i / 4], corners[i / 4 + 1], i % 4)
    Point {
      x: 100 + 200 * (column + from.0) + 50 * part * (to.0 - from.0) + part % 2,
      y: 100 + 200 * (row + from.1) + 50 * part * (to.1 - from.1) + part % 2,
    }
  })

  :polygon([ring])
}

// The land from a rough border to the level line at y.
fn country(shift: Int, y: Int) -> Shape {
  border = List.filled_by(million / 2, i => Point { x: 1000 + i, y: 500_000 + shift + i * i % 997 })
  :polygon([border + [Point { x: border[border.size - 1].x, y }, Point { x: 1000, y }]])
}

fn thins_well(island: Shape) -> Bool {
  zigzag = List.filled_by(million, i => Point { x: i, y: if i % 2 == 0 { 1000 } else { 9000 } })
  parcels = List.filled_by(250 * 250, i => parcel(i % 250, i / 250))
  (north, south) = (country(0, 1000), country(5, 900_000))

  // Every other column of parcels has a tolerance of 0, and holds the side of each beside it.
  columns = 125 * 250 * (16 + 4) + 249 * 250 * 3
  thin("thinned zigzag", [:line(zigzag)], 1 << 20, 65_536, 1) is not none
    and thin("thinned zigzag ring", [:polygon([zigzag])], 1 << 20, 65_536, 1) is not none
    and thin("thinned parcels", parcels, 1 << 16, 65_536, 2) == 4 * parcels.size
    and thin("parcels of three tolerances", parcels, 1 << 16, 65_536, 2, [none, 3, 9])
      == 4 * parcels.size
    and thin("parcels in columns", parcels, 1 << 16, 65_536, 2, [0, none]) == columns
    and thin("two countries", [north, country(0, 900_000)], 1 << 20, 4096, 16) == 8
    and thin("north alone", [north], 1 << 20, 4096, 16) is some(north_size)
    and thin("south alone", [south], 1 << 20, 4096, 16) is some(south_size)
    and thin("countries apart", [north, south], 1 << 20, 4096, 16) == north_size + south_size
    and thin("scaled coast", [island], side, 256, 0) is some(scaled)
    and thin("thinned coast", [island], side, 256, 2) is some(thinned)
    and thinned <= scaled / 20
}

fn coast_point(i: Int) -> Point {
  angle = tau * F64(i) / F64(million)
  radius = F64(side) * (0.4 + 0.05 * (9.0 * angle).sin() + 0.004 * (1001.0 * angle).sin())
  Point {
    x: side / 2 + ((radius * angle.cos()).to_int() else panic("it's in the world")),
    y: side / 2 + ((radius * angle.sin()).to_int() else panic("it's in the world")),
  }
}

// The comb's teeth all run from top to bottom, so each tile has a great many crossings.
fn comb_point(i: Int) -> Point {
  y = if i == 0 or i == million - 1 { side } else if i % 4 is 1 | 2 { 7 } else { side - 7 }
  Point { x: i / 2 * 2000, y }
}

fn main() -> u8 {
  var rng = random.new(1)
  places = List.filled_by(million, _ => Point { x: rng.below(side), y: rng.below(side) })
  points = cut("points", places.map(place => Shape.point(place)), 10)

  reach = side / 1000
  roads = places[..million / 10].map(place => {
    (x, y) = (min(place.x, side - reach), min(place.y, side - reach))
    Shape.line(List.filled_by(10, _ => Point { x: x + rng.below(reach), y: y + rng.below(reach) }))
  })

  lines = cut("lines", roads, 10)
  island = Shape.polygon([List.filled_by(million, i => coast_point(i))])
  coast = cut("coast", [island], 10)
  comb = cut("comb", [:polygon([List.filled_by(million, i => comb_point(i))])], 3)

  margin = Margin.fraction(8, 256)
  zigzag = List.filled_by(million, i => Point { x: 1000 * i, y: i % 2 * side })
  wide_lines = cut("lines with a margin", roads, 10, margin)
  wide_coast = cut("coast with a margin", [island], 10, margin)
  wide_zigzag = cut("zigzag with a margin", [:line(zigzag)], 2, margin)

  // Rounding moves a crossing by at most half a unit, which is far less than this share of the
  // area.
  area = coast[0].double_area
  is_right = points.all(level => level.points == million)
    and lines.all(level => level.real_ends == 2 * roads.size and level.cuts == 0)
    and coast.all(level => (level.double_area - area).abs() < area / 100_000_000)
    and comb.all(level => level.double_area == comb[0].double_area and level.double_area > 0)
    and (wide_lines + wide_coast + wide_zigzag).all(level => level.jogs == 0)

  if not is_right { Log.line("a level doesn't add up to the drawing") }

  is_thin = thins_well(island)
  if not is_thin {
    Log.line("thinning was too slow, or kept the wrong number of vertices")
  }

  if is_right and is_thin { 0 } else { 1 }
}
