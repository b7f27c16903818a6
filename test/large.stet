// Cuts drawings of a million vertices each, prints how long that took, and checks each level.
import math { tau }
import random
import tileclip { Feature, Margin, Options, Piece, Point, Pyramid, Shape, Square }

const side = 1 << 30
const million = 1_000_000

// Sums over one level. With no margin, `cuts` is zero if each cut end meets a cut start, and
// `double_area` is exact if no crossing had to be rounded. `jogs` counts the slanted edges that
// pass a side of their square with no vertex there.
data Totals {
  points: Int = 0,
  real_ends: Int = 0,
  cuts: Int = 0,
  double_area: i128 = 0,
  jogs: Int = 0,
}

fn Totals.add(edit self, piece: Piece, square: Square) {
  match piece {
    :point(_) => @points += 1
    :line(parts) => for part in parts {
      (first, last) = (part.points[0], part.points[part.points.size - 1])
      if part.is_start_artificial { @cuts += mark(first, square) } else { @real_ends += 1 }
      if part.is_end_artificial { @cuts -= mark(last, square) } else { @real_ends += 1 }
      for i in 1..part.points.size {
        @jogs += Int(may_jog(part.points[i - 1], part.points[i], square))
      }
    }
    :polygon(polygon) => for ring in polygon.rings {
      for i, vertex in ring {
        (a, b) = (vertex.point, ring[(i + 1) % ring.size].point)
        @double_area += i128(a.x) * b.y - i128(a.y) * b.x
        @jogs += Int(may_jog(a, b, square))
      }
    }
  }
}

fn mark(point: Point, square: Square) -> Int { 3 * (square.left + point.x) + square.top + point.y }

fn may_jog(a: Point, b: Point, square: Square) -> Bool {
  a.x != b.x and a.y != b.y and [0, square.side].any(border => {
    min(a.x, b.x) < border < max(a.x, b.x) or min(a.y, b.y) < border < max(a.y, b.y)
  })
}

fn cut(name: Str, shapes: [Shape], max_zoom: Int, margin: Margin = :units(0)) -> List<Totals> {
  features = shapes.map(shape => Feature { label: 0, shape })
  var levels = List.filled(max_zoom + 1, Totals {}), tiles = 0
  start = Clock.monotonic()
  Pyramid.new(features, Options { max_zoom, margin, world: Square { side } }).walk(tile => {
    tiles += 1
    for feature in tile.features { levels[tile.id.zoom].add(feature.piece, tile.square) }
    :descend
  })

  Console.print("{name}: {tiles} tiles at zooms 0 to {max_zoom}, in {Clock.monotonic() - start}")
  levels
}

fn coast_point(i: Int) -> Point {
  angle = tau * F64(i) / F64(million)
  radius = F64(side) * (0.4 + 0.05 * (9.0 * angle).sin() + 0.004 * (1001.0 * angle).sin())
  Point {
    x: side / 2 + ((radius * angle.cos()).to_int() else panic("it's in the world")),
    y: side / 2 + ((radius * angle.sin()).to_int() else panic("it's in the world")),
  }
}

// The comb's teeth all run from top to bottom, so each tile has a great many crossings.
fn comb_point(i: Int) -> Point {
  y = if i == 0 or i == million - 1 { side } else if i % 4 is 1 | 2 { 7 } else { side - 7 }
  Point { x: i / 2 * 2000, y }
}

fn main() -> u8 {
  var rng = random.new(1)
  places = List.filled_by(million, _ => Point { x: rng.below(side), y: rng.below(side) })
  points = cut("points", places.map(place => Shape.point(place)), 10)

  reach = side / 1000
  roads = places[..million / 10].map(place => {
    (x, y) = (min(place.x, side - reach), min(place.y, side - reach))
    Shape.line(List.filled_by(10, _ => Point { x: x + rng.below(reach), y: y + rng.below(reach) }))
  })

  lines = cut("lines", roads, 10)
  island = Shape.polygon([List.filled_by(million, i => coast_point(i))])
  coast = cut("coast", [island], 10)
  comb = cut("comb", [:polygon([List.filled_by(million, i => comb_point(i))])], 3)

  margin = Margin.fraction(8, 256)
  zigzag = List.filled_by(million, i => Point { x: 1000 * i, y: i % 2 * side })
  wide_lines = cut("lines with a margin", roads, 10, margin)
  wide_coast = cut("coast with a margin", [island], 10, margin)
  wide_zigzag = cut("zigzag with a margin", [:line(zigzag)], 2, margin)

  // Rounding moves a crossing by at most half a unit, which is far less than this share of the
  // area.
  area = coast[0].double_area
  is_right = points.all(level => level.points == million)
    and lines.all(level => level.real_ends == 2 * roads.size and level.cuts == 0)
    and coast.all(level => (level.double_area - area).abs() < area / 100_000_000)
    and comb.all(level => level.double_area == comb[0].double_area and level.double_area > 0)
    and (wide_lines + wide_coast + wide_zigzag).all(level => level.jogs == 0)

  if not is_right { Log.line("a level doesn't add up to the drawing") }
  if is_right { 0 } else { 1 }
}
