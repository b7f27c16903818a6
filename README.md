# tileclip
A Stet package that cuts labeled points, lines and polygons into a pyramid of square tiles with margins. Each tile has its shapes in local coordinates, with their labels, and with a flag on every edge that cutting made, so that outlines can be drawn without showing the grid.

Add it to a project with `stet add PATH/TO/THIS/FOLDER local/tileclip`.

```stet
import local/tileclip { Feature, Options, Point, Pyramid, Square }

fn at(x: Int, y: Int) -> Point { Point { x, y } }

fn main() {
  features: List<Feature<Text>> = [
    Feature { label: "park", shape: :polygon([[at(0, 0), at(400, 0), at(400, 300), at(0, 300)]]) },
    Feature { label: "path", shape: :line([at(300, 100), at(400, 500)]) },
    Feature { label: "well", shape: :point(at(20, 490)) },
  ]

  options = Options { min_zoom: 1, max_zoom: 1, margin: :units(8), world: Square { side: 512 } }
  for tile in Pyramid.new(features, options).tiles() {
    for feature in tile.features {
      text = match feature.piece {
        :point(point) => "is at {point.x},{point.y}"
        :line(parts) => "starts at {parts[0].points[0].x},{parts[0].points[0].y}"
        :polygon(polygon) if polygon.fills_tile => "fills it"
        :polygon(polygon) => "has {polygon.outline().size} path to stroke"
      }

      Console.print("{tile.id}: {feature.label} {text}")
    }
  }
}
```
```text
1/0/0: park has 1 path to stroke
1/1/0: park has 1 path to stroke
1/1/0: path starts at 44,100
1/0/1: park has 1 path to stroke
1/0/1: well is at 20,234
1/1/1: park has 1 path to stroke
1/1/1: path starts at 81,-8
```
demo/main.stet is a longer example, which draws tiles as SVG. Build it with `stet build demo/main.stet -o tmp/demo`, and run `tmp/demo > tmp/map.svg`.

## What goes in
x grows to the right and y downward, and both may be up to 2^60 from zero. A label can be any type that can be copied. A polygon is a list of rings, whose inside is given by the even-odd rule, so holes and separate parts are just more rings.

| Option | Meaning |
|-|-|
| `min_zoom`, `max_zoom` | The levels to make, from 0 to 61. Level z has 2^z by 2^z tiles. |
| `margin` | `:units(8)` is 8 of the drawing's units at every level. `:fraction(8, 256)` is that share of each tile's side, rounded up. The default is no margin. |
| `world` | The square of tile 0/0/0, whose side has to be a multiple of 2^max_zoom. The default starts at the shapes' least x and y, and its side is the least power of two that will do. |

| Call | What it does |
|-|-|
| `Pyramid.new(features, options)` | Prepares the drawing. Fails with a `Problem` if an option is bad, or a shape isn't inside the world. |
| `tiles()` | Returns every tile that shows anything. A tile comes before its quarters. |
| `walk(visit)` | Passes the same tiles to `visit` one by one, without keeping them. `visit` returns `:descend`, `:skip` to leave out all that's below that tile, or `:stop`. |
| `tile(id)` | Cuts one tile, or returns none if it's empty or not in the pyramid. It reads the whole drawing each time. |
| `world()` | Returns the square that's tiled. |

## What comes out
A tile has its `id`, its `square`, its `margin` and its `features`, in their original order. Each has its `label`, its `index` in the input, and a `piece`. Coordinates aren't scaled or simplified: they're in the drawing's units, from the square's top left corner.

- **`:point(point)`.** With no margin, a point on a border is in the tile to its right or below it, if there's one.
- **`:line(parts)`.** A line that leaves and returns has several parts. `is_start_artificial` and `is_end_artificial` mark the ends that were cut.
- **`:polygon(polygon)`.** Fill `polygon.rings` by the even-odd rule, and stroke `polygon.outline()`. A vertex's `is_edge_artificial` flags the edge from it to the next. `fills_tile` says that the tile and its margin lie wholly inside the polygon. If your holes go the opposite way round from your outer rings, the tile's rings keep those directions, and the nonzero rule works too.

Each cut is worked out from the original edge and rounded once, so errors don't grow with depth.

**With a margin, slanted edges gain vertices,** so that neighbors meet exactly where they would with no margin. A line, or a polygon's real edge, has a vertex wherever it crosses a side of the tile's square, or that side's continuation through the margin, even if the shape isn't cut at all. In a tile of side 10 with a margin of 5, the line (7,2) (13,5) comes back as (7,2) (10,4) (13,5).
- Each is the original edge's true crossing, rounded as a cut is. They come in the edge's order, and one that rounds to the same place as the vertex beside it isn't repeated.
- They aren't cuts: they split no line into parts, and make no end or edge artificial.
- Level, upright and artificial edges gain none.

## How sure it is
**Proved,** for calls that don't overflow (proved.stet and clip/geometry.stet):
- With no margin, tile 0/0/0 owns every point of the world, and each point that a tile owns is owned by exactly one of its quarters.
- When a segment crosses the common border of two tiles with no margin, it's found to touch both, and its part in one ends at exactly the point where its part in the other begins.
- Where a segment comes into a tile across a side, the cut is the true crossing, rounded to the nearest unit.
- With a margin, when a slanted segment crosses the common border of two tiles, a vertex is worked out for both at exactly the point where they'd meet with no margin. The search for such vertices finds each true crossing of the square's sides and their continuations, rounded, and nothing else.

**Only tested:** that the pyramid hands each shape down to the right tiles, and everything that's built from the clipped segments: line parts, rings, flags, full tiles and local coordinates. That includes putting a margin's extra vertices into lines and rings, in order and without repeats. The tests compare every tile of generated drawings, including polygons that cross themselves or run along borders, with a plain model in exact fractions. They also check that a tile with its margin hidden has the strokes that it has with no margin.

**Checked at run time:** the options and coordinates, when a pyramid is made. Those limits are meant to rule out overflow, which is tested at their extremes, and would panic and not give a wrong tile.

test/large.stet cuts drawings of a million vertices, with and without a margin. Eleven levels, with up to a million tiles, took 1 to 3 seconds on one core.
