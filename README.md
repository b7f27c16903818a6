# tileclip
A Stet package that cuts labeled points, lines and polygons into a pyramid of square tiles with margins. Each tile has its shapes in local coordinates, with their labels, and with a flag on every edge that cutting made, so that outlines can be drawn without showing the grid.

Add it to a project with `stet add PATH/TO/THIS/FOLDER local/tileclip`.

```stet
import local/tileclip { Feature, Options, Point, Pyramid, Square }

fn at(x: Int, y: Int) -> Point { Point { x, y } }

fn main() {
  features: List<Feature<Text>> = [
    Feature { label: "park", shape: :polygon([[at(0, 0), at(400, 0), at(400, 300), at(0, 300)]]) },
    Feature { label: "path", shape: :line([at(300, 100), at(400, 500)]) },
    Feature { label: "well", shape: :point(at(20, 490)) },
  ]

  options = Options { min_zoom: 1, max_zoom: 1, margin: :units(8), world: Square { side: 512 } }
  for tile in Pyramid.new(features, options).tiles() {
    for feature in tile.features {
      text = match feature.piece {
        :point(point) => "is at {point.x},{point.y}"
        :line(parts) => "starts at {parts[0].points[0].x},{parts[0].points[0].y}"
        :polygon(polygon) if polygon.fills_tile => "fills it"
        :polygon(polygon) => "has {polygon.outline().size} path to stroke"
      }

      Console.print("{tile.id}: {feature.label} {text}")
    }
  }
}
```
```text
1/0/0: park has 1 path to stroke
1/1/0: park has 1 path to stroke
1/1/0: path starts at 44,100
1/0/1: park has 1 path to stroke
1/0/1: well is at 20,234
1/1/1: park has 1 path to stroke
1/1/1: path starts at 81,-8
```
demo/main.stet is a longer example, which draws tiles as SVG. Build it with `stet build demo/main.stet -o tmp/demo`, and run `tmp/demo > tmp/map.svg`.

## What goes in
x grows to the right and y downward, and both may be up to 2^60 from zero. A label can be any type that can be copied. A polygon is a list of rings, whose inside is given by the even-odd rule, so holes and separate parts are just more rings.

| Option | Meaning |
|-|-|
| `min_zoom`, `max_zoom` | The levels to make, from 0 to 61. Level z has 2^z by 2^z tiles. |
| `margin` | `:units(8)` is 8 of the drawing's units at every level. `:fraction(8, 256)` is that share of each tile's side, rounded up. The default is no margin. |
| `world` | The square of tile 0/0/0, whose side has to be a multiple of 2^max_zoom. The default starts at the shapes' least x and y, and its side is the least power of two that will do. |
| `extent` | How many steps there are along a tile's side, at every level, from 1 to 65,536. The margin may then come to at most 1,000,000 steps. The default is to keep the drawing's units. |
| `tolerance` | How many steps a line or a ring may stray so that vertices can be dropped, up to the extent, which it needs. The default, 0, drops none. A feature may have its own instead. |

| Call | What it does |
|-|-|
| `Pyramid.new(features, options)` | Prepares the drawing. Fails with a `Problem` if an option or a feature's tolerance is bad, or a shape isn't inside the world. |
| `tiles()` | Returns every tile that shows anything. A tile comes before its quarters. |
| `walk(visit)` | Passes the same tiles to `visit` one by one, without keeping them. `visit` returns `:descend`, `:skip` to leave out all that's below that tile, or `:stop`. |
| `tile(id)` | Cuts one tile, or returns none if it's empty or not in the pyramid. It reads the whole drawing each time. |
| `world()` | Returns the square that's tiled. |

## What comes out
A tile has its `id`, its `square`, its `margin` and its `features`, in their original order. Each has its `label`, its `index` in the input, and a `piece`. Coordinates are from the square's top left corner, and in the drawing's units unless there's an extent.

- **`:point(point)`.** With no margin, a point on a border is in the tile to its right or below it, if there's one.
- **`:line(parts)`.** A line that leaves and returns has several parts. `is_start_artificial` and `is_end_artificial` mark the ends that were cut.
- **`:polygon(polygon)`.** Fill `polygon.rings` by the even-odd rule, and stroke `polygon.outline()`. A vertex's `is_edge_artificial` flags the edge from it to the next. `fills_tile` says that the tile and its margin lie wholly inside the polygon, with no edge through them, not even one that two rings share. If each hole goes the opposite way round from the ring that it's in, the tile's rings keep those directions, and the nonzero rule works too. Separate parts may go different ways.

`json.encode(tile)` writes a whole tile, if its labels can be written. The id that's shown as 1/0/1 in text is `{"zoom":1,"x":0,"y":1}` there.

With no margin, a polygon's edge that lies along a border is only in a tile that has the polygon's inside next to it. So a spike of no width on a border is in no tile, and nor is an edge there that a hole shares with its outer ring. Any margin keeps them.

Each cut is worked out from the original edge and rounded once, so errors don't grow with depth.

**With a margin, slanted edges gain vertices,** so that neighbors meet exactly where they would with no margin. A line, or a polygon's real edge, has a vertex wherever it crosses a side of the tile's square, or that side's continuation through the margin, even if the shape isn't cut at all. In a tile of side 10 with a margin of 5, the line (7,2) (13,5) comes back as (7,2) (10,4) (13,5).
- Each is the original edge's true crossing, rounded as a cut is. They come in the edge's order, and one that rounds to the same place as the vertex beside it isn't repeated.
- They aren't cuts: they split no line into parts, and make no end or edge artificial.
- Level, upright and artificial edges gain none.

## Less detail
`Options { max_zoom: 12, extent: 4096, tolerance: 2 }` gives each tile only the detail that it can show.

**An extent scales each tile after it's cut.** Each coordinate is multiplied by the extent, divided by the tile's side, and rounded to the nearest step, with a half going up. `square` and `margin` stay in the drawing's units.
- A point stays in the same tiles, even if it rounds onto a border. Flags and `fills_tile` don't change, and parts are never joined or split.
- An edge that comes to no length is left out. So is a part or a ring that comes to one place, unless it was already a dot.
- A feature or a tile with nothing left is left out, but the tiles below it are still given. So don't take an empty tile to have empty quarters.

**A tolerance then drops vertices** from lines and rings, and moves or adds none. Each one that's dropped is within the tolerance of the edge that replaces it. No part or ring goes, though a small ring may be left with just two vertices.
- The ends of a part and of an artificial edge always stay. So do a vertex on the line through a side of the square, and both ends of an edge that crosses one.
- Rings share a boundary where they lie along each other **in the drawing,** in one feature or several, and thinning doesn't part them in any tile. `Pyramid.new` finds those boundaries once, if some polygon has a tolerance, which takes about a second for a million vertices.
- Where they have the same vertices, they keep the ends of the run and the same vertices along it, and about as few as one ring would.
- Where they lie along a straight line with different vertices, thinning doesn't move that boundary. Rounding a cut or scaling can still take a corner off its neighbor's slanted edge, so give neighbors the same vertices if you can.
- Rings that only rounding puts on each other share nothing. Each is thinned by itself, and they may cross or part within their tolerances.
- **Thinning may make edges cross that were close together,** in one shape or between two, and so may change a narrow ring's direction.

**A feature may have a tolerance of its own,** in place of the pyramid's, at every level and for all its parts and rings.
```stet
features: List<Feature<Text>> = [
  Feature { label: "coast", shape: coast },  // This has the pyramid's 16.
  Feature { label: "house", shape: house, tolerance: 1 },
]

pyramid = Pyramid.new(features, Options { max_zoom: 12, extent: 4096, tolerance: 16 })
```
- It may be greater or less than the pyramid's, even if that's 0. With 0, the feature is still scaled, but keeps all its scaled vertices. A point's changes nothing.
- A run that rings share is thinned by the least of their tolerances, so that no gap opens and none strays too far. The rest of each ring is thinned by its own.
- One that's below 0 or above the extent is refused with `:bad_feature_tolerance(index)`, and one that's above 0 with no extent with `:feature_tolerance_without_extent(index)`. `index` is the position of the first such feature, from 0.

## Limits
- **A straight line looks like stairs in tiles that have fewer units than steps,** since a cut is rounded to a unit before it's scaled. Multiply your coordinates first, along with the world and a margin in units, until the deepest tiles' side is at least the extent.
- **A ring that's smaller than its tolerance may lose all its area,** and come back as two vertices. Give its feature a smaller tolerance, or 0.
- **A ring's spurs may stay,** however short they are, since a ring that goes back over itself shares that boundary with itself. Remove them from the drawing first, or give an outline that isn't filled as a line.
- **Thinning may part roads where they meet,** since each line is thinned by itself. A line's ends always stay, so split roads into separate lines at their junctions, or give them a tolerance of 0.
- **Thinning may leave a hole sticking out of its outer ring,** and either fill rule paints that part. Give the feature a tolerance that's less than half the steps between its rings at the coarsest level, or 0.

## How sure it is
**Proved,** for any drawing and options, of every tile that `tiles`, `tile` or `walk` gives, as it's cut and before any scaling:
- **It's in the right place.** It has the square and margin that its id says, and its features are in their original order, with their own labels.
- **Points.** It has just the points in its square and margin, in its own coordinates. With no margin, each point is in exactly one tile of each level.
- **Lines.** A line's parts have just its strokes, which are the stretches of its edges that lie in the tile. They're in order, with a margin's extra vertices. An end is real just where it's the line's own.
- **Flags.** Each of a polygon's edges that passes through the tile or its margin is in the rings, with those vertices too, and isn't flagged. A stretch that rounds to no length is left out. Every other edge of a ring runs along the margin's outer border. If it's flagged, it shares no length with any of the polygon's edges, and otherwise it's part of one. `outline()` has every real edge and no flagged one.
- **Full tiles.** `fills_tile` is true exactly when no edge passes through the tile or its margin, and they're inside the polygon by the even-odd rule.
- **Nothing bends.** Each end of a stroke is a place on the original edge, rounded to the nearest unit, however deep the level.
- **Neighbors agree.** Where an edge crosses a common border, its strokes in both tiles are worked out from the same vertex: the true crossing, rounded, whatever the margin. With a margin, a level or upright edge needs none.

With an extent, it's proved that each tile is such a cut, changed only in these ways:
- **Scaling.** Each coordinate is rounded to the nearest step, in the same way in neighboring tiles. An edge, a part or a ring is only left out if it comes to one place. Points are kept, and flags and `fills_tile` don't change.
- **Thinning.** A feature's tolerance is its own, or the pyramid's if it has none. If that's 0, it keeps all its scaled vertices. Otherwise each one that's dropped is within that tolerance of some place on the edge that replaces it. Every part and ring stays, with two different places if it had them. So do the flags, the ends of parts and artificial edges, and the vertices at the square's sides that are listed above.

It's also proved that:
- **No point or stroke is lost.** `tiles` and `tile` give every point, and every stroke that scaling doesn't bring to one place. With no extent, they also give every dot and every full tile. `tiles` has no tile twice.
- **Nothing overflows,** and no index is out of range, whatever you pass to the calls above.
- **Valid input is accepted.** With the default world, that's only proved for a margin that would be allowed whatever the world's size.

The claims are on the calls in tileclip.stet, in the terms of promises.stet, and laws.stet derives the spec's promises from them. The proofs use Int and Text labels, and assume that Stet's own libraries are right and that memory and stack don't run out. A program that imports the package repeats some of them when it's proved. test/importing.sh proves, releases and runs two such programs.

**Checked at run time:** the options, tolerances and coordinates, when a pyramid is made, and on every cut, that each ring ends where it began. The proof about flags relies on that check. It would panic, and that it never does is only tested.

**Only tested:**
- The area that a polygon's rings enclose, even in a full tile, and their direction. The proofs say that each edge along a border has the right flag, but not that the right stretches of the border are used. So they don't say that a polygon's own edge along one is kept, or that a polygon is kept in a tile that it covers but for a corner which rounds away.
- That dots and full tiles are still given when there's an extent.
- That a line is split no more often than it has to be, that no vertex is repeated, and where a dot is drawn.
- The order of the tiles, and that `walk` gives all those that `tiles` does, less what its visitor skips.
- That thinning doesn't part rings that share a boundary in the drawing, whatever their vertices and tolerances.
- That few vertices stay, and that thinning ends, and quickly.
- That a tile's rings and thinned vertices are the same whether it's listed, walked or cut alone.
- The default world's corner and size, and which `Problem` bad input gets.

The tests compare every tile of generated drawings, including polygons that cross themselves or run along borders, with a plain model in exact fractions. In the largest worlds they do so around one place, at every level down to 61. They also check that a tile with its margin hidden has the strokes that it has with no margin. Scaled tiles are compared with a plain model too, and thinned ones are checked against each rule above, with rings that are made to share and retrace paths, with the same vertices or different ones, under one tolerance or several. The model finds their shared boundaries in the drawing, and follows them into each tile.

test/large.stet cuts drawings of a million vertices, with and without a margin. Eleven levels, with up to a million tiles, took 1 to 4 seconds on one core. Thinning a zigzag of a million vertices took about a second, and two countries with as many along their border took less.
