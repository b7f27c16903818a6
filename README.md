# tileclip
tileclip is a Stet package that cuts a large drawing into square tiles, so that a map or a viewer only has to load the part that's on the screen. You give it labeled points, lines and polygons with integer coordinates. It gives you a pyramid of tiles, in which level 0 is one tile for the whole drawing, and each further level cuts every tile into four.

Each tile has its shapes in its own coordinates, with their labels, and may reach past its sides by a margin. Every edge that cutting made is flagged, so you can draw outlines without showing the grid.

## Cut a drawing into tiles
Add the package to your project with `stet add PATH/TO/THIS/FOLDER local/tileclip`. Then list your features, make a `Pyramid` of them, and ask it for its tiles. This program cuts a park, a path and a well into the four tiles of level 1, and prints the text below it.

```stet
import local/tileclip { Feature, Options, Point, Pyramid, Square }

fn at(x: Int, y: Int) -> Point { Point { x, y } }

fn main() {
  features: List<Feature<Text>> = [
    Feature { label: "park", shape: :polygon([[at(0, 0), at(400, 0), at(400, 300), at(0, 300)]]) },
    Feature { label: "path", shape: :line([at(300, 100), at(400, 500)]) },
    Feature { label: "well", shape: :point(at(20, 490)) },
  ]

  options = Options { min_zoom: 1, max_zoom: 1, margin: :units(8), world: Square { side: 512 } }
  for tile in Pyramid.new(features, options).tiles() {
    for feature in tile.features {
      text = match feature.piece {
        :point(point) => "is at {point.x},{point.y}"
        :line(parts) => "starts at {parts[0].points[0].x},{parts[0].points[0].y}"
        :polygon(polygon) if polygon.fills_tile => "fills it"
        :polygon(polygon) => "has {polygon.outline().size} path to stroke"
      }

      Console.print("{tile.id}: {feature.label} {text}")
    }
  }
}
```
```text
1/0/0: park has 1 path to stroke
1/1/0: park has 1 path to stroke
1/1/0: path starts at 44,100
1/0/1: park has 1 path to stroke
1/0/1: well is at 20,234
1/1/1: park has 1 path to stroke
1/1/1: path starts at 81,-8
```
A tile's id is its level, column and row. demo/main.stet is a longer example, which draws tiles as SVG. Build it with `stet build demo/main.stet -o tmp/demo`, and run `tmp/demo > tmp/map.svg`.

### What you give
A feature is a shape with a label, which can be of any type that can be copied. As on a screen, x grows to the right and y grows downward, and both may be up to 2^60 from zero. A polygon is a list of rings. Its inside is given by the even-odd rule, so holes and separate parts are just more rings.

| Option | Meaning |
|-|-|
| `min_zoom`, `max_zoom` | These are the first and last levels to make, from 0 to 61. Level z has 2^z by 2^z tiles. |
| `margin` | This is how far each tile reaches past its sides. `:units(8)` is 8 of the drawing's units at every level, and `:fraction(8, 256)` is that share of each tile's side, rounded up. By default there's no margin. |
| `world` | This is the square of tile 0/0/0, and its side has to be a multiple of 2^max_zoom. By default it starts at the shapes' least x and y, and its side is the least power of two that will do. |
| `extent` | This scales each tile so that its side is this many steps long, from 1 to 65,536. The margin may then come to at most 1,000,000 steps. By default tiles keep the drawing's units. |
| `tolerance` | This is how many steps a line or a ring may stray so that vertices can be dropped. It needs an extent, and can't be greater than that. The default is 0, which drops none. |

### What you call
| Call | What it does |
|-|-|
| `Pyramid.new(features, options)` | It prepares the drawing. It fails with a `Problem` if an option or a feature's tolerance is bad, or if a shape isn't inside the world. |
| `tiles()` | It returns every tile that shows anything. A tile comes before its quarters. |
| `walk(visit)` | It passes the same tiles to `visit` one by one, without keeping them, which suits a deep pyramid. `visit` returns `:descend` to go on, `:skip` to leave out all that's below that tile, or `:stop`. |
| `tile(id)` | It cuts one tile, or returns none if that's empty or isn't in the pyramid. It reads the whole drawing each time. |
| `world()` | It returns the square that's tiled. |

### What you get
A tile has its `id`, its `square`, its `margin` and its `features`, which are in their original order. Each feature has its `label`, its `index` in your list, and a `piece`, which is what the tile shows of its shape. Coordinates are measured from the top left corner of the square.

- **A point** comes back as `:point(point)`. With no margin, a point on a border is in the tile to its right or below it, if there's one.
- **A line** comes back as `:line(parts)`, and has several parts if it leaves the tile and returns. `is_start_artificial` and `is_end_artificial` mark the ends that were cut.
- **A polygon** comes back as `:polygon(polygon)`. Fill `polygon.rings` by the even-odd rule, and stroke `polygon.outline()`, which leaves out the edges that cutting made. A vertex's `is_edge_artificial` flags the edge from it to the next. `fills_tile` says that the tile and its margin lie wholly inside the polygon.

`json.encode(tile)` writes a whole tile as JSON, if its labels can be written. The id that's printed as 1/0/1 is `{"zoom":1,"x":0,"y":1}` there.

## Give each tile less detail
A tile of a coarse level can't show every vertex. With an `extent`, each tile is scaled to that many steps after it's cut. With a `tolerance` too, its lines and rings are then thinned, which drops the vertices that they can do without. A feature may have a tolerance of its own, in place of the pyramid's.

In this program, ten units make a step. The coast loses a bend of 3 steps, and the fence keeps the same bend because its own tolerance is 1.

```stet
import local/tileclip { Feature, Options, Point, Pyramid, Shape, Square }

fn bent_line(y: Int) -> Shape {
  :line([Point { x: 100, y }, Point { x: 500, y: y + 30 }, Point { x: 900, y }])
}

fn main() {
  features: List<Feature<Text>> = [
    Feature { label: "coast", shape: bent_line(200) },
    Feature { label: "fence", shape: bent_line(600), tolerance: 1 },
  ]

  options = Options { max_zoom: 0, world: Square { side: 1000 }, extent: 100, tolerance: 5 }
  for tile in Pyramid.new(features, options).tiles() {
    for feature in tile.features {
      :line(parts) = feature.piece else continue
      points = parts[0].points.map(point => "({point.x},{point.y})")
      Console.print("{feature.label}: {points.join(" ")}")
    }
  }
}
```
```text
coast: (10,20) (90,20)
fence: (10,60) (50,63) (90,60)
```
Thinning opens no gap between neighboring tiles, or between polygons that share a boundary in the drawing.

## What is proved, and what is only tested
Stet's compiler proves, for any drawing and options, that a tile is cut with just the points and stretches of line that lie in it, and with every polygon edge that passes through it. It proves that the flags are right, and that neighboring tiles agree on where an edge crosses their border. It also proves that scaling rounds to the nearest step, that thinning stays within the tolerance, and that nothing overflows.

The rest is only tested. Most importantly, it isn't proved that a polygon's rings enclose the right area in each tile, or that thinning doesn't part polygons that share a boundary. [The full lists](#proofs-and-tests-in-full) are at the end of this page.

## Limits
- **A straight line looks like stairs in tiles that have fewer units than steps,** since a cut is rounded to a unit before it's scaled. Multiply your coordinates first, along with the world and a margin in units, until the deepest tiles' side is at least the extent.
- **A ring that's smaller than its tolerance may lose all its area,** and come back as two vertices. Give its feature a smaller tolerance, or 0.
- **A ring's spurs may stay,** however short they are, since a ring that goes back over itself shares that boundary with itself. Remove them from the drawing first, or give an outline that isn't filled as a line.
- **A ring that doubles back on a straight line keeps those corners,** for the same reason. With a tolerance of 5, a side that goes (10,10) (52,10) (50,10) (90,10) keeps all four vertices, though as a line it would keep two. The remedies are the same as for spurs.
- **A neighbor that's too small to show still costs a ring vertices,** since the ends of the boundary that they share stay at every level. So a coast beside thousands of tiny parcels keeps their corners, even in tiles that don't have the parcels. Make the coarse levels with a second pyramid that leaves the small features out.
- **Thinning may part roads where they meet,** since each line is thinned by itself, even where it follows a ring or another line. A line's ends always stay, so split roads into separate lines at their junctions, or give them a tolerance of 0.
- **Thinning may leave a hole sticking out of its outer ring,** and either fill rule paints that part. Give the feature a tolerance that's less than half the steps between its rings at the coarsest level, or 0.

## Fine points
### Cutting
Each cut is worked out from the original edge and rounded once, so errors don't grow with depth.

If each hole goes the opposite way round from the ring that it's in, a tile's rings keep those directions, and you can fill them by the nonzero rule too. Separate parts may go different ways. A tile isn't full if any edge passes through it or its margin, even one that two rings share.

With no margin, a polygon's own edge along a border is only in a tile that has the polygon's inside next to it. So a spike of no width on a border is in no tile, and nor is an edge there that a hole shares with its outer ring. Any margin keeps them.

**With a margin, slanted edges gain vertices,** so that neighbors meet exactly where they would with no margin. A line, or a polygon's real edge, has a vertex wherever it crosses a side of the tile's square, or that side's continuation through the margin, even if the shape isn't cut at all. In a tile of side 10 with a margin of 5, the line (7,2) (13,5) comes back as (7,2) (10,4) (13,5).
- Each is the original edge's true crossing, rounded as a cut is. They come in the edge's order, and one that rounds to the same place as the vertex beside it isn't repeated.
- They aren't cuts: they split no line into parts, and make no end or edge artificial.
- Level, upright and artificial edges gain none.

### Scaling
Each coordinate is multiplied by the extent, divided by the tile's side, and rounded to the nearest step, with a half going up. `square` and `margin` stay in the drawing's units.
- A point stays in the same tiles, even if it rounds onto a border. Flags and `fills_tile` don't change, and parts are never joined or split.
- An edge that comes to no length is left out. So is a part or a ring that comes to one place, unless it was already a dot.
- A feature or a tile with nothing left is left out, but the tiles below it are still given. So don't take an empty tile to have empty quarters.

### Thinning
Thinning drops vertices from lines and rings, and moves or adds none. Each one that's dropped is within the tolerance of the edge that replaces it. No part or ring goes, though a small ring may be left with just two vertices.
- The ends of a part and of an artificial edge always stay. So do a vertex on the line through a side of the square, and both ends of an edge that crosses one.
- Thinning may make edges cross that were close together, in one shape or between two, and so may change a narrow ring's direction.
- A feature's own tolerance is for all its parts and rings, at every level. It may be greater or less than the pyramid's, even if that's 0. With 0, the feature is still scaled, but keeps all its scaled vertices. A point's tolerance changes nothing.
- A feature's tolerance that's below 0 or above the extent is refused with `:bad_feature_tolerance(index)`, and one that's above 0 with no extent is refused with `:feature_tolerance_without_extent(index)`. `index` is the position of the first such feature, from 0.

### Shared boundaries
Rings share a boundary where they lie along each other **in the drawing,** in one feature or several, and thinning doesn't part them in any tile. `Pyramid.new` finds those boundaries once, if some polygon has a tolerance, which takes about a second for a million vertices.
- A boundary on which they have the same vertices is a *run*. They keep its ends and the same vertices along it, and about as few as one ring would.
- A run is thinned by the least of their tolerances, so if one is 0, they all keep every vertex of it. The rest of each ring is thinned by its own.
- Where they lie along a straight line with different vertices, thinning doesn't move that boundary. Rounding a cut or scaling can still take a corner off its neighbor's slanted edge, so give neighbors the same vertices if you can.
- Edges that only rounding puts on each other share nothing, even in one ring. Each is thinned by itself, and they may cross or part within their tolerances.

## Proofs and tests in full
### Proved
These are proved for any drawing and options, of every tile that `tiles`, `tile` or `walk` gives, as it's cut and before any scaling:
- **It's in the right place.** It has the square and margin that its id says, and its features are in their original order, with their own labels.
- **It has just the points** in its square and margin, in its own coordinates. With no margin, each point is in exactly one tile of each level.
- **A line's parts have just its strokes,** which are the stretches of its edges that lie in the tile. They're in order, with a margin's extra vertices. An end is real just where it's the line's own.
- **The flags are right.** Each of a polygon's edges that passes through the tile or its margin is in the rings, with those vertices too, and isn't flagged. A stretch that rounds to no length is left out. Every other edge of a ring runs along the margin's outer border. If it's flagged, it shares no length with any of the polygon's edges, and otherwise it's part of one. `outline()` has every real edge and no flagged one.
- **Full tiles are recognized.** `fills_tile` is true exactly when no edge passes through the tile or its margin, and they're inside the polygon by the even-odd rule.
- **Nothing bends.** Each end of a stroke is a place on the original edge, rounded to the nearest unit, however deep the level.
- **Neighbors agree.** Where an edge crosses a common border, its strokes in both tiles are worked out from the same vertex: the true crossing, rounded, whatever the margin. With a margin, a level or upright edge needs none.

With an extent, it's proved that each tile is such a cut, changed only in these ways:
- **It's scaled.** Each coordinate is rounded to the nearest step, in the same way in neighboring tiles. An edge, a part or a ring is only left out if it comes to one place. Points are kept, and flags and `fills_tile` don't change.
- **It's thinned.** A feature's tolerance is its own, or the pyramid's if it has none. If that's 0, it keeps all its scaled vertices. Otherwise each one that's dropped is within that tolerance of some place on the edge that replaces it. Every part and ring stays, with two different places if it had them. So do the flags, the ends of parts and artificial edges, and the vertices at the square's sides that are listed above.

It's also proved that:
- **No point or stroke is lost.** `tiles` and `tile` give every point, and every stroke that scaling doesn't bring to one place. With no extent, they also give every dot and every full tile. `tiles` has no tile twice.
- **Nothing overflows,** and no index is out of range, whatever you pass to the calls above.
- **Valid input is accepted.** With the default world, that's only proved for a margin that would be allowed whatever the world's size.

The claims are on the calls in tileclip.stet, in the terms of promises.stet, and the laws in proved.stet derive the spec's promises from them. The proofs use Int and Text labels, and assume that Stet's own libraries are right and that memory and stack don't run out. A program that imports the package repeats some of them when it's proved.

### Checked at run time
The options, tolerances and coordinates are checked when a pyramid is made. Every cut checks that each ring ends where it began, and the proof about flags relies on that. The check would panic if it failed, and that it never does is only tested.

### Only tested
- A polygon's rings enclose the right area, even in a full tile, and keep their direction. The proofs say that each edge along a border has the right flag, but not that the right stretches of the border are used. So they don't say that a polygon's own edge along one is kept, or that a polygon is kept in a tile that it covers but for a corner which rounds away.
- Dots and full tiles are still given when there's an extent.
- A line is split no more often than it has to be, no vertex is repeated, and a dot is drawn in the right place.
- The tiles come in order, and `walk` gives all those that `tiles` does, less what its visitor skips.
- Thinning doesn't part rings that share a boundary in the drawing, whatever their vertices and tolerances.
- Thinning keeps few vertices, and it ends, and quickly.
- A tile's rings and thinned vertices are the same whether it's listed, walked or cut alone.
- The default world has the right corner and size, and bad input gets the right `Problem`.

The tests compare every tile of generated drawings, including polygons that cross themselves or run along borders, with a plain model in exact fractions. In the largest worlds they do so around one place, at every level down to 61. They also check that a tile with its margin hidden has the strokes that it has with no margin. Scaled tiles are compared with a plain model too, and thinned ones are checked against each rule above, with rings that are made to share and retrace paths, with the same vertices or different ones, under one tolerance or several. The model finds their shared boundaries in the drawing, and follows them into each tile.

test/large.stet cuts drawings of a million vertices, with and without a margin. Eleven levels, with up to a million tiles, took 1 to 4 seconds on one core. Thinning a zigzag of a million vertices took about a second, and two countries with as many along their border took less.

test/importing.sh runs both examples on this page. It also proves and releases the first, and a program that makes every call.
