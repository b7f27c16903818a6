# Reviews
The bugs below have been fixed, and the owner has answered the questions. README.md says what holds today.

## 2027-01-07, of e0439de

### Bugs, worst first
**1. A program that imports the package can't be proved or released.**
- **Input:** make a project with `stet new app tool`, remove its sample rules and tests, and run `stet add PATH local/tileclip`. Put README.md's first example in src/main.stet. Run `stet prove`, or `stet accept` and `stet release`.
- **Right answer:** both pass. SPEC.md asks for "a package that other programs import", and README.md says that an importer just repeats some of the proofs.
- **What it did:** `stet prove` exits with 3, with or without `--thorough`, and no release is built:
  ```text
  deps/local.tileclip/clip/sharing.stet:156: a caller doesn't meet this `proved require`. Fails in `Map.map` …
    Its proof also fails in `overlapped_edges`.
  release: FAILED: callers have yet to meet the `proved require` at deps/local.tileclip/clip/sharing.stet:156.
  ```
- The release of a program with one point and no extent fails too, and `stet prove` fails with a record or a `Frozen` for a label. `stet build` and `stet run` work. `stet prove deps` passes, but a release still fails after it.
- This is with stet 20270105-b000e3838. The same example fails against 1656654, and is proved against a8163df, before thinning was added.

**2. Thinning parts a hole from its outer ring, in a tile where cutting joins them.**
- **Input:** a world of side 200 at (0,0), level 1, extent 100, tolerance 5 and no margin, so a step is a unit. One polygon has the rings (10,10) (50,18) (90,18) (150,10) (150,90) (10,90) and (60,18) (60,50) (120,50) (120,30) (80,30) (80,18). The hole lies along the outer ring's level edge from (60,18) to (80,18), and so is an open notch.
- **Right answer:** in 1/0/0, both still run along y = 18 from x = 60 to 80. Rule 7 of NOTES.md says that thinning never parts rings that shared a boundary, and a later line says that this holds for rings that run along each other with different vertices. At level 0 with extent 200, where nothing is cut, (50,18) and (90,18) do stay.
- **What it did:** in 1/0/0 the outer edge became (10,10) (100,17), and the hole's stayed at (80,18) (60,18). A strip of polygon 2.5 to 4 steps wide now closes the notch.

**3. Thinning opens a gap between neighbors on a slanted boundary, once a tile's border cuts it.**
- **Input:** the options of bug 2, but with tolerance 10. One feature is the ring (41,20) (161,60) (190,58) (190,5) (41,5), and another is (41,20) (122,47) (140,53) (140,90) (41,90). The second's (122,47) and (140,53) are exactly on the first's edge.
- **Right answer:** they still meet in 1/1/0, to within the cut's rounding, by the same two rules of NOTES.md. They do with tolerance 0, and at level 0 with extent 200 and tolerance 10. README.md advises giving neighbors the same vertices, but only warns that scaling can round a corner off, and here scaling moves nothing.
- **What it did:** in 1/1/0 the first has the edge (0,40) (90,58), and the second has (0,40) (40,53). They're 5 steps apart at x = 40.

### For the owner to decide
README.md names these gaps, and each could hurt a user.
- **A detailed border that two polygons share is hardly thinned.** README.md only says that it "keeps more vertices". Two countries share a fractal border of 131,073 vertices across the top tile, with extent 4,096 and tolerance 16. One alone keeps 43 vertices, but together they keep 2,832. With a rougher border, one alone keeps 88, and together they keep 13,592, about half of what they have unthinned. The same polygon given twice does likewise. Is that few enough for a map of countries?
- **A building that's smaller than its tolerance loses all its area, even beside one that's kept.** The squares from (10,10) to (14,14), with tolerance 5, and from (14,10) to (18,14), with 0, come back as just their shared wall and the whole second square. Should a ring keep three vertices?

### What was tried, and found right
All of it was through a separate program that imports the package.
- 10,000 random polygons that cross themselves and run along borders, with and without margins. At 2 million sample places, tiles had the drawing's inside by the even-odd rule.
- 10,000 polygons of triangles that share edges, go both ways round and have flush holes and islands. Tiles had the drawing's winding numbers.
- 12,000 maps of parcels with the same vertices on their ragged boundaries, under mixed tolerances, extents and margins. No gap opened in 250,000 tiles, leaving aside the corners of margins.
- In all of those, `tiles` and `walk` gave the same tiles, `tile` gave each of them too, and nothing panicked.
- Up to a million vertices of spirals, fans, retraced edges, spikes on a border, identical squares, nested rings and holes, and 20,000 points down to level 61. None took over 6 seconds.
- README.md's first example prints what it shows, and the demo builds and runs.

## 2027-01-07, a second look, of 9ecfc58

### Bugs
No new one was found. The code hasn't changed since the review above, so its three are still open. Two of them also show where nothing is cut, so try a fix on these inputs too.
- **Bug 2, where the rings only touch the world's border.** The world has side 100 at (0,0), with level 0, extent 100 and tolerance 5. One polygon has the rings (10,10) (50,14) (90,14) (100,10) (100,90) (10,90) and (60,14) (60,50) (100,50) (80,30) (80,14). By rule 7 of NOTES.md both should still run along y = 14 from x = 60 to 80, as they do with side 200 and extent 200. But the outer edge became (10,10) (100,10), and closed the notch with a strip 4 steps wide.
- **Bug 3, with a margin.** Give its input a margin of 100 units, so that all of both rings is in 1/1/0. They should still meet, and the same gap of 5 steps opens.
- **Bug 3, after scaling.** Take its rings at level 0, with extent 100 and tolerance 5. Scaling puts the corner (70,27) under a step from its neighbor's edge, as README.md warns. Thinning then makes that edge (21,10) (95,29), which is over 4 steps away.

### For the owner to decide
Each of these follows the rules as they're written, and could hurt a user. Unless it says otherwise, the extent is 4,096 and the tolerance is 16.
- **A straight line becomes a staircase in tiles that have fewer units than steps,** since a cut is rounded to a unit before it's scaled. Take README.md's `Options { max_zoom: 12, extent: 4096, tolerance: 2 }` and the line (0,0) (400,75). In 10/2/0 it's level, from (0,2048) to (4096,2048), and starts 512 steps from where it belongs. In 12/2/0 it's the tile's diagonal. Should cuts be rounded straight to steps, or should README.md tell callers to multiply their coordinates first?
- **Smooth rings that are close, but never touch, are hardly thinned.** Rounding makes them share many short runs. In a world of side 2^24, two circles of 100,000 vertices with radii 7,500,000 and 7,498,000 keep 10,064 vertices. With the second at 7,492,000 they keep 64. Likewise a smooth river 500 units wide keeps 129 vertices at level 2, but land with that river as a hole keeps 11,146, since cutting puts its banks in separate rings. Should only rings that shared a boundary in the drawing count?
- **A ring with small spurs keeps every one,** as an outline traced from pixels may have. In a world of side 4,096, a rectangle whose top has 975 spurs, each one unit out and back, keeps 2,927 vertices. As a line it keeps 5. A rough coast in whole units there kept 9,941, and 238 as a line.
- **Roads come apart where they meet.** In a world of side 4,096, the line (100,500) (500,515) (900,500) loses its middle vertex. The side road (500,515) (500,900) then stops 15 steps short of it. Should a vertex that lines share stay?
- **A lake can be filled in as land, out at sea.** In that world, the ring (100,500) (500,485) (900,500) (900,900) (100,900) loses (500,485). Its hole (480,488) (480,520) (520,520) (520,488) then sticks out by 12 steps, and either fill rule paints that part. README.md only says that edges may cross.
- **A `Tile` can't be written as JSON.** The compiler refuses an importer's Json record that holds one, because `TileId` is `Shown` and has no line for a format. A tile's `features` can be written.

### What was tried, and found right
All of it was through separate programs that import the package.
- 50,000 random drawings, with 229,000 tiles, against a new model in exact fractions. They had levels down to 61, coordinates near 2^60, margins wider than a tile, and vertices on and beside the borders of margins. It checked each line's parts and flags, the inside of polygons, their own edges along a border, and every scaled vertex.
- In those tiles, thinning kept each feature's tolerance and the vertices that must stay. It parted no two rings that lay along each other after cutting and scaling, even in the corners of margins.
- With no feature's own tolerance, 12,000 pyramids gave the same tiles as at 1656654, before the last ticket. A coast of a million vertices took about as long. Built as JavaScript, the 12,000 gave the same tiles too.
- Labels that are a NaN, a Map, a tuple, a tree, a Box or none. Calling `tile` from many tasks at once and from inside a walk, and failing in a visitor.
- Up to a million vertices of growing zigzags, repeated loops, 200,000 edges through one corner, 60,000 strips with 50 tolerances, and grids on multiples of 2^48. Also 600,000 empty shapes. None took over 6 seconds.
- `stet release` of the package itself passes, so it doesn't catch bug 1 either. The demo's SVG is well formed.
