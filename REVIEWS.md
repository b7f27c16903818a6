# Reviews

## 2027-01-07, of e0439de

### Bugs, worst first
**1. A program that imports the package can't be proved or released.**
- **Input:** make a project with `stet new app tool`, remove its sample rules and tests, and run `stet add PATH local/tileclip`. Put README.md's first example in src/main.stet. Run `stet prove`, or `stet accept` and `stet release`.
- **Right answer:** both pass. SPEC.md asks for "a package that other programs import", and README.md says that an importer just repeats some of the proofs.
- **What it did:** `stet prove` exits with 3, with or without `--thorough`, and no release is built:
  ```text
  deps/local.tileclip/clip/sharing.stet:156: a caller doesn't meet this `proved require`. Fails in `Map.map` …
    Its proof also fails in `overlapped_edges`.
  release: FAILED: callers have yet to meet the `proved require` at deps/local.tileclip/clip/sharing.stet:156.
  ```
- The release of a program with one point and no extent fails too, and `stet prove` fails with a record or a `Frozen` for a label. `stet build` and `stet run` work. `stet prove deps` passes, but a release still fails after it.
- This is with stet 20270105-b000e3838. The same example fails against 1656654, and is proved against a8163df, before thinning was added.

**2. Thinning parts a hole from its outer ring, in a tile where cutting joins them.**
- **Input:** a world of side 200 at (0,0), level 1, extent 100, tolerance 5 and no margin, so a step is a unit. One polygon has the rings (10,10) (50,18) (90,18) (150,10) (150,90) (10,90) and (60,18) (60,50) (120,50) (120,30) (80,30) (80,18). The hole lies along the outer ring's level edge from (60,18) to (80,18), and so is an open notch.
- **Right answer:** in 1/0/0, both still run along y = 18 from x = 60 to 80. Rule 7 of NOTES.md says that thinning never parts rings that shared a boundary, and a later line says that this holds for rings that run along each other with different vertices. At level 0 with extent 200, where nothing is cut, (50,18) and (90,18) do stay.
- **What it did:** in 1/0/0 the outer edge became (10,10) (100,17), and the hole's stayed at (80,18) (60,18). A strip of polygon 2.5 to 4 steps wide now closes the notch.

**3. Thinning opens a gap between neighbors on a slanted boundary, once a tile's border cuts it.**
- **Input:** the options of bug 2, but with tolerance 10. One feature is the ring (41,20) (161,60) (190,58) (190,5) (41,5), and another is (41,20) (122,47) (140,53) (140,90) (41,90). The second's (122,47) and (140,53) are exactly on the first's edge.
- **Right answer:** they still meet in 1/1/0, to within the cut's rounding, by the same two rules of NOTES.md. They do with tolerance 0, and at level 0 with extent 200 and tolerance 10. README.md advises giving neighbors the same vertices, but only warns that scaling can round a corner off, and here scaling moves nothing.
- **What it did:** in 1/1/0 the first has the edge (0,40) (90,58), and the second has (0,40) (40,53). They're 5 steps apart at x = 40.

### For the owner to decide
README.md names these gaps, and each could hurt a user.
- **A detailed border that two polygons share is hardly thinned.** README.md only says that it "keeps more vertices". Two countries share a fractal border of 131,073 vertices across the top tile, with extent 4,096 and tolerance 16. One alone keeps 43 vertices, but together they keep 2,832. With a rougher border, one alone keeps 88, and together they keep 13,592, about half of what they have unthinned. The same polygon given twice does likewise. Is that few enough for a map of countries?
- **A building that's smaller than its tolerance loses all its area, even beside one that's kept.** The squares from (10,10) to (14,14), with tolerance 5, and from (14,10) to (18,14), with 0, come back as just their shared wall and the whole second square. Should a ring keep three vertices?

### What was tried, and found right
All of it was through a separate program that imports the package.
- 10,000 random polygons that cross themselves and run along borders, with and without margins. At 2 million sample places, tiles had the drawing's inside by the even-odd rule.
- 10,000 polygons of triangles that share edges, go both ways round and have flush holes and islands. Tiles had the drawing's winding numbers.
- 12,000 maps of parcels with the same vertices on their ragged boundaries, under mixed tolerances, extents and margins. No gap opened in 250,000 tiles, leaving aside the corners of margins.
- In all of those, `tiles` and `walk` gave the same tiles, `tile` gave each of them too, and nothing panicked.
- Up to a million vertices of spirals, fans, retraced edges, spikes on a border, identical squares, nested rings and holes, and 20,000 points down to level 61. None took over 6 seconds.
- README.md's first example prints what it shows, and the demo builds and runs.
