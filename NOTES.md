# Notes

## Rules that must always hold
1. With no margin, every point is in exactly one tile per level.
2. With any margin, extent and tolerance, neighboring tiles agree exactly on where a line or a polygon's outline crosses their common border. That place is the one where they'd meet with no margin.
3. An edge that clipping made is always flagged, and a real edge never is, with any margin, extent and tolerance.
4. A tile shows just what the drawing has in its square and margin, under the original labels: nothing is lost, and nothing is made up. With no margin, a polygon's edge along a border with the inside on neither side is in no tile. With an extent, nothing more is left out unless it comes to a single place there.
5. A tile is said to be full exactly when it lies wholly inside the polygon and none of the polygon's edges passes through it, not even one that two rings share. Extent and tolerance don't change that.
6. Cutting doesn't bend a shape: a cut is within half a unit of the original edge, however deep the level. Scaling then moves it to the nearest step.
7. Thinning never takes a feature beyond its own tolerance, or the pyramid's if it has none. It never parts rings that share a boundary in the drawing, even if their tolerances differ. It moves and adds no vertex, and removes no part or ring. With a tolerance of 0, a feature keeps all its scaled vertices.
8. A tile is the same whether it's listed, walked or cut alone.
9. A program that imports the package can be proved and released.

## Other rules
**Cutting**
- A crossing that's halfway between two units is rounded toward the greater. A part of a line or an edge that then has no length is left out, so a line that barely clips a corner goes straight from one tile to the diagonal one.
- A margin includes all four of its borders. With no margin, a stretch of line along a border is in one tile, the same one that its points would be in, and a line that only touches a border isn't split and leaves nothing in the neighbor.
- A tile that has a polygon's own edge along its border can still be full.
- Rounding neither drops a polygon's sliver nor reorders its vertices. One that's flattened is kept as a ring of no area, perhaps with only two vertices, so that its real edge is still drawn. The signed area of one that's under a unit wide may change sign, with a margin or without.
- Repeated points are dropped. A line with only one place is kept as a dot: that point, twice. A line with no points, and a ring with fewer than two places, show nothing.
- A ring that was cut, scaled or thinned may start at any of its vertices, and a tile's rings aren't grouped into outer rings and holes.
- A walk never goes down through empty tiles that a shape only borders, so skipping the tiles that it does get is enough to keep a deep walk short. With an extent it does go down, unseen, through those whose shapes are too small to show.

**Options**
- The limit of 1,000,000 steps is on the margin that a tile has, so a `:fraction` is rounded up to whole units first.
- A tolerance below 0 is out of range, whether or not there's an extent. A feature's own is checked even if it could change nothing, as for a point or an empty shape.

**Thinning**
- Thinning leaves no edge of no length. A closed line that's smaller than the tolerance may come to just two places, as a ring may.
- Only the drawing says whether rings share a boundary, so they do in every tile, even where one of them is just outside. Rings that only touch at a corner share nothing. A ring shares a boundary with itself where it lies along itself, with the same vertices or different ones, so a keyhole stays shut.
- Where rings lie along a straight line with different vertices, each edge that has a part of that boundary stays put along its whole length. A vertex there only goes if it's still exactly in line after scaling.
- A feature that shares a boundary keeps every vertex on its margin's outer border. It may also keep one at which it only touches or crosses a boundary that others share.
