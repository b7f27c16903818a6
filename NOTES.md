# Notes

## Open questions
- **Should a polygon's edge along a border be kept when the inside is on neither side of it?** That's a spike of no width, or an edge that a hole shares with its outer ring. Today, with no margin, it's in no tile, which is an exception to rule 4. In a world of side 20, the spike of (2,2) (10,2) (10,18) (10,8) (2,8) is drawn at level 0 and gone at level 1, and the ring (0,0) (10,0) has no tiles at all. No area is lost. It could be kept as a ring of no area, in the tile that would have a line there.
- **Should a tile be full when the only edges through it have the inside on both sides,** as where two rings share one? Today it isn't, which is an exception to rule 5. It's still filled rightly, and keeps those edges for its outline. If it were called full, callers couldn't take a full tile to have no edge through it.

## Rules that must always hold
1. With no margin, every point is in exactly one tile per level.
2. With any margin, neighboring tiles agree exactly on where a line or a polygon's outline crosses their common border. That place is the one where they'd meet with no margin.
3. An edge that clipping made is always flagged, and a real edge never is.
4. A tile shows just what the drawing has in its square and margin, under the original labels: nothing is lost, and nothing is made up.
5. A tile is said to lie wholly inside a polygon exactly when it does.
6. Cutting doesn't bend a shape: a cut is within half a unit of the original edge, however deep the level.

## Other rules
- A crossing that's halfway between two units is rounded toward the greater.
- With no margin, a stretch of line along a border is in one tile, the same one that its points would be in. A line that only touches a border isn't split, and leaves nothing in the neighbor.
- A margin includes all four of its borders.
- A part of a line or an edge that rounds to no length is left out. So a line that barely clips a corner goes straight from one tile to the diagonal one.
- A polygon's own edge along a border is real, and is in the tile on the polygon's side of it. That tile can still be full.
- A tile that any of a polygon's edges passes through isn't full, even if the polygon is on both sides of that edge, as where two rings share it.
- A sliver of a polygon that rounding flattens is kept, as a ring of no area and perhaps only two vertices, so that its real edge is still drawn.
- A ring keeps the order of its vertices even where a rounded crossing moves one edge past another. So the signed area of a sliver under a unit wide may change sign, with a margin or without.
- Repeated points are dropped. A line with only one place is kept as a dot: that point, twice. A line with no points, and a ring with fewer than two places, show nothing.
- A ring that was cut may start at any of its vertices, and a tile's rings aren't grouped into outer rings and holes.
- A walk never goes down through empty tiles that a shape only borders, so skipping the tiles that it does get is enough to keep a deep walk short.
