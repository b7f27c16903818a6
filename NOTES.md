# Notes

## Open questions about the spec
- **Are local coordinates scaled?** The spec doesn't say. They aren't: they're the drawing's own units, counted from the tile's top left corner, so that no detail is lost at any level.
- **What unit is the margin in?** The caller chooses: the drawing's units, or a fraction of each tile's side.
- **Which square is tiled?** The caller may name one, and a shape that leaves it is refused, since its points would belong to no tile. Otherwise one is fitted to the shapes.
- **What's inside a polygon?** The even-odd rule decides, so rings may go either way round, and may cross.

## Rules that must always hold
1. With no margin, every point is in exactly one tile per level.
2. Neighboring tiles agree exactly on where a line crosses their common border.
3. An edge that clipping made is always flagged, and a real edge never is.
4. A tile shows just what the drawing has in its square and margin, under the original labels: nothing is lost, and nothing is made up.
5. A tile is said to lie wholly inside a polygon exactly when it does.
6. Cutting doesn't bend a shape: a cut is within half a unit of the original edge, however deep the level.
