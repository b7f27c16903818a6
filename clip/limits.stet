// The limits that claims state. Only claims use these: the code checks its input against constants
// of its own, in grid.stet and scaling.stet, so that a slip in either copy fails a proof.

// These first ones are the public limits, which README.md and `Problem` give.

// How far from zero a coordinate may be. It's the greatest power of two with which all that follows
// fits in an Int.
pub const coordinate = 1 << 60

// The side of the largest world, which can hold every coordinate.
pub const side = 2 * coordinate

// In units. A margin this wide takes in the largest world from any tile.
pub const margin = side

// The deepest level, where the largest world's tiles have a side of one unit.
pub const zoom = 61

// With these two, steps are small enough for thinning to multiply four differences in an i128. A
// tolerance is at most the extent.
pub const extent = 65_536
pub const margin_steps = 1_000_000

// The rest follow from those.

// How many columns or rows the deepest level has.
pub const tile_count = 1 << zoom

// The greatest x or y of a tile's square, which is 3 * 2^60. The largest world may start at the
// greatest coordinate.
pub const square_end = coordinate + side

// A window is a square with its margin. It lies from -3 * 2^60 to 5 * 2^60, and is at most 6 * 2^60
// across.
pub const window_start = -coordinate - margin
pub const window_end = square_end + margin
pub const window_side = side + 2 * margin

// How far from zero a place may be if it's compared with an edge, which is 6 * 2^60. That's beyond
// every window, and its difference from a coordinate still fits in an Int.
pub const reach = window_end + coordinate

// A scaled coordinate lies between these.
pub const first_step = -margin_steps
pub const last_step = extent + margin_steps

// No list in Stet is longer than this.
pub const list_size = 1 << 56

// Whether some extent allows this tolerance.
pub spec fn allow_tolerance(tolerance: Int) -> Bool { 0 <= tolerance <= extent }
