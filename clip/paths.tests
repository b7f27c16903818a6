import random
import ../tests/model { at }

fn thinned(points: [Point], tolerance: Int, is_backward: Bool = false) -> List<Point> {
  var kept: List<Int> = [0]
  thin_up_to(points.size - 1, points, tolerance, is_backward, edit kept)
  kept.map(index => points[index])
}

test "the vertices that stay along straight sides are their corners" {
  points = List.filled_by(61, i => at(min(i, 10) + max(i - 50, 0), (i - 10).clamp(0, 40)))
  expect thinned(points, each(1, 2)) == [at(0, 0), at(10, 0), at(10, 40), at(20, 40)]
}

// A zigzag of even teeth has many equally far vertices, and is split lopsidedly until patience runs
// out.
test "a path that's at no place twice keeps the same vertices in both directions" (seed: u32) {
  var rng = random.new(seed)
  (height, noise, tolerance) = (rng.below(8), 1 + rng.below(3), 1 + rng.below(3))
  points = List.filled_by(2 + rng.below(200), i => at(i, i % 2 * height + rng.below(noise)))
  expect thinned(points.reversed(), tolerance) == thinned(points, tolerance).reversed()
}

test "so does any path, if it's thinned backward one way" (seed: u32) {
  var rng = random.new(seed)
  (room, tolerance) = (2 + rng.below(8), 1 + rng.below(3))
  points = List.filled_by(2 + rng.below(200), _ => at(rng.below(room), rng.below(room)))
  expect thinned(points.reversed(), tolerance, is_backward: true)
    == thinned(points, tolerance).reversed()
}
