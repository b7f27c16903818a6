import ../tests/model { at }

test "every segment near a small rectangle is clipped as the model clips it" {
  bounds = Bounds { left: -1, top: -2, right: 2, bottom: 2 }
  points = List.filled_by(100, i => at(i % 10 - 4, i / 10 - 5))
  for from in points {
    for to in points {
      segment = Segment { from, to }
      stretch = model.stretch_in(bounds, segment)
      expect bounds.is_touched_by(segment) == (stretch is not none)
      expect bounds.is_entered_by(segment) == model.enters(bounds, segment)
      if stretch is some(inside) {
        expect bounds.clip(segment) == model.rounded(segment, inside)
      }
    }
  }
}

test "a crossing is exact where a float would be far off" {
  far = 1 << 60
  segment = Segment { from: at(-far, -far + 1), to: at(far, far) }
  bounds = Bounds { left: -1, top: -9, right: 1, bottom: 9 }

  // The line is a hair over half a unit below the diagonal at x = -1, and a hair under at x = 1.
  expect bounds.clip(segment) == Segment { from: at(-1, 0), to: at(1, 1) }
}
