import ../tests/model { at }

test "a quarter has its own id and square" {
  root = Cell.root(Square { left: -8, top: 100, side: 16 })
  cell = root.quarter(:top_right).quarter(:bottom_right)
  expect "{cell.id}" == "2/3/1"
  expect cell.square == Square { left: 4, top: 104, side: 4 }
  expect cell.window(1).bounds == Bounds { left: 3, top: 103, right: 9, bottom: 109 }
}

fn owners(point: Point, margin: Int) -> List<Quarter> {
  root = Cell.root(Square { side: 8 })
  Quarter.all.filter(quarter => root.quarter(quarter).window(margin).owns(point))
}

test owners {
  at(0, 0), 0 => [:top_left]
  at(3, 4), 0 => [:bottom_left]
  at(4, 4), 0 => [:bottom_right]
  at(8, 0), 0 => [:top_right]
  at(8, 8), 0 => [:bottom_right]
  at(9, 0), 0 => []
  at(3, 0), 1 => [:top_left, :top_right]
  at(4, 0), 1 => [:top_left, :top_right]
  at(5, 0), 1 => [:top_left, :top_right]
  at(6, 0), 1 => [:top_right]
}

test "a margin's width is rounded up, and a senseless one has none" {
  expect Margin.units(8).width(4) == 8
  expect Margin.fraction(8, 256).width(4096) == 128
  expect Margin.fraction(8, 256).width(4) == 1
  expect Margin.fraction(0, 256).width(4) == 0
  expect Margin.units(each(-1, max_side + 1)).width(4) is none
  expect Margin.fraction(1, each(0, -1)).width(4) is none
  expect Margin.fraction(each(-1, Int.max_value()), 256).width(4096 * 4096) is none
}
