test "keys trace a Z through each square of four cells" {
  origin = Cell { x: 0, y: 0 }.key()
  path = [(0, 0), (1, 0), (0, 1), (1, 1), (2, 0), (3, 0), (2, 1), (3, 1), (0, 2)]
  for step, (x, y) in path {
    expect Cell { x: i32(x), y: i32(y) }.key() == origin + u64(step)
  }
}

test "the grid's corners have the first and last keys" {
  expect Cell { x: i32.min_value(), y: i32.min_value() }.key() == 0
  expect Cell { x: i32.max_value(), y: i32.max_value() }.key() == u64.max_value()
}

test "a key leads back to its cell" (cell: Cell) { expect cell_at(cell.key()) == cell }
