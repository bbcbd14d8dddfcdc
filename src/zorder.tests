test "keys trace a Z through each square of four cells" {
  origin = Cell { x: 0, y: 0 }.key()
  path = [(0, 0), (1, 0), (0, 1), (1, 1), (2, 0), (3, 0), (2, 1), (3, 1), (0, 2)]
  for step, (x, y) in path {
    expect Cell { x: i32(x), y: i32(y) }.key() == origin + u64(step)
  }
}

test "the grid's corners have the first and last keys" {
  expect Cell { x: i32.min_value(), y: i32.min_value() }.key() == 0
  expect Cell { x: i32.max_value(), y: i32.max_value() }.key() == u64.max_value()
}

test "a key leads back to its cell" (cell: Cell) { expect cell_at(cell.key()) == cell }

fn rectangle(x1: Int, y1: Int, x2: Int, y2: Int) -> Rectangle {
  Rectangle.between(Cell { x: i32(x1), y: i32(y1) }, Cell { x: i32(x2), y: i32(y2) })
}

// Lists a rectangle's keys by jumps alone.
fn keys_by_jumps(bounds: Rectangle) -> List<u64> {
  frame = bounds.frame()
  var keys = List<u64>(), from = u64(0)
  while frame.next_key(from) is some(key) {
    keys.push(key)
    from = key.checked_add(1) else break
  }

  keys
}

test "jumps visit each cell of a small rectangle, at the origin and at the grid's ends" {
  base = each(-3, Int(i32.min_value()), Int(i32.max_value()) - 5)
  for x1 in base..base + 6 {
    for y1 in base..base + 6 {
      for x2 in x1..base + 6 {
        for y2 in y1..base + 6 {
          var expected = List<u64>()
          for x in x1..=x2 {
            for y in y1..=y2 { expected.push(Cell { x: i32(x), y: i32(y) }.key()) }
          }

          expect keys_by_jumps(rectangle(x1, y1, x2, y2)) == expected.sorted()
        }
      }
    }
  }
}

expect rectangle(2, 5, -1, 3) == rectangle(-1, 3, 2, 5)
