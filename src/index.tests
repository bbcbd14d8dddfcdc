import ./zorder { Cell, Rectangle }

// Covers the 8 by 8 cells at the origin, with a block for each 2 by 2 square.
fn squares() -> Index {
  origin = Cell { x: 0, y: 0 }.key()
  Index {
    blocks: List.filled_by(16, i => {
      first_key = origin + u64(4 * i)
      Block { first_key, last_key: first_key + 3, offset: 0, size: 0, checksum: 0 }
    }),
  }
}

fn blocks_for(index: Index, a: Cell, b: Cell) -> List<Int> {
  window = Window.rectangular(Rectangle.between(a, b).frame())
  var found = List<Int>(), from = 0
  while index.next_block(window, from) is some(at) {
    found.push(at)
    from = at + 1
  }

  found
}

test "a rectangle across the middle needs four blocks that lie far apart" {
  expect blocks_for(squares(), Cell { x: 3, y: 3 }, Cell { x: 4, y: 4 }) == [3, 6, 9, 12]
}

test "a rectangle beside the blocks needs none" {
  expect blocks_for(squares(), Cell { x: 8, y: 0 }, Cell { x: 9, y: 7 }).is_empty()
  expect blocks_for(squares(), Cell { x: -5, y: -5 }, Cell { x: -1, y: 20 }).is_empty()
}

test "a cell that fills several blocks needs them all" {
  cell = Cell { x: 1, y: 1 }
  block = Block { first_key: cell.key(), last_key: cell.key(), offset: 0, size: 0, checksum: 0 }
  expect blocks_for(Index { blocks: [block, block, block] }, cell, cell) == [0, 1, 2]
}
