import system { FakeDisk }
import ./zorder { Cell }

with Fs, Disk, FileInfo, FileControl = FakeDisk.new()

// Three passes over each cell of a square that has its corner at the origin.
fn square(side: Size) -> List<Pass> {
  List.filled_by(3 * side * side, i => {
    cell = Cell { x: i32(i / 3 % side), y: i32(i / 3 / side) }
    Pass { key: cell.key(), shift: 0, number: u32(i % 3) }
  })
}

test "a query adds up the shifts, and reads only the blocks under its rectangle" {
  create("s")
  _ = record("s", "mon", square(64))
  _ = seal("s", "mon")
  _ = record("s", "tue", square(32))
  middle = Rectangle.between(Cell { x: 31, y: 31 }, Cell { x: 32, y: 32 })

  // Two of the four cells have their passes split between two blocks.
  sealed = query("s", middle, includes_open: false)
  expect sealed.totals.cells.map(total => total.count) == [3, 3, 3, 3]
  expect (sealed.shifts_left_out, sealed.blocks_read, sealed.block_count) == (1, 6, 12)

  both = query("s", middle, includes_open: true)
  expect both.totals.cells.map(total => total.count) == [6, 3, 3, 3]
  expect (both.shifts_left_out, both.blocks_read, both.block_count) == (0, 7, 15)
}

test "a cell whose passes fill several blocks has them all counted" {
  cell = Cell { x: -7, y: 9 }
  create("s")
  _ = record("s", "mon", List.filled_by(3000, i => Pass {
    key: cell.key(),
    shift: 0,
    number: u32(i),
  }))

  survey = query("s", Rectangle.between(cell, cell), includes_open: true)
  expect survey.totals.cells.map(total => total.count) == [3000]
}

test "merging after each seal keeps the files few" {
  create("s")
  for day in 1..=16 {
    _ = record("s", "day-{day}", square(2))
    _ = seal("s", "day-{day}")
    merge_newest("s")
    expect io.list_names("s").count(name => name.ends_with(".run")) == u8(day).count_ones()
  }
}

test "a query fails if a run is missing" {
  create("s")
  _ = record("s", "mon", square(1))
  _ = seal("s", "mon")
  io.remove("s/000001.run")
  origin = Cell { x: 0, y: 0 }
  expect query("s", Rectangle.between(origin, origin), false) fails Damaged { .. }
}
