import system { FakeDisk }
import ./passes { Pass }
import ./store { new_store, record, seal, square }
import ./zorder { Cell }

with Fs, Disk, FileInfo, FileControl = FakeDisk.new()

test "a query adds up the shifts, and reads only the blocks under its rectangle" {
  folder = new_store()
  _ = record(folder, "mon", square(64))
  _ = seal(folder, "mon")
  _ = record(folder, "tue", square(32))
  middle = Rectangle.between(Cell { x: 31, y: 31 }, Cell { x: 32, y: 32 })

  // Two of the four cells have their passes split between two blocks.
  sealed = query(folder, middle, includes_open: false)
  expect sealed.totals.cells.map(total => total.count) == [3, 3, 3, 3]
  expect (sealed.shifts_left_out, sealed.blocks_read, sealed.block_count) == (1, 6, 12)

  both = query(folder, middle, includes_open: true)
  expect both.totals.cells.map(total => total.count) == [6, 3, 3, 3]
  expect (both.shifts_left_out, both.blocks_read, both.block_count) == (0, 7, 15)
}

test "a cell whose passes fill several blocks has them all counted" {
  cell = Cell { x: -7, y: 9 }
  folder = new_store()
  _ = record(folder, "mon", List.filled_by(3000, i => Pass {
    key: cell.key(),
    shift: 0,
    number: u32(i),
  }))

  survey = query(folder, Rectangle.between(cell, cell), includes_open: true)
  expect survey.totals.cells.map(total => total.count) == [3000]
}

test "a query fails if a run is missing" {
  folder = new_store()
  _ = record(folder, "mon", square(1))
  _ = seal(folder, "mon")
  io.remove("s/000001.run")
  origin = Cell { x: 0, y: 0 }
  expect query(folder, Rectangle.between(origin, origin), false) fails Damaged { .. }
}
