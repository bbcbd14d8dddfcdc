import system { FakeDisk }
import ./helpers { working_folder, write_run }
import ./index { Block }
import ./passes { into_set }
import ./shapes
import ./tracing
import ./zorder { Cell, Rectangle, cell_at }

with Fs, Disk, FileInfo, FileControl = FakeDisk.new()

type Near = i32 where -4 <= it <= 4
type BlockSize = Int where 1 <= it <= 5

fn read_all(edit reader: Reader) -> List<Pass> {
  var found = List<Pass>()
  while reader.next_batch() is some(batch) { found.extend(batch) }
  found
}

fn read_whole(run: Run) -> List<Pass> {
  var reader = open(working_folder(), run)
  read_all(edit reader)
}

// One pass over each cell of a square that has its corner at the origin.
fn square(side: Size) -> List<Pass> {
  into_set(List.filled_by(side * side, i => {
    Pass { key: Cell { x: i32(i % side), y: i32(i / side) }.key(), shift: 0, number: 1 }
  }))
}

test "a run reads back as it was written" (any_passes: List<Pass>, block_size: BlockSize) {
  set = into_set(any_passes)
  run = write_run(1, block_size, set)
  expect run.pass_count == set.size
  expect read_whole(run) == set
}

test "a window gives exactly the passes in its rectangle" (
  spots: List<(Near, Near, u32)>,
  corners: (Near, Near, Near, Near),
  block_size: BlockSize,
) {
  set = into_set(spots.map(((x, y, number)) => Pass { key: Cell { x, y }.key(), shift: 0, number }))
  (x1, y1, x2, y2) = corners
  rectangle = Rectangle.between(Cell { x: x1, y: y1 }, Cell { x: x2, y: y2 })
  var reader =
    open(working_folder(), write_run(1, block_size, set), :rectangular(rectangle.frame()))
  expect read_all(edit reader) == set.filter(pass => rectangle.has(cell_at(pass.key)))
}

test "four cells in the middle take four blocks, though half the keys lie between them" {
  middle = Rectangle.between(Cell { x: 31, y: 31 }, Cell { x: 32, y: 32 })
  var reader = open(working_folder(), write_run(1, 16, square(64)), :rectangular(middle.frame()))
  expect read_all(edit reader).size == 4
  expect reader.blocks_read == 4 and reader.block_count() == 256
}

test "a diagonal takes only the blocks along it, though its rectangle has them all" {
  diagonal = tracing.ground_of(shapes.parse("outline 0 63 63 0 0 63\n")) else panic("no cells")
  var reader = open(working_folder(), write_run(1, 16, square(64)), Window.of(diagonal))
  expect read_all(edit reader)
    == square(64).filter(pass => cell_at(pass.key).x + cell_at(pass.key).y == 63)
  expect reader.blocks_read == 16 and reader.block_count() == 256
}

test "a change to any byte is noticed, and so is a file that's cut short" {
  run = write_run(1, 4, square(3))
  intact = io.read("000001.run")
  for at in 0..intact.size {
    var changed = copy intact
    changed[at] ^= 1
    for contents in [changed, copy intact[..at]] {
      io.save("000001.run", contents)
      expect read_whole(run) fails Damaged { .. }
    }
  }
}

test "another run's file is noticed" {
  run = write_run(1, 1024, [Pass { key: 5, shift: 0, number: 1 }])
  _ = write_run(2, 1024, [Pass { key: 5, shift: 0, number: 2 }])
  io.rename("000002.run", "000001.run")
  expect read_whole(run) fails Damaged { .. }
}

test "a run's file is known by its contents, and one with a byte less or more isn't" {
  // The smallest passes leave the least room for the index. Stores that are in use have blocks of
  // 1024, so keep that size here even if the usual one changes.
  pass_count = each(0, 1, 1024, 1025, 100_000)
  _ = write_run(1, 1024, List.filled_by(pass_count, i => Pass { key: u64(i), shift: 0, number: 0 }))
  expect is_run_file(working_folder(), "000001.run")

  intact = io.read("000001.run")
  for changed in [copy intact[1..], copy intact[..intact.size - 1], concat([intact, "\n"])] {
    io.save("000001.run", changed)
    expect not is_run_file(working_folder(), "000001.run")
  }
}

test "a file that I may not read isn't taken for a run" {
  _ = write_run(1, 1024, square(2))
  Fs.denied = ["000001.run"]
  expect not is_run_file(working_folder(), "000001.run")
}

test "bytes that match their checksum, but aren't an index or a block, are damage" {
  junk: List<u8> = [0xff]
  block = Block { first_key: 0, last_key: 0, offset: 0, size: 1, checksum: crc.crc32c(0, junk) }
  index = each(copy junk, bytes.encode(Index { blocks: [block] }))
  io.save("000001.run", concat([junk, index]))
  run = Run {
    id: 1,
    pass_count: 1,
    index_offset: 1,
    index_size: index.size,
    index_checksum: crc.crc32c(0, index),
  }

  expect read_whole(run) fails Damaged { .. }
}
