import sim
import system { FakeDisk }
import ./helpers { working_folder, write_run }
import ./passes { into_set }
import ./windows { whole_grid }

with Fs, Disk, FileInfo, FileControl = FakeDisk.new()

// With so few values, runs often share a pass.
type Small = u8 where it < 5
type BlockSize = Int where 1 <= it <= 4

fn set_of(pairs: [(Small, Small)]) -> List<Pass> {
  into_set(pairs.map(((key, number)) => Pass { key, shift: 0, number }))
}

test "a merge gives each pass once, in order, wherever the blocks end" (
  files: List<(List<(Small, Small)>, BlockSize)>,
  extra: List<(Small, Small)>,
) {
  var inputs = List<Run>(), everything = copy extra
  for id, (pairs, block_size) in files {
    inputs.push(write_run(id, block_size, set_of(pairs)))
    everything.extend(pairs)
  }

  var merger = open(working_folder(), inputs, whole_grid, set_of(extra)), merged = List<Pass>()
  while merger.next_batch() is some(batch) { merged.extend(batch) }
  expect merged == set_of(everything)
}

// Queries, merges and `record` all read through a merger. What it allocates shows how often it
// copies a pass, and unlike its time, that's the same on every machine.
test "a merge copies each pass only a few more times when its runs double in number" {
  run_count: Size = each(1, 2, 3, 16, 100, 256)
  stagger = each(0, 1, 16, 64)  // The runs cover the same cells, overlap or lie apart.
  inputs = List.filled_by(run_count, id => write_run(id, 64, List.filled_by(64, i => {
    Pass { key: u64(id * stagger + i), shift: u32(id), number: 0 }
  })))

  var merger = open(working_folder(), inputs, whole_grid)
  allocated = sim.bytes_allocated(() => while merger.next_batch() is not none {})
  doublings = 64 - u64(run_count).leading_zeros()
  copies_of_each = allocated / (16 * 64 * run_count)  // A pass takes 16 bytes.
  expect copies_of_each <= 8 + 2 * doublings
}

expect settled_count([]) == 0
expect settled_count([100, 30, 10]) == 3
expect settled_count([100, 10, 10]) == 1
expect settled_count([100, 60, 30, 20]) == 0

test "a thousand equal shifts never need more than ten files" {
  var sizes = List<Size>()
  for _ in 0..1000 {
    sizes.push(7)
    merged = sizes.split_off(settled_count(sizes))
    if not merged.is_empty() { sizes.push(merged.sum()) }
    expect sizes.size <= 10
  }
}
