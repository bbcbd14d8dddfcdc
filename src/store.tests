import system { FakeDisk }
import ./zorder { Cell }

with Fs, Disk, FileInfo, FileControl = FakeDisk.new()

pub fn new_store() -> Folder {
  folder = Folder.open_or_create("s")
  create(folder)
  folder
}

// Three passes over each cell of a square that has its corner at the origin.
pub fn square(side: Size) -> List<Pass> {
  List.filled_by(3 * side * side, i => {
    cell = Cell { x: i32(i / 3 % side), y: i32(i / 3 / side) }
    Pass { key: cell.key(), shift: 0, number: u32(i % 3) }
  })
}

test "merging after each seal keeps the files few" {
  folder = new_store()
  for day in 1..=16 {
    _ = record(folder, "day-{day}", square(2))
    _ = seal(folder, "day-{day}")
    merge_newest(folder)
    expect io.list_names("s").count(name => name.ends_with(".run")) == u8(day).count_ones()
  }
}
