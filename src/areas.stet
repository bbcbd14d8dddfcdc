// A saved area is a file that holds its shape, and never changes once it's written. The `Area` that
// the manifest keeps has its checksum.
import bytes
import crc
import io { Folder }
import ./runs { Damaged }
import ./shapes { Shape }

pub data Area { id: Size, cell_count: Size, checksum: u32 }

pub data DamagedArea { name: Text, damage: Damaged }

DamagedArea is Shown {
  fn text(self) -> LogLine { "area {@name} can't be read: {@damage}" }
}

pub fn file_name(id: Size) -> Text { "{id.zero_pad(6)}.area" }

// Returns none for a file that isn't an area.
pub fn id_of(name: Str) -> Size? {
  digits = try name.strip_suffix(".area")
  id = try Size.of(try digits.to_int())
  if file_name(id) == name { id } else { none }
}

// Whether the file with this id holds a shape in the form that `write` gives it.
pub fn is_area_file(folder: Folder, id: Size) -> Bool {
  saved = folder.read(file_name(id)) catch io.Error { reason: :denied, .. } { return false }
  bytes.try_decode<Shape>(saved) is not none
}

// The file is durable when this returns. It fails if something has its name.
pub fn write(folder: Folder, id: Size, shape: Shape, cell_count: Size) -> Area {
  claim before Folder.save_new(into, name, contents, _, durable) {
    into.name == folder.name and name == file_name(id) and bytes.spells(contents, shape) and durable
  }

  claim if succeeds { Folder.save_new returned _ and result.id == id }
  claim never uses files except [Folder.save_new]

  encoded = bytes.encode(shape)
  folder.save_new(file_name(id), encoded)
  Area { id, cell_count, checksum: crc.crc32c(0, encoded) }
}

pub fn read(folder: Folder, area: Area) -> Shape {
  claim if succeeds {
    any Folder.read(from, name, _) returned saved {
      from.name == folder.name
        and name == file_name(area.id)
        and crc.crc32c(0, saved) == area.checksum
        and bytes.try_decode<Shape>(saved) == result
    }
  }

  name = file_name(area.id)
  damage = Damaged { file: folder.name_of(name) }
  saved = folder.read(name) catch io.Error { reason: :missing, .. } { fail damage }
  if crc.crc32c(0, saved) != area.checksum { fail damage }
  bytes.try_decode<Shape>(saved) else fail damage
}

pub fn remove(folder: Folder, id: Size) {
  claim before Folder.remove(_, name, _) { name == file_name(id) }
  claim never uses files except [Folder.remove]

  folder.remove(file_name(id))
}
