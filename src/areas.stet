// A saved area is a file that holds its shape, and never changes once it's written. The `Area` that
// the manifest keeps has its checksum.
import bytes
import crc
import io { Folder }
import ./shapes { Shape }
import ./store_files { Damaged, NumberedFile }

pub data Area { id: Size, cell_count: Size, checksum: u32 }

pub data DamagedArea { name: Text, damage: Damaged }

DamagedArea is Shown {
  fn text(self) -> LogLine { "area {@name} can't be read: {@damage}" }
}

// Whether the file holds a shape in the form that `write` gives it.
pub fn is_area_file(folder: Folder, name: Str) -> Bool {
  saved = folder.read(name) catch io.Error { reason: :denied, .. } { return false }
  bytes.try_decode<Shape>(saved) is not none
}

// The file is durable when this returns. It fails if something has its name.
pub fn write(folder: Folder, id: Size, shape: Shape, cell_count: Size) -> Area {
  claim before Folder.save_new(into, name, contents, _, durable) {
    into.name == folder.name
      and name == NumberedFile(:area, id).name()
      and bytes.spells(contents, shape)
      and durable
  }

  claim if succeeds { Folder.save_new returned _ and result.id == id }
  claim never uses files except [Folder.save_new]

  encoded = bytes.encode(shape)
  folder.save_new(NumberedFile(:area, id).name(), encoded)
  Area { id, cell_count, checksum: crc.crc32c(0, encoded) }
}

pub fn read(folder: Folder, area: Area) -> Shape {
  claim if succeeds {
    any Folder.read(from, name, _) returned saved {
      from.name == folder.name
        and name == NumberedFile(:area, area.id).name()
        and crc.crc32c(0, saved) == area.checksum
        and bytes.try_decode<Shape>(saved) == result
    }
  }

  name = NumberedFile(:area, area.id).name()
  damage = Damaged { file: folder.name_of(name) }
  saved = folder.read(name) catch io.Error { reason: :missing, .. } { fail damage }
  if crc.crc32c(0, saved) != area.checksum { fail damage }
  bytes.try_decode<Shape>(saved) else fail damage
}
