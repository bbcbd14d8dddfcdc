import io { Folder }
import system { FakeDisk }

with Fs, Disk, FileInfo, FileControl = FakeDisk.new()

test NumberedFile.named {
  "000012.run"     => NumberedFile { kind: :run, id: 12 }
  "1234567.run"    => NumberedFile { kind: :run, id: 1_234_567 }
  "000012.area"    => NumberedFile { kind: :area, id: 12 }
  "12.run"         => none
  "+00012.run"     => none
  "000012.run.bak" => none
  "000012.run.run" => none
  "manifest"       => none
}

// The proofs know a file by its name too, so they wouldn't notice two files that shared one.
test "each numbered file has a name of its own" (file: NumberedFile) {
  expect NumberedFile.named(file.name()) == file
  expect Folder.open_or_create("s").name_of(file.name()) == "s/{file.name()}"
}
