// A store's files are its manifest, and a numbered file for each run and each area.

pub const manifest_name = "manifest"

// Each kind has ids of its own.
pub table FileKind | suffix: Str {
  run              | ".run"
  area             | ".area"
}

pub data NumberedFile { kind: FileKind, id: Size }

pub fn NumberedFile.new(kind: FileKind, id: Size) -> NumberedFile { NumberedFile { kind, id } }

// Such as "000012.run".
pub fn NumberedFile.name(self) -> Text { "{@id.zero_pad(6)}{@kind.suffix}" }

// Returns none if no numbered file has this name.
pub fn NumberedFile.named(name: Str) -> NumberedFile? {
  kind = try FileKind.all.first_where(kind => name.ends_with(kind.suffix))
  file = NumberedFile(kind, try Size.of(try name.trim_suffix(kind.suffix).to_int()))
  if file.name() == name { file } else { none }
}

// A file of the store doesn't hold what was written to it.
pub data Damaged { file: Text }

Damaged is Shown {
  fn text(self) -> LogLine { "the file {@file} is damaged or missing" }
}
