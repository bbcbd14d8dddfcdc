// A run is a file that holds one set of passes, and never changes once it's written. It has blocks
// of passes in Z-order, and then their index. The index has each block's checksum, and the `Run`
// that the caller keeps has the index's.
import bytes
import crc
import io
import ./blocks
import ./index { Block, Index }
import ./passes { Pass }
import ./zorder { Window, whole_grid }

const usual_block_size = 1024

pub data Run {
  id: Size,
  pass_count: Size,
  index_offset: Size,
  index_size: Size,
  index_checksum: u32,
}

// A file of the store doesn't hold what was written to it.
pub data Damaged { file: Text }

Damaged is Shown {
  fn text(self) -> LogLine { "the file {@file} is damaged or missing" }
}

fn file_name(id: Size) -> Text { "{id.zero_pad(6)}.run" }

// Returns none for a file that isn't a run.
pub fn id_of(name: Str) -> Size? {
  digits = try name.strip_suffix(".run")
  id = try Size.of(try digits.to_int())
  if file_name(id) == name { id } else { none }
}

pub fn remove(folder: Path, id: Size) { io.remove("{folder}/{file_name(id)}") }

// Writes the passes that `fill` adds, which have to ascend. The file is durable when this returns.
// `block_size` counts passes.
pub fn write<E>(
  folder: Path,
  id: Size,
  block_size: Size = usual_block_size,
  fill: fn(fn([Pass]) fails io.Error) fails E | io.Error,
) -> Run {
  require block_size > 0

  var writer = Writer {}, index = List<u8>()
  io.save_with("{folder}/{file_name(id)}", output => {
    fill(
      batch => for pass in batch {
        writer.add(pass)
        if writer.pending.size == block_size { output(writer.finish_block()) }
      }
    )

    if not writer.pending.is_empty() { output(writer.finish_block()) }
    index = bytes.encode(Index { blocks: writer.blocks })
    output(index)
  })

  Run {
    id,
    pass_count: writer.pass_count,
    index_offset: writer.offset,
    index_size: index.size,
    index_checksum: crc.crc32c(0, index),
  }
}

type Writer {
  pending: List<Pass> = [],
  last: Pass? = none,
  pass_count: Size = 0,
  blocks: List<Block> = [],
  offset: Size = 0,
}

fn Writer.add(edit self, pass: Pass) {
  if @last is some(last) and pass <= last { panic("a run's passes have to ascend") }
  @pending.push(pass)
  @last = pass
  @pass_count += 1
}

// Adds the pending passes to the index as a block, and returns its bytes.
fn Writer.finish_block(edit self) -> List<u8> {
  require @pending.size > 0

  encoded = blocks.encode(@pending)
  @blocks.push(Block {
    first_key: @pending[0].key,
    last_key: @pending[@pending.size - 1].key,
    offset: @offset,
    size: u32(encoded.size),
    checksum: crc.crc32c(0, encoded),
  })

  @offset += encoded.size
  @pending.clear()
  encoded
}

// Reads those passes of a run that lie in a window. It goes on working if the file is removed.
pub type Reader {
  file: io.File,
  index: Index,
  window: Window,
  position: Size = 0,
  pub readonly blocks_read: Size = 0,
}

pub fn open(folder: Path, run: Run, window: Window = whole_grid) -> Reader {
  path: Path = "{folder}/{file_name(run.id)}"
  file = io.open(path) catch io.Error { reason: :missing, .. } { fail Damaged { file: "{path}" } }
  encoded = read_checked(file, run.index_offset, run.index_size, run.index_checksum)
  index = bytes.try_decode<Index>(encoded) else fail Damaged { file: file.name }
  Reader { file, index, window }
}

// Reads all of a run, and fails if it's damaged.
pub fn verify(folder: Path, run: Run) {
  var reader = open(folder, run)
  while reader.next_batch() is not none {}
}

pub fn Reader.block_count(self) -> Size { @index.blocks.size }

// Returns the next few passes, which are never an empty list, or none at the end.
pub fn Reader.next_batch(edit self) -> List<Pass>? {
  while @index.next_block(@window, @position) is some(at) {
    block = @index.blocks[at]
    encoded = read_checked(@file, block.offset, block.size, block.checksum)
    var batch = blocks.decode(encoded) else fail Damaged { file: @file.name }
    @position = at + 1
    @blocks_read += 1

    batch.retain(pass => @window.has(pass.key))
    if not batch.is_empty() { return batch }
  }

  @position = @index.blocks.size
  none
}

fn read_checked(file: io.File, offset: Size, size: Size, checksum: u32) -> List<u8> {
  claim if succeeds { crc.crc32c(0, result) == checksum }

  contents = file.read_exact(offset, size) else fail Damaged { file: file.name }
  if crc.crc32c(0, contents) != checksum { fail Damaged { file: file.name } }
  contents
}
