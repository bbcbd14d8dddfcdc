// A run is a file that holds one set of passes, and never changes once it's written. It has blocks
// of passes in Z-order, and then their index. The index has each block's checksum, and the `Run`
// that the caller keeps has the index's.
import bytes
import crc
import io { Folder }
import ./blocks
import ./index { Index }
import ./layout { RunFile, has_block }
import ./passes { Pass, is_set }
import ./store_files { Damaged, NumberedFile }
import ./windows { Window, whole_grid }

pub data Run {
  id: Size,
  pass_count: Size,
  index_offset: Size,
  index_size: Size,
  index_checksum: u32,
}

// How many passes a block has, unless it's its file's last. `is_run_file` relies on this, so if
// it's ever raised, `max_index_size` has to go on allowing for the files that were written before.
pub const usual_block_size = 1024

// These are in bytes.
const min_pass_size = 3
const max_entry_size = 48    // what the index has for one block
const index_allowance = 128  // the last block's entry, and the index's own header

// The most bytes that the index can take in a run's file of this size.
fn max_index_size(file_size: Int) -> Int {
  file_size / (usual_block_size * min_pass_size / max_entry_size) + index_allowance
}

// Whether the file ends with an index of all that comes before, as only a run does.
pub fn is_run_file(folder: Folder, name: Str) -> Bool {
  file = folder.open(name) catch io.Error { reason: :denied, .. } { return false }
  size = file.size()
  start = max(size - max_index_size(size), 0)
  tail = file.read_exact(start, size - start) else return false
  for at in reverse 0..tail.size {
    if bytes.try_decode<Index>(tail[at..]) is some(index) and index.blocks_end() == start + at {
      return true
    }
  }

  false
}

// Reads those passes of a run that lie in a window. It goes on working if the file is removed.
pub type Reader {
  file: io.File,
  index: Index,
  pub readonly window: Window,
  position: Size = 0,
  pub readonly blocks_read: Size = 0,
  pub readonly given: ProofOnly<List<Pass>> = proof_only([]),  // all its batches so far
}
  claim @position <= @index.blocks.size
  claim every pass in @given { @window.has(pass.key) }

pub spec fn Reader.is_finished(self) -> Bool { @position == @index.blocks.size }

// Whether it has this file's index, and has given just the window's passes in the blocks behind it.
pub spec fn Reader.follows(self, stored: RunFile) -> Bool {
  opaque
  stored.is_valid()
    and @file.name == stored.name
    and @index == stored.index
    and @given == within(@window, stored.blocks[..@position].flat_map(block => block))
}

pub spec fn within(window: Window, passes: [Pass]) -> [Pass] {
  passes.filter(pass => window.has(pass.key))
}

// A reader gives each of its file's passes that's in the window once, in order, and nothing else.
pub proof fn gives_its_window(reader: Reader, stored: RunFile) {
  require reader.follows(stored)
  claim is_set(reader.given)
  claim if reader.is_finished() { reader.given == within(reader.window, stored.passes()) }
}

pub fn open(folder: Folder, run: Run, window: Window = whole_grid) -> Reader {
  claim never uses files except [files.read]
  claim if succeeds { result.window == window and result.given.is_empty() }
  claim every stored: RunFile {
    if Folder.open returned _ and stored.belongs_to(folder, run) and stored.is_on_disk() {
      not fails Damaged and (fails or result.follows(stored))
    }
  }

  name = NumberedFile(:run, run.id).name()
  file = folder.open(name) catch io.Error { reason: :missing, .. } {
    fail Damaged { file: folder.name_of(name) }
  }

  encoded = read_checked(file, run.index_offset, run.index_size, run.index_checksum)
  index = bytes.try_decode<Index>(encoded) else fail Damaged { file: file.name }
  Reader { file, index, window }
}

// Reads all of a run, and fails if it's damaged.
pub fn verify(folder: Folder, run: Run) {
  var reader = open(folder, run)
  while reader.next_batch() is not none {}
}

pub fn read_passes(folder: Folder, run: Run) -> List<Pass> {
  claim never uses files except [files.read]
  claim every stored: RunFile {
    if succeeds and stored.belongs_to(folder, run) and stored.is_on_disk() {
      result == stored.passes()
    }
  }

  var reader = open(folder, run), passes = List<Pass>()
  passes.reserve(run.pass_count)
  while reader.next_batch() is some(batch) {
    invariant passes == reader.given and reader.window == whole_grid
    invariant every stored: RunFile {
      if stored.belongs_to(folder, run) and stored.is_on_disk() { reader.follows(stored) }
    }

    passes.extend(batch)
  }

  prove every stored: RunFile {
    if reader.follows(stored) { passes == stored.passes() }
  } by {
    gives_its_window(reader, stored)
  }

  passes
}

pub fn Reader.block_count(self) -> Size { @index.blocks.size }

// Returns the next few passes, which are never an empty list, or none at the end.
pub fn Reader.next_batch(edit self) -> List<Pass>? {
  claim never uses files except [files.read]
  claim @window == old @window
  claim if succeeds {
    match result {
      some(batch) =>
        batch.size > 0 and @given == old @given + batch and not (old self).is_finished()
      none => @given == old @given and @is_finished()
    }
  }

  // It reads only blocks that span a key of the window.
  claim before Reader.read_block(reader, at) {
    at < reader.index.blocks.size and any key: u64 {
      reader.index.blocks[at].spans(key) and reader.window.has(key)
    }
  }

  // If the file is as it was written, no pass is missed and no damage is reported.
  claim every stored: RunFile {
    if (old self).follows(stored) and stored.is_on_disk() { @follows(stored) and not fails Damaged }
  }

  while @index.next_block(@window, @position) is some(at) {
    invariant @given == old @given and @position >= old @position
    invariant every stored: RunFile {
      if (old self).follows(stored) and stored.is_on_disk() { @follows(stored) }
    }

    prove every stored: RunFile {
      if @follows(stored) {
        at < stored.blocks.size
          and within(@window, stored.blocks[..at + 1].flat_map(block => block))
            == @given + within(@window, stored.blocks[at])
      }
    } by {
      skipping_misses_nothing(stored, @window, @position, at)
    }

    var batch = @read_block(at)
    batch.retain(pass => @window.has(pass.key))
    prove every stored: RunFile {
      if @follows(stored) and stored.is_on_disk() { batch == within(@window, stored.blocks[at]) }
    }

    @position = at + 1
    @blocks_read += 1
    @given = proof_only(@given + batch)
    if not batch.is_empty() { return batch }
  }

  prove every stored: RunFile {
    if @follows(stored) { @given == within(@window, stored.passes()) }
  } by {
    skipping_misses_nothing(stored, @window, @position, @index.blocks.size)
  }

  @position = @index.blocks.size
  none
}

proof fn skipping_misses_nothing(stored: RunFile, window: Window, from: Int, to: Int) {
  require stored.is_valid(), 0 <= from <= to <= stored.blocks.size
  require every at in from..to {
    every key: u64 { not (stored.index.blocks[at].spans(key) and window.has(key)) }
  }

  claim within(window, stored.blocks[..to].flat_map(block => block))
    == within(window, stored.blocks[..from].flat_map(block => block))
  decreases to - from

  if from < to { skipping_misses_nothing(stored, window, from, to - 1) }
}

fn Reader.read_block(self, at: Size) -> List<Pass> {
  claim every stored: RunFile {
    if @follows(stored) and stored.is_on_disk() {
      not fails Damaged and (fails or result == stored.blocks[at])
    }
  }

  entry = @index.blocks[at]
  encoded = read_checked(@file, entry.offset, entry.size, entry.checksum)
  blocks.decode(encoded) else fail Damaged { file: @file.name }
}

fn read_checked(file: io.File, offset: Size, size: Size, checksum: u32) -> List<u8> {
  claim if succeeds { crc.crc32c(0, result) == checksum }

  contents = file.read_exact(offset, size) else fail Damaged { file: file.name }
  if crc.crc32c(0, contents) != checksum { fail Damaged { file: file.name } }
  contents
}
