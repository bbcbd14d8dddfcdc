// Writes a run's file.
import bytes
import crc
import file_changes { SaveBatch, SaveOptions }
import io { Folder }
import ./blocks
import ./index { Block, Index }
import ./layout { RunFile, are_on_disk, has_blocks }
import ./merging { Merger }
import ./passes { Pass, is_set }
import ./runs { Run, usual_block_size }
import ./store_files { NumberedFile }

// A new run, and what was sent to its file.
pub type Written { pub readonly run: Run, pub readonly file: ProofOnly<RunFile> }

// Writes all that the merger gives as one run. `block_size` counts passes.
pub fn write(
  folder: Folder,
  id: Size,
  edit merger: Merger,
  block_size: Size = usual_block_size,
) -> Written {
  require block_size > 0
  proved require merger.given.is_empty()

  // The file replaces nothing, and is durable when this returns.
  claim before SaveBatch.stage(_, into, name, options, _) {
    into.name == folder.name
      and name == NumberedFile(:run, id).name()
      and options.overwrite is :nothing
  }

  claim if succeeds {
    SaveBatch.stage returned _ and file_changes.save_many returned _
  }

  claim never uses files except [files.read, file_changes.save_many, SaveBatch.stage]

  claim if succeeds {
    result.run.id == id
      and result.file.belongs_to(folder, result.run)
      and result.file.passes() == merger.given
      and merger.is_finished()
  }

  claim merger.window == old merger.window and merger.extra == old merger.extra
  claim every stored: List<RunFile> {
    if succeeds and (old merger).follows(stored) and are_on_disk(stored) { merger.follows(stored) }
  }

  name = NumberedFile(:run, id).name()
  var written: Written? = none

  // Unlike `Folder.save_with`, a batch can refuse a name that's taken.
  file_changes.save_many((edit batch) => {
    batch.stage(folder, name, SaveOptions { mode: 0o666, overwrite: :nothing }, output => {
      written = send_run(id, folder.name_of(name), edit merger, block_size, output)
    })
  })

  written else panic("a save that succeeds has called its closure")
}

fn send_run(
  id: Size,
  name: Str,
  edit merger: Merger,
  block_size: Size,
  output: fn([u8]) fails io.Error,
) -> Written {
  claim if succeeds and old merger.given.is_empty() {
    result.run.id == id
      and result.file.run == result.run
      and result.file.name == name
      and result.file.is_valid()
      and result.file.passes() == merger.given
      and merger.is_finished()
  }

  claim merger.window == old merger.window and merger.extra == old merger.extra
  claim every stored: List<RunFile> {
    if succeeds and (old merger).follows(stored) and are_on_disk(stored) { merger.follows(stored) }
  }

  var writer = Writer {}
  while merger.next_batch() is some(batch) {
    // Each pass that the merger has given is in a block that was sent, or in the pending one.
    invariant old merger.given + writer.passes() == merger.given
    invariant every stored: List<RunFile> {
      if (old merger).follows(stored) and are_on_disk(stored) { merger.follows(stored) }
    }

    writer.add_all(batch, block_size, output)
  }

  writer.finish(id, name, output)
}

type Writer {
  pending: List<Pass> = [],
  last: Pass? = none,
  pass_count: Size = 0,
  entries: List<Block> = [],
  offset: Size = 0,
  done: ProofOnly<List<List<Pass>>> = proof_only([]),  // the passes of each entry
  sent: ProofOnly<List<u8>> = proof_only([]),
}
  claim is_set(@passes()) and @last == @passes().last() and @pass_count == @passes().size
  claim @offset == @sent.size and has_blocks(@sent, @entries, @done)

spec fn Writer.passes(self) -> [Pass] { @done.flat_map(block => block) + @pending }

fn Writer.add_all(edit self, batch: [Pass], block_size: Size, output: fn([u8]) fails io.Error) {
  claim if succeeds { @passes() == (old self).passes() + batch }

  for pass in batch {
    @add(pass)
    if @pending.size == block_size { @finish_block(output) }
  }
}

fn Writer.add(edit self, pass: Pass) {
  claim @passes() == (old self).passes() + [pass]

  if @last is some(last) and pass <= last { panic("a run's passes have to ascend") }
  @pending.push(pass)
  @last = pass
  @pass_count += 1
}

// Sends the pending passes as a block, and adds that to the index.
fn Writer.finish_block(edit self, output: fn([u8]) fails io.Error) {
  require @pending.size > 0
  claim if succeeds { @passes() == (old self).passes() and @pending.is_empty() }

  encoded = blocks.encode(@pending)
  entry = Block {
    first_key: @pending[0].key,
    last_key: @pending[@pending.size - 1].key,
    offset: @offset,
    size: u32(encoded.size),
    checksum: crc.crc32c(0, encoded),
  }

  send(encoded, output, edit @sent)
  @entries.push(entry)
  @offset += encoded.size
  @done = proof_only(@done + [@pending])
  @pending.clear()
}

// Sends the last block and the index.
fn Writer.finish(edit self, id: Size, name: Str, output: fn([u8]) fails io.Error) -> Written {
  claim if succeeds {
    result.run.id == id
      and result.file.run == result.run
      and result.file.name == name
      and result.file.is_valid()
      and result.file.passes() == (old self).passes()
  }

  if not @pending.is_empty() { @finish_block(output) }

  // allow(slow-guard): the order is tested once for each file, as the index is about to be written.
  index = Index { blocks: @entries }
  encoded = bytes.encode(index)
  var contents: ProofOnly<List<u8>> = proof_only(@sent)
  send(encoded, output, edit contents)

  run = Run {
    id,
    pass_count: @pass_count,
    index_offset: @offset,
    index_size: encoded.size,
    index_checksum: crc.crc32c(0, encoded),
  }

  Written { run, file: proof_only(RunFile { run, name, contents, index, blocks: @done }) }
}

// The proofs take `sent` for what the file holds, so nothing else may call `output`.
fn send(piece: [u8], output: fn([u8]) fails io.Error, edit sent: ProofOnly<List<u8>>) {
  output(piece)
  sent = proof_only(sent + piece)
}
