// Says what it means for a run's file to hold some passes. It's only for proofs: the writer is
// proved to make such a file, and the reader to give back its passes.
import bytes
import crc
import io { Folder }
import ./blocks
import ./index { Block, Index }
import ./passes { Pass, is_set }
import ./runs { Run }
import ./store_files { NumberedFile }

pub spec data RunFile {
  run: Run,
  name: Text,
  contents: List<u8>,
  index: Index,
  blocks: List<List<Pass>>,
}

pub spec fn RunFile.passes(self) -> [Pass] { @blocks.flat_map(block => block) }

// Whether every read of the file so far has agreed with it. A proof can't know that nobody has
// changed a file, so this is the condition of each claim about what's read.
pub spec fn RunFile.is_on_disk(self) -> Bool { io.holds(@name, @contents) }

pub spec fn are_on_disk(files: [RunFile]) -> Bool {
  every file in files { file.is_on_disk() }
}

pub spec fn RunFile.belongs_to(self, folder: Folder, run: Run) -> Bool {
  @run == run and @name == folder.name_of(NumberedFile(:run, run.id).name()) and @is_valid()
}

pub spec fn belong_to(files: [RunFile], folder: Folder, listed: [Run]) -> Bool {
  files.size == listed.size and every i in 0..files.size { files[i].belongs_to(folder, listed[i]) }
}

pub spec fn have(files: [RunFile], pass: Pass) -> Bool {
  any file in files { file.passes().has(pass) }
}

pub spec fn RunFile.is_valid(self) -> Bool {
  is_set(@passes())
    and @run.pass_count == @passes().size
    and has_blocks(@contents, @index.blocks, @blocks)
    and @contents.size == @run.index_offset + @run.index_size
    and bytes.spells(@contents[@run.index_offset..], @index)
    and crc.crc32c_of(0, @contents[@run.index_offset..]) == @run.index_checksum
}

pub spec fn has_blocks(contents: [u8], entries: [Block], passes: [List<Pass>]) -> Bool {
  entries.size == passes.size
    and every i in 0..entries.size { has_block(contents, entries[i], passes[i]) }
}

pub spec fn has_block(contents: [u8], entry: Block, passes: [Pass]) -> Bool {
  is_set(passes)
    and (every pass in passes { entry.spans(pass.key) })
    and passes.size <= entry.size
    and entry.offset + entry.size <= contents.size
    and contents[entry.offset..entry.offset + entry.size] == blocks.encoding(passes)
    and crc.crc32c_of(0, blocks.encoding(passes)) == entry.checksum
}
