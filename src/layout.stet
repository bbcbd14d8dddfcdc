// Says what it means for a run's file to hold some passes. It's only for proofs.
import bytes
import crc
import ./blocks
import ./index { Block, Index }
import ./passes { Pass, is_set }
import ./runs { Run }

pub spec data RunFile { run: Run, contents: List<u8>, index: Index, blocks: List<List<Pass>> }

pub spec fn RunFile.passes(self) -> [Pass] { @blocks.flat_map(block => block) }

pub spec fn RunFile.is_valid(self) -> Bool {
  is_set(@passes())
    and @run.pass_count == @passes().size
    and has_blocks(@contents, @index.blocks, @blocks)
    and @contents.size == @run.index_offset + @run.index_size
    and bytes.spells(@contents[@run.index_offset..], @index)
    and crc.crc32c_of(0, @contents[@run.index_offset..]) == @run.index_checksum
}

pub spec fn has_blocks(contents: [u8], entries: [Block], passes: [List<Pass>]) -> Bool {
  entries.size == passes.size
    and every i in 0..entries.size { has_block(contents, entries[i], passes[i]) }
}

pub spec fn has_block(contents: [u8], entry: Block, passes: [Pass]) -> Bool {
  is_set(passes)
    and (every pass in passes { entry.spans(pass.key) })
    and passes.size <= entry.size
    and entry.offset + entry.size <= contents.size
    and contents[entry.offset..entry.offset + entry.size] == blocks.encoding(passes)
    and crc.crc32c_of(0, blocks.encoding(passes)) == entry.checksum
}
