// A run file's index, which lets a query read only the blocks that its window needs.
import bytes { Bytes }
import ./windows { Window }

// Where a block of passes is in its file, and which keys it spans.
pub data Block { first_key: u64, last_key: u64, offset: Size, size: u32, checksum: u32 }

// One cell's passes may go on into the next block, so neighbors can share a key.
pub data Index { blocks: List<Block> } where is_in_order(blocks)

pub Index is Bytes { is_saved = true }

fn is_in_order(blocks: [Block]) -> Bool {
  blocks.all(block => block.first_key <= block.last_key)
    and every i in 1..blocks.size { blocks[i - 1].last_key <= blocks[i].first_key }
}

pub spec fn Block.spans(self, key: u64) -> Bool { @first_key <= key <= @last_key }

// Where the last block ends, which is where a run's file has its index.
pub fn Index.blocks_end(self) -> Int {
  if @blocks.last() is some(last) { last.offset + last.size } else { 0 }
}

// Returns the position of the first block, at or after `from`, that spans a key of the window.
pub fn Index.next_block(self, window: Window, from: Size) -> Size? {
  // No block that's needed is jumped over.
  claim every at in from..@blocks.size {
    every key: u64 {
      if @blocks[at].spans(key) and window.has(key) { result is some(found) and found <= at }
    }
  }

  // No block is read in vain.
  claim if result is some(found) {
    from <= found < @blocks.size and any key: u64 { @blocks[found].spans(key) and window.has(key) }
  }

  claim terminates

  proof later_blocks_have_later_keys(@blocks)
  var next = from
  while next < @blocks.size {
    invariant every at in from..min(next, @blocks.size) {
      every key: u64 { not (@blocks[at].spans(key) and window.has(key)) }
    }

    decreases @blocks.size - next

    target = try window.next_key(@blocks[next].first_key)
    if target <= @blocks[next].last_key { return next }

    next += 1 + @blocks[next + 1..].partition_point(block => block.last_key < target)
  }

  none
}

proof fn later_blocks_have_later_keys(blocks: [Block]) {
  require is_in_order(blocks)
  claim every j in 0..blocks.size {
    every i in 0..j { blocks[i].last_key <= blocks[j].first_key }
  }

  if blocks.size > 1 { later_blocks_have_later_keys(blocks[..blocks.size - 1]) }
}
