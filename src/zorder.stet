// Grid cells, and the Z-order keys that they're filed under.

pub data Cell { x: i32, y: i32 }

// A key has x in its even bits and y in its odd ones.
const x_bits: u64 = 0x5555_5555_5555_5555

// Coordinates are moved up by this much, so that negative ones sort before the rest.
const bias = 1 << 31

pub fn Cell.key(self) -> u64 {
  spread(u32(Int(@x) + bias)) | (spread(u32(Int(@y) + bias)) << 1)
}

pub fn cell_at(key: u64) -> Cell {
  Cell { x: i32(Int(gather(key)) - bias), y: i32(Int(gather(key >> 1)) - bias) }
}

// Every cell has a key of its own, and every key is some cell's.
pub proof fn keys_match_cells(cell: Cell, key: u64) {
  claim cell_at(cell.key()) == cell
  claim cell_at(key).key() == key
}

// Moves bit i to bit 2i.
fn spread(n: u32) -> u64 {
  claim every i in 0..32 { ((result >> (2 * i)) & 3) == ((u64(n) >> i) & 1) }

  var bits = u64(n)
  bits = (bits | (bits << 16)) & 0x0000_ffff_0000_ffff
  bits = (bits | (bits << 8)) & 0x00ff_00ff_00ff_00ff
  bits = (bits | (bits << 4)) & 0x0f0f_0f0f_0f0f_0f0f
  bits = (bits | (bits << 2)) & 0x3333_3333_3333_3333
  (bits | (bits << 1)) & x_bits
}

// Moves bit 2i to bit i, and drops the odd bits.
fn gather(key: u64) -> u32 {
  var bits = key & x_bits
  bits = (bits | (bits >> 1)) & 0x3333_3333_3333_3333
  bits = (bits | (bits >> 2)) & 0x0f0f_0f0f_0f0f_0f0f
  bits = (bits | (bits >> 4)) & 0x00ff_00ff_00ff_00ff
  bits = (bits | (bits >> 8)) & 0x0000_ffff_0000_ffff
  u32((bits | (bits >> 16)) & 0xffff_ffff)
}
