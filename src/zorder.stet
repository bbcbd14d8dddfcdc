// Grid cells, and the Z-order keys that they're filed under.

pub data Cell { x: i32, y: i32 }

// A key has x in its even bits and y in its odd ones.
const x_bits: u64 = 0x5555_5555_5555_5555
const y_bits: u64 = 0xaaaa_aaaa_aaaa_aaaa

// Coordinates are moved up by this much, so that negative ones sort before the rest.
const bias = 1 << 31

pub fn Cell.key(self) -> u64 {
  spread(u32(Int(@x) + bias)) | (spread(u32(Int(@y) + bias)) << 1)
}

pub fn cell_at(key: u64) -> Cell {
  Cell { x: i32(Int(gather(key)) - bias), y: i32(Int(gather(key >> 1)) - bias) }
}

// Every cell has a key of its own, and every key is some cell's.
pub proof fn keys_match_cells(cell: Cell, key: u64) {
  claim cell_at(cell.key()) == cell
  claim cell_at(key).key() == key
}

// Within a row, keys rise from left to right.
pub proof fn rows_run_left_to_right(a: u64, b: u64) {
  claim if a < b and cell_at(a).y == cell_at(b).y { cell_at(a).x < cell_at(b).x }
}

// Moves bit i to bit 2i.
fn spread(n: u32) -> u64 {
  claim every i in 0..32 { ((result >> (2 * i)) & 3) == ((u64(n) >> i) & 1) }

  var bits = u64(n)
  bits = (bits | (bits << 16)) & 0x0000_ffff_0000_ffff
  bits = (bits | (bits << 8)) & 0x00ff_00ff_00ff_00ff
  bits = (bits | (bits << 4)) & 0x0f0f_0f0f_0f0f_0f0f
  bits = (bits | (bits << 2)) & 0x3333_3333_3333_3333
  (bits | (bits << 1)) & x_bits
}

// Moves bit 2i to bit i, and drops the odd bits.
fn gather(key: u64) -> u32 {
  var bits = key & x_bits
  bits = (bits | (bits >> 1)) & 0x3333_3333_3333_3333
  bits = (bits | (bits >> 2)) & 0x0f0f_0f0f_0f0f_0f0f
  bits = (bits | (bits >> 4)) & 0x00ff_00ff_00ff_00ff
  bits = (bits | (bits >> 8)) & 0x0000_ffff_0000_ffff
  u32((bits | (bits >> 16)) & 0xffff_ffff)
}

// The cells from `low` to `high`, with all four edges.
pub data Rectangle { low: Cell, high: Cell } where low.x <= high.x and low.y <= high.y

// Takes two opposite corners, in any order.
pub fn Rectangle.between(a: Cell, b: Cell) -> Rectangle {
  claim result.has(a) and result.has(b)

  // It has the cells whose x and y both lie between the corners', and no others.
  claim every cell: Cell {
    result.has(cell) == (is_between(cell.x, a.x, b.x) and is_between(cell.y, a.y, b.y))
  }

  Rectangle {
    low: Cell { x: min(a.x, b.x), y: min(a.y, b.y) },
    high: Cell { x: max(a.x, b.x), y: max(a.y, b.y) },
  }
}

spec fn is_between(n: Int, a: Int, b: Int) -> Bool { a <= n <= b or b <= n <= a }

pub fn Rectangle.has(self, cell: Cell) -> Bool {
  @low.x <= cell.x <= @high.x and @low.y <= cell.y <= @high.y
}

// The whole grid has 2^64 cells, which is too many for an Int.
pub fn Rectangle.cell_count(self) -> i128 {
  (i128(@high.x) - i128(@low.x) + 1) * (i128(@high.y) - i128(@low.y) + 1)
}

// Whether they overlap, or meet at a side or a corner.
pub fn Rectangle.touches(self, other: Rectangle) -> Bool {
  @low.x <= Int(other.high.x) + 1
    and other.low.x <= Int(@high.x) + 1
    and @low.y <= Int(other.high.y) + 1
    and other.low.y <= Int(@high.y) + 1
}

// The smallest rectangle that holds both.
pub fn Rectangle.extended_to(self, other: Rectangle) -> Rectangle {
  Rectangle {
    low: Cell { x: min(@low.x, other.low.x), y: min(@low.y, other.low.y) },
    high: Cell { x: max(@high.x, other.high.x), y: max(@high.y, other.high.y) },
  }
}

// A rectangle in the form that a search needs: the keys of its two corners.
pub type Frame { low: u64, high: u64 } where is_within_corner(low, high)

pub const whole_frame = Frame { low: 0, high: u64.max_value() }

pub fn Rectangle.frame(self) -> Frame { Frame { low: @low.key(), high: @high.key() } }

pub fn Frame.has(self, key: u64) -> Bool {
  is_within_corner(@low, key) and is_within_corner(key, @high)
}

// A frame has the keys of all its rectangle's cells, and no others.
pub proof fn frame_matches_rectangle(rectangle: Rectangle, cell: Cell) {
  claim rectangle.frame().has(cell.key()) == rectangle.has(cell)
}

// Jumps to the frame's first key at or after `from`, in at most 64 steps.
pub fn Frame.next_key(self, from: u64) -> u64? {
  claim if result is some(next) { next >= from and @has(next) }
  claim every key: u64 {
    if key >= from and @has(key) { result is some(next) and next <= key }
  }

  claim terminates

  // The keys from `start` to `end` are a rectangle of cells too, with those two as its corners.
  // Each one that misses the frame is passed over whole, and the next is at least twice its size.
  var start = from
  loop {
    invariant start >= from
    invariant every key: u64 {
      if from <= key < start { not @has(key) }
    }

    decreases u64.max_value() - start

    end = end_of_stretch(start)
    if is_within_corner(start, @high) and is_within_corner(@low, end) {
      return upper_corner(start, @low)
    }

    if end >= @high { return none }
    start = end + 1
  }
}

// Whether neither coordinate of the cell at `key` exceeds that of the cell at `corner`.
fn is_within_corner(key: u64, corner: u64) -> Bool {
  (key & x_bits) <= (corner & x_bits) and (key & y_bits) <= (corner & y_bits)
}

// The key of the cell that has the larger x and the larger y of these two.
fn upper_corner(a: u64, b: u64) -> u64 {
  claim (result & x_bits) == max(a & x_bits, b & x_bits)
  claim (result & y_bits) == max(a & y_bits, b & y_bits)
  claim every key: u64 {
    if is_within_corner(a, key) and is_within_corner(b, key) { result <= key }
  }

  max(a & x_bits, b & x_bits) | max(a & y_bits, b & y_bits)
}

// The last key that differs from `start` only in its trailing zeros.
pub fn end_of_stretch(start: u64) -> u64 {
  claim result >= start
  claim every key: u64 {
    if start <= key <= result {
      is_within_corner(start, key) and is_within_corner(key, result)
    }
  }

  start | (start -% 1)
}

// The cells whose keys run from `start` to the end of its stretch.
pub fn stretch_from(start: u64) -> Rectangle {
  claim every key: u64 {
    result.has(cell_at(key)) == (start <= key <= end_of_stretch(start))
  }

  Rectangle { low: cell_at(start), high: cell_at(end_of_stretch(start)) }
}
