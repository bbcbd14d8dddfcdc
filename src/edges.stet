// Where the edges of a shape's rings lie in each row. The arithmetic is exact.
import ./zorder { Cell }

// `direction` is 1 if the ring goes up along it, and otherwise -1.
pub data Edge { top: Cell, bottom: Cell, direction: Int, ring: Size } where top.y >= bottom.y

pub fn Edge.between(from: Cell, to: Cell, ring: Size) -> Edge {
  claim result.ring == ring
  claim (result.direction == 1 and result.bottom == from and result.top == to)
    or (result.direction == -1 and result.top == from and result.bottom == to)

  if to.y > from.y {
    Edge { top: to, bottom: from, direction: 1, ring }
  } else {
    Edge { top: from, bottom: to, direction: -1, ring }
  }
}

// Positive if the point is to the right of the edge's line, and zero if it's on that line.
spec fn Edge.side(self, x: Int, y: Int) -> Int {
  (x - @bottom.x) * (@top.y - @bottom.y) - (y - @bottom.y) * (@top.x - @bottom.x)
}

pub spec fn Edge.has(self, x: Int, y: Int) -> Bool {
  @side(x, y) == 0
    and @bottom.y <= y <= @top.y
    and min(@top.x, @bottom.x) <= x <= max(@top.x, @bottom.x)
}

// An edge adds to its ring's winding if it crosses a ray that goes left from just below the point.
pub spec fn Edge.turn_round(self, x: Int, y: Int) -> Int {
  if @bottom.y < y <= @top.y and @side(x, y) > 0 { @direction } else { 0 }
}

pub spec fn Edge.is_alike_in(self, row: Int, y: Int) -> Bool {
  every x: Int {
    @has(x, row) == @has(x, y) and @turn_round(x, row) == @turn_round(x, y)
  }
}

// The cells from `start` up to `end` are on the edge, if there are any. `turn` is what the edge
// adds to the ring's winding round the cells from `end` on.
pub data Crossing { start: Int, end: Int, turn: Int }

pub fn Edge.crossing(self, y: Int) -> Crossing {
  require @bottom.y <= y <= @top.y
  claim every x: Int { @has(x, y) == (result.start <= x < result.end) }
  claim every x: Int {
    @turn_round(x, y) == if x >= result.end { result.turn } else { 0 }
  }

  if @rise() == 0 {
    return Crossing { start: min(@top.x, @bottom.x), end: Int(max(@top.x, @bottom.x)) + 1, turn: 0 }
  }

  // Leaving out each edge's bottom row counts a corner once if the ring goes on through its row.
  turn = if y > @bottom.y { @direction } else { 0 }
  offset = @lean() * (y - @bottom.y)
  x = @bottom.x + offset.floor_div(@rise())
  Crossing { start: if offset.floor_mod(@rise()) == 0 { x } else { x + 1 }, end: x + 1, turn }
}

// Returns the lowest row down to which the crossing stays as it is in row `y`.
pub fn Edge.last_alike_row(self, y: Int) -> Int {
  require @bottom.y <= y <= @top.y
  claim @bottom.y <= result <= y
  claim every row in result..=y { @is_alike_in(row, y) } by { prove @crossing(row) == @crossing(y) }

  if y == @bottom.y { return y }
  if @lean() == 0 { return Int(@bottom.y) + 1 }

  // This is how far the edge is past a cell, in steps of 1 / rise. Each row takes `lean` from it.
  past = (@lean() * (y - @bottom.y)).floor_mod(@rise())
  if past == 0 { return y }
  room = if @lean() > 0 { past } else { @rise() - past }
  y - (room - 1) / @lean().abs()
}

fn Edge.rise(self) -> Int { Int(@top.y) - @bottom.y }

// How far the top is to the right of the bottom.
fn Edge.lean(self) -> Int { Int(@top.x) - @bottom.x }
