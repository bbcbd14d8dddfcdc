// Groups pieces of short ground into patches, which are joined by sides or corners.
import graph { UnionFind }
import ./zorder { Cell, Rectangle }

// Some cells that each lack the same number of passes.
pub data Piece { cells: Rectangle, missing: Int }

pub type Patch {
  pub readonly bounds: Rectangle,
  pub readonly cell_count: i128,
  pub readonly most_missing: Int,
  pub readonly pieces: ProofOnly<List<Piece>>,
}
  // Its figures are those of its pieces.
  claim @cell_count == @pieces.sum(piece => piece.cells.cell_count())
  claim every piece in @pieces {
    @bounds.has(piece.cells.low)
      and @bounds.has(piece.cells.high)
      and piece.missing <= @most_missing
  }
  claim any piece in @pieces { piece.missing == @most_missing }
  claim any piece in @pieces { piece.cells.low.x == @bounds.low.x }
  claim any piece in @pieces { piece.cells.low.y == @bounds.low.y }
  claim any piece in @pieces { piece.cells.high.x == @bounds.high.x }
  claim any piece in @pieces { piece.cells.high.y == @bounds.high.y }

// A cell, and how many passes it's said to lack.
pub data Lack { cell: Cell, missing: Int }

pub spec fn Lack.times_in(self, pieces: [Piece]) -> Int {
  pieces.count(piece => piece.cells.has(@cell) and piece.missing == @missing)
}

pub spec fn Lack.times_among(self, patches: [Patch]) -> Int {
  patches.sum(patch => @times_in(patch.pieces))
}

fn Patch.of(piece: Piece) -> Patch {
  Patch {
    bounds: piece.cells,
    cell_count: piece.cells.cell_count(),
    most_missing: piece.missing,
    pieces: proof_only([piece]),
  }
}

fn Patch.absorb(edit self, other: Patch) {
  @bounds = @bounds.extended_to(other.bounds)
  @cell_count += other.cell_count
  @most_missing = max(@most_missing, other.most_missing)
  @pieces = proof_only(@pieces + other.pieces)
}

// Takes pieces from the top down. A piece that touches no earlier one begins a fragment, and two
// fragments turn out to be of one patch when a piece touches both.
pub type Grouper {
  pub readonly fragments: List<Patch> = [],
  joined: UnionFind = UnionFind.new(),
  above: List<Placed> = [],  // the latest strip
}

data Placed { cells: Rectangle, fragment: Size }

pub fn Grouper.new() -> Grouper { Grouper {} }

// A strip's pieces share their rows, and run from left to right. It lies below all earlier strips.
pub fn Grouper.add_strip(edit self, pieces: [Piece]) {
  claim every lack: Lack {
    lack.times_among(@fragments) == lack.times_among(old @fragments) + lack.times_in(pieces)
  }

  var strip = List<Placed>(), first = 0
  for piece in pieces {
    while @above.get(first) is some(upper) and Int(upper.cells.high.x) + 1 < piece.cells.low.x {
      first += 1
    }

    beside = join_touching(edit @joined, piece, none, strip.last_items(1))
    touched = join_touching(edit @joined, piece, beside, @above[first..])
    strip.push(Placed {
      cells: piece.cells,
      fragment: add_to(edit @fragments, touched, Patch.of(piece)),
    })
  }

  @above = strip
}

// Joins `fragment` and those of the neighbors, up to the first that doesn't touch the piece.
// Returns any one of them.
fn join_touching(
  edit joined: UnionFind,
  piece: Piece,
  fragment: Size?,
  neighbors: [Placed],
) -> Size? {
  var found = fragment
  for neighbor in neighbors {
    if not neighbor.cells.touches(piece.cells) { break }
    if found is some(earlier) { _ = joined.union(earlier, neighbor.fragment) }
    found = neighbor.fragment
  }

  found
}

// Adds to the patch at this position, or else begins a new one. Returns where it went.
fn add_to(edit patches: List<Patch>, position: Size?, added: Patch) -> Size {
  claim every lack: Lack {
    lack.times_among(patches) == lack.times_among(old patches) + lack.times_in(added.pieces)
  }

  if position is some(at) { patches[at].absorb(added) } else { patches.push(added) }
  position else (patches.size - 1)
}

// Returns the largest patch first. Ties stay in the order of their first pieces.
pub fn Grouper.patches(edit self) -> List<Patch> {
  claim every lack: Lack { lack.times_among(result) == lack.times_among(old @fragments) }
  claim every i in 1..result.size { result[i - 1].cell_count >= result[i].cell_count }

  var patches = List<Patch>(), positions = List<Size>()
  for at, fragment in @fragments {
    // A set's root is its earliest fragment, so it has no position yet only if it's this one.
    positions.push(add_to(edit patches, positions.get(@joined.find(at)), fragment))
  }

  patches.sort_with((a, b) => a.cell_count > b.cell_count)
  patches
}
