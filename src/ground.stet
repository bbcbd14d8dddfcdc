// A set of cells of any shape. It's kept as stretches of rows, so a large one needn't be large in
// memory or slow to search.
part proofs/ground

import ./zorder { Cell, Rectangle, cell_at }

// Some cells of a row, both ends included.
pub data Span { left: i32, right: i32 } where left <= right

pub fn Span.in_rows(self, bottom: i32, top: i32) -> Rectangle {
  Rectangle { low: Cell { x: @left, y: bottom }, high: Cell { x: @right, y: top } }
}

// Some rows that have the same cells, both ends included.
pub data Band { top: i32, bottom: i32, spans: List<Span> }

// It's cheap to copy.
pub type Ground {
  pub readonly bands: Frozen<List<Band>>,
  pub readonly bounds: Rectangle,  // the smallest rectangle that holds its cells
}
  claim are_in_order(@bands.value)
  claim every band in @bands.value { band.is_within(@bounds) }

// Whether the bands run from the top down, and their spans from left to right, with no overlap.
fn are_in_order(bands: [Band]) -> Bool {
  (bands.all(band => band.bottom <= band.top and band.spans.size > 0 and are_apart(band.spans)))
    and every i in 1..bands.size { bands[i - 1].bottom > bands[i].top }
}

pub fn are_apart(spans: [Span]) -> Bool {
  every i in 1..spans.size { spans[i - 1].right < spans[i].left }
}

pub spec fn covers(spans: [Span], x: Int) -> Bool {
  any span in spans { span.left <= x <= span.right }
}

// The column that follows the first few spans of a row.
pub spec fn end_of(spans: [Span], bounds: Rectangle) -> Int {
  if spans.last() is some(span) { span.right + 1 } else { bounds.low.x }
}

pub spec fn Band.covers(self, x: Int, y: Int) -> Bool { @bottom <= y <= @top and covers(@spans, x) }

pub spec fn Ground.covers(self, x: Int, y: Int) -> Bool {
  any band in @bands.value { band.covers(x, y) }
}

pub spec fn Ground.covers_key(self, key: u64) -> Bool { @covers(cell_at(key).x, cell_at(key).y) }

// This looks at every cell within the bounds.
pub spec fn Ground.covered_count(self) -> Int {
  range_list(@bounds.low.y, @bounds.high.y + 1).sum(y => @covered_in_row(y))
}

pub spec fn Ground.covered_in_row(self, y: Int) -> Int {
  range_list(@bounds.low.x, @bounds.high.x + 1).count(x => @covers(x, y))
}

spec fn Band.is_within(self, bounds: Rectangle) -> Bool {
  bounds.low.y <= @bottom
    and @top <= bounds.high.y
    and every span in @spans { bounds.low.x <= span.left and span.right <= bounds.high.x }
}

pub fn Ground.of_rectangle(rectangle: Rectangle) -> Ground {
  claim result.bounds == rectangle
  claim every cell: Cell { result.covers(cell.x, cell.y) == rectangle.has(cell) }

  Rectangle { low, high } = rectangle
  band = Band { top: high.y, bottom: low.y, spans: [Span { left: low.x, right: high.x }] }
  Ground { bands: Frozen.of([band]), bounds: rectangle }
}

// Returns none if there are no bands.
pub fn Ground.of_bands(take bands: List<Band>) -> Ground? {
  require are_in_order(bands)
  claim if result is some(ground) {
    ground.bands.value == old bands
  } else {
    (old bands).is_empty()
  }

  // The bounds are the smallest that hold the cells.
  claim if result is some(ground) {
    Rectangle { low, high } = ground.bounds
    (old bands).any(band => band.top == high.y)
      and (old bands).any(band => band.bottom == low.y)
      and (old bands).any(band => covers(band.spans, low.x))
      and (old bands).any(band => covers(band.spans, high.x))
  }

  left = try bands.map(band => band.spans[0].left).min()
  right = try bands.map(band => band.spans[band.spans.size - 1].right).max()
  bounds = Rectangle {
    low: Cell { x: left, y: bands[bands.size - 1].bottom },
    high: Cell { x: right, y: bands[0].top },
  }

  Ground { bands: Frozen.of(bands), bounds }
}

// The whole grid has 2^64 cells, which is too many for an Int.
pub fn Ground.cell_count(self) -> i128 {
  claim result == @covered_count()

  var count: i128 = 0
  for at, band in @bands.value {
    invariant count == @covered_from(@bottom_of_first(at))

    proof band_adds_its_cells(self, at)
    width = band.spans.sum(span => Int(span.right) - span.left + 1)
    count += i128(width) * (i128(band.top) - band.bottom + 1)
  }

  proof empty_rows_add_nothing(self, @bounds.low.y, @bottom_of_first(@bands.value.size))
  count
}

pub fn Ground.is_rectangle(self) -> Bool {
  claim if result {
    every cell: Cell { @covers(cell.x, cell.y) == @bounds.has(cell) }
  }

  @bands.value == Ground.of_rectangle(@bounds).bands.value
}

// Returns the cells that it has in this row.
pub fn Ground.row(self, y: Int) -> [Span] {
  claim are_apart(result)
  claim every span in result { @bounds.low.x <= span.left and span.right <= @bounds.high.x }
  claim every x: Int { covers(result, x) == @covers(x, y) }

  bands = @bands_down_from(y)
  if not bands.is_empty() and bands[0].top >= y { bands[0].spans } else { [] }
}

pub fn Ground.has(self, cell: Cell) -> Bool {
  claim result == @covers(cell.x, cell.y)

  reach_into(@row(cell.y), cell.x, cell.x)
}

// Whether it has any cell of this rectangle.
pub fn Ground.meets(self, rectangle: Rectangle) -> Bool {
  claim result == any cell: Cell { rectangle.has(cell) and @covers(cell.x, cell.y) }

  Rectangle { low, high } = rectangle
  prove every band in @bands.value {
    every span in band.spans {
      shared = Cell { x: max(span.left, low.x), y: max(band.bottom, low.y) }
      if band.bottom <= high.y
          and low.y <= band.top
          and span.left <= high.x
          and low.x <= span.right {
        rectangle.has(shared) and @covers(shared.x, shared.y)
      }
    }
  }

  if high.x < @bounds.low.x or low.x > @bounds.high.x { return false }
  for band in @bands_down_from(high.y) {
    if band.top < low.y { break }
    if reach_into(band.spans, low.x, high.x) { return true }
  }

  false
}

// The bands that aren't wholly above this row.
fn Ground.bands_down_from(self, y: Int) -> [Band] {
  @bands.value[@bands.value.partition_point(band => band.bottom > y)..]
}

// Whether the spans have any cell from `left` to `right`.
pub fn reach_into(spans: [Span], left: Int, right: Int) -> Bool {
  proved require are_apart(spans)
  claim result == any span in spans { span.left <= right and left <= span.right }

  spans.get(spans.partition_point(span => span.right < left)) is some(span) and span.left <= right
}
