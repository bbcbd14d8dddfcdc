// Why ground's cells can be counted a band at a time.
part of ground

// How many cells are in this row and those above it.
spec fn Ground.covered_from(self, row: Int) -> Int {
  range_list(row, @bounds.high.y + 1).sum(y => @covered_in_row(y))
}

// The lowest row that the first few bands reach.
pub spec fn Ground.bottom_of_first(self, band_count: Int) -> Int {
  if @bands.value.get(band_count - 1) is some(band) { band.bottom } else { @bounds.high.y + 1 }
}

proof fn band_adds_its_cells(ground: Ground, at: Size) {
  require at < ground.bands.value.size

  spec band = ground.bands.value[at]
  claim ground.covered_from(band.bottom)
    == ground.covered_from(ground.bottom_of_first(at))
      + width_of(band.spans) * (band.top + 1 - band.bottom)

  later_bands_are_lower(ground.bands.value)
  prove every y in band.bottom..band.top + 1 {
    ground.covered_in_row(y) == width_of(band.spans)
  } by {
    prove every x: Int { ground.covers(x, y) == covers(band.spans, x) }
    spans_cover_their_width(band.spans, ground.bounds.low.x, ground.bounds.high.x + 1)
  }

  alike_rows_add_up(ground, band.bottom, band.top + 1, width_of(band.spans))
  empty_rows_add_nothing(ground, band.top + 1, ground.bottom_of_first(at))
}

proof fn empty_rows_add_nothing(ground: Ground, from: Int, to: Int) {
  require from <= to <= ground.bounds.high.y + 1
  require every band in ground.bands.value { band.top < from or to <= band.bottom }
  claim ground.covered_from(from) == ground.covered_from(to)

  alike_rows_add_up(ground, from, to, 0)
}

proof fn alike_rows_add_up(ground: Ground, from: Int, to: Int, width: Int) {
  require from <= to <= ground.bounds.high.y + 1
  require every y in from..to { ground.covered_in_row(y) == width }
  claim ground.covered_from(from) == ground.covered_from(to) + width * (to - from)
  decreases to - from

  if from < to { alike_rows_add_up(ground, from + 1, to, width) }
}

spec fn width_of(spans: [Span]) -> Int { spans.sum(span => span.right - span.left + 1) }

proof fn spans_cover_their_width(spans: [Span], from: Int, to: Int) {
  require are_apart(spans), every span in spans { from <= span.left and span.right < to }
  claim range_list(from, to).count(x => covers(spans, x)) == width_of(spans)

  if spans.last() is some(last) {
    earlier = spans[..spans.size - 1]
    spans_cover_their_width(earlier, from, last.left)
    (before, within, after) = (
      range_list(from, last.left),
      range_list(last.left, last.right + 1),
      range_list(last.right + 1, to),
    )
    prove range_list(from, to) == before + within + after
    prove before.count(x => covers(spans, x)) == before.count(x => covers(earlier, x))
    prove within.count(x => covers(spans, x)) == within.size
  }
}

pub proof fn later_spans_are_to_the_right(spans: [Span]) {
  require are_apart(spans)
  claim spans.strictly_sorted((a, b) => a.right < b.left)

  if spans.size > 1 { later_spans_are_to_the_right(spans[..spans.size - 1]) }
}

pub proof fn later_bands_are_lower(bands: [Band]) {
  require are_in_order(bands)
  claim bands.strictly_sorted((a, b) => a.bottom > b.top)

  if bands.size > 1 { later_bands_are_lower(bands[..bands.size - 1]) }
}
