// What a report should say, in terms of each cell's own total.
part of report

pub spec fn text(survey: Survey, need: Need, view: View) -> [u8] {
  body = match view {
    :cells | :short => listing(survey, need, view, survey.ground.bounds.low.y)
    :map => drawing(survey, need, survey.ground.bounds.low.y)
    :patches => short_ground.find_patches(survey, need).flat_map(patch_line)
    :summary => []
  }

  body + summary_line(survey, need) + "\n"
}

spec fn total_at(cells: [Total], x: Int, y: Int) -> Int {
  if i32.of(x) is some(cell_x) and i32.of(y) is some(cell_y) {
    count_in(cells, Cell { x: cell_x, y: cell_y }.key())
  } else {
    0
  }
}

spec fn cell_line(survey: Survey, need: Int, view: View, x: Int, y: Int) -> [u8] {
  total = total_at(survey.totals.cells, x, y)
  if not survey.ground.covers(x, y) {
    []
  } else if total < need {
    "{x} {y} {total} needs {need - total}\n".bytes
  } else if view is :cells {
    "{x} {y} {total} ok\n".bytes
  } else {
    []
  }
}

// The lines for a row's cells, as far as `end`.
spec fn row_listing(survey: Survey, need: Int, view: View, y: Int, end: Int) -> [u8] {
  range_list(survey.ground.bounds.low.x, end).flat_map(x => cell_line(survey, need, view, x, y))
}

// The lines for the rows from the top down to `y`.
spec fn listing(survey: Survey, need: Int, view: View, y: Int) -> [u8] {
  decreases survey.ground.bounds.high.y + 1 - y

  if y > survey.ground.bounds.high.y { return [] }
  listing(survey, need, view, y + 1)
    + row_listing(survey, need, view, y, survey.ground.bounds.high.x + 1)
}

spec fn mark(survey: Survey, need: Int, x: Int, y: Int) -> [u8] {
  total = total_at(survey.totals.cells, x, y)
  if not survey.ground.covers(x, y) {
    [' ']
  } else if total >= need {
    ['.']
  } else if need - total > 9 {
    ['+']
  } else {
    signed_decimal(need - total)
  }
}

spec fn row_marks(survey: Survey, need: Int, y: Int, end: Int) -> [u8] {
  range_list(survey.ground.bounds.low.x, end).flat_map(x => mark(survey, need, x, y))
}

// The map's rows from the top down to `y`.
spec fn drawing(survey: Survey, need: Int, y: Int) -> [u8] {
  decreases survey.ground.bounds.high.y + 1 - y

  Rectangle { low, high } = survey.ground.bounds
  if y > high.y { return [] }
  label =
    signed_decimal(y).pad_start(max(signed_decimal(low.y).size, signed_decimal(high.y).size), ' ')
  drawing(survey, need, y + 1) + (label + " " + row_marks(survey, need, y, high.x + 1) + "\n")
}

spec fn patch_line(patch: Patch) -> [u8] {
  Rectangle { low, high } = patch.bounds
  "{low.x} {low.y} {high.x} {high.y} {patch.cell_count} needs {patch.most_missing}\n".bytes
}

spec fn summary_line(survey: Survey, need: Int) -> [u8] {
  cell_count = survey.ground.covered_count()
  counts =
    "{short_count(survey, need)} of {cell_count} cells short of " + counted(need, "pass", "passes")
  if survey.shifts_left_out == 0 { return counts }
  counts + ", not counting " + counted(survey.shifts_left_out, "open shift", "open shifts")
}

spec fn counted(n: Int, one: [u8], many: [u8]) -> [u8] {
  signed_decimal(n) + " " + if n == 1 { one } else { many }
}

// This looks at every cell of the ground, whether or not a roller has been there.
spec fn short_count(survey: Survey, need: Int) -> Int {
  short_in(survey.totals.cells, survey.ground, need)
}

spec fn short_in(cells: [Total], ground: Ground, need: Int) -> Int {
  range_list(ground.bounds.low.y, ground.bounds.high.y + 1)
    .sum(y => short_in_row(cells, ground, need, y))
}

spec fn short_in_row(cells: [Total], ground: Ground, need: Int, y: Int) -> Int {
  range_list(ground.bounds.low.x, ground.bounds.high.x + 1)
    .count(x => ground.covers(x, y) and total_at(cells, x, y) < need)
}
