// What a report should say, in terms of each cell's own total.
part of report

spec fn total_at(survey: Survey, x: Int, y: Int) -> Int {
  if i32.of(x) is some(cell_x) and i32.of(y) is some(cell_y) {
    survey.totals.count_at(Cell { x: cell_x, y: cell_y }.key())
  } else {
    0
  }
}

spec fn cell_line(x: Int, y: Int, total: Int, need: Int, view: View) -> [u8] {
  if total < need {
    "{x} {y} {total} needs {need - total}\n".bytes
  } else if view is :cells {
    "{x} {y} {total} ok\n".bytes
  } else {
    []
  }
}

// The lines for a row's cells, as far as `end`.
spec fn row_listing(survey: Survey, need: Int, view: View, y: Int, end: Int) -> [u8] {
  range_list(survey.rectangle.low.x, end)
    .flat_map(x => cell_line(x, y, total_at(survey, x, y), need, view))
}

// The lines for the rows from the top down to `y`.
spec fn listing(survey: Survey, need: Int, view: View, y: Int) -> [u8] {
  decreases survey.rectangle.high.y + 1 - y

  if y > survey.rectangle.high.y { return [] }
  listing(survey, need, view, y + 1)
    + row_listing(survey, need, view, y, survey.rectangle.high.x + 1)
}
