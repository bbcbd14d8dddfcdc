// Finds a survey's patches. It goes from one rolled cell to the next, and takes the unrolled ground
// between them in whole rectangles.
import ./ground { Band, Span, covers, end_of }
import ./patches { Grouper, Lack, Patch, Piece }
import ./plan as plans { Plan }
import ./surveys { Survey }
import ./zorder { Rectangle }

pub fn find_patches(survey: Survey, need: Int) -> List<Patch> {
  // Every short cell is in exactly one patch, with what it lacks, and no other cell is in any.
  claim every lack: Lack {
    lack.times_among(result)
      == Int(survey.ground.covers(lack.cell.x, lack.cell.y) and is_real(lack, survey, need))
  }

  var plan = Plan.new(survey), grouper = Grouper.new()
  proof ground.later_bands_are_lower(survey.ground.bands.value)
  for at, band in survey.ground.bands.value {
    invariant identical(plan.survey, survey)
    invariant plan.is_at(survey.ground.bounds.low.x, survey.ground.bottom_of_first(at) - 1)
    invariant has_rows_from(survey.ground.bottom_of_first(at), grouper, survey, need)

    add_band(edit grouper, edit plan, band, need)
  }

  grouper.patches()
}

// Whether the cell is short, and by just that many passes.
spec fn is_real(lack: Lack, survey: Survey, need: Int) -> Bool {
  lack.missing > 0 and survey.totals.count_at(lack.cell.key()) + lack.missing == need
}

// Whether the grouper has just the short cells of this row and those above it.
spec fn has_rows_from(y: Int, grouper: Grouper, survey: Survey, need: Int) -> Bool {
  every lack: Lack {
    lack.times_among(grouper.fragments) == Int(
      lack.cell.y >= y
        and survey.ground.covers(lack.cell.x, lack.cell.y)
        and is_real(lack, survey, need)
    )
  }
}

fn add_band(edit grouper: Grouper, edit plan: Plan, band: Band, need: Int) {
  proved require plan.survey.ground.bands.value.has(band)
  proved require plan.is_at(plan.survey.ground.bounds.low.x, band.top)
  proved require has_rows_from(band.top + 1, grouper, plan.survey, need)
  claim identical(plan.survey, old plan.survey)
  claim plan.is_at(plan.survey.ground.bounds.low.x, band.bottom - 1)
  claim has_rows_from(band.bottom, grouper, plan.survey, need)

  proof ground.later_bands_are_lower(plan.survey.ground.bands.value)
  var top = Int(band.top)
  while top >= band.bottom {
    invariant band.bottom - 1 <= top <= band.top
    invariant identical(plan.survey, old plan.survey)
    invariant plan.is_at(plan.survey.ground.bounds.low.x, top)
    invariant has_rows_from(top + 1, grouper, plan.survey, need)

    bottom = strip_bottom(plan, i32(top), band.bottom)
    grouper.add_strip(take_strip(edit plan, band.spans, bottom, i32(top), need))
    top = Int(bottom) - 1
  }
}

// A strip is one row that has a rolled cell, or else all the rows down to the next that has.
fn strip_bottom(plan: Plan, top: i32, lowest: i32) -> i32 {
  cell = plan.next_rolled() else return lowest
  if cell.y == top { top } else { max(lowest, cell.y + 1) }
}

spec fn is_strip(plan: Plan, bottom: Int, top: Int) -> Bool {
  bottom == top or (bottom < top and if plan.next_rolled() is some(cell) { cell.y < bottom })
}

// Returns a strip's short cells, from left to right.
fn take_strip(edit plan: Plan, spans: [Span], bottom: i32, top: i32, need: Int) -> List<Piece> {
  proved require any band in plan.survey.ground.bands.value {
    band.spans == spans and band.bottom <= bottom and top <= band.top
  }

  proved require plan.is_at(plan.survey.ground.bounds.low.x, top) and is_strip(plan, bottom, top)
  claim identical(plan.survey, old plan.survey)
  claim plan.is_at(plan.survey.ground.bounds.low.x, bottom - 1)
  claim every lack: Lack {
    lack.times_in(result) == Int(
      bottom <= lack.cell.y <= top
        and covers(spans, lack.cell.x)
        and is_real(lack, plan.survey, need)
    )
  }

  proof ground.later_spans_are_to_the_right(spans)
  spec bounds = plan.survey.ground.bounds
  var pieces = List<Piece>()
  for at, span in spans {
    // The plan is still going through the same survey.
    invariant identical(plan.survey, old plan.survey)

    // It has passed the earlier spans.
    invariant plan.is_at(end_of(spans[..at], bounds), top) and is_strip(plan, bottom, top)

    // The pieces have each of their short cells once.
    invariant every lack: Lack {
      lack.times_in(pieces) == Int(
        bottom <= lack.cell.y <= top
          and covers(spans[..at], lack.cell.x)
          and is_real(lack, plan.survey, need)
      )
    }

    proof plans.gaps_are_passed(plan, top, end_of(spans[..at], bounds), span.left)
    add_pieces(edit pieces, edit plan, span.in_rows(bottom, top), need)
  }

  proof plans.gaps_are_passed(plan, top, end_of(spans, bounds), bounds.high.x + 1)
  proof plans.rows_follow_on(plan, top)
  proof plans.unrolled_rows_are_passed(plan, bounds.low.x, top - 1, bottom - 1)
  pieces
}

// Adds the short cells of one span of a strip.
fn add_pieces(edit pieces: List<Piece>, edit plan: Plan, cells: Rectangle, need: Int) {
  proved require plan.is_at(cells.low.x, cells.high.y) and is_strip(plan, cells.low.y, cells.high.y)
  claim identical(plan.survey, old plan.survey)
  claim plan.is_at(cells.high.x + 1, cells.high.y) and is_strip(plan, cells.low.y, cells.high.y)
  claim every lack: Lack {
    lack.times_in(pieces)
      == lack.times_in(old pieces) + Int(cells.has(lack.cell) and is_real(lack, plan.survey, need))
  }

  var left = Int(cells.low.x)
  while plan.next_rolled() is some(cell) and cells.has(cell) {
    invariant identical(plan.survey, old plan.survey) and cells.low.x <= left <= cells.high.x + 1
    invariant plan.is_at(left, cells.high.y) and is_strip(plan, cells.low.y, cells.high.y)
    invariant every lack: Lack {
      lack.times_in(pieces)
        == lack.times_in(old pieces)
          + Int(cells.has(lack.cell) and lack.cell.x < left and is_real(lack, plan.survey, need))
    }

    proof plans.skips_only_unrolled(plan, left, cells.high.y)
    add_columns(edit pieces, cells, left, Int(cell.x) - 1, need)
    add_columns(edit pieces, cells, cell.x, cell.x, need - plan.take_total(cell))
    left = Int(cell.x) + 1
  }

  proof plans.skips_only_unrolled(plan, left, cells.high.y)
  add_columns(edit pieces, cells, left, cells.high.x, need)
}

fn add_columns(edit pieces: List<Piece>, cells: Rectangle, left: Int, right: Int, missing: Int) {
  if left > right or missing <= 0 { return }
  columns = Span { left: i32(left), right: i32(right) }
  pieces.push(Piece { cells: columns.in_rows(cells.low.y, cells.high.y), missing })
}
