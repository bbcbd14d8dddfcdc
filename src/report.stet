// Prints a report on which cells of a survey need more rolling.
part report_text, proofs/report

import io
import ./ground as grounds { Ground, end_of, reach_into }
import ./patches { Patch }
import ./plan as plans { Plan }
import ./short_ground
import ./surveys { Survey }
import ./totals { Total, count_in }
import ./wording
import ./zorder { Cell, Rectangle, cell_at }

pub type Need = Int where it >= 1

pub type View =
  | cells    // a line for every cell
  | short    // a line for each cell that needs more rolling
  | map      // a character for every cell
  | patches  // a line for each group of short cells that are joined
  | summary  // only how many there are

// How many more passes a cell needs.
fn shortfall(total: Size, need: Need) -> Int {
  claim (result == 0) == (total >= need)
  claim result == 0 or total + result == need

  if total >= need { 0 } else { need - total }
}

pub fn print(survey: Survey, need: Need, view: View) {
  claim io.printed() == text(survey, need, view)

  match view {
    :cells | :short => list_cells(survey, need, view)
    :map => draw_map(survey, need)
    :patches => list_patches(short_ground.find_patches(survey, need))
    :summary => {}
  }

  Console.print(summary(survey, need))
}

fn list_cells(survey: Survey, need: Need, view: View) {
  claim io.printed() == listing(survey, need, view, survey.ground.bounds.low.y)

  Rectangle { low, high } = survey.ground.bounds
  var plan = Plan.new(survey)
  for y in reverse Int(low.y)..Int(high.y) + 1 {
    // The plan has passed just the rows that have been printed.
    invariant identical(plan.survey, survey) and plan.is_at(low.x, y - 1)

    // Those are the listing's rows so far.
    invariant io.printed() == listing(survey, need, view, y)

    list_row(survey, edit plan, y, need, view)
    proof plans.rows_follow_on(plan, y)
  }
}

fn list_row(survey: Survey, edit plan: Plan, y: Int, need: Need, view: View) {
  spec bounds = survey.ground.bounds
  proved require identical(plan.survey, survey) and plan.is_at(bounds.low.x, y)
  claim identical(plan.survey, survey) and plan.is_at(bounds.high.x + 1, y)
  claim io.printed() == row_listing(survey, need, view, y, bounds.high.x + 1)

  spans = survey.ground.row(y)
  proof grounds.later_spans_are_to_the_right(spans)
  for at, span in spans {
    invariant identical(plan.survey, survey) and plan.is_at(end_of(spans[..at], bounds), y)
    invariant io.printed() == row_listing(survey, need, view, y, end_of(spans[..at], bounds))

    proof gaps_are_skipped(plan, need, view, y, end_of(spans[..at], bounds), span.left)
    for x in Int(span.left)..Int(span.right) + 1 {
      invariant identical(plan.survey, survey) and plan.is_at(x, y)
      invariant io.printed() == row_listing(survey, need, view, y, x)

      total = plan.take_total(Cell { x: i32(x), y: i32(y) })
      missing = shortfall(total, need)
      if missing > 0 {
        Console.print("{x} {y} {total} needs {missing}")
      } else if view is :cells {
        Console.print("{x} {y} {total} ok")
      }
    }
  }

  proof gaps_are_skipped(plan, need, view, y, end_of(spans, bounds), bounds.high.x + 1)
}

// Each row starts with its y. A cell is a dot if it's finished, or else the passes that it needs.
// One that isn't part of the ground is a space.
fn draw_map(survey: Survey, need: Need) {
  claim io.printed() == drawing(survey, need, survey.ground.bounds.low.y)

  Rectangle { low, high } = survey.ground.bounds
  label_width = max("{low.y}".size, "{high.y}".size)
  var plan = Plan.new(survey)
  for y in reverse Int(low.y)..Int(high.y) + 1 {
    invariant identical(plan.survey, survey) and plan.is_at(low.x, y - 1)
    invariant io.printed() == drawing(survey, need, y)

    spans = survey.ground.row(y)
    var row = ""
    for x in Int(low.x)..Int(high.x) + 1 {
      invariant row == row_marks(survey, need, y, x)

      match shortfall(plan.take_total(Cell { x: i32(x), y: i32(y) }), need) {
        _ if not reach_into(spans, x, x) => row.push(' ')
        0 => row.push('.')
        10.. => row.push('+')
        missing => row.add_int(missing)
      }
    }

    proof plans.rows_follow_on(plan, y)
    label = "{y}".pad_start(label_width)
    Console.print("{label} {row}")
  }
}

fn list_patches(found: [Patch]) {
  claim io.printed() == found.flat_map(patch_line)

  for at, patch in found {
    invariant io.printed() == found[..at].flat_map(patch_line)

    Rectangle { low, high } = patch.bounds
    Console.print("{low.x} {low.y} {high.x} {high.y} {patch.cell_count} needs {patch.most_missing}")
  }
}

fn summary(survey: Survey, need: Need) -> Text {
  claim result == summary_line(survey, need)

  cell_count = survey.ground.cell_count()
  needed = wording.counted(need, "pass", "passes")
  var line = "{count_short(survey, need)} of {cell_count} cells short of {needed}"
  if survey.shifts_left_out > 0 {
    line.add(
      ", not counting {wording.counted(survey.shifts_left_out, "open shift", "open shifts")}"
    )
  }

  line
}

fn count_short(survey: Survey, need: Need) -> i128 {
  claim result == short_count(survey, need)

  // Counting the finished cells leaves those that no roller has reached among the short ones.
  finished = survey.totals.cells.count(total => shortfall(total.count, need) == 0)
  proof each_entry_finishes_one_cell(survey.totals.cells, survey.ground, need)
  survey.ground.cell_count() - finished
}
