// Finds a survey's patches. It goes from one rolled cell to the next, and takes the unrolled ground
// between them in whole rectangles.
import ./ground { Band, Span }
import ./patches { Grouper, Patch, Piece }
import ./plan as plans { Plan }
import ./store { Survey }
import ./zorder { Rectangle }

pub fn find_patches(survey: Survey, need: Int) -> List<Patch> {
  var plan = Plan.new(survey), grouper = Grouper.new()
  for band in survey.ground.bands.value { add_band(edit grouper, edit plan, band, need) }
  grouper.patches()
}

fn add_band(edit grouper: Grouper, edit plan: Plan, band: Band, need: Int) {
  var top = Int(band.top)
  while top >= band.bottom {
    bottom = strip_bottom(plan, i32(top), band.bottom)
    var pieces = List<Piece>()
    for span in band.spans {
      add_pieces(edit pieces, edit plan, span.in_rows(bottom, i32(top)), need)
    }

    grouper.add_strip(pieces)
    top = Int(bottom) - 1
  }
}

// A strip is one row that has a rolled cell, or else all the rows down to the next that has.
fn strip_bottom(plan: Plan, top: i32, lowest: i32) -> i32 {
  cell = plan.next_rolled() else return lowest
  if cell.y == top { top } else { max(lowest, cell.y + 1) }
}

// Adds the short cells of one span of a strip.
fn add_pieces(edit pieces: List<Piece>, edit plan: Plan, cells: Rectangle, need: Int) {
  var left = Int(cells.low.x)
  while plan.next_rolled() is some(cell) and cells.has(cell) {
    add_columns(edit pieces, cells, left, Int(cell.x) - 1, need)
    add_columns(edit pieces, cells, cell.x, cell.x, need - plan.take_total(cell))
    left = Int(cell.x) + 1
  }

  add_columns(edit pieces, cells, left, cells.high.x, need)
}

fn add_columns(edit pieces: List<Piece>, cells: Rectangle, left: Int, right: Int, missing: Int) {
  if left > right or missing <= 0 { return }
  columns = Span { left: i32(left), right: i32(right) }
  pieces.push(Piece { cells: columns.in_rows(cells.low.y, cells.high.y), missing })
}
