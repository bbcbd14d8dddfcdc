// Turns a rectangle's totals into a report on which cells need more rolling.
import ./store { Survey }
import ./totals { Total }
import ./zorder { Cell, Rectangle, cell_at }

pub type Need = Int where it >= 1

pub type View =
  | cells    // a line for every cell
  | short    // a line for each cell that needs more rolling
  | map      // a character for every cell
  | summary  // only how many there are

// How many more passes a cell needs.
fn shortfall(total: Size, need: Need) -> Int {
  claim (result == 0) == (total >= need)
  claim result == 0 or total + result == need

  if total >= need { 0 } else { need - total }
}

// Passes the report to `print` a line at a time.
pub fn write<E>(
  survey: Survey,
  rectangle: Rectangle,
  need: Need,
  view: View,
  print: fn(Str) fails E,
) {
  match view {
    :cells | :short => for_each_cell(survey.totals.cells, rectangle, (cell, total) => {
      missing = shortfall(total, need)
      if missing > 0 {
        print("{cell.x} {cell.y} {total} needs {missing}")
      } else if view is :cells {
        print("{cell.x} {cell.y} {total} ok")
      }
    })
    :map => draw_map(survey.totals.cells, rectangle, need, print)
    :summary => {}
  }

  print(summary(survey, rectangle, need))
}

// Each row starts with its y. A cell is a dot if it's finished, or else the passes that it needs.
fn draw_map<E>(totals: [Total], rectangle: Rectangle, need: Need, print: fn(Str) fails E) {
  label_width = max("{rectangle.low.y}".size, "{rectangle.high.y}".size)
  var row = ""
  for_each_cell(totals, rectangle, (cell, total) => {
    match shortfall(total, need) {
      0 => row.push('.')
      10.. => row.push('+')
      missing => row.add_int(missing)
    }

    if cell.x == rectangle.high.x {
      label = "{cell.y}".pad_start(label_width)
      print("{label} {row}")
      row.clear()
    }
  })
}

fn summary(survey: Survey, rectangle: Rectangle, need: Need) -> Text {
  // Counting the finished cells leaves those that no roller has reached among the short ones.
  finished = survey.totals.cells.count(total => shortfall(total.count, need) == 0)
  area = rectangle.area()
  var line = "{area - finished} of {area} cells short of {need.with_noun("pass", "passes")}"
  if survey.shifts_left_out > 0 {
    line.add(", not counting {survey.shifts_left_out.with_noun("open shift", "open shifts")}")
  }

  line
}

// Visits every cell as on a plan, from the top row down and from left to right. `totals` has the
// rectangle's cells that have any passes.
fn for_each_cell<E>(totals: [Total], rectangle: Rectangle, visit: fn(Cell, Size) fails E) {
  // The sort is stable, and Z-order already has each row's cells from left to right.
  var rolled = copy totals, next = 0
  rolled.sort_by_int(total => -Int(cell_at(total.key).y))

  for y in reverse Int(rectangle.low.y)..Int(rectangle.high.y) + 1 {
    for x in Int(rectangle.low.x)..=Int(rectangle.high.x) {
      cell = Cell { x: i32(x), y: i32(y) }
      if rolled.get(next) is some(total) and total.key == cell.key() {
        next += 1
        visit(cell, total.count)
      } else {
        visit(cell, 0)
      }
    }
  }

  if next != rolled.size { panic("a total isn't for a cell of the rectangle") }
}
