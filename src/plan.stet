// Reads a survey's totals as on a plan, from the top row down and from left to right.
import ./surveys { Survey }
import ./totals { Total }
import ./zorder { Cell, cell_at }

pub type Plan {
  rolled: List<Total>,  // the cells that have any passes
  next: Size,
  pub readonly survey: ProofOnly<Survey>,
}
  claim @next <= @rolled.size
  claim @rolled.strictly_sorted(
    (a, b) => comes_before(cell_at(a.key), cell_at(b.key).x, cell_at(b.key).y)
  )
  claim every total: Total { @rolled.has(total) == @survey.totals.cells.has(total) }

pub spec fn comes_before(cell: Cell, x: Int, y: Int) -> Bool {
  cell.y > y or (cell.y == y and cell.x < x)
}

// Whether it has passed just the cells that come before this one.
pub spec fn Plan.is_at(self, x: Int, y: Int) -> Bool {
  opaque
  every i in 0..@rolled.size { (i < @next) == comes_before(cell_at(@rolled[i].key), x, y) }
}

pub fn Plan.new(survey: Survey) -> Plan {
  claim identical(result.survey, survey)
  claim result.is_at(survey.ground.bounds.low.x, survey.ground.bounds.high.y)

  // The sort is stable, and Z-order already has each row's cells from left to right.
  var rolled = copy survey.totals.cells
  rolled.sort_by_int(total => -Int(cell_at(total.key).y))
  proof totals.cells_ascend(survey.totals)
  prove every j in 0..rolled.size {
    every i in 0..j {
      comes_before(cell_at(rolled[i].key), cell_at(rolled[j].key).x, cell_at(rolled[j].key).y)
    }
  } by {
    tied_items_kept_order(
      rolled,
      survey.totals.cells,
      i,
      j,
      (a, b) => -Int(cell_at(a.key).y) < -Int(cell_at(b.key).y),
    )
    zorder.rows_run_left_to_right(rolled[i].key, rolled[j].key)
  }

  Plan { rolled, next: 0, survey: proof_only(survey) }
}

// Returns the first cell that has any passes, of those that it has yet to pass.
pub fn Plan.next_rolled(self) -> Cell? { cell_at((try @rolled.get(@next)).key) }

// No cell between the one that it's at and the next rolled one has any passes.
pub proof fn skips_only_unrolled(plan: Plan, x: Int, y: Int) {
  require plan.is_at(x, y)
  claim every cell: Cell {
    comes_before(cell, x, y)
      or plan.survey.totals.count_at(cell.key()) == 0
      or (plan.next_rolled() is some(next) and not comes_before(cell, next.x, next.y))
  } by {
    totals.entries_are_the_totals(plan.survey.totals, cell.key())
    zorder.keys_match_cells(cell, cell.key())
  }
}

// Returns the total of the cell that it's at, and moves to the right.
pub fn Plan.take_total(edit self, cell: Cell) -> Size {
  proved require @is_at(cell.x, cell.y)
  claim result == @survey.totals.count_at(cell.key())
  claim @is_at(cell.x + 1, cell.y) and identical(@survey, old @survey)

  prove every total in @rolled { (total.key == cell.key()) == (cell_at(total.key) == cell) } by {
    zorder.keys_match_cells(cell, total.key)
  }

  proof totals.entries_are_the_totals(@survey.totals, cell.key())
  if @rolled.get(@next) is some(total) and total.key == cell.key() {
    @next += 1
    total.count
  } else {
    0
  }
}

// The end of one row is the start of the next.
pub proof fn rows_follow_on(plan: Plan, y: Int) {
  require plan.is_at(plan.survey.ground.bounds.high.x + 1, y)
  claim plan.is_at(plan.survey.ground.bounds.low.x, y - 1)
}

// There's nothing to pass in a part of a row that's off the ground.
pub proof fn gaps_are_passed(plan: Plan, y: Int, from: Int, to: Int) {
  require plan.is_at(from, y), from <= to
  require every x in from..to { not plan.survey.ground.covers(x, y) }
  claim plan.is_at(to, y)
}

// Nor is there in the rows above the next rolled cell.
pub proof fn unrolled_rows_are_passed(plan: Plan, x: Int, from: Int, to: Int) {
  require plan.is_at(x, from), to <= from
  require to == from or if plan.next_rolled() is some(next) { next.y <= to }
  require x == plan.survey.ground.bounds.low.x
  claim plan.is_at(x, to)
}
