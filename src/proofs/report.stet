// Why a listing and the summary needn't look at every cell.
part of report

proof fn gaps_are_skipped(plan: Plan, need: Need, view: View, y: Int, from: Int, to: Int) {
  require plan.is_at(from, y), plan.survey.ground.bounds.low.x <= from <= to
  require every x in from..to { not plan.survey.ground.covers(x, y) }
  claim plan.is_at(to, y)
  claim row_listing(plan.survey, need, view, y, to) == row_listing(plan.survey, need, view, y, from)
  decreases to - from

  plans.gaps_are_passed(plan, y, from, to)
  if from < to { gaps_are_skipped(plan, need, view, y, from, to - 1) }
}

proof fn each_entry_finishes_one_cell(cells: [Total], ground: Ground, need: Need) {
  require cells.strictly_sorted((a, b) => a.key < b.key)
  require every total in cells { ground.covers_key(total.key) }
  claim short_in(cells, ground, need)
    == ground.covered_count() - cells.count(total => total.count >= need)

  if cells.last() is some(added) {
    earlier = cells[..cells.size - 1]
    each_entry_finishes_one_cell(earlier, ground, need)
    entry_changes_one_row(earlier, added, ground, need, ground.bounds.high.y + 1)
  } else {
    prove every y: Int {
      short_in_row(cells, ground, need, y) == ground.covered_in_row(y)
    }
  }
}

proof fn entry_changes_one_row(
  earlier: [Total],
  added: Total,
  ground: Ground,
  need: Need,
  end: Int,
) {
  require count_in(earlier, added.key) == 0, ground.covers_key(added.key)
  claim range_list(ground.bounds.low.y, end)
      .sum(y => short_in_row(earlier + [added], ground, need, y))
    == range_list(ground.bounds.low.y, end).sum(y => short_in_row(earlier, ground, need, y))
      - Int(cell_at(added.key).y < end and added.count >= need)
  decreases end - ground.bounds.low.y

  if end > ground.bounds.low.y {
    entry_changes_one_row(earlier, added, ground, need, end - 1)
    entry_changes_its_row(earlier, added, ground, need, end - 1)
  }
}

proof fn entry_changes_its_row(earlier: [Total], added: Total, ground: Ground, need: Need, y: Int) {
  require count_in(earlier, added.key) == 0, ground.covers_key(added.key)
  claim short_in_row(earlier + [added], ground, need, y)
    == short_in_row(earlier, ground, need, y)
      - Int(y == cell_at(added.key).y and added.count >= need)

  cell = cell_at(added.key)
  prove every x in ground.bounds.low.x..ground.bounds.high.x + 1 {
    total_at(earlier + [added], x, y)
      == (if x == cell.x and y == cell.y { added.count } else { total_at(earlier, x, y) })
  } by {
    entry_changes_its_cell(earlier, added, x, y)
  }

  count_differs_at(
    range_list(ground.bounds.low.x, ground.bounds.high.x + 1),
    cell.x - ground.bounds.low.x,
    x => ground.covers(x, y) and total_at(earlier + [added], x, y) < need,
    x => ground.covers(x, y) and total_at(earlier, x, y) < need,
  )
}

proof fn entry_changes_its_cell(earlier: [Total], added: Total, x: Int, y: Int) {
  require count_in(earlier, added.key) == 0
  claim if x == cell_at(added.key).x and y == cell_at(added.key).y {
    total_at(earlier, x, y) == 0 and total_at(earlier + [added], x, y) == added.count
  } else {
    total_at(earlier + [added], x, y) == total_at(earlier, x, y)
  }

  if i32.of(x) is some(cell_x) and i32.of(y) is some(cell_y) {
    zorder.keys_match_cells(Cell { x: cell_x, y: cell_y }, added.key)
  }
}
