// Why the summary needn't look at every cell.
part of report

proof fn each_entry_finishes_one_cell(cells: [Total], rectangle: Rectangle, need: Need) {
  require cells.strictly_sorted((a, b) => a.key < b.key)
  require every total in cells { rectangle.has(cell_at(total.key)) }
  claim short_in(cells, rectangle, need)
    == rectangle.area() - cells.count(total => total.count >= need)

  if cells.last() is some(added) {
    earlier = cells[..cells.size - 1]
    each_entry_finishes_one_cell(earlier, rectangle, need)
    entry_changes_one_row(earlier, added, rectangle, need, rectangle.high.y + 1)
  } else {
    unrolled_rows_are_short(cells, rectangle, need, rectangle.high.y + 1)
  }
}

proof fn unrolled_rows_are_short(cells: [Total], rectangle: Rectangle, need: Need, end: Int) {
  require cells.is_empty(), end >= rectangle.low.y
  claim range_list(rectangle.low.y, end).sum(y => short_in_row(cells, rectangle, need, y))
    == (rectangle.high.x - rectangle.low.x + 1) * (end - rectangle.low.y)
  decreases end - rectangle.low.y

  if end > rectangle.low.y {
    unrolled_rows_are_short(cells, rectangle, need, end - 1)
    prove short_in_row(cells, rectangle, need, end - 1) == rectangle.high.x - rectangle.low.x + 1
  }
}

proof fn entry_changes_one_row(
  earlier: [Total],
  added: Total,
  rectangle: Rectangle,
  need: Need,
  end: Int,
) {
  require count_in(earlier, added.key) == 0, rectangle.has(cell_at(added.key))
  claim range_list(rectangle.low.y, end)
      .sum(y => short_in_row(earlier + [added], rectangle, need, y))
    == range_list(rectangle.low.y, end).sum(y => short_in_row(earlier, rectangle, need, y))
      - Int(cell_at(added.key).y < end and added.count >= need)
  decreases end - rectangle.low.y

  if end > rectangle.low.y {
    entry_changes_one_row(earlier, added, rectangle, need, end - 1)
    entry_changes_its_row(earlier, added, rectangle, need, end - 1)
  }
}

proof fn entry_changes_its_row(
  earlier: [Total],
  added: Total,
  rectangle: Rectangle,
  need: Need,
  y: Int,
) {
  require count_in(earlier, added.key) == 0, rectangle.has(cell_at(added.key))
  claim short_in_row(earlier + [added], rectangle, need, y)
    == short_in_row(earlier, rectangle, need, y)
      - Int(y == cell_at(added.key).y and added.count >= need)

  cell = cell_at(added.key)
  prove every x in rectangle.low.x..rectangle.high.x + 1 {
    total_at(earlier + [added], x, y)
      == (if x == cell.x and y == cell.y { added.count } else { total_at(earlier, x, y) })
  } by {
    entry_changes_its_cell(earlier, added, x, y)
  }

  count_differs_at(
    range_list(rectangle.low.x, rectangle.high.x + 1),
    cell.x - rectangle.low.x,
    x => total_at(earlier + [added], x, y) < need,
    x => total_at(earlier, x, y) < need,
  )
}

proof fn entry_changes_its_cell(earlier: [Total], added: Total, x: Int, y: Int) {
  require count_in(earlier, added.key) == 0
  claim if x == cell_at(added.key).x and y == cell_at(added.key).y {
    total_at(earlier, x, y) == 0 and total_at(earlier + [added], x, y) == added.count
  } else {
    total_at(earlier + [added], x, y) == total_at(earlier, x, y)
  }

  if i32.of(x) is some(cell_x) and i32.of(y) is some(cell_y) {
    zorder.keys_match_cells(Cell { x: cell_x, y: cell_y }, added.key)
  }
}
