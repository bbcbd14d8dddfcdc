type Near = i32 where -3 <= it <= 3

// Gives each cell a span of its own, and each row a band.
fn ground_of(cells: [(Near, Near)]) -> Ground? {
  var bands = List<Band>()
  for y in reverse i32(-3)..4 {
    xs = Set.of(cells.filter(cell => cell.1 == y).map(cell => cell.0)).keys().sorted()
    spans = xs.map(x => Span { left: x, right: x })
    if not spans.is_empty() { bands.push(Band { top: y, bottom: y, spans }) }
  }

  Ground.of_bands(bands)
}

test "ground has just the cells that it was made from" (
  cells: List<(Near, Near)>,
  a: (Near, Near),
  b: (Near, Near),
) {
  ground = ground_of(cells) else {
    expect cells.is_empty()
    return
  }

  rectangle = Rectangle.between(Cell { x: a.0, y: a.1 }, Cell { x: b.0, y: b.1 })
  expect ground.has(Cell { x: a.0, y: a.1 }) == cells.has(a)
  expect ground.meets(rectangle) == cells.any(((x, y)) => rectangle.has(Cell { x, y }))
  expect ground.cell_count() == Set.of(cells).size

  (xs, ys) = (cells.map(cell => i32(cell.0)), cells.map(cell => i32(cell.1)))
  Rectangle { low, high } = ground.bounds
  expect xs.min() == low.x and xs.max() == high.x and ys.min() == low.y and ys.max() == high.y
}

test "the whole grid is one band" {
  low = Cell { x: i32.min_value(), y: i32.min_value() }
  high = Cell { x: i32.max_value(), y: i32.max_value() }
  ground = Ground.of_rectangle(Rectangle.between(low, high))
  expect ground.cell_count() == i128(1) << 64 and ground.has(low) and ground.has(high)
}

expect Ground.of_rectangle(Rectangle.between(Cell { x: 2, y: 5 }, Cell { x: -1, y: 3 }))
    .cell_count()
  == 12
