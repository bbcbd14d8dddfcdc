// A plain model of which cells an area has. It's written from README.md's words, looks at one cell
// at a time, and shares no code with the program.

pub type Point = (Int, Int)
pub data Loop { is_hole: Bool, corners: List<Point> }

// Positive if the point is to the left of the line from a to b, and zero if it's on that line.
fn side(a: Point, b: Point, point: Point) -> Int {
  (b.0 - a.0) * (point.1 - a.1) - (b.1 - a.1) * (point.0 - a.0)
}

fn Loop.sides(self) -> List<(Point, Point)> {
  List.filled_by(@corners.size, i => (@corners[i], @corners[(i + 1) % @corners.size]))
}

fn Loop.has_on_edge(self, point: Point) -> Bool {
  @sides().any(((a, b)) => {
    side(a, b, point) == 0
      and min(a.0, b.0) <= point.0 <= max(a.0, b.0)
      and min(a.1, b.1) <= point.1 <= max(a.1, b.1)
  })
}

// This counts the crossings of a ray that goes straight up, where the program goes along a row.
fn Loop.winds_round(self, point: Point) -> Bool {
  leftward = @sides().count(((a, b)) => b.0 <= point.0 < a.0 and side(a, b, point) > 0)
  rightward = @sides().count(((a, b)) => a.0 <= point.0 < b.0 and side(a, b, point) < 0)
  leftward != rightward
}

pub fn area_has(loops: [Loop], point: Point) -> Bool {
  loops.any(ring => not ring.is_hole and (ring.winds_round(point) or ring.has_on_edge(point)))
    and not loops.any(
      ring => ring.is_hole and ring.winds_round(point) and not ring.has_on_edge(point)
    )
}

// Returns the area's cells, top row first.
pub fn area_cells(loops: [Loop]) -> List<Point> {
  xs = loops.flat_map(ring => ring.corners.map(corner => corner.0))
  ys = loops.flat_map(ring => ring.corners.map(corner => corner.1))
  (some(left), some(right), some(low), some(high)) =
    (xs.min(), xs.max(), ys.min(), ys.max()) else return []

  var cells = List<Point>()
  for y in reverse low..high + 1 {
    for x in left..=right {
      if area_has(loops, (x, y)) { cells.push((x, y)) }
    }
  }

  cells
}

pub fn area_text(loops: [Loop]) -> Text {
  lines = loops.map(ring => {
    corners = ring.corners.map(((x, y)) => " {x} {y}").join("")
    "{if ring.is_hole { "hole" } else { "outline" }}{corners}\n"
  })

  lines.join("")
}

// A ring for a test to generate. It has three corners, and perhaps more.
pub data Sketch<T> { is_hole: Bool, first: [(T, T); 3], more: List<(T, T)> }

pub fn Sketch.placed(self, place: fn(T, T) -> Point) -> Loop {
  corners = @first.map(((x, y)) => place(x, y)) + @more.first_items(6).map(((x, y)) => place(x, y))
  Loop { is_hole: @is_hole, corners }
}
