import ./area_model { Sketch, area_cells, area_text }
import ./shapes
import ./tracing
import ./zorder { Cell }

// Lists an area's keys by jumps alone.
fn keys_by_jumps(area: Str) -> List<u64> {
  window = Window.of(tracing.ground_of(shapes.parse(area)) else return [])
  var keys = List<u64>(), from = u64(0)
  while window.next_key(from) is some(key) {
    keys.push(key)
    from = key.checked_add(1) else break
  }

  keys
}

type Near = Int where -4 <= it <= 4
type Sketches = List<Sketch<Near>> where it.size <= 3

test "jumps visit each cell of an area, at the origin and at the grid's ends" (sketches: Sketches) {
  middle = each(0, 4 - (1 << 31), (1 << 31) - 5)
  loops = sketches.map(sketch => sketch.placed((x, y) => (middle + x, middle + y)))
  expected = area_cells(loops).map(((x, y)) => Cell { x: i32(x), y: i32(y) }.key())
  expect keys_by_jumps(area_text(loops)) == expected.sorted()
}

test "a jump crosses a million columns and rows that have none of the area" {
  ends = [Cell { x: 500_000, y: -499_999 }, Cell { x: -500_000, y: 500_000 }]
  dots = ends.map(end => "outline{" {end.x} {end.y}".repeat(3)}\n").join("")
  expect keys_by_jumps(dots) == [ends[0].key(), ends[1].key()]
}
