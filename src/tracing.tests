import ./area_model { Loop, Point, Sketch, area_cells, area_has, area_text }
import ./zorder { Cell }

fn trace_text(text: Str) -> Ground? { ground_of(shapes.parse(text)) }

fn count(text: Str) -> i128 { trace_text(text)?.cell_count() else 0 }

fn cells_of(traced: Ground?) -> List<Point> {
  found = traced else return []
  var cells = List<Point>()
  for y in reverse Int(found.bounds.low.y)..Int(found.bounds.high.y) + 1 {
    for span in found.row(y) {
      for x in Int(span.left)..=span.right { cells.push((x, y)) }
    }
  }

  cells
}

const square = "outline 0 0 4 0 4 4 0 4\n"

test "edges and corners count, even of a ring with nothing inside it" {
  expect count(square) == 25
  expect count("outline 7 7 7 7 7 7\n") == 1
  expect count("outline 0 0 6 4 3 2\n") == 3
}

test "a ring has whatever it winds round, however often" {
  expect count("outline 0 0 4 0 4 4 0 4 0 0 4 0 4 4 0 4\n") == 25
  expect count("outline 0 0 4 0 4 4 0 4 0 0 0 4 4 4 4 0\n") == 16  // There and back.
  expect count("outline 0 0 4 4 4 0 0 4\n") == 17
}

test "outlines that overlap don't cancel, whichever way they go round" {
  expect count("{square}outline 2 0 2 4 6 4 6 0\n") == 35
}

test "a hole leaves its rim, unless that's inside another hole" {
  expect count("{square}hole 0 0 4 0 4 4 0 4\n") == 16
  expect count("{square}hole 0 0 2 0 2 4 0 4\nhole 2 0 4 0 4 4 2 4\n") == 19
  expect count("{square}hole 0 0 4 0 4 4 0 4\nhole 1 1 3 1 3 3 1 3\n") == 16
  expect count("{square}hole -1 -1 5 -1 5 5 -1 5\n") == 0
}

expect trace_text("") is none

test "a square a million cells wide is one band, and a slanting one has its exact count" {
  traced = trace_text("outline 0 0 1000000 0 1000000 1000000 0 1000000\n")
  expect traced?.bands.value.size == 1 and traced?.cell_count() == 1_000_002_000_001

  // By Pick's theorem, that's the triangle's area, half its edges' cells, and one more.
  expect count("outline 0 0 1000000 0 3 10007\n") == 5_003_500_000 + 500_001 + 1
}

type Near = Int where -6 <= it <= 6
type Sketches = List<Sketch<Near>> where it.size <= 4

test "any rings have the model's cells, at the origin and in the grid's corners" (
  sketches: Sketches,
) {
  (left, up) = each((0, 0), (6 - (1 << 31), (1 << 31) - 7), ((1 << 31) - 7, 6 - (1 << 31)))
  loops = sketches.map(sketch => sketch.placed((x, y) => (left + x, up + y)))
  expect cells_of(trace_text(area_text(loops))) == area_cells(loops)
}

test "steep edges, whose rows are traced several at a time, have the model's cells" (
  sketches: Sketches,
) {
  loops = sketches.map(sketch => sketch.placed((x, y) => (x / 2, 7 * y + x)))
  expect cells_of(trace_text(area_text(loops))) == area_cells(loops)
}

type FarSketches = List<Sketch<Far>> where it.size <= 3
type Far = Int where -500_000 <= it <= 500_000

test "long edges have the model's cells on both sides of each span's ends" (sketches: FarSketches) {
  loops = sketches.map(sketch => sketch.placed((x, y) => (x, y / 1000)))
  traced = trace_text(area_text(loops)) else return
  for y in -500..=500 by 37 {
    for span in traced.row(y) {
      for x in [span.left - 1, span.left, span.right, span.right + 1] {
        expect traced.has(Cell { x, y: i32(y) }) == area_has(loops, (x, y))
      }
    }
  }
}
