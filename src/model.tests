// A plain model of the commands. It's written from SPEC.md and README.md, and shares no code with
// the store.
import ./area_model { Point }

pub type Corners = (Int, Int, Int, Int)
pub type Line = (Int, Int, Int)

pub type Action =
  | record(Text, List<Line>)
  | seal(Text)
  | discard(Text)
  | refile(Text, Text)
  | merge
  | power_cut

data Shift { passes: Set<Line> = Set(), is_sealed: Bool = false }

pub data Model { shifts: Map<Text, Shift> = Map() }

fn plural(n: Int, one: Str, many: Str) -> Text {
  if n == 1 { "1 {one}" } else { "{n} {many}" }
}

// Returns what the command should print, or none if it should be refused.
pub fn Model.apply(edit self, action: Action) -> Text? {
  match action {
    :record(name, log) => {
      edit shift = @shifts.get_or_insert(name, Shift {})
      if shift.is_sealed { return none }
      earlier = shift.passes.size
      shift.passes.extend(log)
      added = shift.passes.size - earlier
      "{name}: {added} new, {log.size - added} repeated, {shift.passes.size} in the shift\n"
    }
    :seal(name) => {
      edit shift = @shifts.get(name) else return none
      shift.is_sealed = true
      "{name}: sealed with {plural(shift.passes.size, "pass", "passes")}\n"
    }
    :discard(name) => {
      if (try @shifts.get(name)).is_sealed { return none }
      @shifts.retain((other, _) => other != name)
      ""
    }
    :refile(from, to) => {
      moved = copy try @shifts.get(from)
      if from == to or moved.is_sealed { return none }
      edit shift = @shifts.get_or_insert(to, Shift {})
      if shift.is_sealed { return none }
      shared = moved.passes.count(pass => shift.passes.has(pass))
      shift.passes.add_all(moved.passes)
      @shifts.retain((other, _) => other != from)
      repeats = if shared == 0 { "" } else { ", {shared} repeated" }
      "{to}: {@shifts[to].passes.size} in the shift{repeats}\n"
    }
    :merge | :power_cut => ""
  }
}

pub fn Model.shift_list(self) -> Text {
  lines = @shifts.map((name, shift) => {
    "{name} {if shift.is_sealed { "sealed" } else { "open" }} {shift.passes.size}\n"
  })

  lines.join("")
}

// Returns each view's name and its report.
pub fn Model.reports(self, corners: Corners, need: Int, includes_open: Bool) -> List<(Text, Text)> {
  @reports_on(sweep(corners, [0]).map(((x, y, _)) => (x, y)), need, includes_open)
}

// The lowest X and Y, and the highest.
fn bounds(points: [Point]) -> Corners {
  (xs, ys) = (points.map(point => point.0).sorted(), points.map(point => point.1).sorted())
  (xs[0], ys[0], xs[xs.size - 1], ys[ys.size - 1])
}

pub fn Model.reports_on(
  self,
  points: [Point],
  need: Int,
  includes_open: Bool,
) -> List<(Text, Text)> {
  var totals = Map<(Int, Int), Int>()
  for _, shift in @shifts {
    if shift.is_sealed or includes_open {
      for (x, y, _) in shift.passes { totals.increment((x, y)) }
    }
  }

  judged = Set.of(points)
  (x1, y1, x2, y2) = bounds(points)
  label_width = max("{y1}".size, "{y2}".size)
  var cells = "", short = "", map = "", lacking = Map<Point, Int>(), cell_count = 0
  for y in reverse y1..y2 + 1 {
    map.add("{y}".pad_start(label_width) + " ")
    for x in x1..=x2 {
      if not judged.has((x, y)) {
        map.add(" ")
        continue
      }

      total = totals.get((x, y)) else 0
      cell_count += 1
      if total < need {
        line = "{x} {y} {total} needs {need - total}\n"
        cells.add(line)
        short.add(line)
        map.add(if need - total > 9 { "+" } else { "{need - total}" })
        lacking[(x, y)] = need - total
      } else {
        cells.add("{x} {y} {total} ok\n")
        map.add(".")
      }
    }

    map.add("\n")
  }

  var summary = "{lacking.size} of {cell_count} cells short of {plural(need, "pass", "passes")}"
  open_count = @shifts.count((_, shift) => not shift.is_sealed)
  if not includes_open and open_count > 0 {
    summary.add(", not counting {plural(open_count, "open shift", "open shifts")}")
  }

  [
    ("cells", "{cells}{summary}\n"),
    ("short", "{short}{summary}\n"),
    ("map", "{map}{summary}\n"),
    ("patches", "{patch_lines(lacking)}{summary}\n"),
    ("summary", "{summary}\n"),
  ]
}

// Takes how many passes each short cell lacks, in the order that they're listed, and spreads out
// from each one that isn't in a patch yet.
fn patch_lines(lacking: Map<Point, Int>) -> Text {
  var seen = Set<Point>(), patches = List<List<Point>>()
  for first, _ in lacking {
    if seen.has(first) { continue }
    seen.add(first)
    var patch = List<Point>(), waiting: List<Point> = [first]
    while waiting.pop() is some((x, y)) {
      patch.push((x, y))
      for (near_x, near_y, _) in sweep((x - 1, y - 1, x + 1, y + 1), [0]) {
        near = (near_x, near_y)
        if lacking.has(near) and not seen.has(near) {
          seen.add(near)
          waiting.push(near)
        }
      }
    }

    patches.push(patch)
  }

  lines = patches.sorted_by(patch => -patch.size).map(patch => {
    (x1, y1, x2, y2) = bounds(patch)
    most = patch.map(point => lacking[point]).sorted()[patch.size - 1]
    "{x1} {y1} {x2} {y2} {patch.size} needs {most}\n"
  })

  lines.join("")
}

// The usual view, which has every cell.
pub fn Model.report(self, corners: Corners, need: Int, includes_open: Bool) -> Text {
  @reports(corners, need, includes_open)[0].1
}

// The log of some runs that each cover a whole rectangle.
pub fn sweep(corners: Corners, numbers: [Int]) -> List<Line> {
  (x1, y1, x2, y2) = corners
  var log = List<Line>()
  for number in numbers {
    for y in min(y1, y2)..=max(y1, y2) {
      for x in min(x1, x2)..=max(x1, x2) { log.push((x, y, number)) }
    }
  }

  log
}

pub fn log_text(log: [Line]) -> Text { log.map(((x, y, number)) => "{x} {y} {number}\n").join("") }
