// Drives the store and the model side by side, and has the types that sessions are generated from.
import server/scenarios { CommandResult, run_command }
import ../model { Action, Corners, Line, Model, log_text, sweep }
import ./helpers { output }

pub fn command_for(action: Action) -> CommandResult {
  match action {
    :record(shift, log) => run_command("s record {shift}", log_text(log))
    :seal(shift) => run_command("s seal {shift}")
    :discard(shift) => run_command("s discard {shift}")
    :refile(from, to) => run_command("s refile {from} {to}")
    :merge => run_command("s merge")
    :power_cut => {
      scenarios.power_loss()
      CommandResult {}
    }
  }
}

// Takes an action in both the store and the model.
pub fn act(edit model: Model, action: Action) {
  result = command_for(action)
  expected = model.apply(action)
  expect result.exit_code == if expected is none { 1 } else { 0 }

  // What a merge prints depends on the files, and the model has none.
  if action is not :merge { expect result.stdout == (expected else "") }
}

pub fn record_and_seal(edit model: Model, shift: Str, log: [Line]) {
  act(edit model, :record(shift, log))
  act(edit model, :seal(shift))
}

// "sun" is sealed in run 1, and is too large to be merged with "mon" in run 2 and the open "tue" in
// run 3. Sealing "tue" merges the last two into run 4. Each shift covers the cells from (0, 0) to
// (1, 0), and "mon" and "tue" have `size` passes there.
pub fn tiered_store(size: Int) -> Model {
  var model = Model {}
  record_and_seal(edit model, "sun", sweep((0, 0, 2, 1), List.filled_by(size / 2, n => n)))
  log = sweep((0, 0, 1, 0), List.filled_by(size / 2, n => n))
  record_and_seal(edit model, "mon", log)
  act(edit model, :record("tue", log))
  model
}

pub fn expect_reports_match(model: Model, corners: Corners, need: Int) {
  expect output("shifts") == model.shift_list()
  (x1, y1, x2, y2) = corners
  for (includes_open, flag) in [(false, ""), (true, " --include-open")] {
    for (view, expected) in model.reports(corners, need, includes_open) {
      expect output("query {x1} {y1} {x2} {y2} --need {need} --show {view}{flag}") == expected
    }
  }
}

// Expects the store in "s" to hold just what the model does.
pub fn expect_store_matches(model: Model) {
  expect output("shifts") == model.shift_list()
  expect output("query 0 0 2 1 --need 3 --include-open")
    == model.report((0, 0, 2, 1), 3, includes_open: true)
}

// With so few shifts, cells and numbers, steps often name the same ones.
pub type Day = mon | tue | wed
pub type Near = Int where -2 <= it <= 2
pub type RunNumber = Int where 1 <= it <= 3

pub type Step =
  | record(Day, List<(Near, Near, RunNumber)>)
  | seal(Day)
  | discard(Day)
  | refile(Day, Day)
  | merge
  | power_cut

pub fn Step.action(self) -> Action {
  match self {
    :record(day, log) =>
      :record(day.name, log.map(((x, y, number)) => (Int(x), Int(y), Int(number))))
    :seal(day) => :seal(day.name)
    :discard(day) => :discard(day.name)
    :refile(from, to) => :refile(from.name, to.name)
    :merge => :merge
    :power_cut => :power_cut
  }
}

// A site is 33 cells square, and lies across the origin or in a corner of the grid.
pub const reach = 16

pub table Site | x: Int                | y: Int {
  middle       | 0                     | 0
  top_left     | reach - (1 << 31)     | (1 << 31) - 1 - reach
  bottom_right | (1 << 31) - 1 - reach | reach - (1 << 31)
}

pub type Offset = Int where -reach <= it <= reach

// Two corners of a rectangle, measured from the middle of a site.
pub type Offsets = (Offset, Offset, Offset, Offset)

pub fn Site.corners(self, offsets: Offsets) -> Corners {
  (@x + offsets.0, @y + offsets.1, @x + offsets.2, @y + offsets.3)
}

// A log is a rectangle of ground, with one run over it or with some that have large numbers.
pub type Runs = first | second | four

pub fn Runs.numbers(self) -> List<Int> {
  match self {
    :first => [1]
    :second => [2]
    :four => [0, 1, 300, 4_294_967_295]
  }
}
