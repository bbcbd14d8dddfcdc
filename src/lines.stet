// The rules that a roller's log and an area's file share: comments, blank lines, coordinates, and
// what's said about a bad line.
import ./zorder { Cell }

pub type Input = log | area
pub type Problem = wrong_shape | bad_coordinate | bad_number | unfinished | bare_return
pub data BadLine { input: Input, line_number: Int, problem: Problem }

BadLine is Shown {
  fn text(self) -> LogLine { "line {@line_number}: {message(@problem, @input)}" }
}

table message(problem: Problem, input: Input) -> LogLine {
  :wrong_shape    | :log  => "expected X Y PASS"
  :wrong_shape    | :area => "expected outline or hole, and then three or more corners X Y"
  :bad_coordinate | _     => "X and Y have to be integers from -2147483648 to 2147483647"
  :bad_number     | _     => "PASS has to be an integer from 0 to 4294967295"
  :unfinished     | :log  => "it doesn't end with a newline, so the log may have been cut short"
  :unfinished     | :area => "it doesn't end with a newline, so the file may have been cut short"
  :bare_return    | _     => "it goes on after a carriage return, but only a newline ends a line"
}

// Passes `handle` the text of each line that has more than a comment, and fails with a `BadLine`
// at the first that has a problem.
pub inline fn each_entry(input: Input, text: [u8], handle: fn([u8]) fails Problem) {
  var rest = text.strip_prefix("\u{feff}") else text, line_number = 0
  while not rest.is_empty() {
    line_number += 1
    (line, after) = rest.cut('\n')

    // An editor may show what follows as a new line, but here a comment would hide it.
    if line.trim_end().has('\r') { fail BadLine { input, line_number, problem: :bare_return } }

    // "3 4 12" cut short reads as "3 4 1". Once the whole log came, that pass would count twice.
    rest = after else fail BadLine { input, line_number, problem: :unfinished }

    (entry, _comment) = line.cut('#')
    if entry.trim().is_empty() { continue }
    handle(entry) catch problem { fail BadLine { input, line_number, problem } }
  }
}

pub fn parse_cell(x: [u8], y: [u8]) -> Cell? {
  Cell { x: try i32.of(try x.to_int()), y: try i32.of(try y.to_int()) }
}
