// Reads a roller's log, which has a line "X Y PASS" for each cell that a run covered.
import ./lines
import ./passes { Pass }

pub table Problem | message: LogLine {
  wrong_shape     | "expected X Y PASS"
  bad_coordinate  | "X and Y have to be integers from -2147483648 to 2147483647"
  bad_number      | "PASS has to be an integer from 0 to 4294967295"
  unfinished      | "it doesn't end with a newline, so the log may have been cut short"
  bare_return     | "it goes on after a carriage return, but only a newline ends a line"
}

pub data BadLine { line_number: Int, problem: Problem }

BadLine is Shown {
  fn text(self) -> LogLine { "line {@line_number}: {@problem.message}" }
}

// Returns the passes in the log's order, repeats included. Their shift is 0 until they're recorded.
pub fn parse(log: [u8]) -> List<Pass> {
  var passes = List<Pass>()
  lines.each_entry(log, (line_number, entry) => {
    passes.push(parse_entry(entry) catch problem { fail BadLine { line_number, problem } })
  }) catch lines.BadEnd(end) {
    match end {
      :unfinished(line_number) => fail BadLine { line_number, problem: :unfinished }
      :bare_return(line_number) => fail BadLine { line_number, problem: :bare_return }
    }
  }

  passes
}

fn parse_entry(entry: [u8]) -> Pass {
  var words = entry.words()
  (some(x), some(y), some(number), none) =
    (words.next(), words.next(), words.next(), words.next()) else fail Problem.wrong_shape

  cell = lines.parse_cell(x, y) else fail Problem.bad_coordinate
  Pass { key: cell.key(), shift: 0, number: parse_number(number) else fail Problem.bad_number }
}

fn parse_number(word: [u8]) -> u32? { u32.of(try word.to_u64()) }
