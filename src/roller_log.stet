// Reads a roller's log, which has a line "X Y PASS" for each cell that a run covered.
import ./passes { Pass }
import ./zorder { Cell }

pub table Problem | message: LogLine {
  wrong_shape     | "expected X Y PASS"
  bad_coordinate  | "X and Y have to be integers from -2147483648 to 2147483647"
  bad_number      | "PASS has to be an integer from 0 to 4294967295"
  unfinished      | "it doesn't end with a newline, so the log may have been cut short"
}

pub data BadLine { line_number: Int, problem: Problem }

BadLine is Shown {
  fn text(self) -> LogLine { "line {@line_number}: {@problem.message}" }
}

// Returns the passes in the log's order, repeats included. Their shift is 0 until they're recorded.
pub fn parse(log: [u8]) -> List<Pass> {
  var passes = List<Pass>(), rest = log.strip_prefix("\u{feff}") else log, line_number = 0
  while not rest.is_empty() {
    line_number += 1
    (line, after) = rest.cut('\n')

    // "3 4 12" cut short reads as "3 4 1". Once the whole log came, that pass would count twice.
    rest = after else fail BadLine { line_number, problem: :unfinished }

    (entry, _comment) = line.cut('#')
    if entry.trim().is_empty() { continue }
    passes.push(parse_entry(entry) catch problem { fail BadLine { line_number, problem } })
  }

  passes
}

fn parse_entry(entry: [u8]) -> Pass {
  var words = entry.words()
  (some(x), some(y), some(number), none) =
    (words.next(), words.next(), words.next(), words.next()) else fail Problem.wrong_shape

  cell = Cell {
    x: parse_coordinate(x) else fail Problem.bad_coordinate,
    y: parse_coordinate(y) else fail Problem.bad_coordinate,
  }

  Pass { key: cell.key(), shift: 0, number: parse_number(number) else fail Problem.bad_number }
}

fn parse_coordinate(word: [u8]) -> i32? { i32.of(try word.to_int()) }

fn parse_number(word: [u8]) -> u32? { u32.of(try word.to_u64()) }
