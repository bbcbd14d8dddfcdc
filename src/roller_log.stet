// Reads a roller's log, which has a line "X Y PASS" for each cell that a run covered.
import ./lines { Problem }
import ./passes { Pass }

// Returns the passes in the log's order, repeats included. Their shift is 0 until they're recorded.
pub fn parse(log: [u8]) -> List<Pass> {
  var passes = List<Pass>()
  lines.each_entry(:log, log, entry => passes.push(parse_entry(entry)))
  passes
}

fn parse_entry(entry: [u8]) -> Pass {
  var words = entry.words()
  (some(x), some(y), some(number), none) =
    (words.next(), words.next(), words.next(), words.next()) else fail Problem.wrong_shape

  cell = lines.parse_cell(x, y) else fail Problem.bad_coordinate
  Pass { key: cell.key(), shift: 0, number: parse_number(number) else fail Problem.bad_number }
}

fn parse_number(word: [u8]) -> u32? { u32.of(try word.to_u64()) }
