// The rules that a roller's log and an area's file share: comments, blank lines and coordinates.
import ./zorder { Cell }

// The last line has no newline, or a line goes on after a carriage return.
pub type BadEnd = unfinished(line_number: Int) | bare_return(line_number: Int)

// Passes `handle` the number and the text of each line that has more than a comment.
pub inline fn each_entry<E>(text: [u8], handle: fn(Int, [u8]) fails E) {
  var rest = text.strip_prefix("\u{feff}") else text, line_number = 0
  while not rest.is_empty() {
    line_number += 1
    (line, after) = rest.cut('\n')

    // An editor may show what follows as a new line, but here a comment would hide it.
    if line.trim_end().has('\r') { fail BadEnd.bare_return(line_number) }

    // "3 4 12" cut short reads as "3 4 1". Once the whole log came, that pass would count twice.
    rest = after else fail BadEnd.unfinished(line_number)

    (entry, _comment) = line.cut('#')
    if not entry.trim().is_empty() { handle(line_number, entry) }
  }
}

pub fn parse_cell(x: [u8], y: [u8]) -> Cell? {
  Cell { x: try i32.of(try x.to_int()), y: try i32.of(try y.to_int()) }
}
