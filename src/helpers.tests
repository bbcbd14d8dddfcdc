import ./merging
import ./passes { Pass }
import ./runs { Run }
import ./writing
import ./zorder { whole_grid }

// Writes a set of passes as a run in the working folder.
pub fn write_run(id: Size, block_size: Size, set: [Pass]) -> Run {
  var merger = merging.open(".", [], whole_grid, set)
  writing.write(".", id, edit merger, block_size).run
}
