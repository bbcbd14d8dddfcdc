import io { Folder }
import ./merging
import ./passes { Pass }
import ./runs { Run }
import ./writing
import ./windows { whole_grid }

pub fn working_folder() -> Folder { Folder.open_to_edit(".") }

// Writes a set of passes as a run in the working folder.
pub fn write_run(id: Size, block_size: Size, set: [Pass]) -> Run {
  var merger = merging.open(working_folder(), [], whole_grid, set)
  writing.write(working_folder(), id, edit merger, block_size).run
}
