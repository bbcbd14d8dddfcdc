// A survey is what a query or a check finds: the total of each rolled cell on some ground.
import ./ground as grounds { Ground }
import ./layout { RunFile, are_on_disk, have }
import ./merging { Merger }
import ./passes { Pass }
import ./totals { Totals }

pub type Survey {
  pub readonly ground: Ground,
  pub readonly totals: Totals,
  pub readonly shifts_left_out: Size,
  pub readonly blocks_read: Size,
  pub readonly block_count: Size,
}
  claim every total in @totals.cells { @ground.covers_key(total.key) }

// Whether it has counted just those passes of these files that lie on its ground. `Totals` has the
// rule that each counts once, and for its own cell.
pub spec fn Survey.counts(self, stored: [RunFile]) -> Bool {
  every pass: Pass {
    @totals.counted.has(pass) == (@ground.covers_key(pass.key) and have(stored, pass))
  }
}

// Counts all that the merger gives.
pub fn Survey.of(edit merger: Merger, ground: Ground, shifts_left_out: Size) -> Survey {
  proved require merger.given.is_empty() and merger.extra.is_empty()
  proved require merger.window.matches(ground)
  claim if succeeds {
    result.ground == ground and result.shifts_left_out == shifts_left_out
  }

  claim every stored: List<RunFile> {
    if succeeds and (old merger).follows(stored) and are_on_disk(stored) { result.counts(stored) }
  }

  var totals = Totals.new()
  while merger.next_batch() is some(batch) {
    invariant totals.counted == merger.given

    // So all that's counted comes from the runs, through the ground's window.
    invariant merger.window == old merger.window and merger.extra.is_empty()

    // The merger is still reading the same files.
    invariant every stored: List<RunFile> {
      if (old merger).follows(stored) and are_on_disk(stored) { merger.follows(stored) }
    }

    totals.add_all(batch)
  }

  proof merging.stays_in_its_window(merger)
  prove every stored: List<RunFile> {
    if merger.follows(stored) {
      every pass: Pass {
        merger.given.has(pass) == (merger.window.has(pass.key) and have(stored, pass))
      }
    }
  } by {
    merging.gives_its_inputs(merger, stored)
  }

  Survey {
    ground,
    totals,
    shifts_left_out,
    blocks_read: merger.blocks_read(),
    block_count: merger.block_count(),
  }
}
