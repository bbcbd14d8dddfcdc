// Reads several runs as one set of passes, and decides when files should be merged.
part proofs/merging

import io { Folder }
import ./layout { RunFile, are_on_disk, belong_to, have }
import ./passes { Pass, is_set, union }
import ./runs { Reader, Run }
import ./sources as merge_sources { Source }
import ./windows { Window }

// Gives each pass of its sources once, in order, a batch at a time. It keeps one block of each in
// memory.
pub type Merger {
  sources: List<Source>,
  pub readonly window: ProofOnly<Window>,
  pub readonly extra: ProofOnly<List<Pass>>,
  pub readonly given: ProofOnly<List<Pass>>,  // all its batches so far
}
  // Each run has the source at its own position, and `extra` is the last.
  claim @sources.last() is some(last) and last.reader is none and last.seen() == @extra
  claim every i in 0..@sources.size - 1 { @sources[i].window() == @window }
  claim has_what_was_taken(@given, @sources)
  claim if are_sets(@sources) { is_in_order(@given, @sources) }

// Whether its runs are being read from these files.
pub spec fn Merger.follows(self, stored: [RunFile]) -> Bool {
  stored.size == @sources.size - 1 and every i in 0..stored.size { @sources[i].follows(stored[i]) }
}

pub spec fn Merger.is_finished(self) -> Bool {
  every source in @sources { source.is_used_up() }
}

// A merge gives each of its inputs' passes once, in order, and nothing else.
pub proof fn gives_its_inputs(merger: Merger, stored: [RunFile]) {
  require merger.follows(stored), merger.is_finished()
  claim if is_set(merger.extra) { is_set(merger.given) }
  claim every pass: Pass {
    merger.given.has(pass)
      == (merger.extra.has(pass) or (merger.window.has(pass.key) and have(stored, pass)))
  }

  prove every i in 0..stored.size {
    is_set(merger.sources[i].seen())
      and merger.sources[i].taken == runs.within(merger.window, stored[i].passes())
  } by {
    if merger.sources[i].reader is some(reader) { runs.gives_its_window(reader, stored[i]) }
  }
}

// Whatever the files hold, nothing comes from outside the window.
pub proof fn stays_in_its_window(merger: Merger) {
  claim every pass in merger.given { merger.window.has(pass.key) or merger.extra.has(pass) }
}

// Merges those passes of the runs that lie in the window with all of the set `extra`.
pub fn open(folder: Folder, inputs: [Run], window: Window, take extra: List<Pass> = []) -> Merger {
  claim if succeeds {
    result.given.is_empty() and result.window == window and result.extra == old extra
  }

  claim every stored: List<RunFile> {
    if succeeds and belong_to(stored, folder, inputs) and are_on_disk(stored) {
      result.follows(stored)
    }
  }

  var sources = List<Source>()
  for at, run in inputs {
    // Each source so far is at the start of its own run's file.
    invariant every source in sources { source.taken.is_empty() and source.window() == window }
    invariant every stored: List<RunFile> {
      if belong_to(stored, folder, inputs) and are_on_disk(stored) {
        every i in 0..at { sources[i].follows(stored[i]) }
      }
    }

    sources.push(Source.of_reader(runs.open(folder, run, window)))
  }

  sources.push(Source.of_set(extra))
  Merger {
    sources,
    window: proof_only(window),
    extra: proof_only(old extra),
    given: proof_only([]),
  }
}

pub fn Merger.blocks_read(self) -> Size {
  @sources.sum(source => source.reader?.blocks_read else 0)
}

pub fn Merger.block_count(self) -> Size {
  @sources.sum(source => source.reader?.block_count() else 0)
}

// Returns the next few passes, or none at the end.
pub fn Merger.next_batch(edit self) -> List<Pass>? {
  claim if succeeds {
    match result {
      some(batch) => @given == old @given + batch
      none => @given == old @given and @is_finished()
    }
  }

  claim @window == old @window and @extra == old @extra
  claim every stored: List<RunFile> {
    if (old self).follows(stored) and are_on_disk(stored) { @follows(stored) }
  }

  for at in 0..@sources.size {
    invariant @sources.size == old @sources.size
    invariant every i in 0..@sources.size { @sources[i].continues((old @sources)[i]) }
    invariant every i in 0..at { @sources[i].is_filled() }
    invariant every stored: List<RunFile> {
      if (old self).follows(stored) and are_on_disk(stored) {
        every i in 0..stored.size { @sources[i].follows(stored[i]) }
      }
    }

    @sources[at].refill()
  }

  // Whatever hasn't been read yet comes after this pass, so everything up to it can go.
  limit = try @sources.filter_map(source => source.waiting().last()).min()

  spec filled = @sources
  prove every source in filled { source.reaches(limit) }

  batch = take_up_to(edit @sources, limit)
  proof taking_adds_the_batch(filled, @sources, limit, @given, batch)
  proof taking_keeps_the_order(filled, @sources, limit, @given, batch)
  @given = proof_only(@given + batch)
  batch
}

// Takes every source's waiting passes up to and including `limit`, and returns them as one set.
fn take_up_to(edit sources: [Source], limit: Pass) -> List<Pass> {
  proved require sources.size > 0
  claim are_after_taking(sources, old sources, limit) and is_all_up_to(result, old sources, limit)
  claim if are_sets(old sources) { is_set(result) }
  decreases sources.size

  if sources.size == 1 { return sources[0].take_up_to(limit) }

  // By halves, each pass is copied about log2(n) times for n sources.
  middle = sources.size / 2
  left = take_up_to(edit sources[..middle], limit)
  right = take_up_to(edit sources[middle..], limit)
  if left.is_empty() { right } else if right.is_empty() { left } else { union(left, right) }
}

// Takes the runs' sizes, oldest first, and returns how many to leave alone. The rest should become
// one. Each run is then larger than all the later ones together, so n passes need about log2(n)
// files, and a pass is rewritten about as many times.
pub fn settled_count(sizes: [Size]) -> Size {
  claim result <= sizes.size
  claim every at in 0..result { sizes[at] > sizes[at + 1..].sum() }
  claim result == sizes.size or sizes[result] <= sizes[result + 1..].sum()

  for at, size in sizes {
    if size <= sizes[at + 1..].sum() { return at }
  }

  sizes.size
}
