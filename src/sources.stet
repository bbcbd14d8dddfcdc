// One input of a merge: a run that's read a block at a time, or a set that's already in memory.
import ./layout { RunFile }
import ./passes { Pass, is_set }
import ./runs { Reader }
import ./windows { Window }

pub type Source {
  pub readonly reader: Reader?,
  batch: List<Pass> = [],
  position: Size = 0,
  pub readonly taken: ProofOnly<List<Pass>> = proof_only([]),  // what has gone into the merge
}
  claim @position <= @batch.size
  claim if @reader is some(reader) { reader.given == @taken + @batch[@position..] }

pub fn Source.of_reader(take reader: Reader) -> Source {
  proved require reader.given.is_empty()

  Source { reader }
}

pub fn Source.of_set(take passes: List<Pass>) -> Source { Source { reader: none, batch: passes } }

// The passes that have been read, and not yet taken.
pub fn Source.waiting(self) -> [Pass] { @batch[@position..] }

// All the passes that have been read.
pub spec fn Source.seen(self) -> [Pass] { @taken + @batch[@position..] }

pub spec fn Source.window(self) -> Window? {
  if @reader is some(reader) { reader.window } else { none }
}

pub spec fn Source.follows(self, stored: RunFile) -> Bool {
  @reader is some(reader) and reader.follows(stored)
}

pub spec fn Source.is_all_read(self) -> Bool {
  if @reader is some(reader) { reader.is_finished() }
}

pub spec fn Source.is_filled(self) -> Bool { @waiting().size > 0 or @is_all_read() }

pub spec fn Source.is_used_up(self) -> Bool { @waiting().is_empty() and @is_all_read() }

// Whether all that it has yet to give comes after this pass, provided that its passes ascend.
pub spec fn Source.is_past(self, pass: Pass) -> Bool {
  @reaches(pass) and every next in @waiting() { pass < next }
}

// Whether it has read as far as this pass.
pub spec fn Source.reaches(self, pass: Pass) -> Bool {
  @is_all_read() or (@seen().last() is some(last) and pass <= last)
}

// Whether it's `earlier`, having perhaps read some more.
pub spec fn Source.continues(self, earlier: Source) -> Bool {
  @taken == earlier.taken
    and @window() == earlier.window()
    and (@reader is not none or @seen() == earlier.seen())
    and if is_set(@seen()) {
      is_set(earlier.seen()) and every pass: Pass {
        if earlier.is_past(pass) { @is_past(pass) }
      }
    }
}

// Reads another batch if none is waiting.
pub fn Source.refill(edit self) {
  claim @continues(old self)
  claim if succeeds { @is_filled() }
  claim every stored: RunFile {
    if (old self).follows(stored) and stored.is_on_disk() { @follows(stored) }
  }

  if @waiting().is_empty() and edit @reader is some(reader) and reader.next_batch() is some(batch) {
    (@batch, @position) = (batch, 0)
  }
}

pub spec fn Source.waiting_up_to(self, limit: Pass) -> [Pass] {
  @waiting()[..@waiting().partition_point(pass => pass <= limit)]
}

pub spec fn Source.is_after_taking(self, earlier: Source, limit: Pass) -> Bool {
  @taken == earlier.taken + earlier.waiting_up_to(limit)
    and @seen() == earlier.seen()
    and identical(@reader, earlier.reader)
    and if is_set(@seen()) {
      (every pass in earlier.waiting_up_to(limit) { pass <= limit and earlier.waiting().has(pass) })
        and every pass in @waiting() { limit < pass }
    }
}

// Takes the waiting passes up to and including `limit`.
pub fn Source.take_up_to(edit self, limit: Pass) -> List<Pass> {
  claim @is_after_taking(old self, limit) and result == (old self).waiting_up_to(limit)
  claim if is_set(@seen()) { is_set(result) }

  count = @waiting().partition_point(pass => pass <= limit)
  passes = copy @waiting()[..count]
  @taken = proof_only(@taken + passes)
  @position += count
  passes
}
