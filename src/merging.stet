// Reads several runs as one set of passes, and decides when files should be merged.
import ./passes { Pass, union }
import ./runs { Reader }

// Gives `add` each pass of the readers and of the set `extra` once, in order, a batch at a time.
// It keeps one block of each reader in memory.
pub fn merge<E>(edit readers: [Reader], take extra: List<Pass> = [], add: fn([Pass]) fails E) {
  // Each reader has the queue at its own position, and `extra` is the last.
  var queues = List.filled_by(readers.size, _ => Queue {})
  queues.push(Queue { passes: extra })

  loop {
    for at in 0..readers.size {
      if queues[at].rest().is_empty() and readers[at].next_batch() is some(passes) {
        queues[at] = Queue { passes }
      }
    }

    // Whatever hasn't been read yet comes after this pass, so everything up to it can go.
    limit = queues.filter_map(queue => queue.rest().last()).min() else return

    // Later runs are smaller, so starting with them copies the least.
    var batch = List<Pass>()
    for edit queue in reverse queues {
      count = queue.rest().partition_point(pass => pass <= limit)
      if count > 0 { batch = union(batch, queue.rest()[..count]) }
      queue.taken += count
    }

    add(batch)
  }
}

type Queue { passes: List<Pass> = [], taken: Size = 0 }

fn Queue.rest(self) -> [Pass] { @passes[@taken..] }

// Takes the runs' sizes, oldest first, and returns how many to leave alone. The rest should become
// one. Each run is then larger than all the later ones together, so n passes need about log2(n)
// files, and a pass is rewritten about as many times.
pub fn settled_count(sizes: [Size]) -> Size {
  claim result <= sizes.size
  claim every at in 0..result { sizes[at] > sizes[at + 1..].sum() }
  claim result == sizes.size or sizes[result] <= sizes[result + 1..].sum()

  for at, size in sizes {
    if size <= sizes[at + 1..].sum() { return at }
  }

  sizes.size
}
