// The keys that a search looks for.
import ./ground as grounds { Ground }
import ./zorder { Frame, cell_at, end_of_stretch, stretch_from }

// A rectangle needs only the keys of its corners, which are much quicker to search by.
pub type Window = rectangular(Frame) | shaped(Ground)

pub const whole_grid = Window.rectangular(zorder.whole_frame)

// So a merge, which reads its runs through this window, leaves nothing out.
pub proof fn whole_grid_has_every_key(key: u64) { claim whole_grid.has(key) }

// Whether it has the keys of all the ground's cells, and no others.
pub spec fn Window.matches(self, ground: Ground) -> Bool {
  every key: u64 { @has(key) == ground.covers_key(key) }
}

pub fn Window.of(ground: Ground) -> Window {
  claim result.matches(ground)

  prove every key: u64 {
    ground.bounds.frame().has(key) == ground.bounds.has(cell_at(key))
  } by {
    zorder.keys_match_cells(cell_at(key), key)
    zorder.frame_matches_rectangle(ground.bounds, cell_at(key))
  }

  if ground.is_rectangle() { :rectangular(ground.bounds.frame()) } else { :shaped(ground) }
}

pub fn Window.has(self, key: u64) -> Bool {
  match self {
    :rectangular(frame) => frame.has(key)
    :shaped(ground) => ground.has(cell_at(key))
  }
}

// Jumps to the window's first key at or after `from`.
pub fn Window.next_key(self, from: u64) -> u64? {
  claim if result is some(next) { next >= from and @has(next) }
  claim every key: u64 {
    if key >= from and @has(key) { result is some(next) and next <= key }
  }

  claim terminates

  match self {
    :rectangular(frame) => frame.next_key(from)
    :shaped(ground) => next_key_of(ground, from)
  }
}

// Each stretch of keys that misses the ground is passed over whole, and the next is at least twice
// its size. Within one that meets it, the stretches start small again.
fn next_key_of(ground: Ground, from: u64) -> u64? {
  claim if result is some(next) { next >= from and ground.covers_key(next) }
  claim every key: u64 {
    if key >= from and ground.covers_key(key) { result is some(next) and next <= key }
  }

  claim terminates

  var start = from
  while not ground.has(cell_at(start)) {
    invariant every key: u64 {
      if from <= key < start { not ground.covers_key(key) }
    }

    decreases u64.max_value() - start

    last_passed = if ground.meets(stretch_from(start)) { start } else { end_of_stretch(start) }
    start = try last_passed.checked_add(1)
  }

  start
}
