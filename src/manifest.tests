fn run_of(id: Size, pass_count: Size) -> Run {
  Run { id, pass_count, index_offset: 0, index_size: 0, index_checksum: 0 }
}

// "mon" is sealed with 5 passes, and "tue" is open with 3.
fn two_shifts() -> Manifest {
  var manifest = Manifest.new()
  manifest.record("mon", run_of(1, 5))
  manifest.seal("mon")
  manifest.record("tue", run_of(2, 3))
  manifest
}

test "a sealed shift can't be added to or discarded, and sealing it again changes nothing" {
  var manifest = two_shifts()
  expect manifest.record("mon", run_of(3, 6)) fails Refusal.is_sealed("mon")
  expect manifest.discard("mon") fails Refusal.is_sealed("mon")
  manifest.seal("mon")
  expect manifest == two_shifts()
}

test "a shift keeps its number, and a discarded one's isn't used again" {
  var manifest = two_shifts()
  manifest.record("tue", run_of(3, 4))
  expect manifest.shift_to_record("tue") == (1, run_of(3, 4))

  manifest.discard("tue")
  expect manifest.shift_to_record("tue") == (2, none)
  expect manifest.all_runs() == [run_of(1, 5)]
}

test "a merge balances only if it has every sealed pass once" {
  var manifest = two_shifts()
  manifest.seal("tue")
  pass_count = each(7, 8, 9)
  manifest.replace_sealed_runs(0, run_of(3, pass_count))
  expect manifest.is_balanced() == (pass_count == 8)
}

test "losing or changing a sealed shift is noticed" {
  var changed = two_shifts()
  changed.shifts["mon"] = Shift { number: 0, state: each(:sealed(4), :open(run_of(1, 5))) }
  expect not keeps_sealed_shifts(two_shifts(), changed)
  expect not keeps_sealed_shifts(two_shifts(), Manifest.new())
}

test "a manifest reads back, unless a byte has changed or gone" {
  intact = two_shifts().encode()
  expect decode(intact) == two_shifts()
  for at in 0..intact.size {
    var changed = copy intact
    changed[at] ^= 1
    expect decode(changed) is none and decode(intact[..at]) is none
  }
}

// This is written as a Manifest is, but has none of its rules.
data Unchecked {
  shifts: Map<Text, Shift>,
  sealed_runs: List<Run>,
  next_shift_number: u32,
  next_run_id: Size,
}

Unchecked is Bytes

fn Unchecked.is_readable(self) -> Bool {
  bytes.try_decode<Manifest>(bytes.encode(self)) is not none
}

test "a manifest that would give out a number or an id twice is refused as it's read" {
  Manifest { shifts, sealed_runs, next_shift_number, next_run_id, .. } = two_shifts()
  var saved = Unchecked { shifts, sealed_runs, next_shift_number, next_run_id }
  expect saved.is_readable()

  match each(0..4) {
    0 => saved.shifts["tue"] = Shift { number: 0, state: :open(run_of(2, 3)) }
    1 => saved.next_shift_number = 1
    2 => saved.next_run_id = 2
    else => saved.sealed_runs = [run_of(3, 5)]
  }

  expect not saved.is_readable()
}
