// The manifest says which shifts there are, and which runs hold their passes. A file that it
// doesn't list counts for nothing, so every change to a store takes effect when its manifest is
// saved.
import bytes { Bytes }
import crc
import ./runs { Run }

pub data Manifest {
  shifts: Map<Text, Shift>,  // by name, oldest first
  sealed_runs: List<Run>,    // the passes of all the sealed shifts, oldest first
  next_shift_number: u32,
  next_run_id: Size,  // An id that has been listed is never used again.
}

pub Manifest is Bytes { is_saved = true }

// Each pass of a shift carries its number.
pub data Shift { number: u32, state: ShiftState }

pub type ShiftState = open(Run) | sealed(pass_count: Size)

pub type Refusal = no_such_shift(Text) | is_sealed(Text)

Refusal is Shown {
  fn text(self) -> LogLine {
    match self {
      :no_such_shift(name) => "there's no shift {name}"
      :is_sealed(name) => "shift {name} is sealed, so its passes are final"
    }
  }
}

pub fn Manifest.new() -> Manifest {
  Manifest { shifts: Map(), sealed_runs: [], next_shift_number: 0, next_run_id: 1 }
}

pub fn Shift.pass_count(self) -> Size {
  match @state {
    :open(run) => run.pass_count
    :sealed(pass_count) => pass_count
  }
}

pub fn Manifest.open_runs(self) -> List<Run> {
  @shifts.filter_map((_, shift) => if shift.state is :open(run) { run } else { none })
}

pub fn Manifest.all_runs(self) -> List<Run> { @sealed_runs + @open_runs() }

pub fn Manifest.lists(self, id: Size) -> Bool {
  @sealed_runs.any(run => run.id == id)
    or @shifts.any((_, shift) => shift.state is :open(run) and run.id == id)
}

// Returns the number for this shift's passes, and the run that has them unless the shift is new.
pub fn Manifest.shift_to_record(self, name: Str) -> (u32, Run?) {
  shift = @shifts.get(name) else return (@next_shift_number, none)
  :open(run) = shift.state else fail Refusal.is_sealed(name)
  (shift.number, run)
}

// Makes `run` the whole of an open or new shift.
pub fn Manifest.record(edit self, name: Str, run: Run) {
  claim keeps_sealed_shifts(old self, self)
  claim fails == (old self).is_sealed(name)

  (number, earlier) = @shift_to_record(name)
  if earlier is none { @next_shift_number += 1 }
  @shifts[name] = Shift { number, state: :open(run) }
  @next_run_id = run.id + 1
}

// Returns how many passes the shift has. Sealing it again changes nothing.
pub fn Manifest.seal(edit self, name: Str) -> ignorable Size {
  claim keeps_sealed_shifts(old self, self)
  claim succeeds == (old @shifts).has(name)
  claim if succeeds { @is_sealed(name) }
  claim if (old self).is_sealed(name) { @sealed_runs == old @sealed_runs }
  claim if (old @shifts).get(name) is some(shift) and shift.state is :open(run) {
    @sealed_runs == old @sealed_runs + [run]
  }

  edit shift = @shifts.get(name) else fail Refusal.no_such_shift(name)
  if shift.state is :open(run) {
    @sealed_runs.push(run)
    shift.state = :sealed(run.pass_count)
  }

  shift.pass_count()
}

pub fn Manifest.discard(edit self, name: Str) {
  claim keeps_sealed_shifts(old self, self)

  shift = @shifts.get(name) else fail Refusal.no_such_shift(name)
  if shift.state is :sealed(_) { fail Refusal.is_sealed(name) }
  @shifts.retain((other, _) => other != name)
}

// Puts `merged` in the place of the sealed runs from position `from` on.
pub fn Manifest.replace_sealed_runs(edit self, from: Size, merged: Run) {
  @sealed_runs.truncate(from)
  @sealed_runs.push(merged)
  @next_run_id = merged.id + 1
}

pub fn Manifest.is_sealed(self, name: Str) -> Bool {
  @shifts.get(name) is some(shift) and shift.state is :sealed(_)
}

pub fn keeps_sealed_shifts(was: Manifest, now: Manifest) -> Bool {
  every name, shift in was.shifts { shift.state is :open(_) or now.shifts.get(name) == shift }
}

// Whether the sealed runs hold as many passes as were sealed. A merge that lost a pass or doubled
// one would upset this.
pub fn Manifest.is_balanced(self) -> Bool {
  sealed = @shifts.values().sum(shift => if shift.state is :sealed(count) { count } else { 0 })
  @sealed_runs.sum(run => run.pass_count) == sealed
}

// The file is a checksum, and then the manifest.
pub fn Manifest.encode(self) -> List<u8> {
  body = bytes.encode(self)
  concat([crc.crc32c(0, body).le_bytes(), body])
}

pub fn decode(saved: [u8]) -> Manifest? {
  checksum = try saved.le32(0)
  body = saved[4..]
  if crc.crc32c(0, body) != checksum { return none }
  bytes.try_decode<Manifest>(body)
}
