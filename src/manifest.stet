// The manifest says which shifts and areas there are, and which files hold them. A file that it
// doesn't list counts for nothing, so every change to a store takes effect when its manifest is
// saved.
import bytes { Bytes }
import crc
import unicode
import ./areas { Area }
import ./runs { Run }
import ./store_files { FileKind, NumberedFile }

pub type Manifest {
  pub readonly shifts: Map<Text, Shift>,  // by name, oldest first
  pub readonly sealed_runs: List<Run>,    // the passes of all the sealed shifts, oldest first
  pub readonly next_shift_number: u32,
  pub readonly next_run_id: Size,
  pub readonly areas: Map<Text, Area> = Map(),  // by name, oldest first
  pub readonly next_area_id: Size = 1,
}
  // Every number and id that's in use is below the next one, which never falls. So none is given
  // out twice, even after its shift or its run has gone. These are also tested as a manifest is
  // read, so they take only one look at each shift.
  claim numbers_ascend(@shifts.values())
  claim every _, shift in @shifts { shift.number < @next_shift_number }
  claim every _, shift in @shifts {
    if shift.state is :open(run) { run.id < @next_run_id }
  }
  claim every run in @sealed_runs { run.id < @next_run_id }
  claim every _, area in @areas { area.id < @next_area_id }
  claim every method {
    @next_shift_number >= old @next_shift_number
      and @next_run_id >= old @next_run_id
      and @next_area_id >= old @next_area_id
  }

spec fn numbers_ascend(shifts: [Shift]) -> Bool {
  every i in 1..shifts.size { shifts[i - 1].number < shifts[i].number }
}

// Two shifts never share a number, so their passes can't be taken for each other's.
pub proof fn shifts_have_their_own_numbers(manifest: Manifest, a: Text, b: Text) {
  require a != b, manifest.shifts.has(a), manifest.shifts.has(b)
  claim manifest.shifts[a].number != manifest.shifts[b].number
}

proof fn later_shifts_have_larger_numbers(shifts: [Shift]) {
  require numbers_ascend(shifts)
  claim every j in 0..shifts.size {
    every i in 0..j { shifts[i].number < shifts[j].number }
  }

  if shifts.size > 1 { later_shifts_have_larger_numbers(shifts[..shifts.size - 1]) }
}

// A new run or area never takes the file of a listed one.
pub proof fn next_ids_are_free(manifest: Manifest) {
  claim not manifest.lists(NumberedFile(:run, manifest.next_run_id))
  claim not manifest.lists(NumberedFile(:area, manifest.next_area_id))
}

pub Manifest is Bytes { is_saved = true }

// Each pass of a shift carries its number.
pub data Shift { number: u32, state: ShiftState }

pub type ShiftState = open(Run) | sealed(pass_count: Size)

pub type Refusal =
  | no_such_shift(Text)
  | is_sealed(Text)
  | same_shift(Text)
  | no_such_area(Text)
  | invisible_character(Char)

Refusal is Shown {
  fn text(self) -> LogLine {
    match self {
      :no_such_shift(name) => "there's no shift {name}"
      :is_sealed(name) => "shift {name} is sealed, so its passes are final"
      :same_shift(name) => "shift {name} can't be refiled to itself"
      :no_such_area(name) => "there's no area {name}"
      :invisible_character(c) => {
        code = Int(c).hex(4).upper_ascii()
        "a new name can't have the invisible character U+{code}"
      }
    }
  }
}

// A name with an invisible character would look like another, so no new shift or area may have one.
fn check_new_name(name: Str) {
  claim succeeds == is_visible(name)

  if name.char_list().first_where(c => unicode.is_default_ignorable(c)) is some(c) {
    fail Refusal.invisible_character(c)
  }
}

pub fn Manifest.new() -> Manifest {
  Manifest { shifts: Map(), sealed_runs: [], next_shift_number: 0, next_run_id: 1 }
}

pub fn Shift.pass_count(self) -> Size {
  match @state {
    :open(run) => run.pass_count
    :sealed(pass_count) => pass_count
  }
}

pub fn Manifest.open_runs(self) -> List<Run> {
  claim every run: Run {
    result.has(run) == @shifts.any((_, shift) => shift.state == :open(run))
  }

  claim result.size == @shifts.count((_, shift) => shift.state is :open(_))

  @shifts.filter_map((_, shift) => if shift.state is :open(run) { run } else { none })
}

pub fn Manifest.all_runs(self) -> List<Run> { @sealed_runs + @open_runs() }

pub spec fn Manifest.has_run(self, run: Run) -> Bool {
  @sealed_runs.has(run) or any name: Text { @open_run(name) == run }
}

pub fn Manifest.lists(self, file: NumberedFile) -> Bool {
  claim every run: Run {
    if @has_run(run) and file == NumberedFile(:run, run.id) { result }
  }

  claim every _, area in @areas {
    if file == NumberedFile(:area, area.id) { result }
  }

  match file.kind {
    :run => @sealed_runs.any(run => run.id == file.id)
      or @shifts.any((_, shift) => shift.state is :open(run) and run.id == file.id)
    :area => @areas.any((_, area) => area.id == file.id)
  }
}

pub fn Manifest.next_id(self, kind: FileKind) -> Size {
  match kind {
    :run => @next_run_id
    :area => @next_area_id
  }
}

// Gives up the ids below these, so that no new file gets one.
pub fn Manifest.skip_to(edit self, run_id: Size, area_id: Size) {
  proved require run_id >= @next_run_id and area_id >= @next_area_id

  @next_run_id = run_id
  @next_area_id = area_id
}

// A shift keeps its number, and a new one gets a number that no shift has had.
pub spec fn Manifest.number_for(self, name: Str) -> u32 {
  @shifts.get(name)?.number else @next_shift_number
}

pub spec fn Manifest.open_run(self, name: Str) -> Run? {
  if @shifts.get(name) is some(shift) and shift.state is :open(run) { run } else { none }
}

// Whether it's an open shift, or could be a new one.
spec fn Manifest.takes_passes(self, name: Str) -> Bool {
  if @shifts.has(name) { not @is_sealed(name) } else { is_visible(name) }
}

// Returns the number for this shift's passes, and the run that has them unless the shift is new.
pub fn Manifest.shift_to_record(self, name: Str) -> (u32, Run?) {
  claim succeeds == @takes_passes(name)
  claim if succeeds { result == (@number_for(name), @open_run(name)) }

  shift = @shifts.get(name) else {
    check_new_name(name)
    return (@next_shift_number, none)
  }

  :open(run) = shift.state else fail Refusal.is_sealed(name)
  (shift.number, run)
}

// Makes `run` the whole of an open or new shift.
pub fn Manifest.record(edit self, name: Str, run: Run) {
  proved require run.id == @next_run_id
  claim keeps_sealed_shifts(old self, self)
  claim succeeds == (old self).takes_passes(name)
  claim if fails { identical(self, old self) }
  claim keeps_other_shifts(old self, self, name) and @sealed_runs == old @sealed_runs
  claim if succeeds {
    @shifts.get(name) == Shift { number: (old self).number_for(name), state: :open(run) }
  }

  (number, earlier) = @shift_to_record(name)
  if earlier is none { @next_shift_number += 1 }
  @shifts[name] = Shift { number, state: :open(run) }
  @next_run_id = run.id + 1
}

// Returns how many passes the shift has. Sealing it again changes nothing.
pub fn Manifest.seal(edit self, name: Str) -> ignorable Size {
  claim keeps_sealed_shifts(old self, self)
  claim succeeds == (old @shifts).has(name)
  claim if succeeds { @is_sealed(name) }
  claim if (old self).is_sealed(name) { @sealed_runs == old @sealed_runs }
  claim if (old @shifts).get(name) is some(shift) and shift.state is :open(run) {
    @sealed_runs == old @sealed_runs + [run]
      and @shifts.get(name) == Shift { number: shift.number, state: :sealed(run.pass_count) }
  }

  claim if succeeds {
    @shifts.get(name) is some(shift) and shift.state == :sealed(result)
  }

  claim if fails { identical(self, old self) }
  claim keeps_other_shifts(old self, self, name)

  edit shift = @shifts.get(name) else fail Refusal.no_such_shift(name)
  if shift.state is :open(run) {
    @sealed_runs.push(run)
    shift.state = :sealed(run.pass_count)
  }

  shift.pass_count()
}

pub fn Manifest.discard(edit self, name: Str) {
  claim keeps_sealed_shifts(old self, self)
  claim succeeds == ((old self).open_run(name) is not none)
  claim if succeeds { not @shifts.has(name) } else { identical(self, old self) }
  claim keeps_other_shifts(old self, self, name) and @sealed_runs == old @sealed_runs

  shift = @shifts.get(name) else fail Refusal.no_such_shift(name)
  if shift.state is :sealed(_) { fail Refusal.is_sealed(name) }
  proof later_shifts_have_larger_numbers(@shifts.values())
  @shifts.retain((other, _) => other != name)
}

// Returns the run that has the passes to move. A sealed shift can't lose passes or gain them.
pub fn Manifest.run_to_refile(self, from: Str, to: Str) -> Run {
  claim succeeds == (@open_run(from) is not none and from != to and @takes_passes(to))
  claim if succeeds { @open_run(from) == result }

  shift = @shifts.get(from) else fail Refusal.no_such_shift(from)
  if from == to { fail Refusal.same_shift(from) }
  :open(run) = shift.state else fail Refusal.is_sealed(from)
  _ = @shift_to_record(to)  // So that `to` is refused before any file is read.
  run
}

// Puts `merged` in the place of the sealed runs from position `from` on.
pub fn Manifest.replace_sealed_runs(edit self, from: Size, merged: Run) {
  proved require from <= @sealed_runs.size and merged.id == @next_run_id
  claim @sealed_runs == (old @sealed_runs)[..from] + [merged]
  claim identical(@shifts, old @shifts)

  @sealed_runs.truncate(from)
  @sealed_runs.push(merged)
  @next_run_id = merged.id + 1
}

pub fn Manifest.area(self, name: Str) -> Area {
  @areas.get(name) else fail Refusal.no_such_area(name)
}

// Returns the id for this area's next file.
pub fn Manifest.area_to_save(self, name: Str) -> Size {
  claim succeeds == (@areas.has(name) or is_visible(name))

  if not @areas.has(name) { check_new_name(name) }
  @next_area_id
}

// An area that's replaced keeps its place.
pub fn Manifest.put_area(edit self, name: Str, area: Area) {
  proved require area.id == @next_area_id
  claim @areas.get(name) == area and changes_only_area(old self, self, name)

  @areas[name] = area
  @next_area_id = area.id + 1
}

pub fn Manifest.forget_area(edit self, name: Str) {
  claim succeeds == (old @areas).has(name)
  claim not @areas.has(name) and changes_only_area(old self, self, name)

  if not @areas.has(name) { fail Refusal.no_such_area(name) }
  @areas.retain((other, _) => other != name)
}

// Whether every shift, every run and every other area is as it was.
pub spec fn changes_only_area(was: Manifest, now: Manifest, name: Str) -> Bool {
  identical(now.shifts, was.shifts) and now.sealed_runs == was.sealed_runs and every other: Text {
    other == name or now.areas.get(other) == was.areas.get(other)
  }
}

pub fn Manifest.is_sealed(self, name: Str) -> Bool {
  @shifts.get(name) is some(shift) and shift.state is :sealed(_)
}

pub fn keeps_sealed_shifts(was: Manifest, now: Manifest) -> Bool {
  every name, shift in was.shifts { shift.state is :open(_) or now.shifts.get(name) == shift }
}

pub spec fn keeps_other_shifts(was: Manifest, now: Manifest, name: Str) -> Bool {
  every other: Text {
    other == name or now.shifts.get(other) == was.shifts.get(other)
  }
}

// Whether every area, every sealed run and every shift but these two is as it was.
pub spec fn changes_only_shifts(was: Manifest, now: Manifest, a: Str, b: Str) -> Bool {
  identical(now.areas, was.areas) and now.sealed_runs == was.sealed_runs and every other: Text {
    other == a or other == b or now.shifts.get(other) == was.shifts.get(other)
  }
}

pub spec fn is_visible(name: Str) -> Bool {
  every c in name.char_list() { not unicode.is_default_ignorable(c) }
}

// Whether the sealed runs hold as many passes as were sealed. A merge that lost a pass or doubled
// one would upset this.
pub fn Manifest.is_balanced(self) -> Bool {
  sealed = @shifts.values().sum(shift => if shift.state is :sealed(count) { count } else { 0 })
  @sealed_runs.sum(run => run.pass_count) == sealed
}

// The file is a checksum, and then the manifest.
pub fn Manifest.encode(self) -> List<u8> {
  body = bytes.encode(self)
  concat([crc.crc32c(0, body).le_bytes(), body])
}

pub fn decode(saved: [u8]) -> Manifest? {
  claim if result is not none { saved.le32(0) == crc.crc32c(0, saved[4..]) }

  checksum = try saved.le32(0)
  body = saved[4..]
  if crc.crc32c(0, body) != checksum { return none }
  bytes.try_decode<Manifest>(body)
}

// A manifest reads back as it was saved.
pub proof fn reads_back(manifest: Manifest) { claim decode(manifest.encode()) == manifest }
