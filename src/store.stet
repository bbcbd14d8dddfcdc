// Opens a store and changes it. A store is a folder with a manifest, and the runs and areas that it
// lists. queries.stet reads them.
//
// Every change writes its new file, then saves the manifest, and only then removes the old files.
// The save is atomic, so a kill leaves the store as it was before or after, and at worst some
// unlisted files, which the next change removes. cleanup.stet says which files may go.
//
// The functions take an open folder, which stays the same one even if it's renamed, or a link to it
// is changed.
import file_trees
import io { Folder }
import ./areas
import ./cleanup
import ./layout { RunFile, are_on_disk, belong_to, have }
import ./manifest as manifests {
  Manifest, Shift, changes_only_area, changes_only_shifts, keeps_other_shifts, keeps_sealed_shifts,
}
import ./merging
import ./passes { Pass, into_set }
import ./runs { Run }
import ./shapes { BadShape, Shape }
import ./store_files { Damaged, manifest_name }
import ./tracing
import ./windows { whole_grid }
import ./writing { Written }

pub type FolderError = not_a_store(Text) | not_empty(Text)

FolderError is Shown {
  fn text(self) -> LogLine {
    match self {
      :not_a_store(folder) => "there's no store in {folder}"
      :not_empty(folder) => "the folder {folder} has other files in it, and no manifest"
    }
  }
}

pub fn open_to_edit(path: Path) -> Folder {
  Folder.open_to_edit(path) catch io.Error { reason: :missing, .. } {
    fail FolderError.not_a_store("{path}")
  }
}

pub fn open_to_read(path: Path) -> Folder {
  Folder.open_to_read(path) catch io.Error { reason: :missing, .. } {
    fail FolderError.not_a_store("{path}")
  }
}

// Makes an empty store. One that's there already keeps its passes and areas.
pub fn create(folder: Folder) {
  claim before save(_, now) {
    (last load returned was and identical(now, was))
      or (last Folder.exists returned false
        and now.shifts.is_empty()
        and now.sealed_runs.is_empty()
        and now.areas.is_empty())
  }

  _lock = folder.lock()
  if folder.exists(manifest_name) { return save(folder, load(folder)) }

  // If these were runs that had lost their manifest, a new one would have them all removed.
  if not folder.list_names().all(name => file_trees.is_unfinished(name)) {
    fail FolderError.not_empty(folder.name)
  }

  save(folder, Manifest.new())
}

pub data Recorded { new_count: Size, shift_count: Size }

// Adds all of these passes to an open or new shift, or else none of them.
pub fn record(folder: Folder, shift: Str, take log: List<Pass>) -> Recorded {
  // What's merged is the shift's earlier run, and the log's passes under the shift's number.
  claim before write_merged(into, _, inputs, extra) {
    last load returned was
      and into.name == folder.name
      and inputs == (if was.open_run(shift) is some(run) { [run] } else { [] })
      and every pass: Pass {
        extra.has(pass) == (pass.shift == was.number_for(shift) and is_in_log(pass, old log))
      }
  }

  // That becomes the whole shift, and nothing else changes.
  claim if succeeds {
    last load returned was
      and last write_merged returned merged
      and last save(_, now) returned _
      and now.shifts.get(shift) == Shift { number: was.number_for(shift), state: :open(merged.run) }
      and keeps_other_shifts(was, now, shift)
      and now.sealed_runs == was.sealed_runs
  }

  var set = into_set(log), recorded = Recorded { new_count: 0, shift_count: 0 }
  change(folder, (edit manifest) => {
    recorded = add_passes(folder, edit manifest, shift, replace(edit set, []))
  })

  recorded
}

spec fn is_in_log(pass: Pass, log: [Pass]) -> Bool {
  any line in log { line.key == pass.key and line.number == pass.number }
}

// A repeat is a pass that both shifts had.
pub data Refiled { repeat_count: Size, shift_count: Size }

// Moves all of one open shift's passes to an open or new one. It's durable when this returns.
pub fn refile(folder: Folder, from: Str, to: Str) -> Refiled {
  // What's merged is `to`'s earlier run, and the passes of `from`'s run under `to`'s number.
  claim before write_merged(into, _, inputs, extra) {
    last load returned was
      and last runs.read_passes(source, run) returned moved
      and source.name == folder.name
      and was.open_run(from) == run
      and into.name == folder.name
      and inputs == (if was.open_run(to) is some(earlier) { [earlier] } else { [] })
      and every pass: Pass {
        extra.has(pass) == (pass.shift == was.number_for(to) and is_in_log(pass, moved))
      }
  }

  // One save makes that the whole of `to` and removes `from`, and changes nothing else.
  claim before save(_, now) {
    not save called
      and last load returned was
      and last write_merged returned merged
      and now.shifts.get(to) == Shift { number: was.number_for(to), state: :open(merged.run) }
      and not now.shifts.has(from)
      and changes_only_shifts(was, now, from, to)
  }

  claim if succeeds {
    last save(into, now) returned _
      and into.name == folder.name
      and now.open_run(to)?.pass_count == result.shift_count
  }

  // Each pass that the two shifts have lost between them is counted as a repeat.
  claim if succeeds {
    last load returned was
      and was.open_run(from) is some(run)
      and result.shift_count + result.repeat_count
        == run.pass_count + (was.open_run(to)?.pass_count else 0)
  }

  var refiled = Refiled { repeat_count: 0, shift_count: 0 }
  change(folder, (edit manifest) => {
    run = manifest.run_to_refile(from, to)
    added = add_passes(folder, edit manifest, to, runs.read_passes(folder, run))
    refiled = Refiled {
      repeat_count: run.pass_count - added.new_count,
      shift_count: added.shift_count,
    }

    manifest.discard(from)
  })

  refiled
}

// Gives the passes this shift's number, and merges them with its own into a new run. They have to
// come with one shift number between them, so that they stay in order.
fn add_passes(
  folder: Folder,
  edit manifest: Manifest,
  shift: Str,
  take set: List<Pass>,
) -> Recorded {
  (number, earlier) = manifest.shift_to_record(shift)
  for edit pass in set { pass.shift = number }

  inputs: List<Run> = if earlier is some(run) { [run] } else { [] }
  merged = write_merged(folder, manifest, inputs, set).run
  manifest.record(shift, merged)
  Recorded {
    new_count: merged.pass_count - (earlier?.pass_count else 0),
    shift_count: merged.pass_count,
  }
}

// Makes a shift final, and returns how many passes it has. It's durable when this returns.
pub fn seal(folder: Folder, shift: Str) -> Size {
  claim if succeeds {
    last save(into, saved) returned _ and into.name == folder.name and saved.is_sealed(shift)
  }

  claim before save(_, now) {
    last load returned was and keeps_other_shifts(was, now, shift)
  }

  // Nothing is saved, and so nothing confirmed, until each file that may hold its passes has been
  // read.
  claim before save(_, _) {
    last load returned was and every run: Run {
      if was.open_run(shift) == run or (was.is_sealed(shift) and was.sealed_runs.has(run)) {
        runs.verify(folder, run) returned _
      }
    }
  }

  var pass_count = 0
  change(folder, (edit manifest) => {
    // Damage is best found now, while the shift can still be discarded and recorded again.
    if manifest.shifts.get(shift)?.state is some(:open(run)) { runs.verify(folder, run) }

    // Merges may have moved a sealed shift's passes to any of the sealed runs.
    if manifest.is_sealed(shift) { verify_all(folder, manifest.sealed_runs) }
    pass_count = manifest.seal(shift)
  })

  pass_count
}

fn verify_all(folder: Folder, listed: [Run]) {
  claim if succeeds {
    every run in listed { runs.verify(folder, run) returned _ }
  }

  for run in listed { runs.verify(folder, run) }
}

// Forgets an open shift and its passes.
pub fn discard(folder: Folder, shift: Str) {
  claim if succeeds {
    last load returned was
      and last save(_, now) returned _
      and not now.shifts.has(shift)
      and keeps_other_shifts(was, now, shift)
  }

  change(folder, (edit manifest) => manifest.discard(shift))
}

// Merges all the sealed runs into one, and returns how many there were.
pub fn merge_all(folder: Folder) -> Size {
  var run_count = 0
  change(folder, (edit manifest) => {
    run_count = manifest.sealed_runs.size
    merge_from(folder, edit manifest, 0)
  })

  run_count
}

// Merges just enough of the newest sealed runs to keep their number small.
pub fn merge_newest(folder: Folder) {
  change(folder, (edit manifest) => {
    sizes = manifest.sealed_runs.map(run => run.pass_count)
    merge_from(folder, edit manifest, merging.settled_count(sizes))
  })
}

fn merge_from(folder: Folder, edit manifest: Manifest, from: Size) {
  inputs = manifest.sealed_runs[from..]
  if inputs.size < 2 { return }
  merged = write_merged(folder, manifest, inputs).run
  manifest.replace_sealed_runs(from, merged)
}

// Saves an area in place of any that has this name, and returns how many cells it has. It's durable
// when this returns.
pub fn save_area(folder: Folder, name: Str, shape: Shape) -> Size {
  claim before areas.write(_, _, written, _) { written == shape }
  claim before save(_, now) { last load returned was and changes_only_area(was, now, name) }

  claim if succeeds {
    last areas.write returned area
      and last save(into, now) returned _
      and into.name == folder.name
      and now.areas.get(name) == area
  }

  ground = tracing.ground_of(shape) else fail BadShape.no_cells
  cell_count = Size(ground.cell_count())
  change(folder, (edit manifest) => {
    id = manifest.area_to_save(name)
    cleanup.make_way(folder, manifest, :area)
    manifest.put_area(name, areas.write(folder, id, shape, cell_count))
  })

  cell_count
}

pub fn forget_area(folder: Folder, name: Str) {
  claim before save(_, now) {
    last load returned was and changes_only_area(was, now, name) and not now.areas.has(name)
  }

  change(folder, (edit manifest) => manifest.forget_area(name))
}

pub fn load(folder: Folder) -> Manifest {
  claim if succeeds {
    any Folder.read(from, name, _) returned saved {
      from.name == folder.name and name == manifest_name and manifests.decode(saved) == result
    }
  }

  saved = folder.read(manifest_name) catch io.Error { reason: :missing, .. } {
    fail FolderError.not_a_store(folder.name)
  }

  manifests.decode(saved) else fail Damaged { file: folder.name_of(manifest_name) }
}

// Every change to a store goes through here, one at a time. It saves even a manifest that hasn't
// changed, since whoever wrote that one may have been killed before it was durable.
fn change<E>(folder: Folder, update: fn(edit Manifest) fails E) {
  claim before save(_, now) {
    last load returned was and keeps_sealed_shifts(was, now) and now.is_balanced()
  }

  _lock = folder.lock()
  was = load(folder)
  var now = copy was
  cleanup.skip_taken_ids(folder, edit now)
  update(edit now)
  if not keeps_sealed_shifts(was, now) { panic("a change would alter a sealed shift") }
  if not now.is_balanced() {
    panic("a change would lose a sealed pass, or count one twice")
  }

  save(folder, now)

  // The change has been made, so this can't fail it.
  cleanup.remove_unlisted(folder, was, now) catch e {
    Log.line("roller: old files were left for later: {e}")
  }
}

fn save(folder: Folder, manifest: Manifest) {
  claim before Folder.save(into, name, contents, _, durable) {
    into.name == folder.name and name == manifest_name and contents == manifest.encode() and durable
  }

  claim if succeeds { Folder.save returned _ }
  claim never uses files except [Folder.save]

  folder.save(manifest_name, manifest.encode())
}

// Writes the manifest's next run, in place of any run that a killed change left under that id.
fn write_merged(
  folder: Folder,
  manifest: Manifest,
  inputs: [Run],
  take extra: List<Pass> = [],
) -> Written {
  // The file is durable when this returns.
  claim if succeeds {
    last writing.write(into) returned written
      and into.name == folder.name
      and written.run == result.run
  }

  claim if succeeds {
    result.run.id == manifest.next_run_id and result.file.belongs_to(folder, result.run)
  }

  // The new file has the very passes of the inputs and `extra`: none is lost, added or moved.
  claim every stored: List<RunFile> {
    if succeeds and belong_to(stored, folder, inputs) and are_on_disk(stored) {
      every pass: Pass {
        result.file.passes().has(pass) == ((old extra).has(pass) or have(stored, pass))
      }
    }
  }

  cleanup.make_way(folder, manifest, :run)
  var merger = merging.open(folder, inputs, whole_grid, extra)
  written = writing.write(folder, manifest.next_run_id, edit merger)
  prove every stored: List<RunFile> {
    if merger.follows(stored) {
      every pass: Pass {
        merger.given.has(pass) == (merger.extra.has(pass) or have(stored, pass))
      }
    }
  } by {
    merging.gives_its_inputs(merger, stored)
  }

  written
}
