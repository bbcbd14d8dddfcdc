// The spec functions for the claims at the end of main.stet. None of this runs. `was` is the
// manifest that a change loaded, and `now` is the one that it's about to save.
import io { Folder }
import ./areas
import ./manifest as manifests { Manifest, changes_only_area, is_visible, keeps_other_shifts }
import ./runs { Run }
import ./store
import ./store_files { NumberedFile }
import ./writing

// Whether there's no earlier manifest to compare with. Only a new store's empty one is saved with
// none loaded before it, as `store.create` and `store.change` claim.
pub spec fn is_new_store() -> Bool { not store.load called }

// ---- An id that has been listed is never written again ----

// Whether no manifest has ever listed this file, and the change has written nothing yet.
pub spec fn may_write(file: NumberedFile) -> Bool {
  last store.load returned was
    and file.id >= (if file.kind is :run { was.next_run_id } else { was.next_area_id })
    and not writing.write called
    and not areas.write called
    and not store.save called
}

// ---- A manifest lists a file only once that's durable ----

// Whether each run that `now` lists was listed already, or has been written in full to this folder.
pub spec fn lists_only_durable_runs(folder: Folder, was: Manifest, now: Manifest) -> Bool {
  adds_no_run_but(none, was, now)
    or (last store.write_merged(into) returned written
      and into.name == folder.name
      and adds_no_run_but(written.run, was, now))
}

// Whether `now` lists only runs that `was` did, and perhaps `added`.
spec fn adds_no_run_but(added: Run?, was: Manifest, now: Manifest) -> Bool {
  every run: Run {
    if now.has_run(run) { was.has_run(run) or run == added }
  }
}

// Whether each area is as it was, or has just been written in full to this folder.
pub spec fn lists_only_durable_areas(folder: Folder, was: Manifest, now: Manifest) -> Bool {
  every name, area in now.areas {
    was.areas.get(name) == area
      or (last areas.write(into) returned written and into.name == folder.name and written == area)
  }
}

// ---- No command takes from the sealed passes, or adds to them except by sealing a shift ----

// Whether the sealed passes have changed in one of the only two ways that they may.
pub spec fn keeps_sealed_passes(was: Manifest, now: Manifest) -> Bool {
  only_seals(was, now) or only_merges(was, now)
}

// The sealed runs have gained the run of a shift that's sealed now, or else nothing has been
// sealed.
spec fn only_seals(was: Manifest, now: Manifest) -> Bool {
  (now.sealed_runs == was.sealed_runs
      and every name: Text { now.is_sealed(name) == was.is_sealed(name) })
    or any name: Text {
      was.open_run(name) is some(run)
        and now.is_sealed(name)
        and now.sealed_runs == was.sealed_runs + [run]
        and keeps_other_shifts(was, now, name)
    }
}

// The newest sealed runs have given way to the run that was merged from just those.
spec fn only_merges(was: Manifest, now: Manifest) -> Bool {
  last store.write_merged(_, _, inputs, extra) returned merged
    and extra.is_empty()
    and now.sealed_runs.last() == merged.run
    and now.sealed_runs[..now.sealed_runs.size - 1] + inputs == was.sealed_runs
    and identical(now.shifts, was.shifts)
}

// ---- No shift gets a number that another has ever had ----

// Whether each shift has kept its number or got a new one, and no number or id has come free again.
pub spec fn never_reuses_numbers(was: Manifest, now: Manifest) -> Bool {
  now.next_run_id >= was.next_run_id
    and now.next_area_id >= was.next_area_id
    and now.next_shift_number >= was.next_shift_number
    and every name: Text {
      if now.shifts.has(name) { now.number_for(name) == was.number_for(name) }
    }
}

// ---- No area is lost or altered, unless it's the one that's being saved or forgotten ----

// Whether each area is as it was, but for one that this change was asked to save or forget.
pub spec fn keeps_other_areas(was: Manifest, now: Manifest) -> Bool {
  identical(now.areas, was.areas)
    or (last Manifest.put_area(_, name) returned _ and changes_only_area(was, now, name))
    or (last Manifest.forget_area(_, name) returned _ and changes_only_area(was, now, name))
}

// ---- No new shift or area has an invisible character in its name ----

// Whether each shift and each area was there already, or has no invisible character in its name.
pub spec fn adds_only_visible_names(was: Manifest, now: Manifest) -> Bool {
  every name: Text {
    (was.shifts.has(name) or not now.shifts.has(name) or is_visible(name))
      and (was.areas.has(name) or not now.areas.has(name) or is_visible(name))
  }
}
