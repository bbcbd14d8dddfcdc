// Answers questions about a store. Nothing here changes a file or takes the lock, so a change may
// remove a file that's about to be read. The answer is then worked out from the newer manifest.
import io { Folder }
import ./areas { Area, DamagedArea }
import ./ground as grounds { Ground }
import ./layout { RunFile, are_on_disk, belong_to }
import ./manifest as manifests { Manifest }
import ./merging
import ./runs
import ./shapes { Shape }
import ./store { load }
import ./store_files { Damaged }
import ./surveys { Survey }
import ./tracing
import ./windows { Window }
import ./zorder { Rectangle }

// Counts the passes of each cell in a rectangle, as the store stood at one moment.
pub fn query(folder: Folder, rectangle: Rectangle, includes_open: Bool) -> Survey {
  claim never uses files except [files.read]
  claim before load(from) { from.name == folder.name }
  claim before runs.open(_, _, window) { window == :rectangular(rectangle.frame()) }
  claim if succeeds {
    result.ground == Ground.of_rectangle(rectangle)
      and last load returned manifest
      and is_survey_of(result, folder, manifest, includes_open)
  }

  ground = Ground.of_rectangle(rectangle)
  var manifest = load(folder)
  loop {
    invariant last load returned latest and identical(latest, manifest)

    return try_survey(folder, edit manifest, ground, includes_open) else continue
  }
}

// Does what a query does, for an area's cells. The area and the passes are those of one manifest.
pub fn check(folder: Folder, name: Str, includes_open: Bool) -> Survey {
  claim never uses files except [files.read]
  claim before load(from) { from.name == folder.name }
  claim before runs.open(_, _, window) {
    last tracing.ground_of returned some(ground) and window.matches(ground)
  }

  claim if succeeds {
    last load returned manifest
      and last areas.read(from, area) returned shape
      and last tracing.ground_of(traced) returned ground
      and from.name == folder.name
      and manifest.areas.get(name) == area
      and traced == shape
      and ground == result.ground
      and is_survey_of(result, folder, manifest, includes_open)
  }

  var manifest = load(folder)
  loop {
    invariant last load returned latest and identical(latest, manifest)

    area = manifest.area(name)
    shape = try_read_area(folder, edit manifest, name, area) else continue
    ground = tracing.ground_of(shape) else panic("an area with no cells was saved")

    // Tracing can take a while. If each try began with it, a busy store might outrun them all.
    while manifest.areas.get(name) == area {
      invariant last load returned latest and identical(latest, manifest)

      return try_survey(folder, edit manifest, ground, includes_open) else continue
    }
  }
}

// Whether the survey has counted this manifest's runs, provided that they're as they were written.
spec fn is_survey_of(
  survey: Survey,
  folder: Folder,
  manifest: Manifest,
  includes_open: Bool,
) -> Bool {
  wanted = manifest.sealed_runs + if includes_open { manifest.open_runs() } else { [] }
  survey.shifts_left_out == (if includes_open { 0 } else { manifest.open_runs().size })
    and every stored: List<RunFile> {
      if belong_to(stored, folder, wanted) and are_on_disk(stored) { survey.counts(stored) }
    }
}

// Counts the passes in the manifest's runs. If a change has replaced one since the manifest was
// read, this loads the newer manifest and returns none.
fn try_survey(
  folder: Folder,
  edit manifest: Manifest,
  ground: Ground,
  includes_open: Bool,
) -> Survey? {
  wanted = if includes_open { manifest.all_runs() } else { copy manifest.sealed_runs }
  var merger = merging.open(folder, wanted, Window.of(ground)) catch Damaged(damage) {
    newer = load(folder)
    if newer == manifest { fail damage }
    manifest = newer
    return none
  }

  Survey.of(edit merger, ground, if includes_open { 0 } else { manifest.open_runs().size })
}

// Returns the areas as they stood at one moment, and fails if any is damaged.
pub fn list_areas(folder: Folder) -> Map<Text, Area> {
  var manifest = load(folder), intact_ids = Set<Size>()
  loop {
    unread = manifest.areas.filter_map((name, area) => {
      if intact_ids.has(area.id) { none } else { (copy name, area) }
    })

    if unread.is_empty() { return manifest.areas }
    for (name, area) in unread {
      if try_read_area(folder, edit manifest, name, area) is none { break }
      intact_ids.add(area.id)
    }
  }
}

// Reads one of the manifest's areas. If a change has replaced or forgotten it since the manifest
// was read, this loads the newer manifest and returns none.
fn try_read_area(folder: Folder, edit manifest: Manifest, name: Str, area: Area) -> Shape? {
  areas.read(folder, area) catch Damaged(damage) {
    manifest = load(folder)
    if manifest.areas.get(name) == area { fail DamagedArea { name, damage } }
    return none
  }
}
