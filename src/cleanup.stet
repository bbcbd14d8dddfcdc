// Tells the store's files from the user's, who may keep anything in its folder under any name. No
// other module deletes a file.
//
// A change holds the lock, and calls these in order:
// 1. `skip_taken_ids` steps over the user's files, so that no new file needs one of their names.
// 2. `make_way` runs just before a new file is written.
// 3. `remove_unlisted` runs once the new manifest is durable.
//
// Only a plain file is ever deleted, and only in these cases:
// - It was replaced: the old manifest lists it, and the new one doesn't.
// - A killed change left it: it isn't listed, its id is the next one or lower, and it has the
//   contents of a run or an area.
// - It's named as an unfinished save of one of the store's files, and nothing is writing to it.
import file_trees
import io { Folder }
import ./areas
import ./manifest as manifests { Manifest }
import ./runs
import ./store_files { FileKind, NumberedFile, manifest_name }

// Moves the next ids past those whose file names the user has taken.
pub fn skip_taken_ids(folder: Folder, edit manifest: Manifest) {
  claim manifest.next_run_id >= old manifest.next_run_id
    and manifest.next_area_id >= old manifest.next_area_id

  run_id = first_usable_id(folder, :run, manifest.next_run_id)
  area_id = first_usable_id(folder, :area, manifest.next_area_id)
  manifest.skip_to(run_id, area_id)
}

fn first_usable_id(folder: Folder, kind: FileKind, from: Size) -> Size {
  claim if succeeds { result >= from }

  var id = from
  while is_taken(folder, NumberedFile(kind, id)) { id += 1 }
  id
}

fn is_taken(folder: Folder, file: NumberedFile) -> Bool {
  folder.exists(file.name()) and not looks_like_ours(folder, file)
}

// Removes any file that a killed change left under the next id of this kind.
pub fn make_way(folder: Folder, manifest: Manifest, kind: FileKind) {
  file = NumberedFile(kind, manifest.next_id(kind))
  if manifest.lists(file) { panic("a new file would overwrite a listed one") }
  if looks_like_ours(folder, file) { remove(folder, file) }
}

// Removes the files that this change has replaced, and those that a killed one left.
pub fn remove_unlisted(folder: Folder, was: Manifest, now: Manifest) {
  for name in folder.list_names() {
    file = NumberedFile.named(name) else continue
    if file.id > now.next_id(file.kind) or now.lists(file) { continue }

    is_ours = if was.lists(file) {
      is_plain_file(folder, name)
    } else {
      looks_like_ours(folder, file)
    }

    if is_ours { remove(folder, file) }
  }

  remove_unfinished(folder)
}

fn remove(folder: Folder, file: NumberedFile) {
  claim before Folder.remove(_, name, _) { name == file.name() }
  claim never uses files except [Folder.remove]

  folder.remove(file.name())
}

// Removes what killed saves of the store's files have left.
fn remove_unfinished(folder: Folder) {
  claim before Folder.remove(_, name, _) { is_unfinished_save(name) }
  claim never uses files except [files.read, Folder.remove]

  for name in folder.list_names() {
    if is_unfinished_save(name)
        and is_plain_file(folder, name)
        and folder.is_open_for_writing(name) != true {
      folder.remove(name)
    }
  }
}

// Whether it's a plain file, with the contents of a run or an area as its name says.
fn looks_like_ours(folder: Folder, file: NumberedFile) -> Bool {
  name = file.name()
  is_plain_file(folder, name) and match file.kind {
    :run => runs.is_run_file(folder, name)
    :area => areas.is_area_file(folder, name)
  }
}

// The store makes no links, folders or pipes.
fn is_plain_file(folder: Folder, name: Str) -> Bool { folder.stat(name)?.kind is some(:file) }

// Such as ".000012.run.0123456789abcdef.saving~". Other programs' saves have such names too.
fn is_unfinished_save(name: Str) -> Bool {
  claim if result { file_trees.is_unfinished(name) }

  (target, _random_digits) = name.trim_prefix(".").trim_suffix(".saving~").cut_last('.')
  file_trees.is_unfinished(name)
    and (target == manifest_name or NumberedFile.named(target) is not none)
}
