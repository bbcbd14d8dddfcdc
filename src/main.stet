// The command that drives the store. The rules that every command keeps are at the end.
import cli
import file_changes
import io { Folder }
import ./areas
import ./cleanup
import ./lines
import ./manifest
import ./queries
import ./report
import ./roller_log
import ./rules
import ./shapes
import ./store
import ./store_files { NumberedFile }
import ./surveys { Survey }
import ./wording
import ./writing
import ./zorder { Cell, Rectangle }

// Keeps road roller passes in the folder STORE, and reports how well the ground is compacted.
data Options { store: cli.File, command: Command }

Options is cli.Cli { store as "STORE", command as "COMMAND" }

type Command =
  | init                                              // make an empty store
  | record(shift: Name, log: cli.FileOrDash?)         // add a log of "X Y PASS" lines to a shift
  | seal(shift: Name)                                 // make a shift's passes final
  | discard(shift: Name)                              // forget a shift that isn't sealed
  | refile(from: Name, to: Name)                      // move an open shift's passes to another
  | query(x1: i32, y1: i32, x2: i32, y2: i32, Query)  // report on the rectangle with these corners
  | merge                                             // merge the sealed shifts' files into one
  | shifts                                            // list the shifts
  | area(name: Name, file: cli.FileOrDash?)           // save an area from its outlines and holes
  | check(name: Name, Query)                          // report on an area
  | areas                                             // list the areas
  | forget(name: Name)                                // remove an area

data Query {
  need: report.Need,           // how many passes each cell has to have
  show: report.View = :cells,  // what to print
  include_open: Bool,          // count the shifts that aren't sealed, too
  stats: Bool,                 // say on standard error how many blocks were read
}

Query is cli.Cli { need as "--need N", show as "--show" }

type Name = Text where is_one_word(it), "has to be one word"

fn is_one_word(name: Str) -> Bool {
  not name.is_empty() and name.char_list().all(c => not c.is_space() and not c.is_unsafe_to_print())
}

fn record(folder: Folder, shift: Str, log: Path?) {
  passes = roller_log.parse(io.reader_or_stdin(log).read_all())
  given = passes.size
  recorded = store.record(folder, shift, passes)
  repeats = given - recorded.new_count
  Console.print(
    "{shift}: {recorded.new_count} new, {repeats} repeated, {recorded.shift_count} in the shift"
  )
}

fn seal(folder: Folder, shift: Str) {
  claim before Console.print(_) { store.seal(folder, shift) returned _ }

  pass_count = store.seal(folder, shift)
  Console.print("{shift}: sealed with {wording.counted(pass_count, "pass", "passes")}")
  _ = Stdout.flush()

  // The seal stands whatever becomes of this.
  store.merge_newest(folder) catch e { Log.line("roller: the files weren't merged: {e}") }
}

fn refile(folder: Folder, from: Str, to: Str) {
  claim before Console.print(_) { store.refile(folder, from, to) returned _ }

  refiled = store.refile(folder, from, to)
  repeats = if refiled.repeat_count == 0 { "" } else { ", {refiled.repeat_count} repeated" }
  Console.print("{to}: {refiled.shift_count} in the shift{repeats}")
}

fn merge(folder: Folder) {
  run_count = store.merge_all(folder)
  Console.print(if run_count < 2 { "nothing to merge" } else { "merged {run_count} files" })
}

fn query(folder: Folder, rectangle: Rectangle, options: Query) {
  // It prints the report on this query's survey, and nothing at all if the survey fails.
  claim if succeeds {
    last queries.query(folder, rectangle, includes_open) returned survey
      and includes_open == options.include_open
      and io.printed() == report.text(survey, options.need, options.show)
  } else {
    Console.print never called
  }

  print_report(queries.query(folder, rectangle, options.include_open), options)
}

fn check(folder: Folder, name: Str, options: Query) {
  claim if succeeds {
    last queries.check(folder, name, includes_open) returned survey
      and includes_open == options.include_open
      and io.printed() == report.text(survey, options.need, options.show)
  } else {
    Console.print never called
  }

  print_report(queries.check(folder, name, options.include_open), options)
}

fn print_report(survey: Survey, options: Query) {
  report.print(survey, options.need, options.show)
  if options.stats {
    Log.line("read {survey.blocks_read} of {survey.block_count} blocks")
  }
}

fn list_shifts(folder: Folder) {
  for name, shift in store.load(folder).shifts {
    state = match shift.state {
      :open(_) => "open"
      :sealed(_) => "sealed"
    }

    Console.print("{name} {state} {shift.pass_count()}")
  }
}

fn save_area(folder: Folder, name: Str, file: Path?) {
  claim before Console.print(_) { store.save_area(folder, name) returned _ }

  shape = shapes.parse(io.reader_or_stdin(file).read_all())
  cell_count = store.save_area(folder, name, shape)
  Console.print("{name}: {wording.counted(cell_count, "cell", "cells")}")
}

fn list_areas(folder: Folder) {
  for name, area in queries.list_areas(folder) { Console.print("{name} {area.cell_count}") }
}

fn run(path: Path, command: Command) {
  // `open_or_create` calls `open_to_edit`, so it's counted too.
  claim Folder.open_to_edit.calls.size + Folder.open_to_read.calls.size <= 1

  match command {
    :init => store.create(Folder.open_or_create(path))
    :record(shift, log) => record(store.open_to_edit(path), shift, log?.path())
    :seal(shift) => seal(store.open_to_edit(path), shift)
    :discard(shift) => store.discard(store.open_to_edit(path), shift)
    :refile(from, to) => refile(store.open_to_edit(path), from, to)
    :query(x1, y1, x2, y2, options) => {
      rectangle = Rectangle.between(Cell { x: x1, y: y1 }, Cell { x: x2, y: y2 })
      query(store.open_to_read(path), rectangle, options)
    }
    :merge => merge(store.open_to_edit(path))
    :shifts => list_shifts(store.open_to_read(path))
    :area(name, file) => save_area(store.open_to_edit(path), name, file?.path())
    :check(name, options) => check(store.open_to_read(path), name, options)
    :areas => list_areas(store.open_to_read(path))
    :forget(name) => store.forget_area(store.open_to_edit(path), name)
  }
}

const refused: u8 = 1
const damaged: u8 = 3
const io_failed: u8 = 4

fn main() -> u8 {
  options = cli.read<Options>("roller") catch e { return cli.report(e) }
  run(options.store.path(), options.command) catch e {
    return match e {
      lines.BadLine(line) => match line.input {
        :log => io.report(refused, "roller: nothing was recorded: {line}")
        :area => io.report(refused, "roller: the area wasn't saved: {line}")
      }
      shapes.BadShape(problem) => io.report(refused, "roller: the area wasn't saved: {problem}")
      manifest.Refusal(refusal) => io.report(refused, "roller: {refusal}")
      store.FolderError(problem) => io.report(refused, "roller: {problem}")
      store_files.Damaged(damage) => io.report(damaged, "roller: {damage}")
      areas.DamagedArea(damage) => io.report(damaged, "roller: {damage}")
      io.Error(failure) => io.report(io_failed, "roller: {failure}")
    }
  }

  0
}

// The rest of this file has claims about the whole program. Stet takes those only in main's file.

// ---- How files are reached ----

// The store's path may lead somewhere else at any moment. So a command opens the folder once, as
// `run` claims, and reaches each of its files through that. Only its input is read by a path.
claim never uses files except [
  Folder.open_or_create,
  Folder.open_to_edit,
  Folder.open_to_read,
  Folder.exists,
  Folder.is_open_for_writing,
  Folder.list_names,
  Folder.lock,
  Folder.open,
  Folder.read,
  Folder.remove,
  Folder.save,
  Folder.save_new,
  Folder.stat,
  file_changes.save_many,
  file_changes.SaveBatch.stage,
  io.File.read_exact,
  io.File.size,
  io.reader_or_stdin,
  io.Reader.read_all,
]

// These are the only ways that files change, so no command can get around the rules below, or the
// one on `store.change`.
claim never uses files except [
  files.read,
  Folder.open_or_create,
  Folder.open_to_edit,
  Folder.lock,
  store.save,
  writing.write,
  areas.write,
  cleanup.remove,
  cleanup.remove_unfinished,
]

claim never uses store.save except [store.create, store.change]

// ---- The life of a run's or an area's file ----
// These three rules see to it that whichever manifest a kill leaves, its files are whole.

// 1. It's written only under an id that no manifest has ever listed.
claim before writing.write(_, id) inside store.change { rules.may_write(NumberedFile(:run, id)) }

claim before areas.write(_, id, _, _) inside store.change {
  rules.may_write(NumberedFile(:area, id))
}

// 2. It's listed only once it's durable. This can't be proved `inside store.change`, since only
// its callers know that their closures write to the same folder.
claim before store.save(folder, now) {
  rules.is_new_store()
    or (last store.load(folder) returned was
      and rules.lists_only_durable_runs(folder, was, now)
      and rules.lists_only_durable_areas(folder, was, now))
}

// 3. It's removed only once a manifest that doesn't list it is durable, or if none ever has.
claim before cleanup.remove(folder, file) inside store.change {
  if store.save called {
    last store.save(into, saved) returned _ and into.name == folder.name and not saved.lists(file)
  } else {
    rules.may_write(file)
  }
}

// ---- What a change may do to the passes, the shifts' numbers, the areas and the names ----

claim before store.save(_, now) inside store.change, store.create {
  rules.is_new_store()
    or (last store.load returned was
      and rules.keeps_sealed_passes(was, now)
      and rules.never_reuses_numbers(was, now)
      and rules.keeps_other_areas(was, now)
      and rules.adds_only_visible_names(was, now))
}
