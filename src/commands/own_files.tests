// Which files in the store's folder are removed. My own have to stay, and what a kill left has to
// go.
import file_details
import io { Folder }
import server/scenarios { read_file, run_command, write_file }
import ../main { with_store }
import ../model { Model }
import ./helpers { dot, output, pause_at_each_operation, run_all, store_names, triangle }
import ./sessions { Step, act, expect_store_matches }

test "a change removes the runs that it replaces or a kill left, and no other files"
    with scenarios {
  with_store(() => {
    // These are what a kill leaves just after a save of the manifest, and just before one.
    run_all(["record mon a.log"])
    run = scenarios.read_file_bytes("s/000001.run") else panic("mon should have a run")
    run_all(["record mon a.log"])
    for path in ["s/000001.run", "s/000003.run"] { write_file(path, run) }

    write_file("s/20270105.run", run)  // my own copy
    unfinished = "s/.000008.run.0123456789abcdef.saving~"
    write_file(unfinished, "left by a kill")
    write_file("s/notes.txt", "mine")
    run_all(["record mon b.log"])
    expect store_names() == ["000003.run", "20270105.run", "manifest", "notes.txt"]
    expect read_file("s/notes.txt") == "mine"
  })
}

test "my logs and areas' files stay in the store's folder, though they're named like its own"
    with scenarios {
  with_store(() => {
    mine: List<(Text, Text)> = [
      ("s/20270105.run", "0 0 1\n0 0 2\n"),
      ("s/20270106.run", "0 0 1\r\n0 0 2 # the second run\r\n\r\n1 0 1\r\n"),
      ("s/104233.area", "outline 0 0 1 0 1 1 0 1\n"),
      ("s/000001.run", "5 5 1\n"),
    ]

    for (path, text) in mine { write_file(path, text) }
    expect output("record tue s/20270105.run") == "tue: 2 new, 0 repeated, 2 in the shift\n"
    expect output("record wed s/20270106.run") == "wed: 3 new, 0 repeated, 3 in the shift\n"
    expect output("area job s/104233.area") == "job: 4 cells\n"
    for (path, text) in mine { expect read_file(path) == text }
  })
}

// What I might keep in the store's folder.
type Belonging = log | outline | empty_file | junk(List<u8>) | link | broken_link | empty_folder

// Puts it at this name in the store's folder, unless that's taken. Returns whether it did.
fn put_if_free(name: Str, belonging: Belonging) -> Bool {
  if store_names().has(name) { return false }
  path: Path = "s/{name}"
  scenarios.main_host().run_function(() => {
    match belonging {
      :log => write_file("s/{name}", "0 0 1\n")
      :outline => write_file("s/{name}", triangle)
      :empty_file => write_file("s/{name}", "")
      :junk(contents) => write_file("s/{name}", contents)
      :link => file_details.make_symlink("manifest", path)
      :broken_link => file_details.make_symlink("nowhere", path)
      :empty_folder => io.make_folders(path)
    }

    io.sync("s")  // Or else a power cut could take a new link.
  })

  true
}

// Returns what has this name in the store's folder: its identity, its time and any contents.
fn look_at(name: Str) -> (io.Stat?, List<u8>?) {
  stat = scenarios.main_host().run_function(() => Folder.open_to_read("s").stat(name))
  (stat, if stat?.kind is some(:file) { scenarios.read_file_bytes("s/{name}") } else { none })
}

// How many files the store needs just after a merge, with its manifest.
fn merged_file_count() -> Int {
  shifts = output("shifts")
  1 + shifts.count(" open ") + Int(shifts.contains(" sealed ")) + output("areas").lines().size
}

// The store has used these numbers, is about to, or soon will.
type LowNumber = Int where 0 <= it <= 6
type MyName = run(LowNumber) | area(LowNumber) | dated | other_programs_save | other_programs_tree

fn MyName.spelled(self) -> Text {
  match self {
    :run(number) => "00000{number}.run"
    :area(number) => "00000{number}.area"
    :dated => "20270105.run"
    :other_programs_save => ".notes.txt.0123456789abcdef.saving~"
    :other_programs_tree => ".partial-tree-of-photos"
  }
}

type Chore = put(MyName, Belonging) | step(Step) | save_area | forget_area
type Chores = List<Chore> where it.size <= 20

test "whatever I keep in the store's folder, commands work as usual and leave it as it is" (
  chores: Chores,
) with scenarios {
  set_time_limit(120s)
  with_store(() => {
    var model = Model {}, has_area = false, mine = Map<Text, (io.Stat?, List<u8>?)>()
    for chore in chores {
      match chore {
        :put(name, belonging) => {
          spelled = name.spelled()
          if put_if_free(spelled, belonging) { mine[spelled] = look_at(spelled) }
        }
        :step(step) => act(edit model, step.action())
        :save_area => {
          expect output("area job", dot) == "job: 1 cell\n"
          has_area = true
        }
        :forget_area => {
          expect run_command("s forget job").exit_code == Int(not has_area)
          has_area = false
        }
      }
    }

    run_all(["merge"])
    for name, before in mine { expect look_at(name) == before }
    expect_store_matches(model)
    expect output("areas") == if has_area { "job 1\n" } else { "" }
    expect store_names().size == mine.size + merged_file_count()
  })
}

test "a file of mine that takes the next name during a change isn't overwritten" with scenarios {
  set_time_limit(120s)
  with_store(() => {
    write_file("job.txt", triangle)
    (command, name) = each(("record mon a.log", "000001.run"), ("area job job.txt", "000001.area"))
    (result, was_put) =
      pause_at_each_operation(80, () => run_command("s {command}"), () => put_if_free(name, :log))
    if was_put != true { return }

    // If it came after the name was chosen, the command has to be run again.
    if result.exit_code != 0 {
      expect result.exit_code == 4 and result.stderr.contains(name) and store_names().size == 2
      run_all([command])
    }

    expect read_file("s/{name}") == "0 0 1\n"
    expect output("shifts") + output("areas") is "mon open 3\n" | "job 6\n"
  })
}

test "the next change clears what a stopped one left among my files, and only that" with scenarios {
  set_time_limit(120s)
  with_store(() => {
    run_all(["record mon a.log", "seal mon", "record tue b.log"])
    _ = output("area job", dot)
    mine = ["000000.run", "000003.run", "000005.run", "000002.area"]
    for name in mine { expect put_if_free(name, :log) }

    command = each("record tue", "area job")
    _ = simulate(() => run_command("s {command}", if command == "area job" { dot } else { "" }))
    run_all(["merge"])
    for name in mine { expect read_file("s/{name}") == "0 0 1\n" }
    expect store_names().size == mine.size + merged_file_count()
  })
}
