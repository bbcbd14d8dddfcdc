// These tests run the real main on a simulated machine.
import server/scenarios { remove_file, run_command, write_file }
import ./commands/helpers {
  dot, failure, output, road, run_all, store_contents, triangle, whole_state, with_old_store,
}

// Runs a test on a machine that has two logs, which share a pass, and an empty store in "s".
pub fn with_store(scene: fn()) {
  logs: [(Str, [u8])] = [("a.log", "0 0 1\n1 0 1\n0 0 2\n"), ("b.log", "0 0 2\n1 1 2\n")]
  scenarios.run(main, autostart: false, files: logs, () => {
    run_all(["init"])
    scene()
  })
}

test "a pass counts once, however often it's sent" with scenarios {
  with_store(() => {
    expect output("record mon a.log") == "mon: 3 new, 0 repeated, 3 in the shift\n"
    expect output("record mon a.log") == "mon: 0 new, 3 repeated, 3 in the shift\n"
    expect output("record mon b.log") == "mon: 1 new, 1 repeated, 4 in the shift\n"
    expect output("record tue", "0 0 1\n0 0 1\n") == "tue: 1 new, 1 repeated, 1 in the shift\n"
    expect output("record wed -", "") == "wed: 0 new, 0 repeated, 0 in the shift\n"
    expect output("shifts") == "mon open 4\ntue open 1\nwed open 0\n"
  })
}

test "a log with a bad line records nothing" with scenarios {
  with_store(() => {
    expect run_command("s record mon", "0 0 1\n0 0\n")
      == failure(1, "nothing was recorded: line 2: expected X Y PASS")
    expect run_command("s record mon x.log") == failure(4, `"x.log": no such file or folder`)
    expect run_command("s record 'two words' a.log").exit_code == 2
    expect output("shifts") == ""
  })
}

test "only init makes a store, and it never empties one" with scenarios {
  with_store(() => {
    expect run_command("t record mon a.log") == failure(1, "there's no store in t")
    expect run_command("t shifts") == failure(1, "there's no store in t")

    run_all(["record mon a.log", "init"])
    expect output("shifts") == "mon open 3\n"

    remove_file("s/manifest")
    expect run_command("s init")
      == failure(1, "the folder s has other files in it, and no manifest")
  })
}

test "a sealed shift is final" with scenarios {
  with_store(() => {
    run_all(["record mon a.log"])
    expect output("seal mon") == "mon: sealed with 3 passes\n"
    expect output("seal mon") == "mon: sealed with 3 passes\n"

    refusal = failure(1, "shift mon is sealed, so its passes are final")
    expect run_command("s record mon b.log") == refusal
    expect run_command("s discard mon") == refusal
    expect run_command("s seal tue") == failure(1, "there's no shift tue")
    expect output("shifts") == "mon sealed 3\n"
  })
}

// Don't update these bytes. Stores like this one are in use.
test "a store that the first release wrote can still be read and changed" with scenarios {
  files = [
    (
      "s/manifest",
      "800d042a84f401e54f52c3a6c8a105ec05733fd85dba91d0e318290301181b1bb26d22b203"
        + "0464436d6f6e82c74a766bc179c003004377656482c74a766bc1971785ec05733fd85dba91"
        + "d0e3182801030c1bb491890502",
    ),
    (
      "s/000001.run",
      "d5aad5aad5aad5aa95010001abd5aad5aad5aad52a00010000ac0281ceb7a105d74687ab"
        + "43b402c7fcfa1f55555555555555951bc3ecaed81f00000000000000c000181b",
    ),
    (
      "s/000003.run",
      "8080808080808080c001020181ceb7a105d74687ab43b402c7fcfa1f00000000000000c0"
        + "1bf150a8e31f00000000000000c0000c",
    ),
  ]

  with_old_store(files, () => {
    expect output("shifts") == "mon sealed 3\nwed open 1\n" and output("areas") == ""
    expect output("area dot", dot) == "dot: 1 cell\n"
    expect output("record wed", "0 0 1\n") == "wed: 0 new, 1 repeated, 1 in the shift\n"
    run_all(["seal wed", "merge"])
    expect output("query -1 0 0 0 --need 3")
      == "-1 0 1 needs 2\n0 0 3 ok\n1 of 2 cells short of 3 passes\n"
  })
}

test "a merge leaves one file, and the same totals" with scenarios {
  with_store(() => {
    run_all(["record mon a.log", "seal mon", "record tue b.log", "seal tue", "record wed a.log"])
    before = whole_state.map(command => run_command(command))
    expect output("merge") == "merged 2 files\n"
    expect output("merge") == "nothing to merge\n"
    expect whole_state.map(command => run_command(command)) == before
  })
}

test "areas are listed oldest first, and one that's replaced keeps its place" with scenarios {
  with_store(() => {
    write_file("road.txt", road)
    expect output("area road road.txt") == "road: 44 cells\n"
    expect output("area dot -", dot) == "dot: 1 cell\n"
    expect output("area yard", "outline 1 1 100 1 100 20 1 20\n") == "yard: 2000 cells\n"
    expect output("area road", triangle) == "road: 6 cells\n"
    expect output("areas") == "road 6\ndot 1\nyard 2000\n"

    expect output("forget road") == ""
    expect run_command("s forget road") == failure(1, "there's no area road")
    expect run_command("s check road --need 1") == failure(1, "there's no area road")
    run_all(["area road road.txt", "init"])
    expect output("areas") == "dot 1\nyard 2000\nroad 44\n"

    files = [1, 2, 3, 4, 5].filter(id => scenarios.read_file_bytes("s/00000{id}.area") is not none)
    expect files == [2, 3, 5]
  })
}

test "an area that's refused changes nothing" with scenarios {
  with_store(() => {
    _ = output("area road", road)
    (text, problem) = each(
      (
        "outline 0 0 3 0 0 3\nhole 1 1 2 2\n",
        "line 2: expected outline or hole, and then three or more corners X Y",
      ),
      ("", "it has no cells"),
      ("hole 0 0 9 0 0 9\n", "it has no cells"),
      ("{dot}hole -1 -1 3 -1 -1 3\n", "it has no cells"),
      ("outline 0 0 1 0 0 1000001\n", "two corners are over 1000000 apart in X or Y"),
    )

    expect run_command("s area road", text) == failure(1, "the area wasn't saved: {problem}")
    expect run_command("s area 'two words'", dot).exit_code == 2
    expect run_command("s area road x.txt") == failure(4, `"x.txt": no such file or folder`)
    expect run_command("t area road", dot) == failure(1, "there's no store in t")
    expect output("areas") == "road 44\n"
  })
}

test "areas and shifts leave each other alone, even under one name" with scenarios {
  with_store(() => {
    run_all(["record mon a.log", "seal mon", "record tue b.log"])
    before = whole_state.map(command => run_command(command))
    expect run_command("s forget tue") == failure(1, "there's no area tue")
    for name in ["mon", "tue", "wed"] { _ = output("area {name}", triangle) }
    run_all(["forget mon"])
    expect whole_state.map(command => run_command(command)) == before

    expect run_command("s seal wed") == failure(1, "there's no shift wed")
    run_all(["discard tue", "record wed a.log", "seal wed", "merge"])
    expect output("areas") == "tue 6\nwed 6\n"
  })
}

test "a log doesn't count twice under a name with a zero-width space" with scenarios {
  with_store(() => {
    _ = output("record mon", "0 0 1\n")
    run_all(["seal mon"])
    result = run_command("s record mon\u{200b}", "0 0 1\n")
    expect result.exit_code == 1 and result.stdout == "" and result.stderr.contains("U+200B")
    expect output("shifts") == "mon sealed 1\n"
  })
}

test "a new name is refused by its first invisible character, and nothing changes" with scenarios {
  with_store(() => {
    run_all(["record mon a.log"])
    before = store_contents()
    (command, input) = each(("record", "0 0 1\n"), ("refile mon", ""), ("area", dot))
    (name, code): (Str, Str) = each(
      ("\u{ad}mon", "00AD"),
      ("mon\u{200b}", "200B"),
      ("m\u{2060}o\u{200b}n", "2060"),
      ("\u{feff}", "FEFF"),
      ("mon\u{3164}", "3164"),
      ("mon\u{fe0f}", "FE0F"),
      ("mon\u{e0fff}", "E0FFF"),
    )

    expect run_command("s {command} {name}", input)
      == failure(1, "a new name can't have the invisible character U+{code}")
    for bad in ["mon\u{200e}", "mon\u{202e}", "'{name} two'"] {
      expect run_command("s {command} {bad}", input).exit_code == 2
    }

    expect store_contents() == before
  })
}

test "other names that look alike are different" with scenarios {
  with_store(() => {
    names = ["mon", "m\u{43e}n", "caf\u{e9}", "cafe\u{301}"]
    for name in names { _ = output("record {name}") }
    expect output("shifts") == names.map(name => "{name} open 0\n").join("")
  })
}

// Don't update these bytes. An earlier build wrote them, when such names were allowed.
test "a name with an invisible character keeps working while the store has it" with scenarios {
  files = [
    (
      "s/manifest",
      "445f271a86f40144063a40e54f52c3a6c86062466a6f62e2808b83d85d1c9c87ab01011a796aaf0202"
        + "0364466d6f6ee2808b82c74a766bc1971785ec05733fd85dba91d0e3182801010c1b0a2940ba0043"
        + "74756582c74a766bc1971785ec05733fd85dba91d0e3182801020c1ba6955cf601",
    ),
    (
      "s/000001.run",
      "8080808080808080c001000181ceb7a105d74687ab43b402c7fcfa1f00000000000000c0"
        + "1b1f60edc41f00000000000000c0000c",
    ),
    (
      "s/000002.run",
      "8080808080808080c001010281ceb7a105d74687ab43b402c7fcfa1f00000000000000c0"
        + "1b9c0b1fc41f00000000000000c0000c",
    ),
    ("s/000001.area", "81f13aa102503bab69c0a7eea3028badf8b2000000000000"),
  ]

  with_old_store(files, () => {
    (mon, job) = ("mon\u{200b}", "job\u{200b}")
    expect output("record {mon}", "0 0 3\n") == "{mon}: 1 new, 0 repeated, 2 in the shift\n"
    expect output("refile tue {mon}") == "{mon}: 3 in the shift\n"
    expect output("area {job}", triangle) == "{job}: 6 cells\n"
    expect output("check {job} --need 3 --include-open --show summary")
      == "5 of 6 cells short of 3 passes\n"

    // A shift's name doesn't let an area have it, nor the other way round.
    expect run_command("s area {mon}", dot).exit_code == 1
    expect run_command("s record {job}").exit_code == 1

    run_all([each("seal {mon}", "discard {mon}", "refile {mon} mon"), "forget {job}"])
    expect run_command("s record {mon}").exit_code == 1
    expect run_command("s area {job}", dot).exit_code == 1
  })
}

test "a carriage return doesn't hide passes or rings behind a comment" with scenarios {
  with_store(() => {
    (command, text, line) = each(
      ("record mon", "# roller 7\r0 0 1\r1 0 1\r\n", "line 1"),
      ("record mon", "5 0 3\n# roller 7\r0 0 3\r1 0 3\r\n", "line 2"),
      ("area job", "outline 0 0 1 0 1 1 0 1 # road\routline 5 0 6 0 6 1 5 1\r\n", "line 1"),
    )

    before = store_contents()
    result = run_command("s {command}", text)
    expect result.exit_code == 1 and result.stdout == ""
    expect result.stderr.contains(line) and result.stderr.contains("carriage return")
    expect store_contents() == before
  })
}
