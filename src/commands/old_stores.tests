// Stores that earlier builds wrote.
import codec
import server/scenarios { run_command, write_file }
import ../main { with_store }
import ./helpers { dot, output, run_all, triangle }

// Runs a test on a store whose files have these bytes, which are in hex.
fn with_old_store(files: [(Str, Text)], scene: fn()) {
  with_store(() => {
    for (path, hex) in files { write_file(path, codec.from_hex(hex) else panic("bad hex")) }
    scene()
  })
}

// Don't update these bytes. Stores like this one are in use.
test "a store that the first release wrote can still be read and changed" with scenarios {
  files = [
    (
      "s/manifest",
      "800d042a84f401e54f52c3a6c8a105ec05733fd85dba91d0e318290301181b1bb26d22b203"
        + "0464436d6f6e82c74a766bc179c003004377656482c74a766bc1971785ec05733fd85dba91"
        + "d0e3182801030c1bb491890502",
    ),
    (
      "s/000001.run",
      "d5aad5aad5aad5aa95010001abd5aad5aad5aad52a00010000ac0281ceb7a105d74687ab"
        + "43b402c7fcfa1f55555555555555951bc3ecaed81f00000000000000c000181b",
    ),
    (
      "s/000003.run",
      "8080808080808080c001020181ceb7a105d74687ab43b402c7fcfa1f00000000000000c0"
        + "1bf150a8e31f00000000000000c0000c",
    ),
  ]

  with_old_store(files, () => {
    expect output("shifts") == "mon sealed 3\nwed open 1\n" and output("areas") == ""
    expect output("area dot", dot) == "dot: 1 cell\n"
    expect output("record wed", "0 0 1\n") == "wed: 0 new, 1 repeated, 1 in the shift\n"
    run_all(["seal wed", "merge"])
    expect output("query -1 0 0 0 --need 3")
      == "-1 0 1 needs 2\n0 0 3 ok\n1 of 2 cells short of 3 passes\n"
  })
}

// Don't update these bytes. An earlier build wrote them, when such names were allowed.
test "a name with an invisible character keeps working while the store has it" with scenarios {
  files = [
    (
      "s/manifest",
      "445f271a86f40144063a40e54f52c3a6c86062466a6f62e2808b83d85d1c9c87ab01011a796aaf0202"
        + "0364466d6f6ee2808b82c74a766bc1971785ec05733fd85dba91d0e3182801010c1b0a2940ba0043"
        + "74756582c74a766bc1971785ec05733fd85dba91d0e3182801020c1ba6955cf601",
    ),
    (
      "s/000001.run",
      "8080808080808080c001000181ceb7a105d74687ab43b402c7fcfa1f00000000000000c0"
        + "1b1f60edc41f00000000000000c0000c",
    ),
    (
      "s/000002.run",
      "8080808080808080c001010281ceb7a105d74687ab43b402c7fcfa1f00000000000000c0"
        + "1b9c0b1fc41f00000000000000c0000c",
    ),
    ("s/000001.area", "81f13aa102503bab69c0a7eea3028badf8b2000000000000"),
  ]

  with_old_store(files, () => {
    (mon, job) = ("mon\u{200b}", "job\u{200b}")
    expect output("record {mon}", "0 0 3\n") == "{mon}: 1 new, 0 repeated, 2 in the shift\n"
    expect output("refile tue {mon}") == "{mon}: 3 in the shift\n"
    expect output("area {job}", triangle) == "{job}: 6 cells\n"
    expect output("check {job} --need 3 --include-open --show summary")
      == "5 of 6 cells short of 3 passes\n"

    // A shift's name doesn't let an area have it, nor the other way round.
    expect run_command("s area {mon}", dot).exit_code == 1
    expect run_command("s record {job}").exit_code == 1

    run_all([each("seal {mon}", "discard {mon}", "refile {mon} mon"), "forget {job}"])
    expect run_command("s record {mon}").exit_code == 1
    expect run_command("s area {job}", dot).exit_code == 1
  })
}
