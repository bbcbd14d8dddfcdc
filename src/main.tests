// The tests of commands run the real main on a simulated machine. This file sets that up, and
// commands/ has a file of them for each subject, with the helpers that they share in helpers.tests
// and sessions.tests.
import server/scenarios { remove_file, run_command }
import ./commands/helpers { failure, output, run_all }

// Runs a test on a machine that has two logs, which share a pass, and an empty store in "s".
pub fn with_store(scene: fn()) {
  logs: [(Str, [u8])] = [("a.log", "0 0 1\n1 0 1\n0 0 2\n"), ("b.log", "0 0 2\n1 1 2\n")]
  scenarios.run(main, autostart: false, files: logs, () => {
    run_all(["init"])
    scene()
  })
}

test "only init makes a store, and it never empties one" with scenarios {
  with_store(() => {
    expect run_command("t record mon a.log") == failure(1, "there's no store in t")
    expect run_command("t shifts") == failure(1, "there's no store in t")

    run_all(["record mon a.log", "init"])
    expect output("shifts") == "mon open 3\n"

    remove_file("s/manifest")
    expect run_command("s init")
      == failure(1, "the folder s has other files in it, and no manifest")
  })
}

test "a day goes from a log to the cells of an area that need more rolling" with scenarios {
  with_store(() => {
    log = "0 0 1\n1 0 1\n2 0 1\n0 1 1 # turning\u{c}1 1 1\n0 0 2\n1 0 2\n1 0 2\n"
    expect output("record mon", log) == "mon: 6 new, 1 repeated, 6 in the shift\n"
    expect output("seal mon") == "mon: sealed with 6 passes\n"
    expect run_command("s discard mon")
      == failure(1, "shift mon is sealed, so its passes are final")
    expect output("merge") == "nothing to merge\n"
    expect output("area ramp", "outline 0 0 2 0 0 2\n") == "ramp: 6 cells\n"
    expect output("areas") == "ramp 6\n"
    expect output("check ramp --need 2 --show short").lines() == [
      "0 2 0 needs 2",
      "0 1 1 needs 1",
      "1 1 0 needs 2",
      "2 0 1 needs 1",
      "4 of 6 cells short of 2 passes",
    ]
  })
}
