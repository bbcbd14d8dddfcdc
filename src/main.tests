// The tests of commands run the real main on a simulated machine. This file sets that up, and
// commands/ has a file of them for each subject, with the helpers that they share in helpers.tests
// and sessions.tests.
import server/scenarios { remove_file, run_command }
import ./commands/helpers { failure, output, run_all }

// Runs a test on a machine that has two logs, which share a pass, and an empty store in "s".
pub fn with_store(scene: fn()) {
  logs: [(Str, [u8])] = [("a.log", "0 0 1\n1 0 1\n0 0 2\n"), ("b.log", "0 0 2\n1 1 2\n")]
  scenarios.run(main, autostart: false, files: logs, () => {
    run_all(["init"])
    scene()
  })
}

test "only init makes a store, and it never empties one" with scenarios {
  with_store(() => {
    expect run_command("t record mon a.log") == failure(1, "there's no store in t")
    expect run_command("t shifts") == failure(1, "there's no store in t")

    run_all(["record mon a.log", "init"])
    expect output("shifts") == "mon open 3\n"

    remove_file("s/manifest")
    expect run_command("s init")
      == failure(1, "the folder s has other files in it, and no manifest")
  })
}
