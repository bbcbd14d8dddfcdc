// Recording, sealing and merging shifts, when nothing goes wrong.
import server/scenarios { run_command }
import ../main { with_store }
import ./helpers { failure, output, run_all, whole_state }

test "a pass counts once, however often it's sent" with scenarios {
  with_store(() => {
    expect output("record mon a.log") == "mon: 3 new, 0 repeated, 3 in the shift\n"
    expect output("record mon a.log") == "mon: 0 new, 3 repeated, 3 in the shift\n"
    expect output("record mon b.log") == "mon: 1 new, 1 repeated, 4 in the shift\n"
    expect output("record tue", "0 0 1\n0 0 1\n") == "tue: 1 new, 1 repeated, 1 in the shift\n"
    expect output("record wed -", "") == "wed: 0 new, 0 repeated, 0 in the shift\n"
    expect output("shifts") == "mon open 4\ntue open 1\nwed open 0\n"
  })
}

test "a sealed shift is final" with scenarios {
  with_store(() => {
    run_all(["record mon a.log"])
    expect output("seal mon") == "mon: sealed with 3 passes\n"
    expect output("seal mon") == "mon: sealed with 3 passes\n"

    refusal = failure(1, "shift mon is sealed, so its passes are final")
    expect run_command("s record mon b.log") == refusal
    expect run_command("s discard mon") == refusal
    expect run_command("s seal tue") == failure(1, "there's no shift tue")
    expect output("shifts") == "mon sealed 3\n"
  })
}

test "a merge leaves one file, and the same totals" with scenarios {
  with_store(() => {
    run_all(["record mon a.log", "seal mon", "record tue b.log", "seal tue", "record wed a.log"])
    before = whole_state.map(command => run_command(command))
    expect output("merge") == "merged 2 files\n"
    expect output("merge") == "nothing to merge\n"
    expect whole_state.map(command => run_command(command)) == before
  })
}
