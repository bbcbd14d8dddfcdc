// Refiling, also under faults and beside other commands. damage.tests has a refile of damaged
// files.
import server/scenarios { check_all_or_nothing, check_concurrent, run_command, write_file }
import ../main { with_store }
import ../model { Action, Model, sweep }
import ./helpers { area_state, dot, failure, has_run, output, run_all, triangle, whole_state }
import ./sessions {
  Offsets, RunNumber, Runs, Site, act, command_for, expect_reports_match, expect_store_matches,
  reach,
}

test "passes that went under the wrong shift can be refiled" with scenarios {
  with_store(() => {
    expect output("record mon", "0 0 1\n1 0 1\n2 0 1\n")
      == "mon: 3 new, 0 repeated, 3 in the shift\n"
    expect output("record mno", "0 0 2\n1 0 2\n") == "mno: 2 new, 0 repeated, 2 in the shift\n"
    expect output("refile mno mon") == "mon: 5 in the shift\n"
    expect run_command("s refile mno mon") == failure(1, "there's no shift mno")
    expect output("refile mon mon-night") == "mon-night: 5 in the shift\n"
    expect output("shifts") == "mon-night open 5\n"
    expect output("query 0 0 2 0 --need 2 --include-open")
      == "0 0 2 ok\n1 0 2 ok\n2 0 1 needs 1\n1 of 3 cells short of 2 passes\n"
  })
}

test "a refile keeps a shift's place, lists a new one last, and frees the old name" with scenarios {
  with_store(() => {
    run_all(["record mno a.log", "record sun", "record mon", "record teu", "record wed b.log"])
    _ = output("area mno", dot)
    expect output("refile mno mon") == "mon: 3 in the shift\n"
    expect output("refile teu tue") == "tue: 0 in the shift\n"
    expect output("record mno a.log") == "mno: 3 new, 0 repeated, 3 in the shift\n"
    expect output("shifts") == "sun open 0\nmon open 3\nwed open 2\ntue open 0\nmno open 3\n"
    expect output("refile sun wed") == "wed: 2 in the shift\n"
    expect output("areas") == "mno 1\n"
  })
}

test "a refiled pass counts once, even if both shifts had it or it's sent again" with scenarios {
  with_store(() => {
    run_all(["record mon a.log", "record mno b.log"])
    expect output("refile mno mon") == "mon: 4 in the shift, 1 repeated\n"
    expect output("record mon b.log") == "mon: 0 new, 2 repeated, 4 in the shift\n"
    expect output("refile mon tue") == "tue: 4 in the shift\n"
    expect output("record tue a.log") == "tue: 0 new, 3 repeated, 4 in the shift\n"

    // The old name is now another shift, whose passes are its own.
    run_all(["record mon b.log", "seal tue", "seal mon", "merge"])
    expect output("query 0 0 0 0 --need 3") == "0 0 3 ok\n0 of 1 cells short of 3 passes\n"
  })
}

test "a refile says how many passes both shifts had" with scenarios {
  with_store(() => {
    for shift in ["mon", "tue"] { _ = output("record {shift}", "0 0 1\n0 0 2\n") }
    expect output("refile tue mon") == "mon: 2 in the shift, 2 repeated\n"

    _ = output("record wed", "0 0 1\n0 0 2\n1 0 1\n")
    expect output("refile wed mon") == "mon: 3 in the shift, 2 repeated\n"
  })
}

type Small = Int where 0 <= it <= 1
type SmallLog = List<(Small, Small, RunNumber)>

// Adds up what a query gives each cell that a small log can cover.
fn sum_of_totals() -> Int {
  cells = output("query 0 0 1 1 --need 1 --include-open").lines()[..4]
  cells.sum(line => line.words().get(2)?.to_int() else panic("no total in {line}"))
}

test "a refile lowers the totals by just as many passes as it calls repeated" (
  from: SmallLog,
  to: SmallLog,
) with scenarios {
  with_store(() => {
    for (shift, log) in [("mno", from), ("mon", to)] {
      _ = output("record {shift}", log.map(((x, y, number)) => "{x} {y} {number}\n").join(""))
    }

    before = sum_of_totals()
    line = output("refile mno mon")
    after = sum_of_totals()
    repeats = if after == before { "" } else { ", {before - after} repeated" }
    expect line == "mon: {after} in the shift{repeats}\n"
  })
}

test "a refile that's refused changes nothing, and a sealed shift stays final" with scenarios {
  with_store(() => {
    run_all(["record mon a.log", "seal mon", "record tue b.log", "record empty"])
    before = whole_state.map(command => run_command(command))
    sealed = "shift mon is sealed, so its passes are final"
    (names, problem): (Str, Str) = each(
      ("wed tue", "there's no shift wed"),
      ("wed thu", "there's no shift wed"),
      ("wed wed", "there's no shift wed"),
      ("tue tue", "shift tue can't be refiled to itself"),
      ("mon tue", sealed),
      ("mon wed", sealed),
      ("tue mon", sealed),
      ("empty mon", sealed),
    )

    expect run_command("s refile {names}") == failure(1, problem)
    expect whole_state.map(command => run_command(command)) == before
  })
}

test "a refile takes two names of one word each, as the help says" with scenarios {
  with_store(() => {
    run_all(["record mon a.log"])
    for names in ["", "mon", "mon ''", "mon 'two words'", "'two words' mon", "mon tue wed"] {
      expect run_command("s refile {names}").exit_code == 2
    }

    expect output("shifts") == "mon open 3\n"
    expect run_command("--help").stdout.contains("refile FROM TO")
  })
}

test "a refile matches the model when both shifts have several blocks, anywhere on the grid" (
  site: Site,
  offsets: Offsets,
  by: Runs,
) with scenarios {
  set_time_limit(120s)
  with_store(() => {
    var model = Model {}
    for (shift, number) in [("mon", 1), ("tue", 2)] {
      act(edit model, :record(shift, sweep(site.corners((-reach, -reach, reach, reach)), [number])))
    }

    act(edit model, :record("tue", sweep(site.corners(offsets), by.numbers())))
    act(edit model, each(:refile("mon", "tue"), :refile("tue", "mon")))
    expect_reports_match(model, site.corners(offsets), 3)
  })
}

test "whatever fails, a shift is refiled whole or not at all" with scenarios {
  set_time_limit(120s)
  with_store(() => {
    run_all(["record sun a.log", "seal sun", "record mon a.log", "record mno b.log"])
    _ = output("area job", triangle)

    // The files that it replaces may stay until the next change, but no manifest lists them.
    (to, replaced): (Str, List<Text>) =
      each(("mon", ["s/000002.run", "s/000003.run"]), ("tue", ["s/000003.run"]))
    check_all_or_nothing("s refile mno {to}", reads: area_state, ignored_files: replaced)
  })
}

test "a refile whose line was printed survives whatever stops the command" with scenarios {
  set_time_limit(120s)
  with_store(() => {
    var model = Model {}
    act(edit model, :record("mon", [(0, 0, 1), (1, 1, 1)]))
    act(edit model, :record("mno", [(0, 0, 1), (2, 0, 7)]))
    action: Action = :refile("mno", each("mon", "tue"))
    printed = simulate(() => command_for(action).stdout)
    scenarios.power_loss()

    if printed != "" or output("shifts") != model.shift_list() { _ = model.apply(action) }
    expect_store_matches(model)

    // The next change removes any file that it left.
    run_all(["merge"])
    expect [1, 2, 3].count(id => has_run(id)) == model.shifts.size
  })
}

test "a refile can run beside any command on either of its shifts" with scenarios {
  set_time_limit(120s)
  with_store(() => {
    run_all(["record mon a.log", "record mno b.log"])
    write_file("c.log", "0 1 3\n")
    other = each(
      "record mno c.log",
      "record mon c.log",
      "seal mno",
      "seal mon",
      "discard mon",
      "refile mon mno",
      "refile mno tue",
      "query 0 0 1 1 --need 2 --include-open",
    )

    (first, second) = each(("refile mno mon", other), (other, "refile mno mon"))
    check_concurrent("s {first}", "s {second}", reads: whole_state)
  })
}
