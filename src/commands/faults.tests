// A kill, a power cut or a failing disk at any file operation. refiling.tests has a refile's.
import server/scenarios { check_all_or_nothing, run_command, write_file }
import ../main { with_store }
import ../model { Action }
import ./helpers { area_state, dot, has_run, output, run_all, triangle, whole_state }
import ./sessions {
  command_for, expect_reports_match, expect_store_matches, record_and_seal, tiered_store,
}

test "whatever fails, a store is made whole or not at all" with scenarios {
  with_store(() => check_all_or_nothing("t init", reads: ["t shifts"]))
}

test "whatever fails, a log is recorded whole or not at all" with scenarios {
  with_store(() => {
    run_all(["record mon a.log"])
    check_all_or_nothing("s record {each("mon", "tue")} b.log", reads: whole_state)
  })
}

test "whatever fails, a shift is discarded whole or not at all" with scenarios {
  with_store(() => {
    run_all(["record mon a.log"])

    // Its file may stay until the next change, but no manifest lists it.
    check_all_or_nothing("s discard mon", reads: whole_state, ignored_files: ["s/000001.run"])
  })
}

test "whatever fails, a shift is sealed whole or not at all" with scenarios {
  with_store(() => {
    run_all(["record mon a.log"])
    check_all_or_nothing("s seal mon", reads: whole_state)
  })
}

test "whatever fails in a seal that goes on to merge, no pass is lost or doubled" with scenarios {
  with_store(() => {
    run_all(["record mon b.log", "seal mon", "record tue a.log"])
    check_all_or_nothing("s seal tue", reads: whole_state)
  })
}

test "a confirmed seal survives whatever stops the command afterward" with scenarios {
  with_store(() => {
    run_all(["record mon b.log", "seal mon", "record tue a.log"])
    printed = simulate(() => run_command("s seal tue").stdout)
    scenarios.power_loss()
    if printed.contains("sealed") {
      expect output("shifts") == "mon sealed 2\ntue sealed 3\n"
      expect output("query 0 0 0 0 --need 3") == "0 0 3 ok\n0 of 1 cells short of 3 passes\n"
    }
  })
}

test "a seal that's stopped as it merges files of several blocks keeps its word" with scenarios {
  set_time_limit(120s)
  with_store(() => {
    var model = tiered_store(1100)
    printed = simulate(() => run_command("s seal tue").stdout)
    scenarios.power_loss()

    is_sealed = output("shifts").contains("tue sealed")
    expect is_sealed or printed == ""
    if is_sealed { _ = model.apply(:seal("tue")) }
    expect output("query 0 0 2 1 --need 3") == model.report((0, 0, 2, 1), 3, includes_open: false)
  })
}

test "whatever fails in a merge, no pass is lost or doubled" with scenarios {
  with_store(() => {
    run_all(["record mon a.log", "seal mon", "record tue b.log", "seal tue"])
    check_all_or_nothing("s merge", reads: whole_state)
  })
}

test "whatever fails in a merge that leaves an older file in place, no pass is lost or doubled"
    with scenarios {
  set_time_limit(120s)
  with_store(() => {
    var model = tiered_store(4)
    check_all_or_nothing("s seal tue", reads: whole_state)

    _ = model.apply(:seal("tue"))
    expect has_run(1) and not has_run(2) and not has_run(3)
    expect_reports_match(model, (0, 0, 2, 1), 3)
  })
}

test "whatever fails, an area is saved or replaced whole or not at all" with scenarios {
  set_time_limit(120s)
  with_store(() => {
    run_all(["record mon a.log", "seal mon"])
    if each(false, true) { _ = output("area job", dot) }
    write_file("job.txt", triangle)
    check_all_or_nothing("s area job job.txt", reads: area_state)
  })
}

test "whatever fails, an area is forgotten whole or not at all" with scenarios {
  with_store(() => {
    run_all(["record mon a.log", "seal mon"])
    _ = output("area job", triangle)

    // Its file may stay until the next change, but no manifest lists it.
    check_all_or_nothing("s forget job", reads: area_state, ignored_files: ["s/000001.area"])
  })
}

test "whatever fails in a seal that goes on to merge, an area stays whole" with scenarios {
  set_time_limit(120s)
  with_store(() => {
    _ = output("area job", triangle)
    run_all(["record mon b.log", "seal mon", "record tue a.log"])
    check_all_or_nothing("s seal tue", reads: area_state)
  })
}

test "an area whose line was printed survives whatever stops the command" with scenarios {
  with_store(() => {
    _ = output("area job", dot)
    printed = simulate(() => run_command("s area job", triangle).stdout)
    scenarios.power_loss()
    listed = output("areas")
    expect listed == "job 6\n" or (printed == "" and listed == "job 1\n")
  })
}

// The second command takes the run id, and perhaps the shift number, that the first was using.
test "what a stopped command leaves behind doesn't get into a different one" with scenarios {
  set_time_limit(120s)
  with_store(() => {
    var model = tiered_store(4)
    first: Action = each(
      :record("wed", [(0, 0, 1), (1, 1, 1)]),
      :seal("tue"),
      :merge,
      :discard("tue"),
      :refile("tue", "wed"),
    )
    result = simulate(() => command_for(first))

    var with_first = copy model
    _ = with_first.apply(first)

    log = [(0, 0, 1), (2, 0, 7)]
    record_and_seal(edit model, "thu", log)
    _ = with_first.apply(:record("thu", log))
    _ = with_first.apply(:seal("thu"))
    scenarios.power_loss()

    // A command that didn't report success may have been done or not, but never in part.
    if result.exit_code == 0 or output("shifts") != model.shift_list() { model = with_first }
    expect_store_matches(model)
  })
}

test "a day's commands can be retried through any fault, and each pass counts once" with scenarios {
  set_time_limit(120s)
  with_store(() => {
    var model = tiered_store(4)
    log = [(0, 0, 1), (1, 1, 1)]
    day: List<Action> = [
      :record("tue", log),
      :seal("tue"),
      :record("wed", log),
      :seal("wed"),
      :merge,
    ]

    // The engineer stops at the first command that fails, and later goes on from there.
    failed_at = simulate(() => day.find_where(action => command_for(action).exit_code != 0))
    for action in day[failed_at else day.size..] { expect command_for(action).exit_code == 0 }

    scenarios.power_loss()
    for action in day { _ = model.apply(action) }
    expect output("shifts") == model.shift_list()
    expect output("query 0 0 2 1 --need 3") == model.report((0, 0, 2, 1), 3, includes_open: false)
  })
}
