// Commands that run at the same time, and a store that's moved while it's in use. refiling.tests
// has a refile beside other commands.
import file_details
import tasks
import server/scenarios { CommandResult, check_concurrent, run_command, write_file }
import ../main { with_store }
import ../model { Action, sweep }
import ./helpers {
  area_state, dot, output, pause_at_each_operation, run_all, triangle, whole_state,
}
import ./sessions { act, command_for, expect_reports_match, expect_store_matches, tiered_store }

test "two logs that are recorded at once are both kept" with scenarios {
  with_store(() => check_concurrent("s record mon a.log", "s record mon b.log", reads: [
    "s shifts",
  ]))
}

test "a log that races a seal is in the shift or refused" with scenarios {
  with_store(() => {
    run_all(["record mon a.log"])
    (first, second) = each(("seal mon", "record mon b.log"), ("record mon b.log", "seal mon"))
    check_concurrent("s {first}", "s {second}", reads: whole_state)
  })
}

test "a merge can run beside any other command" with scenarios {
  set_time_limit(120s)
  with_store(() => {
    run_all(["record mon a.log", "seal mon", "record tue b.log", "seal tue", "record wed a.log"])
    other = each("query 0 0 1 1 --need 2", "record wed b.log", "merge")
    (first, second) = each(("merge", other), (other, "merge"))
    check_concurrent("s {first}", "s {second}", reads: whole_state)
  })
}

test "two areas that are saved at once are both kept, and so is a seal beside one" with scenarios {
  set_time_limit(120s)
  with_store(() => {
    run_all(["record mon a.log"])
    write_file("job.txt", triangle)
    other = each("area other job.txt", "seal mon")
    check_concurrent("s area job job.txt", "s {other}", reads: area_state)
  })
}

test "a query sees the store before or after a change that removes its files" with scenarios {
  with_store(() => {
    run_all(["record mon a.log"])
    change = each("record mon b.log", "discard mon")
    check_concurrent("s query 0 0 1 1 --need 2 --include-open", "s {change}", reads: whole_state)
  })
}

test "a query beside two seals and a merge counts each shift whole and once" with scenarios {
  set_time_limit(120s)
  with_store(() => {
    var model = tiered_store(4)
    act(edit model, :record("wed", sweep((0, 0, 1, 1), [1, 2])))

    // Sealing and merging don't change this report, so it has just one right answer.
    query = "s query 0 0 2 1 --need 3 --include-open"
    commands = ["s seal tue", "s seal wed", "s merge", query]
    results = simulate(only: [], () => tasks.map(commands, command => run_command(command)))
    expect results.all(result => result.exit_code == 0 and result.stderr == "")
    expect results[3].stdout == model.report((0, 0, 2, 1), 3, includes_open: true)

    for shift in ["tue", "wed"] { _ = model.apply(:seal(shift)) }
    expect_reports_match(model, (0, 0, 2, 1), 3)
  })
}

test "a check or a list of areas sees one moment, whatever changes while it waits" with scenarios {
  set_time_limit(120s)
  with_store(() => {
    run_all(["record mon a.log"])
    for name in ["first", "job"] { _ = output("area {name}", dot) }
    write_file("job.txt", triangle)

    reading = each("s check job --need 9 --include-open", "s areas")
    changes = each(
      ["area job job.txt", "discard mon"],
      ["discard mon", "area job job.txt"],
      ["forget job", "discard mon"],
      ["forget first", "area job job.txt"],
    )

    var answers: List<CommandResult> = [run_command(reading)]
    (result, later) = pause_at_each_operation(
      30,
      () => run_command(reading),
      () => {
        changes.map(change => {
          _ = output(change)
          run_command(reading)
        })
      },
    )

    answers.extend(later else [])
    expect answers.has(result)
  })
}

// Makes "current" a link to this folder, in one step.
fn point_link_at(target: Path) {
  scenarios.main_host().edit_disk(disk => {
    with Fs, Disk, FileInfo, FileControl = edit disk {
      file_details.make_symlink(target, "next")
      expect Fs.rename(:path("next"), :path("current")) is :done
    }
  })
}

test "a link that's pointed at another store during a merge doesn't cost that store its shifts"
    with scenarios {
  with_store(() => {
    run_all(["record mon a.log", "seal mon", "record tue b.log", "seal tue"])
    for command in ["init", "record sun b.log", "seal sun"] {
      expect run_command("t {command}").exit_code == 0
    }

    point_link_at("s")
    _ = pause_at_each_operation(100, () => run_command("current merge"), () => point_link_at("t"))
    expect run_command("t shifts").stdout == "sun sealed 2\n"
  })
}

fn rename(from: Path, to: Path) {
  scenarios.main_host().edit_disk(disk => {
    with Fs = edit disk { expect Fs.rename(:path(from), :path(to)) is :done }
  })
}

fn swap_stores() {
  rename("s", "aside")
  rename("t", "s")
  rename("aside", "t")
}

test "a command keeps to one store, even if another takes its name meanwhile" with scenarios {
  set_time_limit(120s)
  with_store(() => {
    // The stores have shifts with the same names, in runs with the same ids.
    var second = tiered_store(2)
    rename("s", "t")
    run_all(["init"])
    var first = tiered_store(4)

    action: Action = each(
      :record("tue", [(1, 1, 1)]),
      :seal("tue"),
      :discard("tue"),
      :refile("tue", "wed"),
      :merge,
    )
    (result, swapped) = pause_at_each_operation(100, () => command_for(action), swap_stores)
    if swapped is none { return }

    // It's as if the command had run just before the swap, or just after it.
    expect result.exit_code == 0 and result.stderr == ""
    has_changed_second = output("shifts") != second.shift_list()
    printed = if has_changed_second { second.apply(action) } else { first.apply(action) }
    if action is not :merge { expect result.stdout == printed }
    expect_store_matches(second)
    swap_stores()
    expect_store_matches(first)
  })
}
