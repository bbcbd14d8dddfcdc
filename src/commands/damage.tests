// What each command does with a file that's damaged or missing.
import server/scenarios { CommandResult, remove_file, run_command, write_file }
import ../main { with_store }
import ../model { Model, log_text, sweep }
import ./helpers {
  damage, dot, failure, has_run, output, road, run_all, store_contents, store_names, whole_state,
}
import ./sessions { act, expect_reports_match, record_and_seal }

test "a manifest that has been emptied or zeroed isn't taken for an empty store" with scenarios {
  with_store(() => {
    run_all(["record mon a.log", "seal mon"])
    write_file("s/manifest", List.filled(each(0, 4, 64), u8(0)))
    command = each("init", "shifts", "merge", "record tue b.log", "query 0 0 1 1 --need 1")
    expect run_command("s {command}") == failure(3, "the file s/manifest is damaged or missing")
    expect has_run(1)
  })
}

test "a store that has lost only its manifest is taken for no store" with scenarios {
  with_store(() => {
    run_all(["record mon a.log", "seal mon"])
    remove_file("s/manifest")
    command = each("shifts", "merge", "record tue b.log", "query 0 0 1 1 --need 1")
    expect run_command("s {command}") == failure(1, "there's no store in s")
    expect has_run(1)
  })
}

test "a damaged file gives an error, and no report" with scenarios {
  with_store(() => {
    run_all(["record mon a.log", "seal mon"])
    file = each("s/manifest", "s/000001.run")
    damage(file)
    expect run_command("s query 0 0 1 1 --need 1")
      == failure(3, "the file {file} is damaged or missing")
  })
}

test "damage in a file's last block stops a seal, a merge or a report that needs it"
    with scenarios {
  with_store(() => {
    // Byte 3,200 is in the second of the two blocks, which the cells near the origin don't need.
    var model = Model {}
    act(edit model, :record("mon", sweep((0, 0, 32, 32), [1])))
    refusal = failure(3, "the file s/000001.run is damaged or missing")
    damage("s/000001.run", at: 3200)
    expect run_command("s seal mon") == refusal
    expect run_command("s record mon a.log") == refusal

    damage("s/000001.run", at: 3200)
    act(edit model, :seal("mon"))
    record_and_seal(edit model, "tue", [(0, 0, 1)])
    damage("s/000001.run", at: 3200)
    expect run_command("s merge") == refusal
    expect run_command("s query 0 0 32 32 --need 1") == refusal
    expect_reports_match(model, (0, 0, 3, 3), 2)
  })
}

test "a damaged shift isn't sealed, and can be recorded again" with scenarios {
  with_store(() => {
    run_all(["record mon a.log"])
    damage("s/000001.run")
    expect run_command("s seal mon") == failure(3, "the file s/000001.run is damaged or missing")

    run_all(["discard mon", "record mon b.log", "seal mon"])
    expect output("shifts") == "mon sealed 2\n"
    expect store_names() == ["000002.run", "manifest"]
  })
}

test "sealing again doesn't confirm a shift whose file has been emptied" with scenarios {
  with_store(() => {
    _ = output("record mon", "0 0 1\n")
    run_all(["seal mon"])
    write_file("s/000001.run", "")
    expect run_command("s seal mon") == failure(3, "the file s/000001.run is damaged or missing")
  })
}

test "a repeated seal names any sealed file that's damaged, merged or not, and changes nothing"
    with scenarios {
  set_time_limit(120s)
  with_store(() => {
    // The files have two blocks, one and none.
    _ = output("record sun", log_text(sweep((0, 0, 32, 32), [1])))
    run_all(["record mon a.log", "record idle", "seal sun", "seal mon", "seal idle"])
    if each(false, true) { run_all(["merge"]) }
    sealed_files = store_names().filter(name => name.ends_with(".run"))

    file = "s/{sealed_files[each(0..sealed_files.size)]}"
    intact = scenarios.read_file_bytes(file) else panic("{file} should exist")
    match each(0..5) {
      0 => remove_file(file)
      1 => write_file(file, intact[..each(0, intact.size - 1)])
      2 => damage(file)
      3 => damage(file, at: intact.size * 97 / 100)  // In sun's file, that's the second block.
      else => damage(file, at: intact.size - 1)
    }

    before = store_contents()
    for shift in ["sun", "mon", "idle"] {
      expect run_command("s seal {shift}") == failure(3, "the file {file} is damaged or missing")
    }

    expect store_contents() == before
    write_file(file, intact)
    expect output("seal mon") == "mon: sealed with 3 passes\n"
  })
}

test "a seal isn't stopped by another open shift's damage, nor a first one by a sealed shift's"
    with scenarios {
  with_store(() => {
    run_all(["record mon a.log", "seal mon", "record tue b.log"])
    (file, shift, line) = each(
      ("s/000002.run", "mon", "mon: sealed with 3 passes\n"),
      ("s/000001.run", "tue", "tue: sealed with 2 passes\n"),
    )

    damage(file)
    expect output("seal {shift}") == line
  })
}

test "a merge that meets damage changes nothing, and doesn't undo a seal" with scenarios {
  with_store(() => {
    run_all(["record mon b.log", "seal mon", "record tue a.log"])
    damage("s/000001.run")
    problem = "the file s/000001.run is damaged or missing"
    expect run_command("s seal tue") == CommandResult {
      stdout: "tue: sealed with 3 passes\n",
      stderr: "roller: the files weren't merged: {problem}\n",
    }

    expect run_command("s merge") == failure(3, problem)

    damage("s/000001.run")  // This flips the bit back.
    expect output("query 0 0 0 0 --need 3") == "0 0 3 ok\n0 of 1 cells short of 3 passes\n"
  })
}

test "a refile that meets damage in either shift changes nothing" with scenarios {
  with_store(() => {
    for shift in ["mon", "mno"] {
      _ = output("record {shift}", log_text(sweep((0, 0, 32, 32), [1])))
    }

    before = whole_state.map(command => run_command(command))

    // Byte 3,200 is in the second of the two blocks.
    file = each("s/000001.run", "s/000002.run")
    damage(file, at: 3200)
    expect run_command("s refile mno mon") == failure(3, "the file {file} is damaged or missing")

    damage(file, at: 3200)
    expect whole_state.map(command => run_command(command)) == before
  })
}

test "a damaged area gives an error, and can be saved again or forgotten" with scenarios {
  with_store(() => {
    _ = output("area road", road)
    if each(true, false) { damage("s/000001.area", at: 20) } else { remove_file("s/000001.area") }
    refusal = failure(3, "area road can't be read: the file s/000001.area is damaged or missing")
    expect run_command("s areas") == refusal and run_command("s check road --need 1") == refusal
    run_all(["record mon a.log", "seal mon", "query 0 0 1 1 --need 1"])

    (repair, listed) = each(("area road", "road 1\n"), ("forget road", ""))
    _ = output(repair, dot)
    expect output("areas") == listed and not store_names().has("000001.area")
  })
}
