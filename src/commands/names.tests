// Names that have an invisible character, or look alike.
import server/scenarios { run_command }
import ../main { with_store }
import ./helpers { dot, failure, output, run_all, store_contents }

test "a log doesn't count twice under a name with a zero-width space" with scenarios {
  with_store(() => {
    _ = output("record mon", "0 0 1\n")
    run_all(["seal mon"])
    result = run_command("s record mon\u{200b}", "0 0 1\n")
    expect result.exit_code == 1 and result.stdout == "" and result.stderr.contains("U+200B")
    expect output("shifts") == "mon sealed 1\n"
  })
}

test "a new name is refused by its first invisible character, and nothing changes" with scenarios {
  with_store(() => {
    run_all(["record mon a.log"])
    before = store_contents()
    (command, input) = each(("record", "0 0 1\n"), ("refile mon", ""), ("area", dot))
    (name, code): (Str, Str) = each(
      ("\u{ad}mon", "00AD"),
      ("mon\u{200b}", "200B"),
      ("m\u{2060}o\u{200b}n", "2060"),
      ("\u{feff}", "FEFF"),
      ("mon\u{3164}", "3164"),
      ("mon\u{fe0f}", "FE0F"),
      ("mon\u{e0fff}", "E0FFF"),
    )

    expect run_command("s {command} {name}", input)
      == failure(1, "a new name can't have the invisible character U+{code}")
    for bad in ["mon\u{200e}", "mon\u{202e}", "'{name} two'"] {
      expect run_command("s {command} {bad}", input).exit_code == 2
    }

    expect store_contents() == before
  })
}

test "other names that look alike are different" with scenarios {
  with_store(() => {
    names = ["mon", "m\u{43e}n", "caf\u{e9}", "cafe\u{301}"]
    for name in names { _ = output("record {name}") }
    expect output("shifts") == names.map(name => "{name} open 0\n").join("")
  })
}
