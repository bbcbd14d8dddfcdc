// Reading a log or an area's file, and refusing a bad one.
import server/scenarios { run_command }
import ../main { with_store }
import ./helpers { dot, failure, output, road, store_contents, triangle }

test "a log with a bad line records nothing" with scenarios {
  with_store(() => {
    expect run_command("s record mon", "0 0 1\n0 0\n")
      == failure(1, "nothing was recorded: line 2: expected X Y PASS")
    expect run_command("s record mon x.log") == failure(4, `"x.log": no such file or folder`)
    expect run_command("s record 'two words' a.log").exit_code == 2
    expect output("shifts") == ""
  })
}

test "an area that's refused changes nothing" with scenarios {
  with_store(() => {
    _ = output("area road", road)
    (text, problem) = each(
      (
        "outline 0 0 3 0 0 3\nhole 1 1 2 2\n",
        "line 2: expected outline or hole, and then three or more corners X Y",
      ),
      ("", "it has no cells"),
      ("hole 0 0 9 0 0 9\n", "it has no cells"),
      ("{dot}hole -1 -1 3 -1 -1 3\n", "it has no cells"),
      ("outline 0 0 1 0 0 1000001\n", "two corners are over 1000000 apart in X or Y"),
    )

    expect run_command("s area road", text) == failure(1, "the area wasn't saved: {problem}")
    expect run_command("s area 'two words'", dot).exit_code == 2
    expect run_command("s area road x.txt") == failure(4, `"x.txt": no such file or folder`)
    expect run_command("t area road", dot) == failure(1, "there's no store in t")
    expect output("areas") == "road 44\n"
  })
}

test "a carriage return doesn't hide passes or rings behind a comment" with scenarios {
  with_store(() => {
    (command, text, line) = each(
      ("record mon", "# roller 7\r0 0 1\r1 0 1\r\n", "line 1"),
      ("record mon", "5 0 3\n# roller 7\r0 0 3\r1 0 3\r\n", "line 2"),
      ("area job", "outline 0 0 1 0 1 1 0 1 # road\routline 5 0 6 0 6 1 5 1\r\n", "line 1"),
    )

    before = store_contents()
    result = run_command("s {command}", text)
    expect result.exit_code == 1 and result.stdout == ""
    expect result.stderr.contains(line) and result.stderr.contains("carriage return")
    expect store_contents() == before
  })
}

test "only a newline ends a comment" with scenarios {
  with_store(() => {
    separator = each("\u{b}", "\u{c}", "\u{85}", "\u{2028}")
    expect output("record mon", "0 0 1 # turning{separator}1 1 1\n")
      == "mon: 1 new, 0 repeated, 1 in the shift\n"
    expect output("area job", "{dot}# the ramp{separator}{triangle}") == "job: 1 cell\n"
  })
}

const bad_coordinate = "X and Y have to be integers from -2147483648 to 2147483647"
const bare_return = "it goes on after a carriage return, but only a newline ends a line"

test "each kind of bad line in a log has its message" with scenarios {
  with_store(() => {
    (line, problem): (Str, Str) = each(
      ("0 0\n", "expected X Y PASS"),
      ("0 x 1\n", bad_coordinate),
      ("0 0 -1\n", "PASS has to be an integer from 0 to 4294967295"),
      ("0 0 1", "it doesn't end with a newline, so the log may have been cut short"),
      ("0 0\r1\n", bare_return),
    )

    expect run_command("s record mon", "\n{line}")
      == failure(1, "nothing was recorded: line 2: {problem}")
  })
}

test "each kind of bad line in an area's file has its message" with scenarios {
  with_store(() => {
    (line, problem): (Str, Str) = each(
      ("hole 0 0\n", "expected outline or hole, and then three or more corners X Y"),
      ("hole 0 0 1 1 2 x\n", bad_coordinate),
      ("hole 0 0 1 1 2 2", "it doesn't end with a newline, so the file may have been cut short"),
      ("hole 0 0\r1 1 2 2\n", bare_return),
    )

    expect run_command("s area job", "\n{line}")
      == failure(1, "the area wasn't saved: line 2: {problem}")
  })
}
