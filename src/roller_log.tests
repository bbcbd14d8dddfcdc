import ./lines { BadLine }
import ./zorder { Cell }

fn pass_at(x: i32, y: i32, number: u32) -> Pass {
  Pass { key: Cell { x, y }.key(), shift: 0, number }
}

test "any pass can be written in a log" (x: i32, y: i32, number: u32) {
  expect parse("{x} {y} {number}\n") == [pass_at(x, y, number)]
}

test "comments, blank lines, tabs, CR LF and a byte-order mark are allowed" {
  log = "\u{feff}# roller 2\r\n\r\n 1\t-2  3\r\n4 5 6 # turning\n"
  expect parse(log) == [pass_at(1, -2, 3), pass_at(4, 5, 6)]
}

expect parse("").is_empty()
expect parse("1 2 3\n1 2\n") fails BadLine { input: :log, line_number: 2, problem: :wrong_shape }
expect parse("1 2 3 4\n") fails BadLine { input: :log, line_number: 1, problem: :wrong_shape }

expect parse("2147483648 0 1\n") fails BadLine {
  input: :log,
  line_number: 1,
  problem: :bad_coordinate,
}

expect parse("0 1.5 1\n") fails BadLine { input: :log, line_number: 1, problem: :bad_coordinate }
expect parse("0 0 -1\n") fails BadLine { input: :log, line_number: 1, problem: :bad_number }
expect parse("0 0 4294967296\n") fails BadLine { input: :log, line_number: 1, problem: :bad_number }

test "a carriage return is refused unless only white space follows it on its line" {
  expect parse("1 2 3\r \t\r\n\r\r\n# the end\r \n") == [pass_at(1, 2, 3)]

  line = each("4 5\r6\n", "\r4 5 6\n", "4 5 6\r# late\n", "# a\r b\r\n", "4 5 6\r7 8 9\r")
  expect parse("1 2 3\r\n{line}") fails BadLine {
    input: :log,
    line_number: 2,
    problem: :bare_return,
  }
}

test "a log that's cut short never gives a pass that the whole log lacks" {
  log = "10 20 12\n11 20 12\n"
  cut = parse(log[..each(0..log.size)]) catch _ { return }
  expect cut.all(pass => parse(log).has(pass))
}

test "any bytes are read or refused" (log: List<u8>) {
  _ = parse(log + ['\n']) catch _ { return }
}
