import ./lines { BadLine }

fn cell(x: i32, y: i32) -> Cell { Cell { x, y } }

test "a shape has its rings as they're written, with a log's comments and line ends" {
  text = "\u{feff}# a road\r\n\r\n hole 1 1\t2 -2  1 1\r\noutline 0 0 8 0 8 2 0 5 # the kerb\n"
  expect parse(text).rings == [
    Ring { kind: :hole, corners: [cell(1, 1), cell(2, -2), cell(1, 1)] },
    Ring { kind: :outline, corners: [cell(0, 0), cell(8, 0), cell(8, 2), cell(0, 5)] },
  ]
}

test "a bad line is refused by its number" {
  (line, problem): (Str, Problem) = each(
    ("outline\n", :wrong_shape),
    ("hole 1 1 2 2\n", :wrong_shape),
    ("outline 0 0 1 0 1 1 2\n", :wrong_shape),
    ("Outline 0 0 1 0 1 1\n", :wrong_shape),
    ("0 0 1 0 1 1\n", :wrong_shape),
    ("outline 0 0 1 0 1 1.5\n", :bad_coordinate),
    ("outline 0 0 1 0 2147483648 1\n", :bad_coordinate),
    ("outline 0 0 1 0 1 1", :unfinished),
    ("# the end", :unfinished),
    ("# the end\r", :unfinished),
    ("outline 0 0 1 0 1 1\r2 2\n", :bare_return),
  )

  expect parse("outline 0 0 3 0 0 3\n\n{line}") fails BadLine {
    input: :area,
    line_number: 3,
    problem: problem,
  }
}

test "corners may be a million apart and no more, even in different rings" {
  (dx, dy) = each((1, 0), (0, 1), (-1, 0), (0, -1))
  kind = each("outline", "hole")
  near = "outline 0 0 0 0 0 0\n{kind} 0 0 0 0 {dx * 1_000_000} {dy * 1_000_000}\n"
  expect parse(near).rings.size == 2
  expect parse("{near}{kind} 0 0 0 0 {-dx} {-dy}\n") fails BadShape.too_wide
}

expect parse("outline -2147483648 0 2147483647 0 0 0\n") fails BadShape.too_wide

test "any bytes are read or refused" (text: List<u8>) {
  _ = parse(concat([each("", "hole 0 0 "), text, "\n"])) catch _ { return }
}
