// The proofs show that the writer and the reader agree. This shows what they agree on.
test "the format, worked by hand" {
  passes = [Pass { key: 5, shift: 1, number: 300 }, Pass { key: 7, shift: 0, number: 2 }]
  expect encode(passes) == [5, 1, 0xac, 2, 2, 0, 2]
  expect decode([5, 1, 0xac, 2, 2, 0, 2]) == passes
}

test "a pass that's cut short, or has a field that's too large, is refused" {
  over_u32: List<u8> = [0x80, 0x80, 0x80, 0x80, 0x10]
  last_key = encode([Pass { key: u64.max_value(), shift: 0, number: 0 }])
  expect decode([5, 1]) is none
  expect decode(concat([[5], over_u32, [1]])) is none
  expect decode(concat([[5, 1], over_u32])) is none
  expect decode(concat([last_key, [1, 0, 0]])) is none
}
