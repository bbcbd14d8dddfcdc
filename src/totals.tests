import ./passes { into_set }

type Small = u8 where it < 4

test "a cell's total is how many different passes it has had" (given: List<(Small, Small, Small)>) {
  var totals = Totals.new()
  for pass in into_set(given.map(((key, shift, number)) => Pass { key, shift, number })) {
    totals.add(pass)
  }

  distinct = Set.of(given)
  expected = List.filled_by(4, key => {
    Total { key: u64(key), count: distinct.count(pass => pass.0 == key) }
  })

  expect totals.cells == expected.filter(total => total.count > 0)
}
