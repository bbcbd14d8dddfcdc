// With so few values, two lists often share a pass, or have two that differ in one field.
type Small = u8 where it < 3

fn from_small(triples: [(Small, Small, Small)]) -> List<Pass> {
  triples.map(((key, shift, number)) => Pass { key, shift, number })
}

test "passes are ordered by cell first, so a cell's passes sit together" {
  expect Pass { key: 1, shift: 9, number: 9 } < Pass { key: 2, shift: 0, number: 0 }
}

test "a union has each pass of either set once" (
  first: List<(Small, Small, Small)>,
  second: List<(Small, Small, Small)>,
) {
  expected = from_small(Set.of(first + second).keys().sorted())
  expect union(into_set(from_small(first)), into_set(from_small(second))) == expected
}
