// Which cells an area should have, in terms of one cell at a time.
part of tracing

// Some outline covers the cell, and it isn't inside any hole, except on that hole's edge.
spec fn is_in_area(rings: [Ring], edges: [Edge], x: Int, y: Int) -> Bool {
  (any ring in 0..rings.size {
    rings[ring].kind is :outline
      and (winding(edges, ring, x, y) != 0 or edges_at(edges, ring, x, y) > 0)
  })
    and not any ring in 0..rings.size {
      rings[ring].kind is :hole
        and winding(edges, ring, x, y) != 0
        and edges_at(edges, ring, x, y) == 0
    }
}

// Each ring's edges, one ring after another.
spec fn sides_of(rings: [Ring]) -> [Edge] {
  last = rings.last() else return []
  sides_of(rings[..rings.size - 1]) + sides_from(last.corners, last.corners.size, rings.size - 1)
}

// Each of the first few corners is joined to the next, and a ring's last corner to its first.
spec fn sides_from(corners: [Cell], count: Int, ring: Int) -> [Edge] {
  decreases count

  (some(from), some(number)) = (corners.get(count - 1), Size.of(ring)) else return []
  to = corners.get(count) else corners[0]
  sides_from(corners, count - 1, ring) + [Edge.between(from, to, number)]
}

// How often a ring winds round a point.
spec fn winding(edges: [Edge], ring: Int, x: Int, y: Int) -> Int {
  edges.sum(edge => if edge.ring == ring { edge.turn_round(x, y) } else { 0 })
}

// How many of a ring's edges a point is on.
spec fn edges_at(edges: [Edge], ring: Int, x: Int, y: Int) -> Int {
  edges.count(edge => edge.ring == ring and edge.has(x, y))
}
