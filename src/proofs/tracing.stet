// Why going along a row's steps finds the cells that the area's rule gives.
part of tracing

spec fn run_downward(edges: [Edge]) -> Bool {
  every j in 0..edges.size {
    every i in 0..j { edges[i].top.y >= edges[j].top.y }
  }
}

spec fn run_rightward(steps: [Step]) -> Bool {
  every j in 0..steps.size {
    every i in 0..j { steps[i].x <= steps[j].x }
  }
}

spec fn winding_by(steps: [Step], ring: Int, x: Int) -> Int {
  steps.sum(step => if step.ring == ring and step.x <= x { step.winding } else { 0 })
}

spec fn edges_by(steps: [Step], ring: Int, x: Int) -> Int {
  steps.sum(step => if step.ring == ring and step.x <= x { step.edges } else { 0 })
}

spec fn are_steps_of(steps: [Step], edges: [Edge], y: Int) -> Bool {
  every ring: Int {
    every x: Int {
      winding_by(steps, ring, x) == winding(edges, ring, x, y)
        and edges_by(steps, ring, x) == edges_at(edges, ring, x, y)
    }
  }
}

spec fn is_in_row(rings: [Ring], steps: [Step], x: Int) -> Bool {
  (any ring in 0..rings.size {
    rings[ring].kind is :outline
      and (winding_by(steps, ring, x) != 0 or edges_by(steps, ring, x) > 0)
  })
    and not any ring in 0..rings.size {
      rings[ring].kind is :hole
        and winding_by(steps, ring, x) != 0
        and edges_by(steps, ring, x) == 0
    }
}

spec fn are_tallies_of(tallies: [Tally], steps: [Step]) -> Bool {
  every ring in 0..tallies.size {
    tallies[ring].winding == winding_by(steps, ring, Int.max_value())
      and tallies[ring].edges == edges_by(steps, ring, Int.max_value())
  }
}

spec fn ring_applies(rings: [Ring], tallies: [Tally], kind: Kind, at: Int) -> Bool {
  rings.get(at)?.kind == kind and tallies.get(at) is some(tally) and tally.applies(kind)
}

spec fn applying(rings: [Ring], tallies: [Tally], kind: Kind) -> Int {
  range_list(0, rings.size).count(at => ring_applies(rings, tallies, kind, at))
}

proof fn one_tally_changes(rings: [Ring], was: [Tally], now: [Tally], ring: Size, kind: Kind) {
  require ring < rings.size, was.size == rings.size, now.size == rings.size
  require every at in 0..rings.size { at == ring or now[at] == was[at] }
  claim applying(rings, now, kind) - Int(ring_applies(rings, now, kind, ring))
    == applying(rings, was, kind) - Int(ring_applies(rings, was, kind, ring))

  count_differs_at(
    range_list(0, rings.size),
    ring,
    at => ring_applies(rings, now, kind, at),
    at => ring_applies(rings, was, kind, at),
  )
}

// Whether just the first `at` steps lie at this column or to its left.
spec fn follows_first(steps: [Step], at: Int, x: Int) -> Bool {
  (if steps.get(at - 1) is some(step) { step.x <= x })
    and if steps.get(at) is some(step) { x < step.x }
}

proof fn tallies_decide(rings: [Ring], steps: [Step], tallies: [Tally], at: Size, x: Int) {
  require run_rightward(steps), at <= steps.size, follows_first(steps, at, x)
  require tallies.size == rings.size, are_tallies_of(tallies, steps[..at])
  claim is_in_row(rings, steps, x)
    == (applying(rings, tallies, :outline) > 0 and applying(rings, tallies, :hole) == 0)

  prove every ring in 0..rings.size {
    tallies[ring].winding == winding_by(steps, ring, x)
      and tallies[ring].edges == edges_by(steps, ring, x)
  } by {
    prove winding_by(steps[at..], ring, x) == 0 and edges_by(steps[at..], ring, x) == 0
  }

  prove every kind: Kind {
    (applying(rings, tallies, kind) > 0)
      == any ring in 0..rings.size { ring_applies(rings, tallies, kind, ring) }
  }
}

// Whether the bands have just the area's cells in the rows above `row`.
spec fn has_rows_above(row: Int, bands: [Band], rings: [Ring], edges: [Edge]) -> Bool {
  every cell: Cell {
    bands.any(band => band.covers(cell.x, cell.y))
      == (cell.y > row and is_in_area(rings, edges, cell.x, cell.y))
  }
}

proof fn met_edges_decide(
  rings: [Ring],
  edges: [Edge],
  next: Size,
  met: [Edge],
  y: Int,
  cell: Cell,
) {
  require next <= edges.size, met == edges[..next].filter(edge => edge.bottom.y <= y), cell.y <= y
  require every edge in edges[next..] { edge.top.y < cell.y }
  require every edge in met { edge.is_alike_in(cell.y, y) }
  claim is_in_area(rings, edges, cell.x, cell.y) == is_in_area(rings, met, cell.x, y)

  prove every ring in 0..rings.size {
    winding(edges, ring, cell.x, cell.y) == winding(met, ring, cell.x, y)
      and edges_at(edges, ring, cell.x, cell.y) == edges_at(met, ring, cell.x, y)
  } by {
    unmet_edges_add_nothing(edges, next, met, y, ring, cell)
  }
}

proof fn unmet_edges_add_nothing(
  edges: [Edge],
  next: Size,
  met: [Edge],
  y: Int,
  ring: Int,
  cell: Cell,
) {
  require next <= edges.size, met == edges[..next].filter(edge => edge.bottom.y <= y), cell.y <= y
  require every edge in edges[next..] { edge.top.y < cell.y }
  require every edge in met { edge.is_alike_in(cell.y, y) }
  claim winding(edges, ring, cell.x, cell.y) == winding(met, ring, cell.x, y)
  claim edges_at(edges, ring, cell.x, cell.y) == edges_at(met, ring, cell.x, y)

  if edges.size > 0 {
    earlier = edges[..edges.size - 1]
    end = min(next, earlier.size)
    unmet_edges_add_nothing(
      earlier,
      end,
      earlier[..end].filter(edge => edge.bottom.y <= y),
      y,
      ring,
      cell,
    )
  }
}

proof fn ended_edges_stay_out(edges: [Edge], y: Int, lower: Int) {
  require lower <= y
  claim edges.filter(edge => edge.bottom.y <= y).filter(edge => edge.bottom.y <= lower)
    == edges.filter(edge => edge.bottom.y <= lower)

  if edges.size > 0 { ended_edges_stay_out(edges[..edges.size - 1], y, lower) }
}
