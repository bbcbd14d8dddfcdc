// Works out which cells a shape has. It goes down the rows and along the edges that each one meets,
// so its work follows the rings' edges, and not the ground inside them.
part area_rule, proofs/tracing

import ./edges as ring_edges { Edge }
import ./ground { Band, Ground, Span, covers }
import ./shapes { Kind, Ring, Shape }
import ./zorder { Cell }

// Returns none if the shape has no cells.
pub fn ground_of(shape: Shape) -> Ground? {
  claim every cell: Cell {
    (result is some(traced) and traced.covers(cell.x, cell.y))
      == is_in_area(shape.rings, sides_of(shape.rings), cell.x, cell.y)
  }

  var edges = edges_of(shape.rings)
  spec unsorted = edges
  edges.sort_by_int(edge => -Int(edge.top.y))
  prove every cell: Cell {
    every ring: Int {
      winding(edges, ring, cell.x, cell.y) == winding(unsorted, ring, cell.x, cell.y)
        and edges_at(edges, ring, cell.x, cell.y) == edges_at(unsorted, ring, cell.x, cell.y)
    }
  }

  Ground.of_bands(trace_bands(shape.rings, edges))
}

fn trace_bands(rings: [Ring], edges: [Edge]) -> List<Band> {
  proved require run_downward(edges)
  claim has_rows_above(Int.min_value(), result, rings, edges)

  var bands = List<Band>(), tallies = List.filled(rings.size, Tally {})
  var met = List<Edge>(), next = 0, y = Int(i32.max_value())
  while next < edges.size or not met.is_empty() {
    invariant next <= edges.size and met == edges[..next].filter(edge => edge.bottom.y <= y)
    invariant every unmet in edges[next..] { unmet.top.y <= y }
    invariant has_rows_above(y, bands, rings, edges)

    while next < edges.size and edges[next].top.y >= y {
      met.push(edges[next])
      next += 1
    }

    // The rows are alike until an edge begins, ends or moves.
    var bottom = if next < edges.size { Int(edges[next].top.y) + 1 } else { Int(i32.min_value()) }
    for at, edge in met {
      invariant every earlier in met[..at] {
        every row in bottom..=y { earlier.is_alike_in(row, y) }
      }

      bottom = max(bottom, edge.last_alike_row(y))
    }

    prove every cell: Cell {
      if bottom <= cell.y <= y {
        is_in_area(rings, edges, cell.x, cell.y) == is_in_area(rings, met, cell.x, y)
      }
    } by {
      met_edges_decide(rings, edges, next, met, y, cell)
    }

    spans = trace_row(rings, steps_along(met, y), edit tallies)
    add_band(edit bands, Band { top: i32(y), bottom: i32(bottom), spans })
    proof ended_edges_stay_out(edges[..next], y, bottom - 1)
    y = bottom - 1
    met.retain(edge => edge.bottom.y <= y)
  }

  prove every cell: Cell {
    if cell.y <= y { not is_in_area(rings, edges, cell.x, cell.y) }
  }

  bands
}

fn edges_of(rings: [Ring]) -> List<Edge> {
  claim result == sides_of(rings)

  var edges = List<Edge>()
  for number, ring in rings {
    for at, corner in ring.corners {
      invariant edges == sides_of(rings[..number]) + sides_from(ring.corners, at, number)

      edges.push(Edge.between(corner, ring.corners[(at + 1) % ring.corners.size], number))
    }
  }

  edges
}

fn add_band(edit bands: List<Band>, take band: Band) {
  proved require band.bottom <= band.top and bands.all(each => each.bottom <= each.top)
  claim bands.all(each => each.bottom <= each.top)
  claim every cell: Cell {
    bands.any(each => each.covers(cell.x, cell.y))
      == ((old band).covers(cell.x, cell.y) or (old bands).any(each => each.covers(cell.x, cell.y)))
  }

  if band.spans.is_empty() { return }
  if bands.last() is some(last) and last.bottom == Int(band.top) + 1 and last.spans == band.spans {
    bands[bands.size - 1].bottom = band.bottom
  } else {
    bands.push(band)
  }
}

// How often one ring winds round a cell, and how many of its edges the cell is on.
data Tally { winding: Int = 0, edges: Int = 0 }

// Whether an outline with this tally covers the cell, or a hole takes it away.
fn Tally.applies(self, kind: Kind) -> Bool {
  match kind {
    :outline => @winding != 0 or @edges > 0
    :hole => @winding != 0 and @edges == 0
  }
}

// What's added to a ring's tally for the cells from `x` on.
data Step { x: Int, ring: Size, winding: Int, edges: Int }

// Returns the steps that these edges make in a row, from left to right.
fn steps_along(edges: [Edge], y: Int) -> List<Step> {
  claim are_steps_of(result, edges, y) and run_rightward(result)

  var steps = List<Step>()
  steps.reserve(2 * edges.size)
  for at, edge in edges {
    invariant are_steps_of(steps, edges[..at], y)

    crossing = edge.crossing(y)
    steps.push(Step { x: crossing.start, ring: edge.ring, winding: 0, edges: 1 })
    steps.push(Step { x: crossing.end, ring: edge.ring, winding: crossing.turn, edges: -1 })
  }

  steps.sort_by_int(step => step.x)
  steps
}

// Rings are closed, so their tallies come back to zero by the row's end, ready for the next row.
fn trace_row(rings: [Ring], steps: [Step], edit tallies: [Tally]) -> List<Span> {
  proved require run_rightward(steps)
  proved require tallies.size == rings.size and tallies.all(tally => tally == Tally {})
  claim tallies.all(tally => tally == Tally {})
  claim every x: Int { covers(result, x) == is_in_row(rings, steps, x) }

  var spans = List<Span>(), outlines = 0, holes = 0
  for at, step in steps {
    invariant are_tallies_of(tallies, steps[..at])
    invariant outlines == applying(rings, tallies, :outline)
      and holes == applying(rings, tallies, :hole)
    invariant every x: Int {
      covers(spans, x) == (at > 0 and x < steps[at - 1].x and is_in_row(rings, steps, x))
    }

    prove every x: Int {
      if follows_first(steps, at, x) { is_in_row(rings, steps, x) == (outlines > 0 and holes == 0) }
    } by {
      tallies_decide(rings, steps, tallies, at, x)
    }

    if at > 0 and steps[at - 1].x < step.x and outlines > 0 and holes == 0 {
      add_span(edit spans, Span { left: i32(steps[at - 1].x), right: i32(step.x - 1) })
    }

    kind = rings[step.ring].kind
    was = tallies[step.ring]
    now = Tally { winding: was.winding + step.winding, edges: was.edges + step.edges }
    spec before = tallies
    tallies[step.ring] = now
    proof one_tally_changes(rings, before, tallies, step.ring, :outline)
    proof one_tally_changes(rings, before, tallies, step.ring, :hole)
    change = Int(now.applies(kind)) - Int(was.applies(kind))
    match kind {
      :outline => outlines += change
      :hole => holes += change
    }
  }

  if steps.any(step => tallies[step.ring] != Tally {}) { panic("a ring isn't closed") }
  prove every x: Int {
    if follows_first(steps, steps.size, x) { not is_in_row(rings, steps, x) }
  } by {
    tallies_decide(rings, steps, tallies, steps.size, x)
  }

  spans
}

fn add_span(edit spans: List<Span>, span: Span) {
  claim every x: Int {
    covers(spans, x) == (covers(old spans, x) or span.left <= x <= span.right)
  }

  if spans.last() is some(last) and Int(last.right) + 1 == span.left {
    spans[spans.size - 1] = Span { left: last.left, right: span.right }
  } else {
    spans.push(span)
  }
}
