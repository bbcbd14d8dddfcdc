// Works out which cells a shape has. It goes down the rows and along the edges that each one meets,
// so its work follows the rings' edges, and not the ground inside them.
import ./edges as ring_edges { Edge }
import ./ground { Band, Ground, Span }
import ./shapes { Kind, Ring, Shape }

// Returns none if the shape has no cells.
pub fn ground_of(shape: Shape) -> Ground? {
  var edges = edges_of(shape.rings)
  edges.sort_by_int(edge => -Int(edge.top.y))

  var bands = List<Band>(), tallies = List.filled(shape.rings.size, Tally {})
  var met = List<Edge>(), next = 0, y = Int((try edges.first()).top.y)
  while next < edges.size or not met.is_empty() {
    while next < edges.size and edges[next].top.y >= y {
      met.push(edges[next])
      next += 1
    }

    // The rows are alike until an edge begins, ends or moves.
    var bottom = if next < edges.size { Int(edges[next].top.y) + 1 } else { Int(i32.min_value()) }
    for edge in met { bottom = max(bottom, edge.last_alike_row(y)) }

    spans = trace_row(shape.rings, steps_along(met, y), edit tallies)
    add_band(edit bands, Band { top: i32(y), bottom: i32(bottom), spans })
    y = bottom - 1
    met.retain(edge => edge.bottom.y <= y)
  }

  Ground.of_bands(bands)
}

fn edges_of(rings: [Ring]) -> List<Edge> {
  var edges = List<Edge>()
  for number, ring in rings {
    for at, corner in ring.corners {
      edges.push(Edge.between(corner, ring.corners[(at + 1) % ring.corners.size], number))
    }
  }

  edges
}

fn add_band(edit bands: List<Band>, take band: Band) {
  if band.spans.is_empty() { return }
  if bands.last() is some(last) and last.bottom == Int(band.top) + 1 and last.spans == band.spans {
    bands[bands.size - 1].bottom = band.bottom
  } else {
    bands.push(band)
  }
}

// How often one ring winds round a cell, and how many of its edges the cell is on.
data Tally { winding: Int = 0, edges: Int = 0 }

// Whether an outline with this tally covers the cell, or a hole takes it away.
fn Tally.applies(self, kind: Kind) -> Bool {
  match kind {
    :outline => @winding != 0 or @edges > 0
    :hole => @winding != 0 and @edges == 0
  }
}

// What's added to a ring's tally for the cells from `x` on.
data Step { x: Int, ring: Size, winding: Int, edges: Int }

// Returns the steps that these edges make in a row, from left to right.
fn steps_along(edges: [Edge], y: Int) -> List<Step> {
  var steps = List<Step>()
  steps.reserve(2 * edges.size)
  for edge in edges {
    crossing = edge.crossing(y)
    steps.push(Step { x: crossing.start, ring: edge.ring, winding: 0, edges: 1 })
    steps.push(Step { x: crossing.end, ring: edge.ring, winding: crossing.turn, edges: -1 })
  }

  steps.sort_by_int(step => step.x)
  steps
}

// Rings are closed, so their tallies come back to zero by the row's end, ready for the next row.
fn trace_row(rings: [Ring], steps: [Step], edit tallies: [Tally]) -> List<Span> {
  var spans = List<Span>(), outlines = 0, holes = 0
  for at, step in steps {
    if at > 0 and steps[at - 1].x < step.x and outlines > 0 and holes == 0 {
      add_span(edit spans, Span { left: i32(steps[at - 1].x), right: i32(step.x - 1) })
    }

    kind = rings[step.ring].kind
    was = tallies[step.ring]
    now = Tally { winding: was.winding + step.winding, edges: was.edges + step.edges }
    tallies[step.ring] = now
    change = Int(now.applies(kind)) - Int(was.applies(kind))
    match kind {
      :outline => outlines += change
      :hole => holes += change
    }
  }

  spans
}

fn add_span(edit spans: List<Span>, span: Span) {
  if spans.last() is some(last) and Int(last.right) + 1 == span.left {
    spans[spans.size - 1] = Span { left: last.left, right: span.right }
  } else {
    spans.push(span)
  }
}
