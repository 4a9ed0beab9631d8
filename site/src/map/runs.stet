// A real outline has thousands of edges, which is too many to try each against each of another's.
// But edges that follow each other lie close together, so what's far from a whole run of them can
// be passed over at once.
import ./geometry { Bounds, Edge }

// This changes no answer, only the time. Longer runs take in more that's far from most of their
// edges, and shorter ones take more passes.
const run_size = 64

// Some edges that follow each other, and the bounds around them.
pub data Run { edges: [Edge], bounds: Bounds }

// Each of the edges is in one run, and they stay in order.
pub fn runs_of(edges: [Edge]) -> List<Run> {
  claim every edge in edges {
    any run in result { run.edges.has(edge) }
  }

  claim every run in result {
    every edge in run.edges { edges.has(edge) and run.bounds.holds_edge(edge) }
  }

  var runs = List<Run>()
  for start in 0..edges.size by run_size {
    invariant every edge in edges[..min(start, edges.size)] {
      any run in runs { run.edges.has(edge) }
    }

    part = edges[start..min(start + run_size, edges.size)]
    runs.push(Run { edges: part, bounds: Bounds.of_edges(part) })
  }

  runs
}

// The edges whose bounds come within `gap` of these bounds.
pub fn edges_near(edges: [Edge], bounds: Bounds, gap: Int) -> List<Edge> {
  claim every edge in result { edges.has(edge) }

  edges.filter(edge => edge.bounds().is_near(bounds, gap))
}
