// Borders that are too short to be told from a smeared corner by measuring, but are known to be
// real.
import ./geometry { Edge, Ring, rounding }
import ./land { Land }
import ./region { Island }

// An exclave that's at least this wide each way has sides that can be measured.
const narrow = 12

// The land beside an edge is looked for at its flanks, which are rounded to whole units and so may
// be this far outside its bounds. A hole that's any further away can't have taken that land.
const flank_margin = 2

// Both regions had this edge as they were pasted, and both still have land beside it. `ours` and
// `theirs` are their edges.
pub spec fn is_seam_between(
  stretch: Edge,
  first: Land,
  second: Land,
  ours: [Edge],
  theirs: [Edge],
) -> Bool {
  stretch.is_part_of(ours)
    and stretch.is_part_of(theirs)
    and any seam in first.seams { second.seams.has(seam) and seam.edge() == stretch }
}

pub fn seams_between(first: Land, second: Land, ours: [Edge], theirs: [Edge]) -> List<Edge> {
  claim every stretch: Edge {
    result.has(stretch) == is_seam_between(stretch, first, second, ours, theirs)
  }

  common = first.seams.filter(seam => second.seams.has(seam)).map(seam => seam.edge())
  common.filter(edge => edge.is_part_of(ours) and edge.is_part_of(theirs))
}

spec fn fills_hole(shore: Ring, host: Land) -> Bool {
  any island in host.islands {
    any hole in island.holes { hole.matches(shore) }
  }
}

// It's on the shore of one of the owner's islands, which fills a hole in the host.
pub spec fn is_around_exclave(stretch: Edge, owner: Land, host: Land) -> Bool {
  any island in owner.islands {
    island.shore.edges().has(stretch) and fills_hole(island.shore, host)
  }
}

// The border around each island that `owner` has inside `host`. `ours` is the owner's edges.
pub fn exclave_borders(owner: Land, host: Land, ours: [Edge]) -> List<Edge> {
  claim every stretch in result { is_around_exclave(stretch, owner, host) }

  if host.inner_shores.is_empty() { return [] }
  placed = host.inner_shores.map(hole => (hole.bounds(), hole))
  owner.islands.flat_map(island => {
    bounds = island.shore.bounds()
    nearby = placed.filter(it => it.0.is_near(bounds, flank_margin)).map(it => it.1)
    exclave_border(island, nearby, host, ours)
  })
}

// `nearby` has the host's holes that are near the island.
fn exclave_border(island: Island, nearby: [Ring], host: Land, ours: [Edge]) -> List<Edge> {
  claim every stretch in result {
    island.shore.edges().has(stretch) and any hole in nearby { hole.matches(island.shore) }
  }

  shore = island.shore
  if not nearby.any(hole => hole.matches(shore)) { return [] }
  if island.holes.is_empty() and nearby.all(hole => hole.matches(shore)) { return shore.edges() }

  // Other holes, in either region, may have taken the land from beside some of its edges.
  bounds = shore.bounds()
  if min(bounds.width(), bounds.height()) >= narrow { return [] }
  shore.edges()
    .filter(edge => edge.flanks(rounding).any(point => host.holds(point)) and ours.has(edge))
}
