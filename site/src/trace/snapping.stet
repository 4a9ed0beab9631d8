// Helps a traced outline to meet the others exactly, which no hand could do alone.
import ../map/geometry { Point, Ring }

// The corner that's within reach, or else the point of an edge that is, or else the point itself.
pub fn snapped(point: Point, rings: [Ring], reach: F64) -> Point {
  corners = rings.flat_map(ring => ring.corners)
  on_edges = rings.map(ring => ring.closest_to(point))
  nearest(corners, point, reach) else nearest(on_edges, point, reach) else point
}

fn nearest(candidates: [Point], point: Point, reach: F64) -> Point? {
  best = try candidates.min_by(candidate => candidate.distance(point))
  if best.distance(point) <= reach { best } else { none }
}

// If both points are on one ring, the corners that lie between them the shorter way around it.
pub fn corners_between(from: Point, to: Point, rings: [Ring]) -> List<Point> {
  var ways = List<List<Point>>()
  for ring in rings {
    start = edge_under(from, ring) else continue
    end = edge_under(to, ring) else continue
    ways.push(corners_onward(ring, start, end))
    ways.push(corners_onward(ring, end, start).reversed())
  }

  shortest = ways.min_by(way => length([from].list() + way + [to])) else return []
  shortest.filter(corner => corner != from and corner != to)
}

fn edge_under(point: Point, ring: Ring) -> Int? {
  ring.edges().find_where(edge => edge.touches(point))
}

fn corners_onward(ring: Ring, from_edge: Int, to_edge: Int) -> List<Point> {
  count = ring.corners.size
  List.filled_by(
    (to_edge - from_edge).floor_mod(count),
    step => ring.corners[(from_edge + 1 + step) % count],
  )
}

fn length(path: [Point]) -> F64 {
  var total = 0.0
  for index in 1..path.size { total += path[index - 1].distance(path[index]) }
  total
}

// One crossing makes a bow tie, whose halves are plainly its land. With more, it's hard to say what
// is.
pub fn is_tangled(ring: Ring) -> Bool {
  edges = ring.edges()
  var crossings = 0
  for index, edge in edges {
    crossings += edges[..index].count(other => other.crosses(edge))
  }

  crossings > 1
}
