// Outlines as SVG's path data.
import ./geometry { Edge, Point, Ring }
import ./region { Region }

pub fn line_path(points: [Point]) -> Text {
  if points.is_empty() { return "" }
  "M" + points.map(point => "{point.x} {point.y}").join("L")
}

// Shores go clockwise and holes go the other way, which is how SVG tells them apart.
pub fn region_path(region: Region) -> Text {
  var path = ""
  for island in region.islands {
    path.add(ring_path(island.shore, true))
    for hole in island.holes { path.add(ring_path(hole, false)) }
  }

  path
}

fn ring_path(ring: Ring, is_clockwise: Bool) -> Text {
  is_backward = (ring.signed_area() > 0.0) != is_clockwise
  line_path(if is_backward { ring.corners.reversed() } else { ring.corners }) + "Z"
}

// A rough outline, which is far quicker to paint with a wide brush.
pub fn rough_path(region: Region) -> Text {
  var path = ""
  for ring in region.rings() {
    var kept = copy ring.corners
    kept.dedup_by(corner => (corner.x / 80, corner.y / 80))
    path.add(line_path(kept) + "Z")
  }

  path
}

// Edges that follow each other are joined, so that a dashed line keeps its rhythm.
pub fn edges_path(edges: [Edge]) -> Text {
  var path = ""
  for index, edge in edges {
    if index == 0 or edges[index - 1].to != edge.from { path.add("M{edge.from.x} {edge.from.y}") }
    path.add("L{edge.to.x} {edge.to.y}")
  }

  path
}
