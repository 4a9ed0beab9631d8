// Outlines as SVG's path data.
import ./geometry { Edge, Point, Ring }
import ./land { Land }
import ./region { Island }

pub fn line_path(points: [Point]) -> Text {
  if points.is_empty() { return "" }
  "M" + points.map(point => "{point.x} {point.y}").join("L")
}

pub fn land_path(land: Land) -> Text { islands_path(land.islands) }

// Shores go clockwise and holes go the other way, which is how SVG tells them apart.
pub fn islands_path(islands: [Island]) -> Text {
  var path = ""
  for island in islands {
    for index, ring in island.rings() {
      parts = if island.holes.is_empty() { [ring].list() } else { loops_of(ring) }
      for part in parts { path.add(ring_path(part, index == 0)) }
    }
  }

  path
}

// A bow tie's halves go opposite ways, so each has to be turned by itself. The tiny loops that
// rounding makes come to less than a unit of area for each corner, and aren't worth looking for.
fn loops_of(ring: Ring) -> List<Ring> {
  if ring.area() - ring.signed_area().abs() <= F64(ring.corners.size) { return [ring] }
  var loops = List<List<Point>>(), open = [ring.corners[0]].list()
  for edge in ring.edges() {
    for index in reverse 1..open.size - 1 {
      last = Edge { from: open[open.size - 1], to: edge.to }
      knot = last.meeting(Edge { from: open[index - 1], to: open[index] }) else continue
      loops.push(open.split_off(index) + [knot])
      open.push(knot)
    }

    open.push(edge.to)
  }

  (loops + [open]).filter_map(corners => Ring.through(corners))
}

fn ring_path(ring: Ring, is_clockwise: Bool) -> Text {
  is_backward = (ring.signed_area() > 0.0) != is_clockwise
  line_path(if is_backward { ring.corners.reversed() } else { ring.corners }) + "Z"
}

// A rough outline, which is far quicker to paint with a wide brush.
pub fn rough_path(land: Land) -> Text {
  var path = ""
  for ring in land.rings() {
    var kept = copy ring.corners
    kept.dedup_by(corner => (corner.x / 80, corner.y / 80))
    path.add(line_path(kept) + "Z")
  }

  path
}

// Edges that follow each other are joined, so that a dashed line keeps its rhythm.
pub fn edges_path(edges: [Edge]) -> Text {
  var path = ""
  for index, edge in edges {
    if index == 0 or edges[index - 1].to != edge.from { path.add("M{edge.from.x} {edge.from.y}") }
    path.add("L{edge.to.x} {edge.to.y}")
  }

  path
}
