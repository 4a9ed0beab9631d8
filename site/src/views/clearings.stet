// Where the grey fades out, so that its edge doesn't redraw a border that has been erased.
import ../learn/session { Session }
import ../map/borders { slack }
import ../map/geometry { Bounds, Edge, Point }
import ./opening { overview }
import ./sheet { in_view }

// A member is cleared in pieces that are no larger than this share of the opening view's width.
// One clearing around a large member would leave no grey in view.
const piece_share = 1.0 / 10.0

// The stroke around a member's land sticks out by less than this, in the sheet's units.
const margin = 16.0

// There's no grey within `radius` of the middle. It's round, so it says nothing of an outline.
pub data Clearing { middle: Point, radius: F64 }

pub fn clearings(session: Session) -> List<Clearing> {
  question = session.question() else return []
  (atlas, colored, fogged) = (session.atlas, session.colored(), session.fogged())
  grey = atlas.indexes()
    .filter(region => not colored.has(region))
    .flat_map(region => atlas.lands[region].islands.map(island => island.shore.bounds()))
  largest = piece_share * F64(in_view(overview(atlas, colored)).width())

  var found = List<Clearing>()
  for member in colored.members(atlas).filter(member => question.erases(member)) {
    for island in atlas.lands[member].islands {
      bounds = island.shore.bounds()

      // The fog hides this one already, and a clearing that stuck out would hint at its shape.
      if fogged.has(member) and atlas.shapes[member].bounds.covers(bounds) { continue }
      found.append(cover(bounds, island.rings().flat_map(ring => ring.edges()), grey, largest))
    }
  }

  found
}

// Covers the part of an outline that's in `piece`, wherever there may be grey land against it.
// That goes by bounds and not by borders, since outlines that overlap share none.
fn cover(piece: Bounds, outline: [Edge], grey: [Bounds], largest: F64) -> List<Clearing> {
  inside = outline.filter(edge => crosses(edge, piece))
  if inside.is_empty() { return [] }
  corners = inside.flat_map(edge => corners_within(edge.bounds(), piece))
  bounds = Bounds.around(corners)
  beside = grey.filter(land => land.is_near(bounds, slack))
  if beside.is_empty() { return [] }
  if F64(bounds.span()) > largest {
    return halves(bounds).flat_map(half => cover(half, inside, beside, largest))
  }

  middle = bounds.middle()
  farthest = corners.map(corner => corner.distance(middle)).max() else panic("an edge is inside")
  [Clearing { middle, radius: farthest + margin }]
}

fn crosses(edge: Edge, piece: Bounds) -> Bool {
  if not edge.bounds().is_near(piece, 0) { return false }
  sides = corners_within(piece, piece).map(corner => edge.offset(corner))
  sides.any(side => side <= 0) and sides.any(side => side >= 0)
}

// The four corners of what the two have in common.
fn corners_within(bounds: Bounds, piece: Bounds) -> List<Point> {
  (left, right) = (max(bounds.left, piece.left), min(bounds.right, piece.right))
  (top, bottom) = (max(bounds.top, piece.top), min(bounds.bottom, piece.bottom))
  [Point(left, top), Point(right, top), Point(right, bottom), Point(left, bottom)]
}

fn halves(bounds: Bounds) -> List<Bounds> {
  middle = bounds.middle()
  if bounds.width() >= bounds.height() {
    [Bounds { ..bounds, right: middle.x }, Bounds { ..bounds, left: middle.x }]
  } else {
    [Bounds { ..bounds, bottom: middle.y }, Bounds { ..bounds, top: middle.y }]
  }
}
