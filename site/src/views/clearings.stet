// Where the grey fades out, so that its edge doesn't redraw a border that has been erased.
import ../learn/session { Session }
import ../map/borders { slack }
import ../map/geometry { Bounds, Edge, Point }
import ./opening { overview }
import ./sheet { in_view }

// A member is cleared in pieces that are no larger than this share of the opening view's width.
// One clearing around a large member would leave no grey in view.
const piece_share = 1.0 / 6.0

// The stroke around a member's land sticks out by less than this, in the sheet's units.
const margin = 16.0

// There's no grey within `radius` of the middle. It's round, so it says nothing of an outline.
pub data Clearing { middle: Point, radius: F64 }

fn Clearing.around(bounds: Bounds) -> Clearing {
  middle = bounds.middle()
  Clearing { middle, radius: middle.distance(Point(bounds.left, bounds.top)) + margin }
}

pub fn clearings(session: Session) -> List<Clearing> {
  question = session.question() else return []
  (atlas, colored, fogged) = (session.atlas, session.colored(), session.fogged())
  grey = atlas.indexes()
    .filter(region => not colored.has(region))
    .flat_map(region => atlas.regions[region].islands.map(island => island.shore.bounds()))
  largest = piece_share * F64(in_view(overview(atlas, colored)).width())

  var found = List<Clearing>()
  for member in colored.members(atlas).filter(member => question.erases(member)) {
    for island in atlas.regions[member].islands {
      bounds = island.shore.bounds()

      // The fog hides this one already, and a clearing that stuck out would hint at its shape.
      if fogged.has(member) and atlas.shapes[member].bounds.covers(bounds) { continue }
      found.append(cover(bounds, island.rings().flat_map(ring => ring.edges()), grey, largest))
    }
  }

  found
}

// Covers the part of an outline that's in `piece`, wherever there may be grey land against it.
// That goes by bounds and not by borders, since outlines that overlap share none.
fn cover(piece: Bounds, outline: [Edge], grey: [Bounds], largest: F64) -> List<Clearing> {
  beside = grey.filter(bounds => bounds.is_near(piece, slack))
  if beside.is_empty() { return [] }
  clearing = Clearing.around(piece)
  inside = outline.filter(edge => {
    edge.bounds().is_near(piece, 0)
      and edge.closest_to(clearing.middle).distance(clearing.middle) <= clearing.radius
  })

  if inside.is_empty() { return [] }
  if F64(piece.span()) <= largest { return [clearing] }
  halves(piece).flat_map(half => cover(half, inside, beside, largest))
}

fn halves(bounds: Bounds) -> List<Bounds> {
  middle = bounds.middle()
  if bounds.width() >= bounds.height() {
    [Bounds { ..bounds, right: middle.x }, Bounds { ..bounds, left: middle.x }]
  } else {
    [Bounds { ..bounds, bottom: middle.y }, Bounds { ..bounds, top: middle.y }]
  }
}
