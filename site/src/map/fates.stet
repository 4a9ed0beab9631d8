// Decides whose each island is, and which others may have been drawn on it. enclaves.stet cuts.
import ./geometry { Bounds, Ring }
import ./region { Island, Region, most_rounded_off }

// Rounding is never taken to explain this much of a whole region, since one that has this much land
// left stays on the map.
const telling_percent = 1.0

// An island is lost if a smaller region has it too. Otherwise it may host the smaller shores within
// its bounds, which come largest first.
pub type Fate = untouched | may_host(List<Ring>) | lost

// One region's island, with the measures that are too slow to take for every pair.
data Piece { owner: Int, index: Int, shore: Ring, bounds: Bounds, area: F64, owners_area: F64 }

// For each region, the fate of each of its islands.
pub fn fates_of(regions: [Region]) -> List<List<Fate>> {
  pieces = measure(regions)
  bounds = pieces.map(piece => piece.bounds)
  within = List.filled_by(pieces.size, host => others_within(host, bounds))
  is_lost = List.filled_by(pieces.size, host => {
    within[host].any(other => pieces[host].is_lost_to(pieces[other]))
  })

  var fates = regions.map(region => List.filled(region.islands.size, Fate.untouched))
  for host, piece in pieces {
    if within[host].is_empty() { continue }
    smaller = within[host].filter(other => not is_lost[other] and pieces[other].area < piece.area)
    fates[piece.owner][piece.index] = if is_lost[host] {
      :lost
    } else {
      :may_host(smaller.map(other => pieces[other].shore))
    }
  }

  fates
}

// All of the map's islands, largest first.
fn measure(regions: [Region]) -> List<Piece> {
  var pieces = List<Piece>()
  for owner, region in regions {
    areas = region.islands.map(island => island.shore.area())
    lakes_area = region.islands.sum(island => island.holes.sum(hole => hole.area()))
    owners_area = areas.sum() - lakes_area
    for index, island in region.islands {
      (shore, area) = (island.shore, areas[index])
      pieces.push(Piece { owner, index, shore, bounds: shore.bounds(), area, owners_area })
    }
  }

  pieces.sort_by(piece => -piece.area)
  pieces
}

fn others_within(host: Int, bounds: [Bounds]) -> List<Int> {
  var found = List<Int>()
  for other, theirs in bounds {
    if bounds[host].covers(theirs) and other != host { found.push(other) }
  }

  found
}

// An island that two regions have is the smaller one's.
fn Piece.is_lost_to(self, other: Piece) -> Bool {
  other.owners_area < @owners_area and @is_filled_by(other)
}

// Whether the other is drawn on all of this one, but for rounding.
fn Piece.is_filled_by(self, other: Piece) -> Bool {
  allowance = min(most_rounded_off(@area), @owners_area * telling_percent / 100.0)
  (@area - other.area).abs() < allowance
    and Island { shore: @shore, holes: [other.shore] }.is_bare()
}
