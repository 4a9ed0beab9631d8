// Works out the land that each region is left with, once those that were drawn on it are cut out.
import ./geometry { Bounds, Ring }
import ./land { Land }
import ./region { Island, Region }

// One region's island, with the measures that are too slow to take for every pair.
data Piece { owner: Int, index: Int, shore: Ring, bounds: Bounds, area: F64 }

// Whether the other is drawn on all of this one, but for rounding. That never explains as much as
// 1% of `size`, which is the area of this one's region.
fn Piece.is_filled_by(self, other: Piece, size: F64) -> Bool {
  (@area - other.area).abs() < min(@area / 10.0, size / 100.0)
    and Island { shore: @shore, holes: [other.shore] }.is_bare()
}

pub spec fn has_same_shores(cut: Land, region: Region) -> Bool {
  cut.name == region.name
    and cut.islands.size == region.islands.size
    and every index, island in region.islands { cut.islands[index].shore == island.shore }
}

// `land` has the islands of `cut`, less some that are bare.
pub spec fn has_land_of(land: Land, cut: Land) -> Bool {
  land.name == cut.name
    and (every island in land.islands { cut.islands.has(island) })
    and every island in cut.islands { land.islands.has(island) or island.is_bare() }
}

pub fn lands_of(regions: [Region]) -> List<Land> {
  claim result.size == regions.size
  claim every index, cut in with_holes(regions) { has_land_of(result[index], cut) }

  cut = with_holes(regions)
  List.filled_by(regions.size, index => without_bare_islands(cut[index], regions[index]))
}

// A region that was drawn on top of another gets a hole to sit in, and so a border with it. An
// island that two regions have is the smaller one's, and is all hole in the other.
pub fn with_holes(regions: [Region]) -> List<Land> {
  claim result.size == regions.size
  claim every index, region in regions { has_same_shores(result[index], region) }

  holes = find_holes(regions)
  var cut = regions.map(it => Land { name: it.name, islands: it.islands, seams: it.seams })
  for owner, edit land in cut {
    for index, edit island in land.islands {
      if holes.get((owner, index)) is some(found) { island.holes = found }
    }
  }

  cut
}

// The holes of each island that has another within its bounds, by its region and its index there.
fn find_holes(regions: [Region]) -> Map<(Int, Int), List<Ring>> {
  var pieces = List<Piece>(), sizes = List.filled(regions.size, 0.0)
  for owner, region in regions {
    for index, island in region.islands {
      (shore, area) = (island.shore, island.shore.area())
      pieces.push(Piece { owner, index, shore, bounds: shore.bounds(), area })
      sizes[owner] += area - island.holes.sum(hole => hole.area())
    }
  }

  pieces.sort_by(piece => -piece.area)
  bounds = pieces.map(piece => piece.bounds)
  within = List.filled_by(pieces.size, host => others_within(host, bounds))
  is_given_up = List.filled_by(pieces.size, host => {
    size = sizes[pieces[host].owner]
    within[host].any(
      other => sizes[pieces[other].owner] < size and pieces[host].is_filled_by(pieces[other], size)
    )
  })

  var holes = Map<(Int, Int), List<Ring>>()
  for host, piece in pieces {
    if within[host].is_empty() { continue }
    enclaves =
      within[host].filter(other => not is_given_up[other] and pieces[other].area < piece.area)
    holes[(piece.owner, piece.index)] = if is_given_up[host] {
      [piece.shore]
    } else {
      holes_for(
        regions[piece.owner].islands[piece.index],
        enclaves.map(other => pieces[other].shore),
      )
    }
  }

  holes
}

fn others_within(host: Int, bounds: [Bounds]) -> List<Int> {
  var found = List<Int>()
  for other, theirs in bounds {
    if bounds[host].covers(theirs) and other != host { found.push(other) }
  }

  found
}

// `enclaves` has the smaller shores that are within the island's bounds, largest first.
fn holes_for(island: Island, enclaves: [Ring]) -> List<Ring> {
  var holes = island.holes.map(hole => (hole.bounds(), hole)), host = Island { shore: island.shore }
  for shore in enclaves {
    // A lake that's inside the enclave goes with it.
    (inside, bounds) = (Island { shore }, shore.bounds())
    nearby = holes.filter(it => it.0.is_near(bounds, 0)).map(it => it.1)
    lakes = nearby.filter(hole => inside.surrounds(hole))
    host.holes = nearby.filter(hole => not lakes.has(hole))
    if not host.has_room_for(shore) { continue }
    holes.retain(it => not lakes.has(it.1))
    holes.push((bounds, shore))
  }

  holes.map(it => it.1)
}

// A region has to have an island, so one that has no land at all keeps them.
fn without_bare_islands(cut: Land, region: Region) -> Land {
  claim has_land_of(result, cut)

  // An atoll that was drawn with next to no land is still there.
  islands = cut.islands.filter(island => not island.is_bare() or region.islands.has(island))
  if islands.is_empty() { cut } else { Land { ..cut, islands } }
}
