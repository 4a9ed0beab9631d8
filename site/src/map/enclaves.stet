// Works out the land that each region is left with, once those that were drawn on it are cut out.
import ./geometry { Bounds, Ring }
import ./region { Island, Region }

// One region's island, with the measures that are too slow to take for every pair.
data Piece { owner: Int, index: Int, shore: Ring, bounds: Bounds, area: F64 }

// Whether the other is drawn on all of this one, but for rounding. That never explains as much as
// 1% of `size`, which is the area of this one's region.
fn Piece.is_filled_by(self, other: Piece, size: F64) -> Bool {
  (@area - other.area).abs() < min(@area / 10.0, size / 100.0)
    and Island { shore: @shore, holes: [other.shore] }.is_bare()
}

pub spec fn has_same_shores(region: Region, outline: Region) -> Bool {
  region.name == outline.name
    and region.islands.size == outline.islands.size
    and every index, island in outline.islands { region.islands[index].shore == island.shore }
}

// `region` has the islands of `cut`, less some that have no land.
pub spec fn has_land_of(region: Region, cut: Region) -> Bool {
  region.name == cut.name
    and (every island in region.islands { cut.islands.has(island) })
    and every island in cut.islands { region.islands.has(island) or island.is_bare() }
}

pub fn with_enclaves_cut_out(outlines: [Region]) -> List<Region> {
  claim result.size == outlines.size
  claim every index, cut in with_holes(outlines) { has_land_of(result[index], cut) }

  cut = with_holes(outlines)
  List.filled_by(outlines.size, index => without_bare_islands(cut[index], outlines[index]))
}

// A region that was drawn on top of another gets a hole to sit in, and so a border with it. An
// island that two regions have is the smaller one's, and is all hole in the other.
pub fn with_holes(outlines: [Region]) -> List<Region> {
  claim result.size == outlines.size
  claim every index, outline in outlines { has_same_shores(result[index], outline) }

  holes = find_holes(outlines)
  var regions = outlines.list()
  for owner, edit region in regions {
    for index, edit island in region.islands {
      if holes.get((owner, index)) is some(found) { island.holes = found }
    }
  }

  regions
}

// The holes of each island that has another within its bounds, by its region and its index there.
fn find_holes(outlines: [Region]) -> Map<(Int, Int), List<Ring>> {
  var pieces = List<Piece>(), sizes = List.filled(outlines.size, 0.0)
  for owner, region in outlines {
    for index, island in region.islands {
      (shore, area) = (island.shore, island.shore.area())
      pieces.push(Piece { owner, index, shore, bounds: shore.bounds(), area })
      sizes[owner] += area - island.holes.sum(hole => hole.area())
    }
  }

  pieces.sort_by(piece => -piece.area)
  bounds = pieces.map(piece => piece.bounds)
  within = List.filled_by(pieces.size, host => others_within(host, bounds))
  is_given_up = List.filled_by(pieces.size, host => {
    size = sizes[pieces[host].owner]
    within[host].any(
      other => sizes[pieces[other].owner] < size and pieces[host].is_filled_by(pieces[other], size)
    )
  })

  var holes = Map<(Int, Int), List<Ring>>()
  for host, piece in pieces {
    if within[host].is_empty() { continue }
    enclaves =
      within[host].filter(other => not is_given_up[other] and pieces[other].area < piece.area)
    holes[(piece.owner, piece.index)] = if is_given_up[host] {
      [piece.shore]
    } else {
      holes_for(
        outlines[piece.owner].islands[piece.index],
        enclaves.map(other => pieces[other].shore),
      )
    }
  }

  holes
}

fn others_within(host: Int, bounds: [Bounds]) -> List<Int> {
  var found = List<Int>()
  for other, theirs in bounds {
    if bounds[host].covers(theirs) and other != host { found.push(other) }
  }

  found
}

// `enclaves` has the smaller shores that are within the island's bounds, largest first.
fn holes_for(island: Island, enclaves: [Ring]) -> List<Ring> {
  var holes = island.holes.map(hole => (hole.bounds(), hole)), host = Island { shore: island.shore }
  for shore in enclaves {
    // A lake that's inside the enclave goes with it.
    (inside, bounds) = (Island { shore }, shore.bounds())
    nearby = holes.filter(it => it.0.is_near(bounds, 0)).map(it => it.1)
    lakes = nearby.filter(hole => inside.surrounds(hole))
    host.holes = nearby.filter(hole => not lakes.has(hole))
    if not host.has_room_for(shore) { continue }
    holes.retain(it => not lakes.has(it.1))
    holes.push((bounds, shore))
  }

  holes.map(it => it.1)
}

// A region has to have an island, so one that has no land at all keeps them.
fn without_bare_islands(cut: Region, outline: Region) -> Region {
  claim has_land_of(result, cut)

  // An atoll that was drawn with next to no land is still there.
  islands = cut.islands.filter(island => not island.is_bare() or outline.islands.has(island))
  if islands.is_empty() { cut } else { Region { ..cut, islands } }
}
