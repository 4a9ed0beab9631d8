// Finds the edges that outlines have in common as they're pasted, which rounding would lose.
import ../map/geometry { Edge }
import ../map/land { Land }
import ../map/region { Region, Seam }
import ./outline { Frame, Outline, Position }

// A longer edge is plainly a border on the sheet too, and needs no seam.
const longest_seam = 50.0

// An edge of one region's outline. Its ends are in order, whichever way the outline goes.
data Side { from: Position, to: Position, region: Int }

fn Side.ends(self) -> (F64, F64, F64, F64) { (@from.x, @from.y, @to.x, @to.y) }

// Gives a seam to each pair of regions that needs one. `outlines` has the same regions as they were
// pasted, and `lands` has the land of each.
pub fn add_seams(edit regions: [Region], outlines: [Outline], lands: [Land], frame: Frame) {
  enclaves = List.filled_by(regions.size, host => enclaves_of(regions[host], lands[host], regions))
  land_edges = lands.map(land => land.edges())
  var number = 0
  for (first, second), edges in common_edges(outlines, enclaves, frame) {
    longest_first = edges.sorted_by(edge => -edge.length())
    edge = longest_first.first_where(edge => {
      edge.is_part_of(land_edges[first]) and edge.is_part_of(land_edges[second])
    }) else continue

    if edge.length() > longest_seam { continue }
    number += 1
    for region in [first, second] {
      regions[region].seams.push(Seam { number, from: edge.from, to: edge.to })
    }
  }
}

// The regions that were cut out of `host`, which left it with `land`.
fn enclaves_of(host: Region, land: Land, regions: [Region]) -> Set<Int> {
  pasted = host.rings()
  cuts = land.rings().filter(ring => not pasted.has(ring))
  var found = Set<Int>()
  for index, region in regions {
    if region.islands.any(island => cuts.has(island.shore)) { found.add(index) }
  }

  found
}

// For each pair of regions, the edges that both have, as they fall on the sheet.
fn common_edges(
  outlines: [Outline],
  enclaves: [Set<Int>],
  frame: Frame,
) -> Map<(Int, Int), List<Edge>> {
  var sides = sides_of(outlines)
  sides.sort_with((side, other) => side.ends() < other.ends())
  var found = Map<(Int, Int), List<Edge>>()
  for same in sides.chunks_by(side => side.ends()) {
    // An edge that a country has in common with its own province is the province's.
    owners = same.filter(side => not same.any(other => enclaves[side.region].has(other.region)))
    for first in owners {
      for second in owners {
        if first.region >= second.region { continue }
        edge = Edge { from: frame.place(first.from), to: frame.place(first.to) }
        found.get_or_insert((first.region, second.region), []).push(edge)
      }
    }
  }

  found
}

fn sides_of(outlines: [Outline]) -> List<Side> {
  var sides = List<Side>()
  for region, outline in outlines {
    for ring in outline.rings {
      for index, from in ring {
        to = ring[(index + 1) % ring.size]

        // A corner that's repeated is no edge.
        if (from.x, from.y) < (to.x, to.y) { sides.push(Side { from, to, region }) }
        if (from.x, from.y) > (to.x, to.y) { sides.push(Side { from: to, to: from, region }) }
      }
    }
  }

  sides
}
