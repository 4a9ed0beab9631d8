import json
import random
import ../map/atlas { Atlas }
import ../map/geometry { Point, Ring }
import ../map/region { Region, bounds_of }
import ../map/samples { alone, barely_joined, box, outlined, pasted, ring, widened }
import ./lines { write_lines }

fn pasted_back(regions: [Region]) -> List<Region> {
  if read_pasted(write_lines(regions)) is :ready(fitted, _) { fitted.regions } else { [] }
}

test "a small tracing keeps its borders when it's downloaded and opened again" {
  regions = [
    outlined("Slope", [ring([(0, 0), (300, 100), (0, 100)])]),
    outlined("Ledge", [ring([(100, 33), (250, 83), (250, 0)])]),
  ]
  expect Atlas(regions).neighbors(0) == [1]
  expect Atlas(pasted_back(regions)).neighbors(0) == [1]
}

test "a download opens as the very same map, less any region that others cover" (
  triangles: List<(Point, Point, Point)>,
) {
  name = each("Ward", "\{Ward}", "Ward: 1,2 | 3")
  shores = triangles.filter_map(((a, b, c)) => Ring.through([a, b, c]))
  if shores.size < fewest_regions { return }
  regions = List.filled_by(shores.size, index => outlined("{name} {index}", [shores[index]]))
  covered = fit(read_lines(write_lines(regions)), was_fitted: true).covered
  kept = regions.filter(region => not covered.has(region.name))
  expect pasted_back(regions) == if kept.size < fewest_regions { [] } else { kept }
  for region in regions.filter(region => covered.has(region.name)) {
    others = regions.filter(
      other => other != region and bounds_of(region.islands).covers(bounds_of(other.islands))
    )
    expect others.sum(other => other.area()) > 0.99 * region.area()
  }
}

test "a download is fitted again if she adds a region that's off the sheet" {
  text = "{fitted_heading}\nWest: 0,0 10000,0 0,10000\nEast: 10000,0 20000,0 10000,10000"
  :ready(fitted, _) = read_pasted(text) else panic("it can be read")
  expect fitted.regions[1].rings() == [ring([(5000, 1175), (9650, 1175), (5000, 5825)])]
}

test "picking a region that has a short edge in common is next door, and a corner isn't enough" {
  expect Atlas(pasted(widened(barely_joined))).relation(2, 3) == :next_door
  cornered = "A: 100,20 110,20 110,29.6 110,30 100,30\nB: 110,30 120,30 120,40 110,40"
  expect Atlas(pasted(widened(cornered))).borders == []
}

// A wall of two rows, with three bricks in each. The joints of one row miss the other's by a little
// or by nothing, and every brick has a corner at each joint that it touches.
data Wall { upper: List<F64>, lower: List<F64>, slant: F64 }

fn Wall.outline(self, from: F64, to: F64, height: F64, edit rng: random.Rng) -> Text {
  joints = (@upper + @lower).filter(joint => from <= joint <= to).sorted()
  var corners = joints.map(joint => (joint, 0.0)) + [(to, height), (from, height)]
  corners.rotate_left(rng.below(corners.size))
  if rng.chance(0.5) { corners.reverse() }
  corners.map(((x, y)) => "{x},{30.0 + y + (x - 100.0) * @slant}").join(" ")
}

test "bricks are neighbors just when they have an edge in common, however they're kept" (
  seed: u16,
) {
  var rng = random.new(seed)
  misses = [0.0, 0.0, 0.000001, -0.001, 0.02, -0.04, 0.07, -0.2, 0.4]
  upper: List<F64> = [100.0, 110.0, 120.0, 130.0]
  var lower = copy upper
  for joint in 1..3 { lower[joint] += misses[rng.below(misses.size)] }
  wall = Wall { upper, lower, slant: F64(rng.between(-50, 50)) / 100.0 }

  // The upper row is drawn on an empire, which is left with the land of one of its bricks.
  kept = rng.below(3)
  var lines = ""
  for brick in 0..3 {
    outline = if brick == kept {
      wall.outline(100.0, 130.0, -14.0, edit rng)
    } else {
      wall.outline(upper[brick], upper[brick + 1], -7.0, edit rng)
    }

    lines.add("Upper {brick}: {outline}\n")
  }

  for brick in 0..3 {
    lines.add("Lower {brick}: {wall.outline(lower[brick], lower[brick + 1], 7.0, edit rng)}\n")
  }

  regions = pasted(widened(lines))
  for copied in [regions, json.decode<List<Region>>(json.encode(regions)), pasted_back(regions)] {
    atlas = Atlas(copied)
    for above in 0..3 {
      for below in 0..3 {
        common = min(upper[above + 1], lower[below + 1]) - max(upper[above], lower[below])
        expect atlas.neighbor_names(2 + above).has("Lower {below}") == (common > 0.0)
      }
    }
  }
}

test "corners that rounding has smeared into an edge don't become a border in a download" {
  regions = pasted(widened("""
    A: 100,20 110,20 110,29.8 110,30 100,30
    B: 110.001,29.8 120,29.8 120,40 110.001,40 110.001,30
    """))
  (ours, theirs) = (alone(regions[2]).edges()[2], alone(regions[3]).edges()[4])
  expect ours.from == theirs.to and ours.to == theirs.from
  expect Atlas(regions).borders == [] and Atlas(pasted_back(regions)).borders == []
}

test "a seam stops counting once another region is traced over it" {
  regions = pasted(widened(barely_joined))
  expect regions[2].seams.size == 1 and regions[2].seams == regions[3].seams
  corner = regions[2].seams[0].to
  atlas = Atlas(regions + [outlined("C", [box(corner.x - 100, corner.y - 100, 100, 100)])])
  expect atlas.neighbor_names(2) == ["C"]
}

test "a map that was saved before there were seams still opens" {
  saved = `{"name":"A","islands":[{"shore":{"corners":[{"x":0,"y":0},{"x":9,"y":0},{"x":0,"y":9}]},"holes":[]}]}`
  expect json.decode<Region>(saved) == outlined("A", [ring([(0, 0), (9, 0), (0, 9)])])
}

fn strip(from: F64, to: F64) -> Text { "{from},20 {to},20 {to},60 {from},60" }

test "a country is left out just when under 1% of it is left" (
  has_lake: Bool,
  has_island: Bool,
  do_provinces_overlap: Bool,
  is_in_empire: Bool,
) {
  percent_left = each(0.0, 0.3, 0.7, 1.4, 3.0, 20.0)
  var country = strip(100.0, 200.0), provinces = "North: {strip(100.0, 140.0)}\n"
  provinces += "South: {strip(if do_provinces_overlap { 130.0 } else { 140.0 }, 200.0 - percent_left)}\n"
  if has_lake { country += " | 102,22 112,22 112,42 102,42" }
  if has_island {
    country += " | {strip(220.0, 230.0)}"
    provinces += "Isle: {strip(220.0, 230.0)}\n"
  }

  empire = if is_in_empire { "Empire: {strip(100.0, 210.0)}\n" } else { "" }
  names = pasted(widened("{empire}Country: {country}\n{provinces}")).map(region => region.name)
  expect names.has("Country") == (percent_left > 1.0)
  expect names.has("North") and names.has("South")
  expect names.has("Isle") == has_island and names.has("Empire") == is_in_empire
}

test "she's told why, if leaving out what's covered leaves too few regions" {
  lines = "Realm: {strip(0.0, 100.0)}\nState: {strip(0.0, 99.8)}\nShire: {strip(0.0, 99.6)}"
  expect read_pasted(lines) == :refused(
    "A map needs at least two named outlines. Realm and State are left out because others cover them."
  )
}

test "rounding doesn't give a sliver away to a slightly smaller one" {
  text = "{fitted_heading}\nLong: 0,1 28,0 0,0\nShort: 0,1 27,0 0,0"
  expect pasted(text).map(region => region.name) == ["Long", "Short"]
}

test "two regions that have the very same outline both stay" {
  expect pasted("Monaco: {strip(0.0, 9.0)}\nIts City: {strip(0.0, 9.0)}").size == 2
}

test "an outline whose corners are in a line is left out, however the line slants" (
  across: u8,
  down: u8,
  steps: List<u8>,
) {
  corners = ([u8(0), 1, 2, 3].list() + steps.first_items(3)).map(step => {
    "{100.0 + F64(step) * F64(across) / 70.0},{F64(step) * F64(down) / 30.0}"
  })

  expect pasted(widened("Flat: {corners.join(" ")}")).size == 2
}

test "so is one that goes back the way it came" {
  expect pasted(widened("Path: 100,0 130,10 120,50 130,10")).size == 2
}
