import random
import ./geometry { Ring }
import ./land { clicked }
import ./paths { land_path }
import ./region { Island }
import ./samples {
  ash, birch, box, cedar, dogwood, elm, fir, outlined, pasted, ring, widened, woods, world,
}

test "each region's neighbors are those that share a side with it" {
  atlas = Atlas(woods())
  neighbors = atlas.indexes().map(region => atlas.neighbors(region))
  expect neighbors
    == [[birch, cedar], [ash, dogwood, elm], [ash, dogwood], [birch, cedar], [birch], []]
}

test "a region next door is told from a lookalike far away" {
  atlas = Atlas(woods())
  expect atlas.relation(ash, birch) == :next_door
  expect atlas.relation(ash, elm) == :lookalike
  expect atlas.relation(ash, dogwood) == :unrelated
  expect atlas.lookalikes(ash) == [elm] and atlas.lookalikes(fir) == []
  expect atlas.distant(ash) == [elm, dogwood, fir]
}

test "a twin that's next door is a neighbor, and not a lookalike" {
  atlas =
    Atlas([outlined("West", [box(0, 0, 500, 500)]), outlined("East", [box(500, 0, 500, 500)])])
  expect atlas.relation(0, 1) == :next_door and atlas.lookalikes(0) == []
}

test "a border on an island makes neighbors too" {
  north = outlined("North", [box(0, 0, 900, 900), box(5000, 0, 100, 50)])
  south = outlined("South", [box(0, 2000, 900, 900), box(5000, 50, 100, 50)])
  expect Atlas([north, south]).neighbors(0) == [1]
}

test "an enclave borders only what's around it, and takes its own clicks" {
  atlas = Atlas([
    outlined("Inner", [box(400, 400, 100, 100)]),
    outlined("Middle", [box(300, 300, 300, 300)]),
    outlined("Outer", [box(0, 0, 900, 900)]),
  ])
  expect atlas.indexes().map(region => atlas.neighbors(region)) == [[1], [0, 2], [1]]
  expect [450, 350, 50].map(x => clicked(atlas.lands, Point(x, 450), 0.0)) == [0, 1, 2]
}

test "in a patchwork with smeared corners, neighbors are those that have patches side by side" (
  seed: u16,
) {
  var rng = random.new(seed), owners = List.filled_by(25, patch => patch % 9)
  rng.shuffle(edit owners)
  shifts = List.filled_by(5, _ => rng.below(12))
  patches = List.filled_by(25, patch => (patch % 5, patch / 5))
  holdings = List.filled_by(9, owner => patches.filter(((x, y)) => owners[5 * y + x] == owner))
  atlas = Atlas(holdings.map(held => Region {
    name: "Estate",
    islands: held.map(((x, y)) => Island { shore: box(200 * x + shifts[y], 200 * y, 200, 200) }),
  }))

  for region, ours in holdings {
    beside = atlas.indexes()
      .filter(other => { other != region and are_side_by_side(ours, holdings[other]) })

    expect atlas.neighbors(region) == beside
  }
}

type Breadth = Int where 1 <= it <= 8
type Site = inland | near_coast | on_coast | beside_lake | in_own_hole | in_careless_hole

test "an exclave of any size borders the region that it's in" (
  width: Breadth,
  height: Breadth,
  is_triangle: Bool,
  site: Site,
) {
  left = match site {
    :near_coast => 1
    :on_coast => 0
    else => 400
  }

  corners = box(left, 400, width, height).corners
  exclave = Ring { corners: corners[if is_triangle { 1 } else { 0 }..] }
  holes: List<Ring> = match site {
    :beside_lake => [box(400 + width, 300, 200, 200)]
    :in_own_hole => [Ring { corners: exclave.corners.reversed() }]
    :in_careless_hole => [Ring { corners: exclave.corners.map(it => Point(it.x + 1, it.y)) }]
    else => []
  }

  host = Region { name: "Host", islands: [Island { shore: box(0, 0, 900, 900), holes }] }
  empire = outlined("Empire", [box(2000, 0, 900, 900), exclave])
  expect Atlas([empire, host]).neighbors(0) == [1] and Atlas([host, empire]).neighbors(0) == [1]
}

test "an islet is no exclave if it's off a corner, out in a lake or inside an enclave" (
  width: Breadth,
  height: Breadth,
) {
  (x, y) = each((900, 899), (203, 203), (603, 603))
  host = outlined("Host", [box(0, 0, 900, 900), box(200, 200, width + 6, height + 6)])
  enclave = outlined("Enclave", [box(600, 600, width + 6, height + 6)])
  empire = outlined("Empire", [box(2000, 0, 900, 900), box(x, y, width, height)])
  expect Atlas([empire, host, enclave]).neighbors(0) == if x == 603 { [2].list() } else { [] }
}

test "the smallest exclave borders its host from a lake's shore, but not past other enclaves" {
  empire = outlined("Empire", [box(2000, 0, 900, 900), box(400, 400, 1, 1)])
  lakeland = outlined("Host", [box(0, 0, 900, 900), box(401, 300, 200, 200)])
  expect Atlas([empire, lakeland]).neighbors(0) == [1]
  sliver = outlined("Empire", [box(2000, 0, 900, 900), ring([(401, 400), (401, 402), (400, 402)])])
  expect Atlas([sliver, lakeland]).neighbors(0) == [1]

  // These leave the host just its corners.
  arms = [
    box(300, 400, 100, 1), box(401, 400, 100, 1), box(400, 300, 1, 100), box(400, 401, 1, 100),
  ]
  atlas = Atlas([empire, outlined("Host", [box(0, 0, 900, 900)]), outlined("Cross", arms)])
  expect not atlas.neighbors(0).has(1)
}

test "a tiny exclave makes neighbors of its region and the one around it" {
  atlas = Atlas(pasted(widened("""
    A: 100,20 110,20 110,30 100,30 | 125,25 125.15,25 125.15,25.15 125,25.15
    B: 120,20 130,20 130,30 120,30
    """)))
  expect atlas.neighbor_names(2) == ["B"] and atlas.neighbor_names(3) == ["A"]
}

test "a region has neither a border nor a shape where another was drawn over it" {
  atlas = Atlas([
    outlined("Rump", [box(0, 0, 1000, 1000)]),
    outlined("Breakaway", [box(300, 0, 700, 1000)]),
    outlined("Beyond", [box(1000, 0, 1000, 1000)]),
    outlined("Strip", [box(3000, 0, 300, 1000)]),
  ])
  expect atlas.indexes().map(region => atlas.neighbors(region)) == [[1], [0, 2], [1], []]
  expect atlas.likeness(0, 3) == 100
}

fn are_side_by_side(ours: [(Int, Int)], theirs: [(Int, Int)]) -> Bool {
  theirs.any(((x, y)) => ours.any(it => (it.0 - x).abs() + (it.1 - y).abs() == 1))
}

test "with plots drawn on and around a country, neighbors are those whose land is side by side" (
  seed: u16,
) {
  // The grid slants, so a plot's corners are rounded to one side or the other of the country's
  // edge.
  var rng = random.new(seed)
  slant = (F64(rng.between(-400, 400)) / 4.0, F64(rng.between(-400, 400)) / 4.0)
  var cells = List.filled_by(36, cell => (cell % 6 - 1, cell / 6 - 1))
  rng.shuffle(edit cells)
  (plots, rest) = (cells[..24], cells[24..].filter(((x, y)) => 0 <= x < 4 and 0 <= y < 4))
  outlines = plots.map(cell => slanted(cell, 1, slant)) + [slanted((0, 0), 4, slant)]
  atlas = Atlas(outlines.map(shore => outlined("Plot", [shore])))
  holdings = plots.map(cell => [cell].list()) + [rest]
  for region, ours in holdings {
    expect atlas.neighbors(region) == atlas.indexes()
      .filter(other => other != region and are_side_by_side(ours, holdings[other]))
  }
}

fn slanted(cell: (Int, Int), side: Int, slant: (F64, F64)) -> Ring {
  corners = [(0, 0), (side, 0), (side, side), (0, side)]
  Ring { corners: corners.map(((x, y)) => on_slant(F64(cell.0 + x), F64(cell.1 + y), slant)) }
}

fn on_slant(x: F64, y: F64, slant: (F64, F64)) -> Point {
  Point.nearest(2000.0 + 200.25 * x + slant.0 * y, 2000.0 + 200.25 * y + slant.1 * x)
}

// The same outline as someone else might give it: from any corner, either way around, and perhaps
// with more corners along its sides.
fn redrawn(shore: Ring, edit rng: random.Rng) -> Ring {
  steps = rng.between(1, 4)
  var corners =
    shore.edges().flat_map(edge => List.filled_by(steps, step => edge.at(F64(step) / F64(steps))))
  corners.rotate_left(rng.below(corners.size))
  if rng.chance(0.5) { corners.reverse() }
  Ring { corners }
}

test "an island that provinces cover is no part of their country, however each is drawn" (
  seed: u16,
  is_divided: Bool,
) {
  var rng = random.new(seed)
  slant = (F64(rng.between(-200, 200)) / 4.0, F64(rng.between(-200, 200)) / 4.0)
  (mainland, island) = (slanted((3, 0), 4, slant), slanted((0, 0), 2, slant))
  quarters = List.filled_by(4, cell => slanted((cell % 2, cell / 2), 1, slant))
  var regions = [outlined("Country", [mainland, redrawn(island, edit rng)])].list()
  for shore in if is_divided { quarters } else { [island].list() } {
    regions.push(outlined("Province", [redrawn(shore, edit rng)]))
  }

  rng.shuffle(edit regions)
  atlas = Atlas(regions)
  country = regions.find_where(region => region.name == "Country") else panic("it's there")
  expect atlas.lands[country].rings() == [mainland] and atlas.neighbors(country) == []
  expect atlas.shapes[country].silhouette == [Island { shore: mainland }]
  for index, region in regions {
    expect index == country or atlas.lands[index].islands == region.islands
  }
}

test "a country that has only such islands has no land and no borders" {
  (north, south) = (box(0, 0, 900, 900), box(0, 2000, 500, 500))
  atlas = Atlas([
    outlined("Realm", [north, south]),
    outlined("North", [north]),
    outlined("South", [south]),
  ])
  expect atlas.name(0) == "Realm" and atlas.borders == []
  expect not atlas.lands[0].holds(Point(400, 400)) and not atlas.lands[0].holds(Point(99, 2099))
}

test "an island stays its country's if a province leaves some of it, or is only next to it" {
  (island, province) = each(
    (box(0, 0, 900, 900), box(0, 0, 895, 900)),
    (
      box(0, 0, 900, 900),
      ring([(0, 0), (400, 0), (450, 50), (500, 0), (900, 0), (900, 900), (0, 900)]),
    ),
    (box(0, 0, 3, 3), box(1, 1, 1, 1)),
    (box(0, 0, 1, 1), box(1, 0, 1, 1)),
  )
  atlas = Atlas([
    outlined("Country", [box(2000, 0, 2000, 2000), island]),
    outlined("Province", [province]),
  ])
  expect atlas.lands[0].islands.size == 2
}

type Lake = Int where 0 <= it < 9

test "a province is cut out of its country wherever a lake or an enclave lies in both" (
  seed: u16,
  cell: Lake,
  is_enclave: Bool,
) {
  var rng = random.new(seed)
  slant = (F64(rng.between(-200, 200)) / 4.0, F64(rng.between(-200, 200)) / 4.0)
  lake = slanted((2 + cell % 3, 2 + cell / 3), 1, slant)
  var regions = [
    outlined("Country", [slanted((0, 0), 7, slant), lake]),
    outlined("Province", [slanted((1, 1), 5, slant), redrawn(lake, edit rng)]),
  ].list()
  if is_enclave { regions.push(outlined("Enclave", [lake])) }

  atlas = Atlas(regions)
  expect atlas.neighbors(0) == [1] and atlas.neighbors(1).has(2) == is_enclave
  for spot in 0..49 {
    (x, y) = (spot % 7, spot / 7)
    is_on_rim = x is 0 | 6 or y is 0 | 6
    expect atlas.lands[0].holds(on_slant(F64(x) + 0.5, F64(y) + 0.5, slant)) == is_on_rim
  }
}

test "an enclave that's too thin to hold a point borders a region that came with a hole for it" {
  corners: List<(Int, Int)> = [(101, 100), (101, 101), (100, 101)]
  host = outlined("Host", [box(0, 0, 900, 900), ring(corners.reversed())])
  expect Atlas([host, outlined("Mote", [ring(corners)])]).neighbors(0) == [1]
}

test "countries on either side of a narrow corridor aren't neighbors" {
  more = """
    Tajikistan: 70,0 75,0 75,3 70,3
    Wakhan: 70,3 75,3 75,3.2 70,3.2
    Pakistan: 70,3.2 75,3.2 75,9 70,9
    """
  atlas = Atlas(world(more: more))
  expect atlas.name(5) == "Tajikistan" and atlas.neighbor_names(5) == ["Wakhan"]
}

test "however narrow some stripes are, each borders just those on either side of it" (seed: u16) {
  var rng = random.new(seed), sides: List<Int> = [3000]
  for _ in 0..6 { sides.push(sides[sides.size - 1] + rng.between(3, 9)) }
  (slant, is_upright) = (rng.between(-100, 100), rng.chance(0.5))
  atlas = Atlas(List.filled_by(6, stripe => {
    (near, far) = (sides[stripe], sides[stripe + 1])
    corners = [(near, 0), (far, 0), (far + slant, 500), (near + slant, 500)]
    outlined("Stripe", [ring(corners.map(((x, y)) => if is_upright { (x, y) } else { (y, x) }))])
  }))

  for stripe in atlas.indexes() {
    expect atlas.neighbors(stripe) == atlas.indexes().filter(other => (other - stripe).abs() == 1)
  }
}

// The corners that cut the way from 100,20 to 110,24 into this many edges.
fn cut_side(edges: Int) -> Text {
  shares = List.filled_by(edges + 1, corner => F64(corner) / F64(edges))
  shares.map(share => "{100.0 + 10.0 * share},{20.0 + 4.0 * share}").join(" ")
}

test "a border is found though one side of it has hundreds of corners, or both have" {
  (ours, theirs) = each((200, 1), (250, 1), (400, 1), (400, 100))
  lines = "B: {cut_side(theirs)} 110,10\nA: {cut_side(ours)} 100,30"
  expect Atlas(pasted(widened(lines))).neighbor_names(2) == ["A"]
}

type Wing = Int where 1 <= it <= 40

// The halves meet at 1000,1000, which may be one of its corners.
fn bow_tie(west: Wing, east: Wing, has_knot: Bool) -> (Ring, List<Ring>) {
  (near, far) = (10 * west, 10 * east)
  left: List<(Int, Int)> = [(1000 - near, 1000 + near), (1000 - near, 1000 - near)]
  right: List<(Int, Int)> = [(1000 + far, 1000 + far), (1000 + far, 1000 - far)]
  knot = [(1000, 1000)].list()
  between = if has_knot { knot } else { [] }
  (ring(left + between + right + between), [ring(left + knot), ring(right + knot)])
}

test "a bow tie has the area and the shape of its two halves, and is small only if they are" (
  west: Wing,
  east: Wing,
  has_knot: Bool,
) {
  (tie, halves) = bow_tie(west, east, has_knot)
  area = halves.sum(half => half.area())
  whole = Atlas([outlined("Tie", [tie])])
  expect tie.area().is_near(area, 0.5) and whole.is_small(0) == (area < 22_500.0)
  expect whole.shapes[0].footprint.likeness(Atlas([outlined("Pair", halves)]).shapes[0].footprint)
    >= 90
}

// SVG fills a point unless the path's turns around it cancel out.
fn is_filled(path: Str, point: Point) -> Bool {
  var turns = 0
  for part in path.split('M') {
    corners = part.replace("Z", "").split('L').list().filter_map(pair => {
      (x, y) = pair.cut(' ')
      Point(try x.to_int(), try y?.to_int())
    })

    for index, from in corners {
      edge = Edge { from, to: corners[(index + 1) % corners.size] }
      if edge.from.y <= point.y < edge.to.y and edge.offset(point) > 0 { turns += 1 }
      if edge.to.y <= point.y < edge.from.y and edge.offset(point) < 0 { turns -= 1 }
    }
  }

  turns != 0
}

test "a bow tie is cut out of a country, and enclaves out of it, as they're picked and drawn" (
  west: Wing,
  east: Wing,
  has_knot: Bool,
) {
  (tie, _) = bow_tie(west, east, has_knot)
  (left, right) = (1000 - 10 * west, 1000 + 10 * east)
  atlas = Atlas([
    outlined("Country", [box(0, 0, 2000, 2000)]),
    outlined("Tie", [tie]),
    outlined("Towns", [box(left + 1, 999, 2, 2), box(right - 3, 999, 2, 2)]),
  ])

  for (x, owner) in [(50, 0), (left + 2, 2), (left + 5, 1), (right - 5, 1), (right - 2, 2)] {
    for index, region in atlas.lands {
      expect region.holds(Point(x, 1000)) == (index == owner)
      expect is_filled(land_path(region), Point(x, 1000)) == (index == owner)
    }
  }
}
