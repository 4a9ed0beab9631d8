// Small outlines for tests.
import ../paste/lines { read_lines }
import ../paste/outline { Extent }
import ../paste/reading { read_pasted }
import ./enclaves { lands_of }
import ./geometry { Point, Ring }
import ./land { Land }
import ./region { Region, nest }

pub fn ring(corners: [(Int, Int)]) -> Ring {
  Ring { corners: corners.map(((x, y)) => Point(x, y)) }
}

pub fn box(left: Int, top: Int, width: Int, height: Int) -> Ring {
  (right, bottom) = (left + width, top + height)
  ring([(left, top), (right, top), (right, bottom), (left, bottom)])
}

pub fn outlined(name: Str, rings: [Ring]) -> Region { Region { name, islands: nest(rings) } }

// The land that it has on a map of its own.
pub fn alone(region: Region) -> Land { lands_of([region])[0] }

pub const ash = 0
pub const birch = 1
pub const cedar = 2
pub const dogwood = 3
pub const elm = 4
pub const fir = 5

// Ash and Elm are both squares. Ash meets Dogwood only at a corner, as Birch does Cedar. Cedar has
// a distant islet, and Fir is an island.
//
//     A A B B B B E E
//     A A B B B B E E
//     C C D D D D
//     C C
//     C C             F
//     C C     c       F
pub fn woods() -> List<Region> {
  [
    outlined("Ash", [box(500, 500, 2000, 2000)]),
    outlined("Birch", [box(2500, 500, 4000, 2000)]),
    outlined("Cedar", [box(500, 2500, 2000, 4000), box(5000, 6000, 300, 300)]),
    outlined("Dogwood", [box(2500, 2500, 4000, 800)]),
    outlined("Elm", [box(6500, 500, 2000, 2000)]),
    outlined("Fir", [box(9200, 4500, 300, 2000)]),
  ]
}

pub fn pasted(text: Str) -> List<Region> {
  :ready(fitted, _) = read_pasted(text) else panic("the sample can be read")
  fitted.regions
}

// Where a point in the coordinates of these lines is on the sheet, once they're pasted.
pub fn on_sheet(lines: Str, x: F64, y: F64) -> Point {
  outlines = read_lines(lines) catch _ { panic("the sample can be read") }
  corners = outlines.flat_map(outline => outline.rings.flatten())
  (across, down) = (Extent(corners.map(it => it.x)), Extent(corners.map(it => it.y)))
  scale = min(9300.0 / across.length, 6300.0 / down.length)
  Point.nearest(5000.0 + (x - across.middle) * scale, 3500.0 + (y - down.middle) * scale)
}

// These lines, after two that make the map as wide as the world.
pub fn widened(lines: Str) -> Text {
  "West: 0,0 60,0 60,60 0,60\nEast: 300,0 360,0 330,60\n{lines}"
}

// Where a point in a widened map's pasted coordinates is on the sheet.
pub fn in_world(x: F64, y: F64) -> Point { on_sheet(widened(""), x, y) }

// On a widened map, these lie side by side, and the names of Togo and Benin are far wider than they
// are.
const small_countries: Str = """
  Ghana: 177,20 181,20 181,26 177,26
  Togo: 181,20 182,20 182,26 181,26
  Benin: 182,20 184,20 184,26 182,26
  """

// `more` has lines to add.
pub fn world(more: Str = "") -> List<Region> { pasted(widened("{small_countries}\n{more}")) }

// This is its index in `world`.
pub const togo = 3

pub const twins: Str = "Cuba: 100,20 130,20 130,26 100,26\nJava: 200,20 230,20 230,26 200,26"

// These have an edge in common that's 10 units long on a widened map.
pub const barely_joined: Str = """
  A: 100,20 110,20 110,29.6 110,30 100,30
  B: 110,29.6 120,29.6 120,40 110,40 110,30
  """

// On a widened map, Tiny's dot covers the middle of Chile, and Speck is in West.
pub const specks: Str = """
  Chile: 100,10 102,10 102,50 100,50
  Tiny: 102,29 103,29 103,31 102,31
  Speck: 30,30 30.2,30 30.2,30.2 30,30.2
  """

// Aragon covers the half of Spain that's next to France, and Leon would cover the rest.
pub const iberia: Str = """
  Spain: 100,20 120,20 120,40 100,40
  Aragon: 110,20 120,20 120,40 110,40
  France: 120,20 140,20 140,40 120,40
  """
pub const leon: Str = "Leon: 100,20 110,20 110,40 100,40"

pub const gulf_outlines: Text = "{small_countries}\nNigeria: 184,16 196,16 196,27 184,27"
pub const gulf_members: List<Text> = ["Ghana", "Togo", "Benin", "Nigeria"]

// The Gulf's four countries, with Mali next to Ghana, and Laos shaped like Ghana but far away.
pub fn school() -> List<Region> {
  pasted(
    widened("Mali: 100,10 177,10 177,26 100,26\n{gulf_outlines}\nLaos: 250,40 254,40 254,46 250,46")
  )
}

// Sicily is all of one of Italy's islands.
pub const italy: Str = """
  Italy: 0,0 40,0 40,60 0,60 | 10,70 30,70 20,85
  Sicily: 10,70 30,70 20,85
  Lazio: 5,20 20,20 20,35 5,35
  """

// The peninsula has 24 of Malaysia's 65 square units, and the far islet has 1.
pub const malaysia: Str = """
  Malaysia: 0,0 4,0 4,6 0,6 | 12,0 22,0 22,4 12,4 | 60,30 61,30 61,31 60,31
  Thailand: 0,-10 6,-10 4,0 0,0
  """

// Arden is Brevia's shape in three pieces, and Corin is that shape without its east end.
pub const dumbbells: Str = """
  Arden: 0,0 10,0 10,10 0,10 | 10,4 20,4 20,6 10,6 | 20,2 25,2 25,8 20,8
  Brevia: 0,20 10,20 10,24 20,24 20,22 25,22 25,28 20,28 20,26 10,26 10,30 0,30
  Corin: 40,0 50,0 50,4 60,4 60,6 50,6 50,10 40,10
  """

// West and East divide Land between them.
pub fn divided_land() -> List<Region> {
  [
    outlined("Land", [box(2000, 1000, 6000, 5000)]),
    outlined("West", [
      ring([(2000, 1000), (5000, 1000), (5200, 3500), (5000, 6000), (2000, 6000)]),
    ]),
    outlined("East", [
      ring([(5000, 1000), (8000, 1000), (8000, 6000), (5000, 6000), (5200, 3500)]),
    ]),
  ]
}

// A is a square with two of its corners swapped, and D is flat.
pub const bow_tie: Str = """
  A: 0,0 2,2 2,0 0,2
  B: 3,0 5,0 5,2 3,2
  C: 5,0 7,0 7,2 5,2
  D: 0,3 1,3 2,3
  """

// Corin is Arden's shape, far away.
pub const arden_and_corin: Str = """
  Arden: 0,0 10,0 10,10 0,10
  Brevia: 10,0 40,0 40,10 10,10
  Corin: 60,0 70,0 70,10 60,10
  """

// Strip is one fine step of the crosshair wide.
pub const stripes: Str = """
  Already fitted to the sheet
  West: 4000,3000 5275,3000 5275,4000 4000,4000
  Strip: 5275,3000 5325,3000 5325,4000 5275,4000
  East: 5325,3000 6000,3000 6000,4000 5325,4000
  """
