// Picking small regions on a wide map.
import test_tabs { BrowserTab, css, wait }
import ../map/atlas { Atlas }
import ../map/geometry { Point }
import ../map/samples { box, in_world, outlined, pasted, ring, specks, widened, world }
import ../visitor {
  click, click_map, drag_to, heading, open_asking_about, reload_until, table_in_study, zoom_to_8,
}

with test_tabs

const isles = "Nevis: 200,40 201,40 201,41 200,41\nSaba: 203,40 204,40 204,41 203,41"
const speck = "Speck: 30,30 30.2,30 30.2,30.2 30,30.2"

// The borders are drawn.
fn open_placing(name: Str, more: Str = "") -> BrowserTab {
  tab = open_asking_about(name, 0, world(more: more))
  reload_until(tab, "Place {name}")
  tab
}

fn open_finding_by_neighbors(name: Str, more: Str = "") -> BrowserTab {
  tab = open_asking_about(name, 3, world(more: more))
  expect heading(tab) == "Find {name}" and tab.texts(css(".clue")) == ["Clue: neighbors"]
  tab
}

fn drop_piece(tab: BrowserTab, point: Point) {
  drag_to(tab, point.x, point.y)
  tab.pointer_up()
}

test "Togo dropped on Benin is next door, at any zoom, and earns nothing" {
  set_time_limit(120s)
  is_zoomed = each(false, true)
  tab = open_placing("Togo")
  if is_zoomed { zoom_to_8(tab) }
  drop_piece(tab, in_world(183.0, 23.0))
  expect heading(tab) == "Next door" and tab.is_visible("Drill this neighborhood")
  expect tab.is_visible("You chose Benin, which shares a border with Togo.")
  rows = table_in_study(tab).map(row => row.join(" | "))
  expect rows.has("Togo | Learning | 0 of 2 | 0 of 3 | neighbors | 2")
}

test "with its borders erased, a small region's land still counts for itself" {
  set_time_limit(120s)
  (x, owner) = each((183.0, "Benin"), (179.0, "Ghana"), (181.5, "Togo"), (182.1, "Benin"))
  tab = open_finding_by_neighbors("Togo")
  click(tab, in_world(x, 23.0))
  if owner == "Togo" {
    expect heading(tab) == "Yes, Togo"
  } else {
    expect heading(tab) == "Next door"
    expect tab.is_visible("You chose {owner}, which shares a border with Togo.")
  }
}

test "a drop on an islet, or just off it, counts for that islet" {
  set_time_limit(120s)
  (x, verdict) = each((203.5, "A lookalike"), (202.7, "A lookalike"), (201.3, "Yes, Nevis"))
  tab = open_placing("Nevis", more: isles)
  drop_piece(tab, in_world(x, 40.5))
  expect heading(tab) == verdict
  expect tab.texts(css("figcaption")).has("Saba") == (verdict == "A lookalike")
}

test "every small region shows the same dot, whichever is asked for, until she answers" {
  tab = open_finding_by_neighbors(each("Togo", "Ghana"))
  expect tab.count(css("#map .dot")) == 3
  for x in [4974, 5039, 5077] {
    expect tab.count(css("#map [class='dot'][cx='{x}'][cy='3319'][r='50']")) == 1
  }

  tab.click("I don’t know")
  expect tab.count(css("#map .dot")) == 0
}

test "a question with every border drawn shows the dots too" {
  expect open_placing("Togo").count(css("#map .dot")) == 3
}

test "a dot keeps its size on screen when zoomed, and is no larger a part of a phone's map" {
  set_time_limit(120s)
  tab = open_finding_by_neighbors("Togo")
  tab.resize(each(1280, 390), 900)
  width = tab.bounding_box(css("#map")).width / 100.0
  expect tab.bounding_box(css(".dot[cx='5039']")).width.is_near(width, 0.1)
  zoom_to_8(tab)
  expect tab.bounding_box(css(".dot[cx='5039']")).width.is_near(width, 0.1)
}

test "a click on a speck's dot counts for it, and one off the dot for the land around it" {
  set_time_limit(120s)
  (x, is_zoomed, is_on_dot) = each((31.0, false, true), (34.0, false, false), (31.0, true, false))
  tab = open_finding_by_neighbors("Speck", more: speck)
  if is_zoomed {
    zoom_to_8(tab)

    // The view follows the crosshair west.
    tab.focus(css("#map"))
    for _ in 0..110 { tab.press("left") }
    wait(1s)
  }

  click(tab, in_world(x, 30.0))
  expect heading(tab) == if is_on_dot { "Yes, Speck" } else { "Next door" }
  expect tab.is_visible("You chose West, which shares a border with Speck.") != is_on_dot
}

test "the smallest region that a sheet can have is hit by zooming in" {
  set_time_limit(120s)
  mote = outlined("Mote", [ring([(5001, 3500), (5001, 3501), (5000, 3501)])])
  tab = open_asking_about(
    "Mote",
    0,
    world() + [outlined("Plain", [box(4800, 3450, 400, 400)]), mote],
  )
  reload_until(tab, "Find Mote")
  for _ in 0..5 {
    tab.click("Zoom in")
    wait(1s)
  }

  click_map(tab, 5001, 3501)
  expect heading(tab) == "Yes, Mote"
}

test "a speck that has no border of its own still shows while the borders are faint" {
  regions = [
    outlined("Pass", [box(1990, 1500, 20, 20)]),
    outlined("Hither", [box(1000, 1000, 1000, 3000)]),
    outlined("Yon", [box(2000, 1000, 1000, 3000)]),
    outlined("Near Isle", [box(5000, 1000, 500, 500)]),
    outlined("Far Isle", [box(7000, 1000, 500, 500)]),
  ]
  tab = open_asking_about("Pass", 3, regions)
  expect tab.count(css(".border.faint")) == 1 and tab.count(css("#map .dot")) == 1
  expect tab.attribute(css(".hairline"), "d") == "M1990 1500L2010 1500L2010 1520L1990 1520Z"
  click_map(tab, 2005, 1510)
  expect heading(tab) == "Yes, Pass"
}

test "a piece that's dropped exactly in place is right, though a dot covers its middle" {
  set_time_limit(120s)
  tab = open_asking_about("Chile", each(0, 4), pasted(widened(specks)))
  reload_until(tab, "Place Chile")
  drop_piece(tab, in_world(101.0, 30.0))
  expect heading(tab) == "Yes, Chile"
}

test "for a click, the dot still wins" {
  set_time_limit(120s)
  (y, is_on_dot) = each((30.0, true), (15.0, false))
  tab = open_asking_about("Chile", 4, pasted(widened(specks)))
  reload_until(tab, "Find Chile")
  click(tab, in_world(101.0, y))
  expect heading(tab) == if is_on_dot { "Next door" } else { "Yes, Chile" }
  expect tab.is_visible("You chose Tiny, which shares a border with Chile.") == is_on_dot
}

test "a speck's dot is there to click while the borders are drawn" {
  set_time_limit(120s)
  tab = open_asking_about("Speck", 0, pasted(widened(specks)))
  reload_until(tab, "Find Speck")
  expect tab.count(css(".border.drawn")) == 2
  click(tab, in_world(31.0, 30.0))
  expect heading(tab) == "Yes, Speck"
}

test "Tiny and Speck have the only dots, whether the borders are drawn, faint or erased" {
  set_time_limit(120s)
  regions = pasted(widened(specks))
  atlas = Atlas(regions)
  tab = open_asking_about("Chile", 0, regions)
  click(tab, in_world(102.5, 30.0))
  tab.click("Drill this neighborhood")
  for ink in ["drawn", "drawn", "faint", "faint", "erased", "erased"] {
    expect tab.count(css(".border.{ink}")) == 2 and tab.count(css("#map .dot")) == 2
    for shape in atlas.shapes[3..] {
      expect tab.count(css(".dot[cx='{shape.heart.x}'][cy='{shape.heart.y}']")) == 1
    }

    click(
      tab,
      if heading(tab).ends_with("Chile") { in_world(101.0, 15.0) } else { in_world(102.5, 30.0) },
    )
    expect heading(tab).starts_with("Yes, ")
    wait(1s)
  }
}
