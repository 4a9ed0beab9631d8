import json
import test_tabs { BrowserTab, css, open_tab, role, wait }
import ../map/region { Region }
import ../map/samples { box, divided_land, outlined, pasted, woods }
import ../paste/lines { write_lines }
import ../state/tracing { Tracing }
import ../trace/sketch { Sketch }
import ../visitor { click_map, heading, learned, neighbors_in_study, rows_in_study }

with test_tabs

fn open_tracer() -> BrowserTab {
  tab = open_tab("/")
  tab.resize(1280, 900)
  tab.click("Maps")
  tab.click("Trace your own")
  tab
}

fn open_traced_woods() -> BrowserTab {
  tab = open_tracer()
  tab.store(:local, "tracing", json.encode(Tracing { sketch: Sketch { regions: woods() } }))
  tab
}

fn trace(tab: BrowserTab, name: Str, clicks: [(Int, Int)]) {
  for (x, y) in clicks { click_map(tab, x, y) }
  tab.type("Region’s name", name)
  tab.press("enter")
}

test "sloppy clicks still make neighbors, and a name that's used again makes an island" {
  set_time_limit(120s)
  tab = open_tracer()
  trace(tab, "West", [(1000, 1000), (3000, 1000), (3400, 2000), (3000, 3000), (1000, 3000)])
  expect tab.is_disabled("Drill this map")
  trace(tab, "East", [(3050, 960), (6000, 2000), (3060, 3050)])
  trace(tab, "west", [(7000, 5000), (8000, 5000), (7500, 6000)])
  expect tab.texts(css(".traced-regions small")) == ["Borders East", "Borders West"]
  tab.type("Title", "Twoland")
  tab.click("Drill this map")
  expect tab.texts(css(".map-title")) == ["Twoland"] and heading(tab) == "Meet West"
  click_map(tab, 7500, 5300)
  expect heading(tab) == "Meet East"
  tab.click("Trace")
  expect tab.count(css(".traced")) == 0 and tab.is_disabled("Undo")
}

test "a half-traced outline outlasts a reload, and is closed at its first corner" {
  set_time_limit(120s)
  tab = open_traced_woods()
  trace(tab, "Gum", [(7000, 4000), (8000, 4000)])
  expect tab.has_text(role(:alert), "at least three corners") and tab.is_disabled("Drill this map")
  tab.reload()
  tab.click("Trace")
  click_map(tab, 8000, 5000)
  click_map(tab, 7030, 4020)
  expect tab.is_focused("Region’s name")
  trace(tab, "Gum", [])
  expect tab.count(css(".traced")) == 7 and tab.is_enabled("Drill this map")
}

test "a stray click can be undone after a reload" {
  set_time_limit(120s)
  tab = open_traced_woods()
  click_map(tab, 7000, 4000)
  tab.reload()
  tab.click("Trace")
  expect tab.is_visible("Name the outline that you’re on, or undo it.") and tab.is_enabled("Undo")
  tab.click("Undo")
  expect tab.count(css(".traced")) == 6 and tab.is_enabled("Drill this map")
}

test "an open outline is undone a click at a time, whatever left it there" {
  set_time_limit(120s)
  (count, is_reloaded) = (each(1, 4), each(false, true))
  tab = open_tracer()
  sketch = Sketch { regions: woods(), clicks: box(7000, 4000, 900, 900).corners[..count] }
  tab.store(:local, "tracing", json.encode(Tracing { sketch }))
  if is_reloaded { tab.reload() }
  for step in ["Trace", "Remove Fir", "Undo"] { tab.click(step) }
  for left in reverse 0..count {
    tab.click("Undo")
    expect tab.count(css(".corner")) == left and tab.count(css(".traced")) == 6
  }

  expect tab.is_disabled("Undo") and tab.is_enabled("Drill this map")
}

test "removing, renaming and clearing can all be undone" {
  tab = open_traced_woods()
  tab.click("Remove Birch")
  tab.type("Rename Cedar", "Yew")
  tab.press("enter")
  expect tab.texts(css(".traced-regions small"))[0] == "Borders Yew"
  tab.click("Clear")
  expect tab.count(css(".traced")) == 0
  for _ in 0..3 { tab.click("Undo") }
  expect tab.texts(css(".traced-regions small"))[0] == "Borders Birch and Cedar"
}

test "a name that's taken is refused" {
  tab = open_traced_woods()
  tab.type("Rename Cedar", "ash")
  tab.press("enter")
  expect tab.is_visible("Another region has that name.") and tab.value("Rename Cedar") == "Cedar"
}

test "a map can be revised, but not over an unfinished tracing without a yes" {
  tab = open_traced_woods()
  (answer, regions) = each(("Cancel", 6), ("Replace it", 16))
  for step in ["Maps", css(".map-card header button"), "Revise a copy", answer, "Trace"] {
    tab.click(step)
  }

  expect tab.count(css(".traced")) == regions
}

test "undo doesn't erase what another tab has done" {
  first = open_traced_woods()
  first.click("Remove Birch")
  second = open_tracer()
  second.click("Remove Fir")
  wait(1s)
  expect first.count(css(".traced")) == 4 and first.is_disabled("Undo")
}

test "a tracing stays on the sheet if its map can't be saved" {
  set_time_limit(120s)
  tab = open_traced_woods()
  tab.set_storage_full(true)
  tab.click("Drill this map")
  wait(1s)
  tab.click("Trace")
  expect tab.count(css(".traced")) == 6
}

fn click_out(tab: BrowserTab, region: Region) {
  trace(tab, region.name, region.islands[0].shore.corners.map(it => (Int(it.x), Int(it.y))))
}

fn warnings(tab: BrowserTab) -> List<Text> { tab.texts(css(".finish p")) }

test "a country that's divided into provinces is left out, and she's told so first" {
  set_time_limit(5m)
  tab = open_tracer()
  for region in divided_land()[..2] { click_out(tab, region) }
  expect warnings(tab) == []
  click_out(tab, divided_land()[2])
  expect warnings(tab) == ["Land is left out because others cover it."]
  tab.click("Remove East")
  expect warnings(tab) == [] and tab.is_visible("Remove Land")
  tab.click("Undo")
  expect warnings(tab) == ["Land is left out because others cover it."]

  tab.click("Drill this map")
  for _ in 0..2 {
    tab.click("Got it")
    wait(1s)
  }

  expect heading(tab).cut(' ').0 is "Find" | "Place" and tab.count(css("#map .dot")) == 0
  expect rows_in_study(tab).keys() == ["East", "West"]
  expect neighbors_in_study(tab, "West") == ["East"]
}

test "a map can't be drilled if leaving out what's covered leaves one region" {
  set_time_limit(5m)
  tab = open_tracer()
  click_out(tab, divided_land()[0])
  trace(tab, "Most", [
    (2000, 1000), (7500, 1000), (7600, 1400), (8000, 1500), (8000, 6000), (2000, 6000),
  ])
  expect warnings(tab)
    == ["Land is left out because others cover it.", "A map needs at least two regions."]
  expect tab.is_disabled("Drill this map")
}

test "a tracing makes the very map that pasting it would, whatever covers what" {
  set_time_limit(5m)
  (width_left, has_island) = (each(0, 30, 70), each(false, true))
  isle = box(7000, 1000, 500, 500)
  country = [box(1000, 1000, 5000, 4000), isle].first_items(if has_island { 2 } else { 1 })
  regions = [
    outlined("Isle", [isle]),
    outlined("Country", country),
    outlined("North", [box(1000, 1000, 2000, 4000)]),
    outlined("South", [box(3000, 1000, 3000 - width_left, 4000)]),
  ]

  tab = open_tracer()
  tab.store(:local, "tracing", json.encode(Tracing { sketch: Sketch { regions } }))
  expect warnings(tab).is_empty() == (width_left > 50) and tab.count(css(".traced")) == 4
  tab.click("Drill this map")
  expect rows_in_study(tab).keys()
    == pasted(write_lines(regions)).map(region => region.name).sorted()
}

test "a bow tie can be traced" {
  set_time_limit(120s)
  tab = open_tracer()
  trace(tab, "Bow", [(2000, 2000), (4000, 4000), (4000, 2000), (2000, 4000)])
  expect tab.count(role(:alert)) == 0 and tab.count(css(".traced")) == 1
}

fn choose_picture(tab: BrowserTab) {
  drawing = `<svg xmlns="http://www.w3.org/2000/svg" width="10" height="7"/>`
  tab.add_file("worksheet.svg", "image/svg+xml", drawing.bytes)
  tab.type("Trace a picture", "worksheet.svg")
}

fn pictures_and_regions(tab: BrowserTab) -> (Int, Int) {
  tab.click("Trace")
  (tab.count(css(".underlay")), tab.count(css(".traced")))
}

test "her picture outlasts a look at Study, but not a reload or its map" {
  set_time_limit(5m)
  tab = open_tracer()
  choose_picture(tab)
  trace(tab, "West", [(1000, 1000), (3000, 1000), (2000, 3000)])
  trace(tab, "East", [(5000, 1000), (7000, 1000), (6000, 3000)])
  tab.click("Study")
  expect pictures_and_regions(tab) == (1, 2)
  tab.reload()
  expect pictures_and_regions(tab) == (0, 2)
  choose_picture(tab)
  expect pictures_and_regions(tab) == (1, 2)
  tab.click("Drill this map")
  wait(1s)
  expect learned(tab) == "0 of 2" and pictures_and_regions(tab) == (0, 0)
}
