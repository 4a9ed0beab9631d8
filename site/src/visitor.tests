// Steps that the page tests share.
import json
import test_tabs { BrowserTab, TestFile, css, open_tab, wait }
import ./learn/card { Attempt, Skill }
import ./learn/progress { Progress }
import ./map/atlas { Atlas }
import ./map/geometry { Bounds, Point }
import ./map/region { OutlineMap, Region }
import ./map/samples { gulf_members, school, woods }
import ./map/paths { islands_path }
import ./units/units { Units }

pub fn open_woods(progress: Progress = Progress(), more: List<Region> = []) -> BrowserTab {
  open_map(OutlineMap { title: "The Woods", regions: woods() + more }, progress)
}

pub fn open_school_map(progress: Progress = Progress()) -> BrowserTab {
  open_map(OutlineMap { title: "School", regions: school() }, progress)
}

// She has made a unit called Gulf, and has chosen it.
pub fn open_unit(
  members: [Text] = gulf_members,
  progress: Progress = Progress(),
  regions: List<Region> = school(),
) -> BrowserTab {
  var units = Units()
  units.save("gulf", "Gulf", Set.of(members))
  tab = open_map(OutlineMap { title: "School", regions }, progress, units: units)
  choose(tab, "Gulf")
  tab
}

pub fn open_map(map: OutlineMap, progress: Progress, units: Units? = none) -> BrowserTab {
  tab = open_tab("/")
  tab.resize(1280, 900)
  tab.store_file("maps/sample", json.encode(map).bytes)
  tab.store_file("progress/sample", json.encode(progress).bytes)
  if units is some(made) { tab.store_file("units/sample", json.encode(made).bytes) }
  tab.store(:local, "last-opened", `"sample"`)
  tab.reload()
  wait(100ms)
  tab
}

pub fn open_asking_about(name: Str, right_answers: Int, regions: List<Region>) -> BrowserTab {
  progress = next_among(regions.map(region => region.name), name, right_answers)
  open_map(OutlineMap { title: "The World", regions }, progress)
}

pub fn open_dialog() -> BrowserTab {
  tab = open_tab("/")
  go_to_dialog(tab)
  tab
}

pub fn go_to_dialog(tab: BrowserTab) {
  for step in ["Maps", "Paste outlines"] { tab.click(step) }
}

// Pastes these outlines and adds their map, which opens it.
pub fn paste_map(tab: BrowserTab, title: Str, outlines: Str) {
  go_to_dialog(tab)
  tab.paste("Outlines", outlines)
  tab.type("Title", title)
  tab.click("Add this map")
}

// Drops a file on the dialog, which has to be open.
pub fn give_file(tab: BrowserTab, name: Str, contents: [u8]) {
  tab.add_file(name, "text/plain", contents)
  tab.drop_files("Outlines", [name])
}

// Chooses an item from the menu of the map that has this title.
pub fn choose_for_map(tab: BrowserTab, title: Str, item: Str) {
  for step in ["Maps", "More for {title}", item] { tab.click(step) }
}

pub fn download(tab: BrowserTab, title: Str) -> TestFile {
  choose_for_map(tab, title, "Download the outlines")
  tab.downloads().last() else panic("it was downloaded")
}

// Downloads a map, and adds that file as a map that's called `new_title`.
pub fn reopen_download(tab: BrowserTab, title: Str, new_title: Str) {
  file = download(tab, title)
  go_to_dialog(tab)
  give_file(tab, "{new_title}.txt", file.body)
  tab.click("Add this map")
  expect tab.texts(css(".map-title")) == [new_title]
}

// This leaves her in Trace.
pub fn revise(tab: BrowserTab, title: Str) { choose_for_map(tab, title, "Revise a copy") }

// A coin decides whether she finds a region or places it, and each visit tosses it again.
pub fn reload_until(tab: BrowserTab, wanted: Str) {
  for _ in 0..20 {
    if heading(tab) == wanted { break }
    tab.reload()
    wait(100ms)
  }

  expect heading(tab) == wanted
}

// Moves the pointer to a point of the sheet.
pub fn aim_at(tab: BrowserTab, x: Int, y: Int) { tab.point_at(css("#map"), F64(x), F64(y)) }

pub fn click_map(tab: BrowserTab, x: Int, y: Int) {
  aim_at(tab, x, y)
  tab.pointer_down()
  tab.pointer_up()

  // The next click mustn't make this a double one.
  wait(600ms)
}

pub fn click(tab: BrowserTab, point: Point) { click_map(tab, point.x, point.y) }

pub fn zoom_to_8(tab: BrowserTab) {
  for _ in 0..3 {
    tab.click("Zoom in")
    wait(1s)
  }

  frame = tab.bounding_box(css(".sheet"))
  expect tab.bounding_box(css("#map")).width.is_near(8.0 * frame.width, 1.0)
}

pub fn drag_to(tab: BrowserTab, x: Int, y: Int) {
  tab.point_at(css(".loose"), 50.0, 50.0)
  tab.pointer_down()
  aim_at(tab, x, y)
}

// Progress in which she has met all of `names`, and `name` has had this many right answers and is
// the next to be asked about.
fn next_among(names: [Text], name: Str, right_answers: Int) -> Progress {
  var progress = Progress()
  answer_well(edit progress, name, right_answers)
  let_rest(edit progress, names.filter(other => other != name))
  progress
}

pub fn ash_after(right_answers: Int) -> Progress {
  next_among(woods().map(region => region.name), "Ash", right_answers)
}

pub fn next_in_gulf(name: Str, right_answers: Int) -> Progress {
  next_among(gulf_members, name, right_answers)
}

// Shows her the others until the region that she last answered about is the most overdue. That
// rests for up to five turns and they rest for one, so if there are just two it takes three rounds.
pub fn let_rest(edit progress: Progress, others: [Text]) {
  for other in others.repeat(3) { progress.see(other) }
}

pub fn answer_well(edit progress: Progress, name: Str, right_answers: Int) {
  skills: List<Skill> = [:locating, :naming, :naming, :locating, :locating]
  progress.see(name)
  for skill in skills[..right_answers] {
    progress.record(name, Attempt { skill, clue: progress.card(name).next_clue(), verdict: :right })
  }
}

pub fn heading(tab: BrowserTab) -> Text { tab.texts(css(".prompt h2")).join("") }
pub fn labels(tab: BrowserTab) -> List<Text> { tab.texts(css("#map .label")).sorted() }

// This leaves her in Study.
pub fn make_unit(tab: BrowserTab, name: Str, members: [Text]) {
  for step in ["Study", "New unit"] { tab.click(step) }
  tab.type("Unit’s name", name)
  tab.type("Or paste a list, one name a line", members.join("\n"))
  tab.click("Save the unit")
}

// Each row has a region's name, status, two scores, lean and number of neighbors. This leaves her
// in Study.
pub fn table_in_study(tab: BrowserTab) -> List<List<Text>> {
  tab.click("Study")
  tab.texts(css("tbody td, tbody th")).chunks(6).map(row => row.list())
}

// Each region's status, scores and lean, by its name.
pub fn rows_in_study(tab: BrowserTab) -> Map<Text, Text> {
  Map.of(table_in_study(tab), row => (row[0], row[1..5].join(" | ")))
}

pub fn neighbors_in_study(tab: BrowserTab, name: Str) -> List<Text> {
  wait(1s)
  for step in ["Study", css("tbody button", text: name)] { tab.click(step) }
  tab.texts(css(".neighbors li"))
}

pub fn choose(tab: BrowserTab, unit: Str) {
  tab.click("Drill")
  tab.type("Drilling", unit)
  wait(1s)
}

pub fn learned(tab: BrowserTab) -> Text { tab.texts(css(".totals dd"))[0] }

// The name of the region that she's meeting or being asked about.
pub fn subject(tab: BrowserTab, atlas: Atlas) -> Text {
  if heading(tab) != "Name this region" { return heading(tab).cut(' ').1 else "" }
  found = atlas.shapes.find_where(shape => {
    pin = ".pin[transform='translate({shape.heart.x} {shape.heart.y})']"
    tab.count(css("{pin}, .lone path[d='{islands_path(shape.silhouette)}']")) == 1
  })

  atlas.name(found else panic("a region is shown"))
}

// This leaves her with the verdict.
pub fn answer_rightly(tab: BrowserTab, atlas: Atlas) {
  name = subject(tab, atlas)
  if heading(tab) == "Name this region" {
    tab.type("Its name", name)
    tab.click("Check")
  } else {
    region = atlas.lands.find_where(it => it.name == name) else panic("it's on the map")
    click(tab, atlas.shapes[region].heart)
  }

  expect heading(tab) == "Yes, {name}"
}

// Meets a region or answers rightly, and goes on to what's next. Returns the region's name.
pub fn do_well(tab: BrowserTab, atlas: Atlas) -> Text {
  name = subject(tab, atlas)
  if heading(tab).starts_with("Meet ") {
    tab.click("Got it")
  } else {
    answer_rightly(tab, atlas)
    if tab.count(css(".news")) > 0 { tab.click("Next") }
  }

  wait(2s)
  name
}

// The part of the sheet that's in the frame, as it's laid out on the screen.
pub fn drawn_view(tab: BrowserTab) -> Bounds {
  wait(1s)
  (frame, map) = (tab.bounding_box(css(".sheet .zoomable-frame")), tab.bounding_box(css("#map")))
  (x, y, scale) = (frame.x - map.x, frame.y - map.y, 10_000.0 / map.width)
  Bounds.around([
    Point.nearest(x * scale, y * scale),
    Point.nearest((x + frame.width) * scale, (y + frame.height) * scale),
  ])
}
