// The names on the drill's map, as they're drawn.
import page { Rect }
import test_tabs { BrowserTab, css, wait }
import ../learn/progress { Progress }
import ../map/atlas { Atlas }
import ../map/geometry { Point }
import ../map/region { OutlineMap }
import ../map/samples { box, gulf_outlines, in_world, outlined, pasted, school, widened }
import ../visitor {
  answer_well, click, heading, labels, next_in_gulf, open_asking_about, open_map, open_unit,
  zoom_to_8,
}

with test_tabs

fn rect(tab: BrowserTab, selector: Str) -> Rect {
  box = tab.bounding_box(css(selector))
  Rect { x: box.x, y: box.y, width: box.width, height: box.height }
}

// Each name on the map, and the box that it takes on the screen.
fn drawn_names(tab: BrowserTab) -> Map<Text, Rect> {
  var boxes = Map<Text, Rect>()
  for index, name in tab.texts(css("#map .label")) {
    boxes[name] = rect(tab, "#map :nth-child({index + 1} of :has(> .label)) > .label")
  }

  boxes
}

// A square around a point of the sheet, which reaches this many pixels each way.
fn on_screen(point: Point, map: Rect, reach: F64) -> Rect {
  scale = map.width / 10_000.0
  (x, y) = (map.x + F64(point.x) * scale, map.y + F64(point.y) * scale)
  Rect { x: x - reach, y: y - reach, width: 2.0 * reach, height: 2.0 * reach }
}

fn grown(box: Rect, by: F64) -> Rect {
  Rect { x: box.x - by, y: box.y - by, width: box.width + 2.0 * by, height: box.height + 2.0 * by }
}

// No two names overlap. Each is centered on its region's middle or just above it, or else a line
// goes from there to the name.
fn expect_clear_names(tab: BrowserTab, atlas: Atlas) {
  (map, names) = (rect(tab, "#map"), drawn_names(tab))
  lines = List.filled_by(tab.count(css("#map .leader")), index => {
    rect(tab, "#map :nth-child({index + 1} of :has(> .leader)) > .leader")
  })

  for region, shape in atlas.shapes {
    box = names.get(atlas.name(region)) else continue
    for other, others_box in names {
      expect other == atlas.name(region) or not box.overlaps(others_box)
    }

    heart = on_screen(shape.heart, map, 1.0)
    home = Rect { x: box.x + box.width / 2.0, y: box.y, width: 0.1, height: box.height * 1.5 }
    expect home.overlaps(heart) or lines.any(line => {
      grown(line, 0.1).overlaps(heart) and grown(box, box.height / 3.0).overlaps(grown(line, 0.1))
    })
  }
}

test "Togo and Benin can both be read, on the whole map and at a zoom of 8" {
  set_time_limit(120s)
  tab = open_asking_about("Ghana", 3, pasted(widened(gulf_outlines)))
  expect heading(tab) == "Find Ghana" and labels(tab) == ["Benin", "Togo"]
  if each(false, true) { zoom_to_8(tab) }
  names = drawn_names(tab)
  expect not names["Togo"].overlaps(names["Benin"])
  expect_clear_names(tab, Atlas(pasted(widened(gulf_outlines))))
}

type Moment = meeting | finding | naming | corrected

test "on a crowded map, every name can be read and marks its own region, at any zoom" {
  set_time_limit(10m)
  (moment, is_phone) = (each(Moment.all), each(false, true))

  // Eight small regions, with names of all widths, lie along both sides of a long one.
  names = [
    "Ili",
    "WWWWWWWWWW",
    "São Tomé and Príncipe",
    "中华人民共和国",
    "Mm",
    "Togo",
    "Benin",
    "Chad",
  ]
  regions = [outlined("Spine", [box(3000, 2000, 400, 60)])].list() + List.filled_by(8, index => {
    outlined(names[index], [box(3000 + index / 2 * 100, 1900 + index % 2 * 160, 100, 100)])
  })

  tab = match moment {
    :meeting => open_map(OutlineMap { title: "Crowd", regions }, Progress())
    :finding => open_asking_about("Spine", 3, regions)
    :naming => open_asking_about("Spine", 1, regions)
    :corrected => open_asking_about("Spine", 0, regions)
  }

  if moment == :corrected { click(tab, Point(3150, 1950)) }
  if is_phone { tab.resize(390, 800) }
  wait(1s)
  expect labels(tab).size == match moment {
    :meeting => 9
    :finding | :naming => 8
    :corrected => 3
  }

  // The view may have closed in on the region.
  expect_clear_names(tab, Atlas(regions))
  for _ in 0..3 {
    if tab.is_enabled("Zoom out") { tab.click("Zoom out") }
    wait(1s)
  }

  for scale in [1.0, 2.0, 4.0, 8.0] {
    expect rect(tab, "#map").width.is_near(scale * rect(tab, ".sheet").width, 1.0)
    expect_clear_names(tab, Atlas(regions))
    tab.click("Zoom in")
    wait(1s)
  }
}

test "the names of a finished map don't overlap, though its regions are thin" {
  set_time_limit(120s)
  names = ["Upper Reach", "Middle Reach", "Lower Reach"]
  regions =
    List.filled_by(3, index => outlined(names[index], [box(1000, 3000 + 90 * index, 3000, 90)]))
  var progress = Progress()
  for name in names { answer_well(edit progress, name, 5) }
  tab = open_map(OutlineMap { title: "Reaches", regions }, progress)
  expect heading(tab) == "You know it by heart" and labels(tab).size == 3
  expect_clear_names(tab, Atlas(regions))
}

// All of each name is in the frame, and none is under a zoom button.
fn expect_names_in_view(tab: BrowserTab, atlas: Atlas) {
  wait(1s)
  frame = grown(rect(tab, ".sheet .zoomable-frame"), 0.5)
  buttons =
    ["Zoom in", "Zoom out", "Show all"].map(label => rect(tab, ".sheet [aria-label='{label}']"))
  for _, box in drawn_names(tab) {
    expect frame.x <= box.x and box.x + box.width <= frame.x + frame.width
    expect frame.y <= box.y and box.y + box.height <= frame.y + frame.height
    expect not buttons.any(button => button.overlaps(box))
  }

  expect_clear_names(tab, atlas)
}

test "in a unit, Mali's name comes into view with a line, and goes home once she zooms out" {
  set_time_limit(120s)
  (tab, atlas) = (open_unit(progress: next_in_gulf("Ghana", 3)), Atlas(school()))
  expect heading(tab) == "Find Ghana" and labels(tab) == ["Mali", "Togo"]
  expect_names_in_view(tab, atlas)
  heart = atlas.shapes[2].heart
  line_to_mali = css("[transform='translate({heart.x} {heart.y})'] > .leader")
  expect tab.count(line_to_mali) == 1
  tab.click("Show all")
  expect_names_in_view(tab, atlas)
  expect tab.count(line_to_mali) == 0
}

test "in a unit, the names of large neighbors on every side can be read, on any screen" {
  set_time_limit(10m)
  moment = each(Moment.all)
  long_name = "The United Kingdom of Great Britain and Northern Ireland and its Territories"
  regions = [
    outlined("Ghana", [box(5000, 3500, 100, 100)]),
    outlined("Togo", [box(5100, 3500, 100, 100)]),
    outlined(long_name, [box(1000, 500, 4050, 3000)]),
    outlined("Northeast", [box(5050, 500, 4000, 3000)]),
    outlined("Southwest", [box(1000, 3500, 4000, 3000)]),
    outlined("Southeast", [box(5000, 3600, 4000, 3000)]),
  ]
  progress = match moment {
    :meeting => Progress()
    :finding => next_in_gulf("Ghana", 3)
    :naming => next_in_gulf("Ghana", 1)
    :corrected => next_in_gulf("Ghana", 0)
  }

  tab = open_unit(members: ["Ghana", "Togo"], progress: progress, regions: regions)
  if moment == :corrected { click(tab, Point(4900, 3400)) }
  expect labels(tab).size
    == if moment == :meeting { 6 } else if moment == :corrected { 3 } else { 5 }
  for width in [1280, 900, 600, 360] {
    tab.resize(width, 800)
    expect_names_in_view(tab, Atlas(regions))
  }
}

test "a finished unit names its members, and no outsider" {
  var progress = Progress()
  for region in school() { answer_well(edit progress, region.name, 5) }
  expect labels(open_unit(progress: progress)) == ["Benin", "Ghana", "Nigeria", "Togo"]
}
