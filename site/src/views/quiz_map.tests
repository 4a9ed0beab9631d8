import test_tabs { BrowserTab, css, wait }
import ../learn/card { Attempt }
import ../learn/progress { Progress }
import ../map/geometry { Point }
import ../map/region { OutlineMap }
import ../map/samples {
  alone, box, dumbbells, gulf_outlines, in_world, malaysia, on_sheet, outlined, pasted, ring, twins,
  widened, woods,
}
import ../visitor { answer_well, click, heading, labels, let_rest, open_asking_about, open_map }

with test_tabs

fn number(tab: BrowserTab, selector: Str, attribute: Str) -> F64 {
  tab.attribute(css(selector), attribute)?.to_float() else panic("the fog has that number")
}

// So is all that's within `margin` of the point.
fn is_in_thick_fog(tab: BrowserTab, point: Point, margin: F64 = 0.0) -> Bool {
  List
    .filled_by(tab.count(css(".fog")), index => "circle.fog:nth-of-type({index + 1})")
    .any(fog => {
      (x, y) = (number(tab, fog, "cx"), number(tab, fog, "cy"))
      thick = number(tab, fog, "r") * number(tab, "#fog stop:first-child", "offset")
      (F64(point.x) - x).hypot(F64(point.y) - y) + margin <= thick
    })
}

test "the corner of a square's coast doesn't show through the fog" {
  expect is_in_thick_fog(open_asking_about("Ash", 1, woods()), Point(500, 500))
}

test "the fog hides all of a region's silhouette" {
  set_time_limit(120s)
  shores = each(
    [box(500, 500, 3000, 50)].list(),
    [ring([(500, 500), (1500, 1450), (1450, 1500)])].list(),
    [box(500, 500, 1000, 1000), box(1800, 1800, 50, 50)].list(),
    [box(500, 500, 1, 1)].list(),
  )
  regions = [outlined("Isle", shores), outlined("Main", [box(5000, 3000, 2000, 2000)])]
  tab = open_asking_about("Isle", 1, regions)
  for corner in shores.flat_map(shore => shore.corners) { expect is_in_thick_fog(tab, corner) }
}

test "once she has taken Java for Cuba, both are under fog while she finds Cuba" {
  set_time_limit(120s)
  (is_in_drill, (x, verdict)) =
    (each(true, false), each((115.0, "Yes, Cuba"), (215.0, "A lookalike")))
  regions = pasted(widened(twins))
  tab = open_asking_about("Cuba", 0, regions)
  click(tab, in_world(215.0, 23.0))
  expect heading(tab) == "A lookalike"
  tab.click("Drill this pair")
  expect heading(tab) == "Find Java" and tab.count(css(".fog")) == 0
  if not is_in_drill { tab.click("Leave") }
  for _ in 0..10 {
    if heading(tab) == "Find Cuba" { break }
    tab.click("I don’t know")
    wait(1s)
    tab.click("Next")
    wait(1s)
  }

  expect heading(tab) == "Find Cuba" and tab.is_visible("Taken away: shape")
  expect tab.is_visible("Leave") == is_in_drill and tab.count(css(".pin")) == 0
  for corner in regions[2..].flat_map(region => alone(region).mainland().shore.corners) {
    expect is_in_thick_fog(tab, corner)
  }

  click(tab, in_world(x, 23.0))
  expect heading(tab) == verdict and tab.count(css(".fog")) == 0
}

test "with no lean, there's no fog while she finds a region by its neighbors" {
  tab = open_asking_about("Cuba", 3, pasted(widened(twins)))
  expect heading(tab) == "Find Cuba" and tab.texts(css(".clue")) == ["Clue: neighbors"]
  expect tab.count(css(".fog")) == 0
}

// The shallows are the widest of the strokes that follow a coast.
fn reach_of_shallows(tab: BrowserTab, is_phone: Bool) -> F64 {
  zoom = tab.bounding_box(css("#map")).width / tab.bounding_box(css(".sheet")).width
  (if is_phone { 323.0 } else { 190.0 }) / zoom
}

test "while a shape is taken away, nothing that follows its coast or a decoy's can be seen" {
  set_time_limit(5m)
  (is_naming, is_phone) = (each(false, true), each(false, true))
  shores = each(
    [ring([(500, 500), (1500, 1450), (1450, 1500)])].list(),
    [box(500, 500, 1000, 1000), box(1800, 1800, 50, 50)].list(),
    [box(500, 500, 90, 30)].list(),
  )
  decoys = [box(5000, 3000, 2000, 2000), box(9000, 500, 10, 200)]
  regions = [outlined("Isle", shores), outlined("Main", decoys[..1]), outlined("Spit", decoys[1..])]

  // She's asked for its name if a position is left after her mistake.
  var progress = Progress()
  for _ in 0..if is_naming { 2 } else { 0 } { answer_well(edit progress, "Isle", 1) }
  progress.record("Isle", Attempt { skill: :locating, clue: :shape, verdict: :lookalike })
  let_rest(edit progress, ["Main", "Spit"])
  tab = open_map(OutlineMap { title: "The Isles", regions }, progress)
  if is_phone { tab.resize(390, 800) }
  wait(1s)

  expect heading(tab) == if is_naming { "Name this region" } else { "Find Isle" }
  expect tab.is_visible("Taken away: shape") and tab.count(css(".silhouette")) == 0
  expect tab.count(css(".pin")) == if is_naming { 1 } else { 0 }
  expect tab.count(css(".fog")) == if is_naming { 1 } else { 3 }
  margin = reach_of_shallows(tab, is_phone)
  for shore in if is_naming { shores } else { shores + decoys } {
    for corner in shore.corners { expect is_in_thick_fog(tab, corner, margin: margin) }
  }

  // What's drawn before a patch of fog is under it.
  expect tab.count(css(".fog ~ :is(.shallows, .coast, .region, .hairline, .border)")) == 0
  expect tab.count(css(":is(.dot, :has(.label)) ~ .fog")) == 0
}

test "a decoy has its neighbor named and their border erased, just as the answer has" {
  tab = open_asking_about("Ghana", 3, pasted(widened(gulf_outlines)))
  expect heading(tab) == "Find Ghana" and labels(tab) == ["Benin", "Togo"]

  // These are Ghana's border with Togo, Togo's with Benin, and Benin's with Nigeria.
  for (x, ink) in [(181.0, "erased"), (182.0, "faint"), (184.0, "erased")] {
    expect tab.count(css(".border.{ink}[d^='M{in_world(x, 20.0).x} ']")) == 1
  }
}

test "the pin is on the land of the region that she's to name" {
  set_time_limit(120s)
  regions = pasted(widened(twins))
  region = regions[each(1, 2, 3)]
  tab = open_asking_about(region.name, 1, regions)
  wait(1s)
  expect heading(tab) == "Name this region" and tab.is_visible("Clue: neighbors")
  (map, pin) = (tab.bounding_box(css("#map")), tab.bounding_box(css(".pin circle")))
  (x, y) = (pin.x + pin.width / 2.0 - map.x, pin.y + pin.height / 2.0 - map.y)
  expect alone(region).holds(Point.nearest(x * 10_000.0 / map.width, y * 10_000.0 / map.width))
}

test "both halves of Malaysia are under the fog while she names it by its neighbors" {
  regions = pasted(malaysia)
  tab = open_asking_about("Malaysia", 1, regions)
  expect heading(tab) == "Name this region" and tab.is_visible("Clue: neighbors")
  for corner in regions[0].islands[..2].flat_map(island => island.shore.corners) {
    expect is_in_thick_fog(tab, corner)
  }
}

test "once she has taken Brevia for Arden, all three of Arden's pieces are under the fog" {
  set_time_limit(120s)
  regions = pasted(dumbbells)
  tab = open_asking_about("Arden", 0, regions)
  click(tab, on_sheet(dumbbells, 5.0, 25.0))
  expect heading(tab) == "A lookalike"
  tab.click("Drill this pair")
  expect heading(tab) == "Find Brevia"
  click(tab, on_sheet(dumbbells, 5.0, 25.0))
  wait(2s)
  expect heading(tab) == "Find Arden" and tab.is_visible("Taken away: shape")
  for corner in regions[0].rings().flat_map(shore => shore.corners) {
    expect is_in_thick_fog(tab, corner)
  }
}
