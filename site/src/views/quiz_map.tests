import test_tabs { BrowserTab, css, wait }
import ../map/geometry { Point }
import ../map/samples { box, in_world, land, pasted, ring, twins, widened, woods }
import ../visitor { click, heading, open_asking_about }

with test_tabs

fn number(tab: BrowserTab, selector: Str, attribute: Str) -> F64 {
  tab.attribute(css(selector), attribute)?.to_float() else panic("the fog has that number")
}

fn is_in_thick_fog(tab: BrowserTab, point: Point) -> Bool {
  List
    .filled_by(tab.count(css(".fog")), index => "circle.fog:nth-of-type({index + 1})")
    .any(fog => {
      (x, y) = (number(tab, fog, "cx"), number(tab, fog, "cy"))
      thick = number(tab, fog, "r") * number(tab, "#fog stop:first-child", "offset")
      (F64(point.x) - x).hypot(F64(point.y) - y) <= thick
    })
}

test "the corner of a square's coast doesn't show through the fog" {
  expect is_in_thick_fog(open_asking_about("Ash", 1, woods()), Point(500, 500))
}

test "the fog hides all of a region's silhouette" {
  set_time_limit(120s)
  shores = each(
    [box(500, 500, 3000, 50)].list(),
    [ring([(500, 500), (1500, 1450), (1450, 1500)])].list(),
    [box(500, 500, 1000, 1000), box(1800, 1800, 50, 50)].list(),
    [box(500, 500, 1, 1)].list(),
  )
  regions = [land("Isle", shores), land("Main", [box(5000, 3000, 2000, 2000)])]
  tab = open_asking_about("Isle", 1, regions)
  for corner in shores.flat_map(shore => shore.corners) { expect is_in_thick_fog(tab, corner) }
}

test "once she has taken Java for Cuba, both are under fog while she finds Cuba" {
  set_time_limit(120s)
  (is_in_drill, (x, verdict)) =
    (each(true, false), each((115.0, "Yes, Cuba"), (215.0, "A lookalike")))
  regions = pasted(widened(twins))
  tab = open_asking_about("Cuba", 0, regions)
  click(tab, in_world(215.0, 23.0))
  expect heading(tab) == "A lookalike"
  tab.click("Drill this pair")
  expect heading(tab) == "Find Java" and tab.count(css(".fog")) == 0
  if not is_in_drill { tab.click("Leave") }
  for _ in 0..10 {
    if heading(tab) == "Find Cuba" { break }
    tab.click("I don’t know")
    wait(1s)
    tab.click("Next")
    wait(1s)
  }

  expect heading(tab) == "Find Cuba" and tab.is_visible("Taken away: shape")
  expect tab.is_visible("Leave") == is_in_drill and tab.count(css(".pin")) == 0
  for corner in regions[2..].flat_map(region => region.mainland().shore.corners) {
    expect is_in_thick_fog(tab, corner)
  }

  click(tab, in_world(x, 23.0))
  expect heading(tab) == verdict and tab.count(css(".fog")) == 0
}

test "with no lean, there's no fog while she finds a region by its neighbors" {
  tab = open_asking_about("Cuba", 3, pasted(widened(twins)))
  expect heading(tab) == "Find Cuba" and tab.texts(css(".clue")) == ["Clue: neighbors"]
  expect tab.count(css(".fog")) == 0
}
