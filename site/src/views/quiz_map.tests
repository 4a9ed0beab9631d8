import test_tabs { BrowserTab, css }
import ../map/geometry { Point }
import ../map/samples { box, land, ring, woods }
import ../visitor { open_asking_about }

with test_tabs

fn number(tab: BrowserTab, selector: Str, attribute: Str) -> F64 {
  tab.attribute(css(selector), attribute)?.to_float() else panic("the fog has that number")
}

fn is_in_thick_fog(tab: BrowserTab, point: Point) -> Bool {
  (x, y) = (number(tab, ".fog", "cx"), number(tab, ".fog", "cy"))
  thick = number(tab, ".fog", "r") * number(tab, "#fog stop:first-child", "offset")
  (F64(point.x) - x).hypot(F64(point.y) - y) <= thick
}

test "the corner of a square's coast doesn't show through the fog" {
  expect is_in_thick_fog(open_asking_about("Ash", 1, woods()), Point(500, 500))
}

test "the fog hides all of a region's silhouette" {
  set_time_limit(120s)
  shores = each(
    [box(500, 500, 3000, 50)].list(),
    [ring([(500, 500), (1500, 1450), (1450, 1500)])].list(),
    [box(500, 500, 1000, 1000), box(1800, 1800, 50, 50)].list(),
    [box(500, 500, 1, 1)].list(),
  )
  regions = [land("Isle", shores), land("Main", [box(5000, 3000, 2000, 2000)])]
  tab = open_asking_about("Isle", 1, regions)
  for corner in shores.flat_map(shore => shore.corners) { expect is_in_thick_fog(tab, corner) }
}
