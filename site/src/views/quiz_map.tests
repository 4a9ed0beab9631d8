import test_tabs { BrowserTab, css }
import ../map/geometry { Point }
import ../map/samples { woods }
import ../visitor { open_asking_about }

with test_tabs

fn number(tab: BrowserTab, selector: Str, attribute: Str) -> F64 {
  tab.attribute(css(selector), attribute)?.to_float() else panic("the fog has that number")
}

fn is_in_thick_fog(tab: BrowserTab, point: Point) -> Bool {
  (x, y) = (number(tab, ".fog", "cx"), number(tab, ".fog", "cy"))
  thick = number(tab, ".fog", "r") * number(tab, "#fog stop:first-child", "offset")
  (F64(point.x) - x).hypot(F64(point.y) - y) <= thick
}

test "the corner of a square's coast doesn't show through the fog" {
  expect is_in_thick_fog(open_asking_about("Ash", 1, woods()), Point(500, 500))
}
