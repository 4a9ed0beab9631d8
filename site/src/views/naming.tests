// The names on the drill's map, as they're drawn.
import page { Rect }
import test_tabs { BrowserTab, css }
import ../map/samples { gulf, pasted, widened }
import ../visitor { heading, labels, open_asking_about, zoom_to_8 }

with test_tabs

fn rect(tab: BrowserTab, selector: Str) -> Rect {
  box = tab.bounding_box(css(selector))
  Rect { x: box.x, y: box.y, width: box.width, height: box.height }
}

// Each name on the map, and the box that it takes on the screen.
fn drawn_names(tab: BrowserTab) -> Map<Text, Rect> {
  var boxes = Map<Text, Rect>()
  for index, name in tab.texts(css("#map .label")) {
    boxes[name] = rect(tab, "#map :nth-child({index + 1} of :has(> .label)) > .label")
  }

  boxes
}

test "Togo and Benin can both be read, on the whole map and at a zoom of 8" {
  set_time_limit(120s)
  tab = open_asking_about("Ghana", 3, pasted(widened(gulf)))
  expect heading(tab) == "Find Ghana" and labels(tab) == ["Benin", "Togo"]
  if each(false, true) { zoom_to_8(tab) }
  names = drawn_names(tab)
  expect not names["Togo"].overlaps(names["Benin"])
}
