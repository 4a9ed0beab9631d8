import test_tabs { BrowserTab, css }
import ../visitor { ash_after, drag_to, heading, open_woods, reload_until }

with test_tabs

fn open_at_placing() -> BrowserTab {
  tab = open_woods(ash_after(0))
  reload_until(tab, "Place Ash")
  tab
}

test "a piece that's dragged over its home covers it, and is right when it's dropped" {
  set_time_limit(120s)
  tab = open_at_placing()
  drag_to(tab, 1500, 1500)
  piece = tab.bounding_box(css(".piece"))
  tab.pointer_up()
  expect heading(tab) == "Yes, Ash" and tab.count(css(".piece")) == 0
  home = tab.bounding_box(css(".highlight.right"))
  expect piece.x.is_near(home.x, 2.0) and piece.y.is_near(home.y, 2.0)
  expect piece.width.is_near(home.width, 2.0)
}

test "a drag that ends in the sea, ends off the map or is interrupted is no answer" {
  set_time_limit(120s)
  tab = open_at_placing()
  drag_to(tab, 7000, 5000)
  tab.pointer_up()
  expect tab.is_visible("That’s open water. Try again.")

  drag_to(tab, 7500, 1500)
  tab.point_at(css("h1"), 5.0, 5.0)
  expect tab.count(css(".in-hand")) == 1
  tab.pointer_up()

  drag_to(tab, 7500, 1500)
  tab.press("escape")
  tab.pointer_up()

  tab.finger_down(css(".loose"), 50.0, 50.0)
  tab.finger_move(css("#map"), 7500.0, 1500.0)
  tab.cancel_touch()
  expect heading(tab) == "Place Ash" and tab.count(css(".lifted, .in-hand, .piece")) == 0

  drag_to(tab, 7500, 1500)
  tab.pointer_up()
  expect heading(tab) == "A lookalike"
}
