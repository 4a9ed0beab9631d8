import test_tabs { css, open_tab, wait }
import ../map/samples { box, outlined, stripes }
import ../visitor { aim_at, click_map, open_woods, paste_map }

with test_tabs

test "a region's neighbors and lookalikes are listed and drawn" {
  tab = open_woods()
  tab.click("Study")
  click_map(tab, 1000, 1000)
  expect tab.texts(css("h2")) == ["Ash"]
  expect tab.texts(css(".neighbors li")) == ["Birch", "Cedar"]
  expect tab.texts(css(".lookalikes li")) == ["Elm, 100%"]
  expect tab.attribute(css(".highlight.lookalike"), "d")
    == "M6500 500L8500 500L8500 2500L6500 2500Z"
  expect tab.count(css(".highlight.neighbor")) == 2
}

test "a click on an islet chooses its region, and one on the sea chooses nothing" {
  tab = open_woods()
  tab.click("Study")
  click_map(tab, 5100, 6100)
  expect tab.texts(css("h2")) == ["Cedar"]
  click_map(tab, 7000, 5000)
  expect tab.texts(css("h2")) == ["Look it over"]
}

test "clicks follow the zoom, and panning isn't a click" {
  tab = open_woods()
  tab.click("Study")
  tab.click("Zoom in")
  wait(1s)
  click_map(tab, 3000, 2700)
  expect tab.texts(css("h2")) == ["Dogwood"]
  before = tab.bounding_box(css("#map"))
  aim_at(tab, 5000, 2200)
  tab.pointer_down()
  aim_at(tab, 5500, 2400)
  tab.pointer_up()
  expect tab.bounding_box(css("#map")).x > before.x + 50.0
  expect tab.texts(css("h2")) == ["Dogwood"]
}

test "a click counts for its own side of a border, wherever in a pixel that falls" {
  set_time_limit(120s)
  offset = each(0, 4, 8)
  (x, y) = (7000 + offset, 5000 + offset)
  around = outlined("Gum", [box(6000, 4000, 2500, 2000)])
  tab = open_woods(more: [around, outlined("Holly", [box(x, y, 100, 100)])])
  tab.click("Study")
  for (step, owner) in [(-2, "Gum"), (2, "Holly"), (98, "Holly"), (102, "Gum")] {
    click_map(tab, x + step, y + 50)
    expect tab.texts(css("h2")) == [owner]
    click_map(tab, x + 50, y + step)
    expect tab.texts(css("h2")) == [owner]
  }
}

test "a lake is drawn the other way around from its shore, which leaves it unfilled" {
  tab = open_woods(more: [
    outlined("Gum", [box(6000, 4000, 2500, 2000), box(6500, 4300, 1500, 1400)]),
  ])
  tab.click("Study")
  shore = "M6000 4000L8500 4000L8500 6000L6000 6000Z"
  lake = "M6500 5700L8000 5700L8000 4300L6500 4300Z"
  expect tab.count(css(".region[d='{shore}{lake}']")) == 1
}

test "the keyboard can pick a region" {
  tab = open_woods()
  tab.click("Study")
  tab.focus(css("#map"))
  for key in ["up", "up", "enter"] { tab.press(key) }
  expect tab.texts(css("h2")) == ["Dogwood"]
}

test "the crosshair starts in the middle, and Shift moves it finely" {
  tab = open_tab("/")
  paste_map(tab, "Stripes", stripes)
  tab.click("Study")
  tab.focus(css("#map"))
  for (key, chosen) in [("right", "West"), ("shift+right", "Strip"), ("shift+right", "East")] {
    for step in [key, "enter"] { tab.press(step) }
    expect tab.texts(css("h2")) == [chosen]
  }
}
