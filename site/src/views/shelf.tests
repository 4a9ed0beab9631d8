import test_tabs { BrowserTab, css, open_tab, role, wait }
import ../map/samples { stripes }
import ../visitor {
  ash_after, choose, choose_for_map, download, go_to_dialog, heading, learned, make_unit,
  next_in_gulf, open_unit, open_woods, paste_map, revise,
}

with test_tabs

test "each map has its own progress, and the last one opened comes back" {
  tab = open_woods(ash_after(5))
  tab.click("Maps")
  tab.click("Invent a continent")
  expect heading(tab).starts_with("Meet ")
  tab.click("Got it")
  tab.reload()
  expect tab.texts(css(".totals dd"))[0] == "0 of 16"
  tab.click("Maps")
  expect tab.texts(css(".map-card p")) == ["0 of 16 learned", "0 of 16 learned", "1 of 6 learned"]
  expect tab.attribute(css(".thumbnail .shade-5"), "d") == "M500 500L2500 500L2500 2500L500 2500Z"
  tab.click("Open The Woods")
  expect tab.texts(css(".totals dd"))[0] == "1 of 6"
}

test "starting over needs a yes, and then begins the drill again" {
  tab = open_woods(ash_after(5))
  for step in ["Maps", "More for The Woods", "Start over", "Cancel"] { tab.click(step) }
  expect tab.is_visible("1 of 6 learned")
  for step in ["More for The Woods", "Start over", "Forget my progress"] { tab.click(step) }
  expect tab.is_visible("0 of 6 learned")
  tab.click("Drill")
  expect heading(tab) == "Meet Birch"
}

test "a tab whose map is deleted elsewhere moves to another" {
  first = open_woods(ash_after(1))
  second = open_tab("/")
  for step in ["Maps", "More for The Woods", "Delete", "Delete the map"] { second.click(step) }
  wait(1s)
  expect first.texts(css(".totals dd"))[0] == "0 of 16"
}

test "deleting the only map leaves a newly invented one" {
  tab = open_tab("/")
  title = tab.texts(css(".map-title"))[0]
  for step in ["Maps", "More for {title}", "Delete", "Delete the map"] { tab.click(step) }
  expect tab.count(css(".map-card")) == 1 and not tab.is_visible(title)
}

fn add_example(tab: BrowserTab, title: Str) {
  for step in ["Maps", "Paste outlines", "Try an example"] { tab.click(step) }
  tab.type("Title", title)
  tab.click("Add this map")
  wait(1s)
}

test "a newcomer keeps her continent when she adds a map in another tab" {
  set_time_limit(120s)
  first = open_tab("/")
  add_example(open_tab("/"), "America")
  expect first.texts(css(".totals dd"))[0] == "0 of 16"
}

test "however a tab came to its map, it keeps it while another tab adds more" {
  set_time_limit(120s)
  steps = each("Drill", "Maps,Invent a continent", "Maps,More for The Woods,Delete,Delete the map")
  first = open_woods()
  for step in steps.split(',') { first.click(step) }
  title = first.texts(css(".map-title"))
  second = open_tab("/")
  for added in ["Zululand", "America"] {
    add_example(second, added)
    expect first.texts(css(".map-title")) == title and second.texts(css(".map-title")) == [added]
  }
}

test "a download carries a map's units, less any member that she takes out of it" {
  set_time_limit(120s)
  has_benin = each(true, false)
  tab = open_unit(progress: next_in_gulf("Ghana", 5))
  lines = download(tab, "School").text().lines().map(line => "{line}")
  go_to_dialog(tab)
  tab.type("Outlines", lines.filter(line => has_benin or not line.starts_with("Benin:")).join("\n"))
  expect tab.texts(css(".preview p")).join(" ")
    == if has_benin {
      "Found 8 regions. Units: Gulf."
    } else {
      "Found 7 regions. Units: Gulf. Benin was dropped from Gulf, since it isn’t on this map."
    }

  tab.click("Add this map")
  wait(1s)
  tab.reload()
  expect learned(tab) == if has_benin { "0 of 8" } else { "0 of 7" }
  choose(tab, "Gulf")
  expect learned(tab) == if has_benin { "0 of 4" } else { "0 of 3" }
  expect heading(tab).starts_with("Meet ")
}

test "starting over keeps a map's units, and a revised copy has none" {
  set_time_limit(120s)
  tab = open_unit(progress: next_in_gulf("Ghana", 5))
  expect learned(tab) == "1 of 4"
  for step in ["Maps", "More for School", "Start over", "Forget my progress", "Drill"] {
    tab.click(step)
  }

  expect learned(tab) == "0 of 4" and tab.value("Drilling") == "gulf"
  revise(tab, "School")
  tab.click("Drill this map")
  expect learned(tab) == "0 of 8" and tab.count(css("select")) == 0
}

test "deleting a map says whether it has units to lose, and a no keeps both" {
  set_time_limit(120s)
  tab = open_tab("/")
  paste_map(tab, "Stripes", stripes)
  choose_for_map(tab, "Stripes", "Delete")
  expect tab.is_visible("Delete Stripes?") and tab.is_visible("Your progress with it goes too.")
  tab.click("Cancel")
  make_unit(tab, "Ends", ["West", "East"])
  choose_for_map(tab, "Stripes", "Delete")
  expect tab.is_visible("Its units and your progress go too.")
  tab.click("Cancel")
  expect tab.is_visible("Open Stripes")
  tab.click("Study")
  expect tab.texts(css(".units li :is(b, small)")) == ["Ends", "0 of 2 learned"]
}

// Its first region has 9,997 corners.
fn comb(isle: Str) -> Text {
  teeth = List.filled_by(9995, x => "{x},{if x % 2 == 0 { 1000 } else { 1100 }}").join(" ")
  "Already fitted to the sheet\nComb: {teeth} 9994,3000 0,3000\nIsle: {isle}"
}

test "a map of 10,000 corners can be revised" {
  set_time_limit(5m)
  tab = open_tab("/")
  paste_map(tab, "Comb", comb("1000,5000 2000,5000 2000,6000"))
  revise(tab, "Comb")
  expect tab.count(css(".traced")) == 2 and tab.value("Title") == "Comb, revised"
  expect tab.is_visible("Remove Comb") and tab.is_visible("Remove Isle")
}

test "one that has a corner more can't" {
  set_time_limit(5m)
  tab = open_tab("/")
  paste_map(tab, "Comb", comb("1000,5000 2000,5000 2000,6000 1000,6000"))
  for step in ["Maps", "More for Comb"] { tab.click(step) }
  expect tab.texts(role(:menuitem)) == ["Download the outlines", "Start over", "Delete"]
}
