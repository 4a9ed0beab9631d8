// The grey of a unit's outsiders, as the page shows it.
import test_tabs { BrowserTab, css, wait }
import ../map/atlas { Atlas }
import ../map/paths { land_path }
import ../map/samples { in_world, pasted, school, widened }
import ../visitor { choose, click, do_well, heading, next_in_gulf, open_unit }

with test_tabs

const plain: Str = "[class='region shade-0']"

// The names of the regions whose land matches the selector, in the map's order.
fn drawn_as(tab: BrowserTab, atlas: Atlas, selector: Str) -> Text {
  atlas.lands
    .filter(region => tab.count(css("#map {selector}[d='{land_path(region)}']")) == 1)
    .map(region => region.name)
    .join(" ")
}

fn open_first_question(atlas: Atlas) -> BrowserTab {
  tab = open_unit()
  while heading(tab).starts_with("Meet ") { _ = do_well(tab, atlas) }
  expect heading(tab) is "Find Ghana" | "Place Ghana" and tab.is_visible("Clue: shape")
  tab
}

fn expect_just_gulf_is_plain(tab: BrowserTab, atlas: Atlas) {
  expect drawn_as(tab, atlas, ".outsider") == "West East Mali Laos"
  expect drawn_as(tab, atlas, plain) == "Ghana Togo Benin Nigeria"
}

test "outsiders are grey while a question is open, at any zoom" {
  set_time_limit(120s)
  atlas = Atlas(school())
  tab = open_first_question(atlas)
  expect_just_gulf_is_plain(tab, atlas)
  tab.click("Show all")
  expect_just_gulf_is_plain(tab, atlas)
}

test "an outsider is plain in its drill's questions, and grey between them and afterward" {
  set_time_limit(5m)
  (atlas, leaves) = (Atlas(school()), each(true, false))
  tab = open_first_question(atlas)
  click(tab, in_world(172.0, 23.0))
  expect heading(tab) == "Next door" and drawn_as(tab, atlas, ".outsider") == "West East Mali Laos"
  tab.click("Drill this neighborhood")
  for _ in 0..if leaves { 1 } else { 9 } {
    wait(1s)
    expect drawn_as(tab, atlas, ".outsider") == "West East Laos"
    expect drawn_as(tab, atlas, plain) == "Mali Ghana Togo Benin Nigeria"
    if leaves {
      tab.click("I don’t know")
      expect drawn_as(tab, atlas, ".outsider") == "West East Mali Laos"
      for step in ["Next", "Leave"] { tab.click(step) }
    } else {
      _ = do_well(tab, atlas)
    }
  }

  while heading(tab).starts_with("Meet ") { _ = do_well(tab, atlas) }
  expect not tab.is_visible("Leave")
  expect_just_gulf_is_plain(tab, atlas)
}

test "members are plain in every question whatever their scores, and shaded in between" {
  set_time_limit(5m)
  (tab, atlas) = (open_unit(members: ["West", "East", "Laos"]), Atlas(school()))
  for _ in 0..30 {
    expect drawn_as(tab, atlas, ".outsider") == "Mali Ghana Togo Benin Nigeria"
    if heading(tab) == "You know Gulf by heart" { break }
    if tab.is_visible("I don’t know") { expect drawn_as(tab, atlas, plain) == "West East Laos" }
    _ = do_well(tab, atlas)
  }

  expect drawn_as(tab, atlas, ".region.shade-5") == "West East Laos"
}

test "marks have their pale edge in a unit's questions, and look as ever elsewhere" {
  tab = open_unit(progress: next_in_gulf("Ghana", 3))
  expect tab.count(css(".on-grey .dot")) == 4 and tab.count(css(".on-grey .label")) == 2
  expect tab.count(css(".on-grey .leader-edge + .leader")) == 1
  tab.click("I don’t know")
  expect tab.count(css(".on-grey")) == 0
  choose(tab, "The whole map")
  expect tab.is_visible("I don’t know") and tab.count(css(".on-grey")) == 0
}

test "nothing is grey on the whole map, or in Study" {
  set_time_limit(120s)
  atlas = Atlas(school())
  tab = open_first_question(atlas)
  tab.click("Study")
  expect tab.count(css(".region")) == 8 and tab.count(css(".outsider")) == 0
  choose(tab, "The whole map")
  for _ in 0..8 {
    expect tab.count(css(".region")) == 8 and tab.count(css(".outsider")) == 0
    _ = do_well(tab, atlas)
  }
}

test "a member is on top of an outsider that overlaps it, during a question and after it" {
  regions = pasted(widened("""
    Ghana: 100,20 120,20 120,40 100,40
    Togo: 200,20 210,20 210,40 200,40
    Mali: 110,30 130,30 130,50 110,50
    """))
  tab = open_unit(members: ["Ghana", "Togo"], progress: next_in_gulf("Ghana", 0), regions: regions)
  for step in ["I don’t know", "Next"] {
    expect drawn_as(tab, Atlas(regions), ".outsider") == "West East Mali"
    expect tab.count(css(".region:not(.outsider) ~ :is(.outsider, :has(.outsider))")) == 0
    tab.click(step)
  }
}
