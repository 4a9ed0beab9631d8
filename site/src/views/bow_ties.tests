// Outlines that cross themselves, as the page shows them.
import test_tabs { css }
import ../map/paths { islands_path }
import ../map/samples { bow_tie, on_sheet, pasted }
import ../visitor { click, heading, open_asking_about, open_dialog, reload_until }

with test_tabs

test "an even bow tie is drawn, and a flat outline isn't" {
  tab = open_dialog()
  tab.paste("Outlines", bow_tie)
  expect tab.texts(css(".preview p")) == ["Found 3 regions.", "Left out, as too small to draw: D."]
}

test "both halves of a bow tie are its land, and what's between them is water" {
  set_time_limit(120s)
  x = each(0.3, 1.7)
  regions = pasted(bow_tie)
  tab = open_asking_about("A", 0, regions)
  reload_until(tab, "Find A")
  expect tab.count(css("#map .dot")) == 0
  expect tab.attribute(css(".prompt .silhouette path"), "d") == islands_path(regions[0].islands)
  click(tab, on_sheet(bow_tie, 1.0, 0.1))
  expect tab.is_visible("That’s open water. Try again.")
  click(tab, on_sheet(bow_tie, x, 1.0))
  expect heading(tab) == "Yes, A"
}
