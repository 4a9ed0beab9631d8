import test_tabs { css }
import ../map/atlas { Atlas }
import ../map/samples { woods }
import ../visitor { heading, labels, open_asking_about }

with test_tabs

test "she isn't told to find an island by names that are nowhere near it" {
  tab = open_asking_about("Fir", 3, woods())
  expect heading(tab) == "Find Fir" and tab.texts(css(".clue")) == ["Clue: neighbors"]
  expect tab.texts(css(".detail")) == ["It borders no other region. Click where it lies."]
}

test "in any question by neighbors, either one of them is named or she's told that there are none" {
  set_time_limit(5m)
  (atlas, region) = (Atlas(woods()), each(0..6))

  // After one right answer she's asked to name it, and after three to find it.
  tab = open_asking_about(atlas.name(region), each(1, 3), woods())
  is_guided = labels(tab).any(name => atlas.neighbor_names(region).has(name))
  expect tab.has_text(css(".prompt"), "It borders no other region.") != is_guided
}
