import test_tabs { css }
import ../map/atlas { Atlas }
import ../map/samples { in_world, school, woods }
import ../visitor { click, do_well, heading, labels, open_asking_about }

with test_tabs

test "she isn't told to find an island by names that are nowhere near it" {
  tab = open_asking_about("Fir", 3, woods())
  expect heading(tab) == "Find Fir" and tab.texts(css(".clue")) == ["Clue: neighbors"]
  expect tab.texts(css(".detail")) == ["It borders no other region. Click where it lies."]
}

test "in any question by neighbors, either one of them is named or she's told that there are none" {
  set_time_limit(5m)
  (atlas, region) = (Atlas(woods()), each(0..6))

  // After one right answer she's asked to name it, and after three to find it.
  tab = open_asking_about(atlas.name(region), each(1, 3), woods())
  is_guided = labels(tab).any(name => atlas.neighbor_names(region).has(name))
  expect tab.has_text(css(".prompt"), "It borders no other region.") != is_guided
}

test "a find question's card mentions the fog just when there is some" {
  set_time_limit(120s)
  (tab, atlas) = (open_asking_about("Ghana", 0, school()), Atlas(school()))
  click(tab, in_world(252.0, 43.0))
  expect heading(tab) == "A lookalike"
  tab.click("Drill this pair")
  expect heading(tab) == "Find Laos" and tab.count(css(".fog")) == 0
  expect tab.texts(css(".detail")) == ["It borders no other region. Click where it lies."]

  _ = do_well(tab, atlas)
  expect heading(tab) == "Find Ghana" and tab.count(css(".fog")) == 2
  expect tab.texts(css(".detail")) == [
    "Its borders are erased. Go by the names, and click where it lies.",
    "It’s somewhere under the fog.",
  ]
}

test "a naming question's card mentions its fog only once" {
  tab = open_asking_about("Ghana", 1, school())
  expect heading(tab) == "Name this region" and tab.count(css(".fog")) == 1
  expect tab.texts(css(".detail")) == ["It’s under the fog.", "It borders Mali and Togo."]
}
