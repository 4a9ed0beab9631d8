import test_tabs { css }
import ../map/samples { woods }
import ../visitor { heading, open_asking_about }

with test_tabs

test "she isn't told to find an island by names that are nowhere near it" {
  tab = open_asking_about("Fir", 3, woods())
  expect heading(tab) == "Find Fir" and tab.texts(css(".clue")) == ["Clue: neighbors"]
  expect tab.texts(css(".detail")) == ["It borders no other region. Click where it lies."]
}
