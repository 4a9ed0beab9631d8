import test_tabs { BrowserTab, css, open_tab, wait }
import ../learn/card { Attempt }
import ../learn/progress { Progress }
import ../map/atlas { Atlas }
import ../map/samples { arden_and_corin, pasted }
import ../visitor {
  answer_rightly, answer_well, click, do_well, heading, open_woods, paste_map, subject,
  table_in_study,
}

with test_tabs

fn midway() -> Progress {
  var progress = Progress()
  for (name, right_answers) in [
    ("Ash", 5), ("Birch", 5), ("Cedar", 4), ("Dogwood", 4), ("Elm", 0),
  ] {
    answer_well(edit progress, name, right_answers)
  }

  progress.record("Birch", Attempt { skill: :naming, clue: :shape, verdict: :lookalike })
  progress.record("Cedar", Attempt { skill: :locating, clue: :shape, verdict: :next_door })
  progress.record("Dogwood", Attempt { skill: :locating, clue: :shape, verdict: :lost })
  progress
}

test "the totals count names, positions and leans apart" {
  tab = open_woods(midway())
  expect tab.texts(css(".totals dd")) == ["1 of 6", "3", "2"]
  expect tab.texts(css(".leaning p")) == ["1 by shape", "2 by neighbors"]
  expect tab.is_visible("You lean more on neighbors.")
  expect (tab.attribute(css(".scales g"), "style") else "").contains(" 6deg")
}

test "a newcomer has learned nothing, and leans on nothing" {
  tab = open_woods()
  expect tab.texts(css(".totals dd")) == ["0 of 6", "0", "0"]
  expect tab.is_visible("You aren’t leaning on either clue.")
}

test "the table and the shading give each region's standing" {
  tab = open_woods(midway())
  expect table_in_study(tab).map(row => row.join(" | ")) == [
    "Ash | Learned | 2 of 2 | 3 of 3 | – | 2",
    "Birch | Learning | 1 of 2 | 3 of 3 | shape | 3",
    "Cedar | Learning | 2 of 2 | 1 of 3 | neighbors | 2",
    "Dogwood | Learning | 2 of 2 | 1 of 3 | neighbors | 2",
    "Elm | Learning | 0 of 2 | 0 of 3 | – | 1",
    "Fir | Not met | 0 of 2 | 0 of 3 | – | 0",
  ]
  expect [0, 3, 4, 5].map(shade => tab.count(css(".region.shade-{shade}"))) == [2, 2, 1, 1]
  tab.click(css("td button, th button", text: "Fir"))
  expect heading(tab) == "Fir" and tab.is_visible("No other region.")
}

// Does well until she's to find or place `asked` by its shape, and then picks `picked`.
fn mistake(tab: BrowserTab, atlas: Atlas, asked: Int, picked: Int) {
  name = atlas.name(asked)
  while heading(tab) != "Find {name}" and heading(tab) != "Place {name}" { _ = do_well(tab, atlas) }
  expect tab.is_visible("Clue: shape")
  click(tab, atlas.shapes[picked].heart)
}

// Takes Corin for Arden and then Arden for Brevia, and leaves both drills.
fn lean_both_ways(atlas: Atlas) -> BrowserTab {
  (arden, brevia, corin) = (0, 1, 2)
  tab = open_tab("/")
  tab.resize(1280, 900)
  paste_map(tab, "Three", arden_and_corin)
  mistake(tab, atlas, arden, corin)
  expect tab.texts(css(".habit")) == ["You lean more on shape."]
  for step in ["Drill this pair", "Leave"] { tab.click(step) }
  mistake(tab, atlas, brevia, arden)
  expect tab.texts(css(".leaning p")) == ["1 by shape", "1 by neighbors"]
  expect tab.texts(css(".habit")) == ["You lean on each about as much."]
  for step in ["Drill this neighborhood", "Leave"] { tab.click(step) }
  tab
}

test "the scales follow her mistakes, and she's told when a clue comes back" {
  set_time_limit(5m)
  atlas = Atlas(pasted(arden_and_corin))
  tab = lean_both_ways(atlas)
  for news in ["", "You no longer lean on one clue for Arden, so both are back in play."] {
    while subject(tab, atlas) != "Arden" { _ = do_well(tab, atlas) }
    answer_rightly(tab, atlas)
    expect tab.texts(css(".news")).join("") == news
    wait(2s)
  }
}
