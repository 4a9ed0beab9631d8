// Drilling a unit, as the page shows it.
import test_tabs { BrowserTab, css, open_tab, wait }
import ../learn/card { Attempt }
import ../map/atlas { Atlas }
import ../map/samples { gulf_members, school }
import ../visitor {
  choose, click, do_well, heading, learned, make_unit, next_in_gulf, open_school_map, open_unit,
  rows_in_study,
}

with test_tabs

const outsiders: List<Text> = ["West", "East", "Mali", "Laos"]
const not_met = "Not met | 0 of 2 | 0 of 3 | –"

// Returns the names of the regions that came up.
fn finish_gulf(tab: BrowserTab) -> List<Text> {
  atlas = Atlas(school())
  var names = List<Text>()
  for _ in 0..40 {
    if heading(tab) == "You know Gulf by heart" { break }
    names.push_unique(do_well(tab, atlas))
  }

  expect heading(tab) == "You know Gulf by heart" and learned(tab) == "4 of 4"
  names.sorted()
}

test "only a unit's members are met and asked, and it ends once she knows them" {
  set_time_limit(5m)
  tab = open_unit()
  expect finish_gulf(tab) == gulf_members.sorted()
  expect tab.is_visible("You’ve recalled the name and the position of all 4 regions.")
  tab.reload()
  tab.click("Keep reviewing")
  expect tab.is_visible("I don’t know") and learned(tab) == "4 of 4"
  tab.reload()
  tab.click("Drill the whole map")
  expect learned(tab) == "4 of 8" and tab.value("Drilling") == ""

  rows = rows_in_study(tab)
  for name in outsiders { expect rows[name] == not_met }
  make_unit(tab, "Sahel", ["Ghana", "Mali"])
  choose(tab, "Sahel")
  expect learned(tab) == "1 of 2"
}

test "half-learned outsiders don't hold a unit up, and stay as they were" {
  set_time_limit(5m)
  tab = open_unit()
  make_unit(tab, "Others", outsiders)
  choose(tab, "Others")
  atlas = Atlas(school())
  var met = List<Text>()
  while met.size < 4 { met.push_unique(do_well(tab, atlas)) }
  before = rows_in_study(tab)
  for name in outsiders { expect before[name].starts_with("Learning") }

  choose(tab, "Gulf")
  expect heading(tab) == "Meet Ghana"
  expect finish_gulf(tab) == gulf_members.sorted()
  after = rows_in_study(tab)
  for name in outsiders { expect after[name] == before[name] }
}

test "outsiders are grey, and Drill's totals and scales leave them out" {
  var progress = next_in_gulf("Ghana", 1)
  for _ in 0..3 {
    progress.record("Laos", Attempt { skill: :locating, clue: :shape, verdict: :right })
  }

  progress.record("Laos", Attempt { skill: :naming, clue: :shape, verdict: :lookalike })

  tab = open_unit(progress: progress)
  expect tab.texts(css(".totals dd")) == ["0 of 4", "0", "0"]
  expect tab.texts(css(".leaning p")) == ["0 by shape", "0 by neighbors"]
  expect tab.count(css(".region[class='region shade-0']")) == 4 and tab.count(css(".outsider")) == 4
  tab.click("I don’t know")
  expect tab.count(css(".outsider")) == 4 and tab.count(css(".outsider.shade-3")) == 1

  // That miss leaves her leaning on Ghana's shape, as she already did on Laos's.
  expect tab.texts(css(".leaning p"))[0] == "1 by shape"

  for screen in ["Study", "Drill"] {
    if screen == "Study" { tab.click(screen) } else { choose(tab, "The whole map") }
    expect tab.texts(css(".totals dd")) == ["0 of 8", "0", "1"] and tab.count(css(".outsider")) == 0
    expect tab.texts(css(".leaning p"))[0] == "2 by shape"
  }
}

type Change = rename | choose_in_another_tab | add_member | choose_twin | delete_in_another_tab

test "a drill ends just when the choice or its members change" {
  set_time_limit(5m)
  change = each(Change.all)
  tab = open_unit(progress: next_in_gulf("Ghana", 1))
  tab.type("Its name", "Mali")
  for step in ["Check", "Drill this neighborhood"] { tab.click(step) }
  match change {
    :rename | :add_member => {
      for step in ["Study", "Change Gulf"] { tab.click(step) }
      tab.type("Unit’s name", "Coast")
      if change == :add_member { tab.type("Or paste a list, one name a line", "Laos") }
      for step in ["Save the unit", "Drill"] { tab.click(step) }
    }
    :choose_in_another_tab => choose(open_tab("/"), "The whole map")
    :choose_twin => {
      make_unit(tab, "Twin", gulf_members)
      choose(tab, "Twin")
    }
    :delete_in_another_tab => {
      other = open_tab("/")
      for step in ["Study", "Delete Gulf", "Delete the unit"] { other.click(step) }
    }
  }

  wait(1s)
  expect tab.is_visible("Leave") == (change is :rename | :choose_in_another_tab)
  expect learned(tab) == match change {
    :add_member => "0 of 5"
    :delete_in_another_tab => "0 of 8"
    else => "0 of 4"
  }
}

test "each map remembers its own choice, and one with no units offers none" {
  tab = open_unit()
  for step in ["Maps", "Invent a continent"] { tab.click(step) }
  tab.reload()
  expect learned(tab) == "0 of 16" and tab.count(css("select")) == 0
  for step in ["Maps", "Open School"] { tab.click(step) }
  expect learned(tab) == "0 of 4" and tab.value("Drilling") == "gulf"
  choose(tab, "The whole map")
  tab.reload()
  expect learned(tab) == "0 of 8"
}
