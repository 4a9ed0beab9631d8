import test_tabs { BrowserTab, css, open_tab, role, wait }
import ../learn/progress { Progress }
import ../map/samples { in_world }
import ../visitor { answer_well, click, make_unit, open_school_map, rows_in_study }

with test_tabs

const list_field = "Or paste a list, one name a line"

fn members(tab: BrowserTab) -> List<Text> {
  tab.texts(css(".multi-select .chip")).map(chip => "{chip.replace("×", "").trim()}")
}

fn units(tab: BrowserTab) -> List<Text> { tab.texts(css(".units li :is(b, small)")) }

test "she pastes her teacher's list, corrects it by clicks, and saves it as a unit" {
  set_time_limit(120s)
  tab = open_school_map()
  for step in ["Study", "New unit"] { tab.click(step) }
  tab.type(list_field, "ghana\nTOGO\n\nNigerai\nNarnia\nGhana")
  expect members(tab) == ["Ghana", "Togo", "Nigeria"]
  expect tab.texts(css(".unmatched li")) == ["Narnia"]
  click(tab, in_world(190.0, 22.0))
  expect members(tab) == ["Ghana", "Togo"] and tab.count(css(".highlight")) == 2
  click(tab, in_world(190.0, 22.0))
  click(tab, in_world(183.0, 23.0))
  expect members(tab) == ["Ghana", "Togo", "Benin", "Nigeria"] and tab.count(css(".highlight")) == 4
  tab.type("Unit’s name", "Gulf")
  tab.click("Save the unit")
  expect units(tab) == ["Gulf", "0 of 4 learned"] and tab.count(css(".highlight")) == 0

  tab.click("New unit")
  for (name, list, reason) in [
    (" gulf ", "Mali\nLaos", "Another unit has that name."),
    ("Asia", "Laos", "A unit needs at least two members."),
    ("  ", "Mali\nLaos", "A unit needs a name."),
  ] {
    tab.type("Unit’s name", name)
    tab.type(list_field, list)
    tab.click("Save the unit")
    expect tab.texts(role(:alert)) == [reason]
  }

  tab.reload()
  tab.click("Study")
  expect units(tab) == ["Gulf", "0 of 4 learned"]
}

test "renaming a unit, changing its members and deleting it leave her progress as it was" {
  set_time_limit(120s)
  var progress = Progress()
  for (name, right_answers) in [("Ghana", 5), ("Togo", 2), ("Mali", 5)] {
    answer_well(edit progress, name, right_answers)
  }

  tab = open_school_map(progress)
  rows = rows_in_study(tab)
  make_unit(tab, "Gulf", ["Ghana", "Togo", "Benin"])
  expect units(tab) == ["Gulf", "1 of 3 learned"]
  tab.click("Change Gulf")
  expect members(tab) == ["Ghana", "Togo", "Benin"] and tab.value("Unit’s name") == "Gulf"
  tab.click(css(".chip:nth-child(2 of .chip) .chip-remove"))
  tab.type("Members", "mal")
  tab.click(role(:option, "Mali"))
  tab.type("Unit’s name", "Africa")
  tab.click("Save the unit")
  expect units(tab) == ["Africa", "2 of 3 learned"]

  for step in ["Change Africa", "Clear"] { tab.click(step) }
  expect members(tab) == []
  for step in ["Cancel", "Delete Africa", "Cancel"] { tab.click(step) }
  expect units(tab) == ["Africa", "2 of 3 learned"]
  for step in ["Delete Africa", "Delete the unit"] { tab.click(step) }
  expect units(tab) == [] and rows_in_study(tab) == rows
}

test "a unit that she's making outlasts what another tab does, and can't take a name from there" {
  first = open_school_map()
  for step in ["Study", "New unit"] { first.click(step) }
  first.type("Unit’s name", "Gulf")
  first.type(list_field, "Ghana\nTogo")

  second = open_tab("/")
  second.click("Got it")
  make_unit(second, "gulf", ["Mali", "Laos", "West"])
  wait(1s)
  first.click("Save the unit")
  expect first.texts(role(:alert)) == ["Another unit has that name."]
  first.type("Unit’s name", "Coast")
  first.click("Save the unit")
  wait(1s)
  for tab in [first, second] {
    expect units(tab) == ["Coast", "0 of 2 learned", "gulf", "0 of 3 learned"]
  }
}

test "units belong to their map, and are deleted with it" {
  tab = open_school_map()
  make_unit(tab, "Gulf", ["Ghana", "Togo"])
  for step in ["Maps", "Invent a continent", "Study"] { tab.click(step) }
  expect units(tab) == [] and tab.stored_file("units/sample") is not none
  for step in ["Maps", "More for School", "Delete", "Delete the map"] { tab.click(step) }
  wait(1s)
  expect tab.stored_file("units/sample") is none
}

test "Enter in the search for members never saves the unit" {
  (typed, expected) = each(("lao", "Ghana Togo Laos"), ("Narnia", "Ghana Togo"))
  tab = open_school_map()
  make_unit(tab, "Gulf", ["Ghana", "Togo"])
  tab.click("Change Gulf")
  tab.type("Members", typed)
  tab.press("enter")
  expect members(tab).join(" ") == expected and tab.is_visible("Save the unit")
}
