import json
import test_tabs { BrowserTab, css, open_tab, wait }
import ../learn/progress { Progress }
import ../map/atlas { Atlas }
import ../map/samples { school }
import ../visitor {
  answer_well, ash_after, choose, do_well, heading, learned, make_unit, next_in_gulf, open_unit,
  open_woods, revise, rows_in_study, subject,
}

with test_tabs

const notice = "You’ve just seen the names, so this one is practice."

// These are all the screens that can show a map's names, and all the ways to start a new session.
type Look = nowhere | at_study | at_a_copy
type Detour = direct | reload | new_tab | other_map

fn look(tab: BrowserTab, way: Look, title: Str = "The Woods") {
  match way {
    :nowhere => tab.click("Trace")
    :at_study => tab.click("Study")
    :at_a_copy => revise(tab, title)
  }
}

fn come_back(tab: BrowserTab, detour: Detour) -> BrowserTab {
  match detour {
    :direct => tab.click("Drill")
    :reload => tab.reload()
    :new_tab => {
      tab.close()
      return open_tab("/")
    }
    :other_map => for step in ["Maps", "Invent a continent", "Got it", "Maps", "Open The Woods"] {
      tab.click(step)
    }
  }

  tab
}

test "an answer counts just if she hasn't seen the names, and the next one counts anyway" {
  set_time_limit(5m)
  (way, detour) = (each(Look.all), each(Detour.all))
  first = open_woods(ash_after(2))
  look(first, way)
  tab = come_back(first, detour)
  expect tab.is_visible(notice) == (way != :nowhere)
  tab.type("Its name", "Ash")
  tab.click("Check")
  expect heading(tab) == "Yes, Ash"
  expect tab.texts(css(".totals dd"))[1] == if way == :nowhere { "1" } else { "0" }
  wait(1s)
  tab.reload()
  expect tab.is_visible("I don’t know") and not tab.is_visible(notice)
}

const ghana_unchanged = "Learning | 1 of 2 | 1 of 3 | –"

test "a looked-up question is still practice after she changes her choice and back, and reloads" {
  set_time_limit(120s)
  tab = open_unit(progress: next_in_gulf("Ghana", 2))
  tab.click("Study")
  for unit in ["The whole map", "Gulf"] { choose(tab, unit) }
  tab.reload()
  expect tab.value("Drilling") == "gulf" and tab.is_visible(notice)
  expect do_well(tab, Atlas(school())) == "Ghana" and not tab.is_visible(notice)

  other = open_tab("/")
  rows = rows_in_study(other)
  expect rows["Ghana"] == ghana_unchanged
  for step in ["Delete Gulf", "Delete the unit"] { other.click(step) }
  wait(1s)
  expect learned(tab) == "0 of 8" and rows_in_study(tab) == rows
}

type Errand = just_visit | meet_a_region | answer_a_question | reload_there

test "an interrupted question counts just if she hasn't seen the names, before she left or since" {
  set_time_limit(10m)
  errand = each(Errand.all)
  (way, is_before) = each(
    (Look.nowhere, true),
    (Look.at_study, true),
    (Look.at_study, false),
    (Look.at_a_copy, false),
  )
  (tab, atlas) = (open_unit(), Atlas(school()))
  make_unit(tab, "Ends", ["West", "East"])
  tab.click("Drill")
  tab.store_file("progress/sample", json.encode(next_in_gulf("Ghana", 2)).bytes)
  wait(1s)
  expect subject(tab, atlas) == "Ghana" and not tab.is_visible(notice)

  if is_before { look(tab, way, title: "School") }
  choose(tab, "Ends")
  expect heading(tab).starts_with("Meet ")
  if not is_before { look(tab, way, title: "School") }
  tab.click("Drill")
  match errand {
    :just_visit => {}
    :meet_a_region => _ = do_well(tab, atlas)
    :answer_a_question => for _ in 0..3 { _ = do_well(tab, atlas) }
    :reload_there => tab.reload()
  }

  choose(tab, "Gulf")
  expect tab.is_visible(notice) == (way != :nowhere)
  expect do_well(tab, atlas) == "Ghana" and not tab.is_visible(notice)
  expect (rows_in_study(tab)["Ghana"] == ghana_unchanged) == (way != :nowhere)
}

test "a looked-up review is still practice when she comes back to a finished unit" {
  set_time_limit(120s)
  var progress = Progress()
  for name in ["Ghana", "Togo"] { answer_well(edit progress, name, 5) }
  tab = open_unit(members: ["Ghana", "Togo"], progress: progress)
  for step in ["Keep reviewing", "Study"] { tab.click(step) }
  for unit in ["The whole map", "Gulf"] { choose(tab, unit) }
  tab.click("Keep reviewing")
  expect tab.is_visible(notice)
}

test "a question that comes up as she changes the members in Study is practice" {
  tab = open_unit(members: ["West", "East"], progress: next_in_gulf("Ghana", 2))
  expect heading(tab).starts_with("Meet ")
  for step in ["Study", "Change Gulf", "Clear"] { tab.click(step) }
  tab.type("Or paste a list, one name a line", "Ghana\nTogo")
  for step in ["Save the unit", "Drill"] { tab.click(step) }
  expect tab.is_visible(notice)
}
