import test_tabs { BrowserTab, css, open_tab, wait }
import ../visitor { ash_after, heading, open_woods }

with test_tabs

const notice = "You’ve just seen the names, so this one is practice."

// These are all the screens that can show a map's names, and all the ways to start a new session.
type Look = nowhere | at_study | at_a_copy
type Detour = direct | reload | new_tab | other_map

fn look(tab: BrowserTab, way: Look) {
  match way {
    :nowhere => tab.click("Trace")
    :at_study => tab.click("Study")
    :at_a_copy => for step in ["Maps", "More for The Woods", "Revise a copy"] { tab.click(step) }
  }
}

fn come_back(tab: BrowserTab, detour: Detour) -> BrowserTab {
  match detour {
    :direct => tab.click("Drill")
    :reload => tab.reload()
    :new_tab => {
      tab.close()
      return open_tab("/")
    }
    :other_map => for step in ["Maps", "Invent a continent", "Got it", "Maps", "Open The Woods"] {
      tab.click(step)
    }
  }

  tab
}

test "an answer counts just if she hasn't seen the names, and the next one counts anyway" {
  set_time_limit(5m)
  (way, detour) = (each(Look.all), each(Detour.all))
  first = open_woods(ash_after(2))
  look(first, way)
  tab = come_back(first, detour)
  expect tab.is_visible(notice) == (way != :nowhere)
  tab.type("Its name", "Ash")
  tab.click("Check")
  expect heading(tab) == "Yes, Ash"
  expect tab.texts(css(".totals dd"))[1] == if way == :nowhere { "1" } else { "0" }
  wait(1s)
  tab.reload()
  expect tab.is_visible("I don’t know") and not tab.is_visible(notice)
}
