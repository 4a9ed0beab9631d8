import test_tabs { css, open_tab }
import ./visitor { ash_after, next_in_gulf, open_unit, open_woods }

with test_tabs

test "every screen fits a phone" {
  set_time_limit(120s)
  tab = open_tab("/")
  tab.resize(360, 740)
  for screen in ["Study", "Maps", "Trace", "Drill"] {
    tab.click(screen)
    expect not tab.overflows_horizontally(css("html"))
  }
}

test "nothing that she does at random breaks the page" {
  set_time_limit(5m)
  tab = open_woods(ash_after(each(0, 1, 4)))
  tab.run_random_steps(60)
  expect tab.count(css("h1")) == 1
}

test "nor does anything that she does with a unit" {
  set_time_limit(5m)
  tab = open_unit(progress: next_in_gulf("Ghana", 1))
  if each(false, true) {
    for step in ["Study", "Change Gulf"] { tab.click(step) }
  }

  tab.run_random_steps(60)
  expect tab.count(css("h1")) == 1
}
