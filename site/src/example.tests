// The example in README.md, step by step.
import test_tabs { css, wait }
import ./map/atlas { Atlas }
import ./map/samples { arden_and_corin, on_sheet, pasted }
import ./visitor { click, do_well, heading, labels, open_dialog }

with test_tabs

test "a newcomer sees what README.md says that she will" {
  set_time_limit(5m)
  (arden, corin) = (on_sheet(arden_and_corin, 5.0, 5.0), on_sheet(arden_and_corin, 65.0, 5.0))
  tab = open_dialog()
  tab.resize(1280, 900)
  tab.paste("Outlines", arden_and_corin)
  expect tab.is_visible("Found 3 regions.")
  tab.click("Add this map")
  expect tab.is_visible("It borders Brevia.")
  for name in ["Arden", "Brevia"] {
    expect heading(tab) == "Meet {name}"
    tab.click("Got it")
    wait(1s)
  }

  expect heading(tab) is "Find Arden" | "Place Arden" and labels(tab) == []
  click(tab, corin)
  expect heading(tab) == "A lookalike"
  expect tab.is_visible("You seem to know Arden by its shape, so that clue goes away for now.")

  tab.click("Drill this pair")
  expect heading(tab) == "Find Corin"
  click(tab, corin)
  wait(2s)
  expect heading(tab) == "Find Arden" and tab.is_visible("Taken away: shape")
  expect tab.count(css(".fog")) == 2 and labels(tab) == ["Brevia"]
  click(tab, arden)
  expect heading(tab) == "Yes, Arden"
  wait(2s)

  atlas = Atlas(pasted(arden_and_corin))
  for _ in 0..40 {
    if heading(tab) != "You know it by heart" { _ = do_well(tab, atlas) }
  }

  expect heading(tab) == "You know it by heart"
}
