import json
import test_tabs { css, open_tab, wait }
import ../map/samples { woods }
import ../paste/lines { write_lines }
import ../trace/sketch { Sketch }
import ./tracing { Tracing }

with test_tabs

test "what she traced or typed comes back as a map or else as her draft, and never as both" {
  set_time_limit(5m)
  (is_traced, is_full) = (each(true, false), each(false, true))
  tab = open_tab("/")
  if is_traced {
    tab.store(:local, "tracing", json.encode(Tracing { sketch: Sketch { regions: woods() } }))
  }

  way_in: List<Text> = if is_traced { ["Trace"] } else { ["Maps", "Paste outlines"] }
  for step in way_in { tab.click(step) }
  if not is_traced { tab.type("Outlines", write_lines(woods())) }
  tab.set_storage_full(is_full)
  tab.click(if is_traced { "Drill this map" } else { "Add this map" })
  wait(1s)

  // Whatever the page holds as her draft can now be stored.
  tab.set_storage_full(false)
  for step in way_in { tab.click(step) }
  tab.type("Title", "Another")
  if not is_traced { tab.type("Outlines", tab.value("Outlines") + " ") }
  wait(1s)

  tab.reload()
  tab.click("Maps")
  is_on_shelf = tab.is_visible("0 of 6 learned")
  for step in way_in { tab.click(step) }
  is_draft = tab.count(css(".traced, .preview path")) == 6
  expect is_on_shelf != is_draft and (is_on_shelf or is_full)
}
