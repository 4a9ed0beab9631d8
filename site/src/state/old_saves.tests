// What earlier versions of the page have saved.
import test_tabs { BrowserTab, css, open_tab, wait }
import ../learn/card { Attempt }
import ../learn/progress { Progress }
import ../map/paths { islands_path }
import ../map/region { Region }
import ../map/samples { divided_land, italy, malaysia, pasted }
import ../visitor {
  answer_well, choose, go_to_dialog, heading, learned, neighbors_in_study, open_unit, rows_in_study,
}

with test_tabs

// A map is saved with its outlines as they were given, and nothing that's worked out from them.
test "a map that was saved earlier keeps its regions, unit and progress, and is corrected" {
  set_time_limit(5m)
  (regions, beside_second) =
    each((pasted(italy), ""), (pasted(malaysia), "Malaysia"), (divided_land(), "East"))
  (first, second) = (regions[0].name, regions[1].name)
  var progress = Progress()
  answer_well(edit progress, first, 5)
  progress.see(second)
  progress.record(second, Attempt { skill: :locating, clue: :shape, verdict: :next_door })
  tab = open_unit(members: [first, second], progress: progress, regions: regions)
  expect learned(tab) == "1 of 2"

  rows = rows_in_study(tab)
  expect rows.keys() == regions.map(region => region.name).sorted()
  expect rows[first] == "Learned | 2 of 2 | 3 of 3 | –"
  expect rows[second] == "Learning | 0 of 2 | 0 of 3 | neighbors"
  expect neighbors_in_study(tab, second).join(", ") == beside_second

  if first == "Malaysia" {
    _ = neighbors_in_study(tab, first)
    both = islands_path(regions[0].islands[..2])
    expect tab.attribute(css(".titled-shape path"), "d") == both
  }
}

// These are what the page stored before its code was tidied, with shorter ids. They're written out,
// so that they don't follow the types.
const saved_map: Str = `{"title":"Four","regions":[{"name":"Arden","islands":[{"shore":{"corners":[{"x":350,"y":2919},{"x":1513,"y":2919},{"x":1513,"y":4081},{"x":350,"y":4081}]},"holes":[]}],"seams":[]},{"name":"Brevia","islands":[{"shore":{"corners":[{"x":1513,"y":2919},{"x":5000,"y":2919},{"x":5000,"y":4081},{"x":1513,"y":4081}]},"holes":[]}],"seams":[]},{"name":"Corin","islands":[{"shore":{"corners":[{"x":7325,"y":2919},{"x":8488,"y":2919},{"x":8488,"y":4081},{"x":7325,"y":4081}]},"holes":[]}],"seams":[]},{"name":"Dorn","islands":[{"shore":{"corners":[{"x":8488,"y":2919},{"x":9650,"y":2919},{"x":9069,"y":4081}]},"holes":[]}],"seams":[]}]}`
const saved_progress: Str = `{"entries":{"Arden":{"card":{"name_score":2,"position_score":1,"by_shape":"firm","by_neighbors":"firm","last_clue":"shape"},"seen_at":7},"Brevia":{"card":{"name_score":2,"position_score":1,"by_shape":"firm","by_neighbors":"firm","last_clue":"shape"},"seen_at":8}},"turn":8}`
const saved_units: Str = `{"all":{"near":{"name":"Near","members":["Arden","Brevia"]},"far":{"name":"Far","members":["Corin","Dorn"]}}}`
const saved_interruptions: Str = `{"waiting":[{"map_id":"four","region":"Arden"}],"looked_up":[{"map_id":"four","region":"Arden"}]}`
const saved_tracing: Str = `{"title":"","sketch":{"regions":[{"name":"Elm","islands":[{"shore":{"corners":[{"x":2000,"y":2000},{"x":4000,"y":2000},{"x":3000,"y":4000}]},"holes":[]}],"seams":[]}],"clicks":[]}}`
const saved_lines: Str = "Fir: 0,0 4,0 4,3\nGum: 4,0 7,1 4,3"

// She looked at Study while she was to find Arden in Near, and may then have chosen Far.
fn open_old_save(unit_id: Str) -> BrowserTab {
  tab = open_tab("/")
  tab.store_file("maps/four", saved_map.bytes)
  tab.store_file("progress/four", saved_progress.bytes)
  tab.store_file("units/four", saved_units.bytes)
  tab.store(:local, "last-opened", `"four"`)
  tab.store(:local, "chosen-units", "\{\"by_map\":\{\"four\":\"{unit_id}\"}}")
  tab.store(:local, "looked-up", `{"ids":["four"]}`)
  if unit_id == "far" { tab.store(:local, "interruptions", saved_interruptions) }
  tab.store(:local, "tracing", saved_tracing)
  tab.store(:local, "typed-outlines", saved_lines)
  tab.reload()
  wait(100ms)
  tab
}

test "a looked-up question, her progress, a tracing and typed lines are as she left them" {
  set_time_limit(120s)
  (unit_id, has_met) = each(("near", false), ("far", false), ("far", true))
  tab = open_old_save(unit_id)
  expect tab.value("Drilling") == unit_id
  if unit_id == "far" {
    expect heading(tab) is "Meet Corin" | "Meet Dorn"

    // Once she has met a region, only the interruption says that she looked Arden up.
    if has_met { tab.click("Got it") }
    choose(tab, "Near")
  }

  expect heading(tab) == "Find Arden"
  expect tab.is_visible("You’ve just seen the names, so this one is practice.")
  (half_learned, not_met) = ("Learning | 2 of 2 | 1 of 3 | –", "Not met | 0 of 2 | 0 of 3 | –")
  rows = rows_in_study(tab)
  expect ["Arden", "Brevia"].all(name => rows[name] == half_learned)
  expect ["Corin", "Dorn"].count(name => rows[name] == not_met) == if has_met { 1 } else { 2 }

  tab.click("Trace")
  expect tab.is_visible("Remove Elm")
  expect tab.attribute(css(".traced"), "d") == "M2000 2000L4000 2000L3000 4000Z"
  go_to_dialog(tab)
  expect tab.value("Outlines") == saved_lines
}
