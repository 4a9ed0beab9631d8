// What earlier versions of the page have saved.
import test_tabs { css }
import ../learn/card { Attempt }
import ../learn/progress { Progress }
import ../map/paths { region_path }
import ../map/region { Region }
import ../map/samples { divided_land, italy, malaysia, pasted }
import ../visitor { answer_well, learned, neighbors_in_study, open_unit, rows_in_study }

with test_tabs

// A map is saved with its outlines as they were given, and nothing that's worked out from them.
test "a map that was saved earlier keeps its regions, unit and progress, and is corrected" {
  set_time_limit(5m)
  (regions, beside_second) =
    each((pasted(italy), ""), (pasted(malaysia), "Malaysia"), (divided_land(), "East"))
  (first, second) = (regions[0].name, regions[1].name)
  var progress = Progress()
  answer_well(edit progress, first, 5)
  progress.see(second)
  progress.record(second, Attempt { skill: :locating, clue: :shape, verdict: :next_door })
  tab = open_unit(members: [first, second], progress: progress, regions: regions)
  expect learned(tab) == "1 of 2"

  rows = rows_in_study(tab)
  expect rows.keys() == regions.map(region => region.name).sorted()
  expect rows[first] == "Learned | 2 of 2 | 3 of 3 | –"
  expect rows[second] == "Learning | 0 of 2 | 0 of 3 | neighbors"
  expect neighbors_in_study(tab, second).join(", ") == beside_second

  if first == "Malaysia" {
    _ = neighbors_in_study(tab, first)
    both = region_path(Region { name: first, islands: regions[0].islands[..2] })
    expect tab.attribute(css(".titled-shape path"), "d") == both
  }
}
