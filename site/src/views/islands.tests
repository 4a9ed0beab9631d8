// Regions that have several pieces of land.
import test_tabs { css }
import ../learn/card { Attempt }
import ../learn/progress { Progress }
import ../map/atlas { Atlas }
import ../map/paths { region_path }
import ../map/region { Region }
import ../map/samples {
  bow_tie, divided_land, dumbbells, italy, malaysia, on_sheet, pasted, widened,
}
import ../visitor {
  answer_well, click, drag_to, drawn_view, heading, learned, neighbors_in_study, open_asking_about,
  open_dialog, open_unit, reload_until, rows_in_study,
}

with test_tabs

test "Sicily borders nothing, after a reload, a download and a revision too" {
  set_time_limit(120s)
  tab = open_dialog()
  tab.paste("Outlines", italy)
  tab.type("Title", "Boot")
  tab.click("Add this map")
  expect neighbors_in_study(tab, "Italy") == ["Lazio"] and neighbors_in_study(tab, "Sicily") == []
  tab.reload()
  expect neighbors_in_study(tab, "Italy") == ["Lazio"] and neighbors_in_study(tab, "Sicily") == []

  for step in ["Maps", "More for Boot", "Download the outlines", "Paste outlines"] {
    tab.click(step)
  }

  tab.paste("Outlines", tab.downloads()[0].body.utf8_lossy())
  tab.type("Title", "Again")
  tab.click("Add this map")
  expect neighbors_in_study(tab, "Italy") == ["Lazio"] and neighbors_in_study(tab, "Sicily") == []

  for step in ["Maps", "More for Again", "Revise a copy"] { tab.click(step) }
  expect tab.texts(css(".traced-regions small"))
    == ["Borders Lazio", "Borders nothing", "Borders Italy"]
  for step in ["Remove Sicily", "Drill this map", "Study"] { tab.click(step) }
  click(tab, on_sheet(italy, 20.0, 75.0))
  expect heading(tab) == "Italy"
}

test "Sicily for Italy is a miss that starts no drill, and so is the mainland for Sicily" {
  set_time_limit(120s)
  (asked, x, y, picked) = each(("Italy", 20.0, 75.0, "Sicily"), ("Sicily", 30.0, 10.0, "Italy"))
  tab = open_asking_about(asked, 0, pasted(italy))
  reload_until(tab, "Find {asked}")
  click(tab, on_sheet(italy, x, y))
  expect heading(tab) == "This is {asked}" and tab.is_visible("Next")
  expect tab.is_visible(
    "You chose {picked}, which neither borders {asked} nor closely matches its shape."
  )
}

test "a map's card shades Italy's own land alone" {
  regions = pasted(italy).reversed()
  tab = open_asking_about("Italy", 5, regions)
  tab.click("Maps")
  shaded = css("[aria-label='Open The World'] path:last-child")
  expect tab.attribute(shaded, "d") == region_path(Atlas(regions).regions[2])
}

test "Malaysia's silhouette and its loose piece have its peninsula, and not its far islet" {
  set_time_limit(120s)
  regions = pasted(malaysia)
  both = region_path(Region { name: "Malaysia", islands: regions[0].islands[..2] })
  tab = open_asking_about("Malaysia", 0, regions)
  reload_until(tab, "Place Malaysia")
  expect tab.attribute(css(".loose .silhouette path"), "d") == both
  drag_to(tab, 5000, 3500)
  expect tab.attribute(css(".piece"), "d") == both
}

test "a click on any of Malaysia's three islands is right" {
  set_time_limit(120s)
  (x, y) = each((2.0, 3.0), (17.0, 2.0), (60.5, 30.5))
  tab = open_asking_about("Malaysia", 0, pasted(malaysia))
  reload_until(tab, "Find Malaysia")
  click(tab, on_sheet(malaysia, x, y))
  expect heading(tab) == "Yes, Malaysia"
}

test "a region in three pieces looks like its twin, whichever order they're given in" {
  pieces = ["0,0 10,0 10,10 0,10", "10,4 20,4 20,6 10,6", "20,2 25,2 25,8 20,8"]
  order = each([0, 1, 2], [0, 2, 1], [1, 0, 2], [1, 2, 0], [2, 0, 1], [2, 1, 0])
  atlas =
    Atlas(pasted(dumbbells.replace(pieces.join(" | "), order.map(at => pieces[at]).join(" | "))))
  expect atlas.shapes[0].silhouette.islands.size == 3
  expect atlas.indexes().map(region => atlas.lookalikes(region)) == [[1], [0], []]
}

test "an even bow tie is drawn, and a flat outline isn't" {
  tab = open_dialog()
  tab.paste("Outlines", bow_tie)
  expect tab.texts(css(".preview p")) == ["Found 3 regions.", "Left out, as too small to draw: D."]
}

test "both halves of a bow tie are its land, and what's between them is water" {
  set_time_limit(120s)
  x = each(0.3, 1.7)
  regions = pasted(bow_tie)
  tab = open_asking_about("A", 0, regions)
  reload_until(tab, "Find A")
  expect tab.count(css("#map .dot")) == 0
  expect tab.attribute(css(".prompt .silhouette path"), "d") == region_path(regions[0])
  click(tab, on_sheet(bow_tie, 1.0, 0.1))
  expect tab.is_visible("That’s open water. Try again.")
  click(tab, on_sheet(bow_tie, x, 1.0))
  expect heading(tab) == "Yes, A"
}

test "a unit's view takes in both halves of a member, and not its far islet" {
  set_time_limit(120s)
  regions = pasted(widened("""
    Malaysia: 100,20 104,20 104,26 100,26 | 130,20 140,20 140,24 130,24 | 280,50 281,50 281,51
    Brunei: 134,19 136,19 136,20 134,20
    """))
  var progress = Progress()
  for name in ["Malaysia", "Brunei"] { progress.see(name) }
  view =
    drawn_view(open_unit(members: ["Malaysia", "Brunei"], progress: progress, regions: regions))
  expect regions[2].islands.map(island => view.covers(island.shore.bounds())) == [true, true, false]
}

// A map is saved with its outlines as they were given, and nothing that's worked out from them.
test "a map that was saved earlier keeps its regions, unit and progress, and is corrected" {
  set_time_limit(5m)
  (regions, beside_second) =
    each((pasted(italy), ""), (pasted(malaysia), "Malaysia"), (divided_land(), "East"))
  (first, second) = (regions[0].name, regions[1].name)
  var progress = Progress()
  answer_well(edit progress, first, 5)
  progress.see(second)
  progress.record(second, Attempt { skill: :locating, clue: :shape, verdict: :next_door })
  tab = open_unit(members: [first, second], progress: progress, regions: regions)
  expect learned(tab) == "1 of 2"

  rows = rows_in_study(tab)
  expect rows.keys() == regions.map(region => region.name).sorted()
  expect rows[first] == "Learned | 2 of 2 | 3 of 3 | –"
  expect rows[second] == "Learning | 0 of 2 | 0 of 3 | neighbors"
  expect neighbors_in_study(tab, second).join(", ") == beside_second

  if first == "Malaysia" {
    _ = neighbors_in_study(tab, first)
    both = region_path(Region { name: first, islands: regions[0].islands[..2] })
    expect tab.attribute(css(".titled-shape path"), "d") == both
  }
}
