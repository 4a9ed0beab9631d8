// Regions that have several pieces of land.
import test_tabs { css, open_tab }
import ../learn/progress { Progress }
import ../map/atlas { Atlas }
import ../map/paths { islands_path, land_path }
import ../map/region { Region }
import ../map/samples { dumbbells, italy, malaysia, on_sheet, pasted, widened }
import ../visitor {
  click, drag_to, drawn_view, heading, neighbors_in_study, open_asking_about, open_unit, paste_map,
  reload_until, reopen_download, revise,
}

with test_tabs

test "Sicily borders nothing, after a reload, a download and a revision too" {
  set_time_limit(120s)
  tab = open_tab("/")
  paste_map(tab, "Boot", italy)
  expect neighbors_in_study(tab, "Italy") == ["Lazio"] and neighbors_in_study(tab, "Sicily") == []
  tab.reload()
  expect neighbors_in_study(tab, "Italy") == ["Lazio"] and neighbors_in_study(tab, "Sicily") == []

  reopen_download(tab, "Boot", "Again")
  expect neighbors_in_study(tab, "Italy") == ["Lazio"] and neighbors_in_study(tab, "Sicily") == []

  revise(tab, "Again")
  expect tab.texts(css(".traced-regions small"))
    == ["Borders Lazio", "Borders nothing", "Borders Italy"]
  for step in ["Remove Sicily", "Drill this map", "Study"] { tab.click(step) }
  click(tab, on_sheet(italy, 20.0, 75.0))
  expect heading(tab) == "Italy"
}

test "Sicily for Italy is a miss that starts no drill, and so is the mainland for Sicily" {
  set_time_limit(120s)
  (asked, x, y, picked) = each(("Italy", 20.0, 75.0, "Sicily"), ("Sicily", 30.0, 10.0, "Italy"))
  tab = open_asking_about(asked, 0, pasted(italy))
  reload_until(tab, "Find {asked}")
  click(tab, on_sheet(italy, x, y))
  expect heading(tab) == "This is {asked}" and tab.is_visible("Next")
  expect tab.is_visible(
    "You chose {picked}, which neither borders {asked} nor closely matches its shape."
  )
}

test "a map's card shades Italy's own land alone" {
  regions = pasted(italy).reversed()
  tab = open_asking_about("Italy", 5, regions)
  tab.click("Maps")
  shaded = css("[aria-label='Open The World'] path:last-child")
  expect tab.attribute(shaded, "d") == land_path(Atlas(regions).lands[2])
}

test "Malaysia's silhouette and its loose piece have its peninsula, and not its far islet" {
  set_time_limit(120s)
  regions = pasted(malaysia)
  both = islands_path(regions[0].islands[..2])
  tab = open_asking_about("Malaysia", 0, regions)
  reload_until(tab, "Place Malaysia")
  expect tab.attribute(css(".loose .silhouette path"), "d") == both
  drag_to(tab, 5000, 3500)
  expect tab.attribute(css(".piece"), "d") == both
}

test "a click on any of Malaysia's three islands is right" {
  set_time_limit(120s)
  (x, y) = each((2.0, 3.0), (17.0, 2.0), (60.5, 30.5))
  tab = open_asking_about("Malaysia", 0, pasted(malaysia))
  reload_until(tab, "Find Malaysia")
  click(tab, on_sheet(malaysia, x, y))
  expect heading(tab) == "Yes, Malaysia"
}

test "a region in three pieces looks like its twin, whichever order they're given in" {
  pieces = ["0,0 10,0 10,10 0,10", "10,4 20,4 20,6 10,6", "20,2 25,2 25,8 20,8"]
  order = each([0, 1, 2], [0, 2, 1], [1, 0, 2], [1, 2, 0], [2, 0, 1], [2, 1, 0])
  atlas =
    Atlas(pasted(dumbbells.replace(pieces.join(" | "), order.map(at => pieces[at]).join(" | "))))
  expect atlas.shapes[0].silhouette.size == 3
  expect atlas.indexes().map(region => atlas.lookalikes(region)) == [[1], [0], []]
}

test "a unit's view takes in both halves of a member, and not its far islet" {
  set_time_limit(120s)
  regions = pasted(widened("""
    Malaysia: 100,20 104,20 104,26 100,26 | 130,20 140,20 140,24 130,24 | 280,50 281,50 281,51
    Brunei: 134,19 136,19 136,20 134,20
    """))
  var progress = Progress()
  for name in ["Malaysia", "Brunei"] { progress.see(name) }
  view =
    drawn_view(open_unit(members: ["Malaysia", "Brunei"], progress: progress, regions: regions))
  expect regions[2].islands.map(island => view.covers(island.shore.bounds())) == [true, true, false]
}
