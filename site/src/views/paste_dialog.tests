import test_tabs { BrowserTab, css, open_tab, wait }
import ../map/samples { barely_joined, iberia, leon, stripes, widened }
import ../state/pasting { draft_key }
import ../visitor {
  download, give_file, go_to_dialog, heading, neighbors_in_study, open_dialog, open_woods,
  paste_map, reopen_download, revise,
}

with test_tabs

test "pasted lines are checked as she types, and become the map that's drilled" {
  tab = open_dialog()
  tab.type("Outlines", "West: 0,0 1,0 1,1 0,1")
  expect tab.is_visible("A map needs at least two named outlines.")
    and tab.is_disabled("Add this map")
  tab.type("Outlines", "West: 0,0 1,0 1,1 0,1\nEast: 1,0 2,0")
  expect tab.is_visible("Line 2 has an outline with fewer than three corners.")
  tab.type("Outlines", "West: 0,0 1,0 1,1 0,1\nEast: 1,0 2,0 1,1\nDot: 1,1 1,1 1,1")
  expect tab.texts(css(".preview p"))
    == ["Found 2 regions.", "Left out, as too small to draw: Dot."]
  tab.click("Add this map")
  expect heading(tab) == "Meet West" and tab.is_visible("It borders East.")
  expect tab.texts(css(".map-title")) == ["Untitled map"]
}

test "closing the dialog keeps what's in it, and adding the map clears that" {
  tab = open_dialog()
  tab.click("Try an example")
  tab.press("escape")
  tab.click("Paste outlines")
  tab.click("Add this map")
  expect heading(tab) == "Meet Idaho"
  tab.click("Maps")
  tab.click("Paste outlines")
  expect tab.value("Outlines") == ""
    and tab.value("Title") == ""
    and tab.is_disabled("Add this map")
}

test "a map that's downloaded can be opened again, and a picture can't" {
  tab = open_woods()
  file = download(tab, "The Woods")
  go_to_dialog(tab)
  tab.add_file("photo.jpg", "image/jpeg", [0xff, 0xd8, 0xff])
  tab.drop_files("Outlines", ["photo.jpg"])
  expect tab.is_visible("That file isn’t text.")
  give_file(tab, file.name, file.body)
  expect tab.is_visible("Found 6 regions.") and tab.value("Title") == "The Woods"
  expect not tab.is_visible("That file isn’t text.")
}

test "a file's byte order mark is dropped, and its fitted corners stay where they are" {
  tab = open_dialog()
  give_file(tab, "Stripes.txt", "\u{feff}{stripes}\n".bytes)
  expect tab.texts(css(".preview p")) == ["Found 3 regions."]
  tab.click("Add this map")
  expect download(tab, "Stripes").body == "{stripes}\n".bytes
}

const homework: Str = "West: 0,0 1,0 1,1 0,1\nEast: 1,0 2,0 1,1"

test "outlines that she has typed outlast a reload" {
  tab = open_dialog()
  tab.type("Outlines", homework)
  tab.reload()
  go_to_dialog(tab)
  expect tab.value("Outlines") == homework
}

type Interruption = cancel | example | file | added_file | closed_tab

test "nothing but adding her typed outlines takes them away" {
  set_time_limit(5m)
  var tab = open_dialog()
  tab.type("Outlines", homework)
  tab.add_file("more.txt", "text/plain", "{homework}\nIsle: 5,5 6,5 6,6".bytes)
  interruption = each(Interruption.all)
  match interruption {
    :cancel => {}
    :example => if tab.is_enabled("Try an example") { tab.click("Try an example") }
    :file | :added_file => {
      tab.drop_files("Outlines", ["more.txt"])
      expect tab.is_visible("Found 3 regions.")
    }
    :closed_tab => {
      tab.close()
      tab = open_dialog()
    }
  }

  tab.click(if interruption == :added_file { "Add this map" } else { "Cancel" })
  go_to_dialog(tab)
  expect tab.value("Outlines") == homework
  if interruption == :file { tab.click("Use what’s typed") }
  tab.click("Add this map")
  expect tab.texts(css(".totals dd"))[0] == "0 of 2"
  tab.reload()
  go_to_dialog(tab)
  expect tab.value("Outlines") == ""
}

test "a short edge in common makes neighbors, after a reload, a download and a revision too" {
  set_time_limit(120s)
  tab = open_tab("/")
  paste_map(tab, "Pair", widened(barely_joined))
  expect neighbors_in_study(tab, "A") == ["B"]
  tab.reload()
  expect neighbors_in_study(tab, "B") == ["A"]

  reopen_download(tab, "Pair", "Again")
  expect neighbors_in_study(tab, "A") == ["B"]

  revise(tab, "Again")
  tab.click("Remove West")
  tab.type("Rename B", "Brevia")
  tab.press("enter")
  tab.click("Drill this map")
  expect neighbors_in_study(tab, "A") == ["Brevia"]
}

test "a country that its provinces cover is left out, and the dialog says why" {
  tab = open_dialog()
  tab.type("Outlines", widened("{leon}\n{iberia}"))
  expect tab.texts(css(".preview p"))
    == ["Found 5 regions.", "Spain is left out because others cover it."]
  tab.click("Add this map")
  expect neighbors_in_study(tab, "Aragon") == ["Leon", "France"]
}

test "a country that has land left stays, and borders only what that land does" {
  tab = open_dialog()
  tab.type("Outlines", widened(iberia))
  expect tab.texts(css(".preview p")) == ["Found 5 regions."]
  tab.click("Add this map")
  expect neighbors_in_study(tab, "Spain") == ["Aragon"]
}

const arden_and_brevia: Str = "Arden: 0,0 4,0 4,3 0,3\nBrevia: 4,0 7,1 4,3"

fn reopen_dialog(tab: BrowserTab) {
  tab.reload()
  go_to_dialog(tab)
}

test "an older tab shows what she typed in another, and keeps it until its own map is saved" {
  set_time_limit(120s)
  was_open = each(false, true)
  (first, second) = (open_dialog(), open_dialog())
  if not was_open { second.click("Cancel") }
  first.type("Outlines", arden_and_brevia)
  first.close()
  wait(1s)
  if not was_open { second.click("Paste outlines") }
  expect second.value("Outlines") == arden_and_brevia and second.is_disabled("Try an example")

  give_file(second, "more.txt", homework.bytes)
  second.click("Add this map")
  expect heading(second) == "Meet West"
  wait(1s)
  reopen_dialog(second)
  expect second.value("Outlines") == arden_and_brevia

  second.click("Add this map")
  expect heading(second) == "Meet Arden"
  wait(1s)
  reopen_dialog(second)
  expect second.value("Outlines") == ""
}

type Deed = example | typing | deleting | too_long | adding | adding_file

fn perform(tab: BrowserTab, deed: Deed) {
  match deed {
    :example => if tab.is_enabled("Try an example") { tab.click("Try an example") }
    :typing => tab.type("Outlines", "Corin")
    :deleting => tab.type("Outlines", "")
    :too_long => tab.paste("Outlines", " ".repeat(200_001))
    :adding => if tab.is_enabled("Add this map") { tab.click("Add this map") }
    :adding_file => {
      give_file(tab, "more.txt", homework.bytes)
      tab.click("Add this map")
    }
  }

  wait(1s)
}

// A tab that's frozen misses what another one stores.
test "nothing that she does in a tab loses outlines that it hasn't shown her" {
  set_time_limit(5m)
  (shown, deed) = (each("", homework), each(Deed.all))
  tab = open_dialog()
  tab.type("Outlines", shown)
  tab.store(:local, draft_key, arden_and_brevia, is_heard: false)
  perform(tab, deed)
  reopen_dialog(tab)
  expect tab.value("Outlines").contains(arden_and_brevia)
  if deed == :typing { expect tab.value("Outlines").contains("Corin") }
}

test "nor does it lose those that another tab holds and can't store" {
  set_time_limit(5m)
  (first, second) = (open_dialog(), open_dialog())
  long = "{arden_and_brevia}{" ".repeat(200_000)}"
  first.paste("Outlines", long)
  wait(1s)
  second.type("Outlines", homework)
  wait(1s)
  expect first.value("Outlines") == long

  deed = each(Deed.deleting, Deed.too_long, Deed.adding)
  perform(first, deed)
  expect second.value("Outlines") == homework
  if deed == :adding { reopen_dialog(first) }
  if deed != :too_long { expect first.value("Outlines") == homework }
}

test "every tab's box follows whatever she does in one" {
  set_time_limit(5m)
  (deed, left) = each((Deed.typing, "Corin"), (Deed.deleting, ""), (Deed.adding, ""))
  (first, second) = (open_dialog(), open_dialog())
  first.type("Outlines", homework)
  wait(1s)
  perform(second, deed)
  expect first.value("Outlines") == left
}

test "her outlines stay if their map is deleted before it could be saved" {
  set_time_limit(120s)
  tab = open_dialog()
  tab.type("Outlines", homework)
  tab.type("Title", "Pair")
  tab.set_storage_full(true)
  tab.click("Add this map")
  wait(1s)
  for step in ["Maps", "More for Pair", "Delete"] { tab.click(step) }
  tab.set_storage_full(false)
  tab.click("Delete the map")
  wait(1s)
  reopen_dialog(tab)
  expect tab.value("Outlines") == homework and not tab.is_visible("Open Pair")
}
