import test_tabs { BrowserTab, css, open_tab, role, wait }
import ../learn/progress { Progress }
import ../map/samples { box, outlined }
import ../visitor { answer_well, ash_after, click_map, heading, labels, open_woods, table_in_study }

with test_tabs

// How many borders are drawn, faint and erased.
fn inks(tab: BrowserTab) -> List<Int> {
  [".border.drawn", ".border.faint", ".border.erased"].map(ink => tab.count(css(ink)))
}

test "a newcomer meets a region of an invented continent" {
  tab = open_tab("/")
  expect heading(tab).starts_with("Meet ") and tab.count(css(".region")) == 16
}

test "a new region is shown with its neighbors, and only a click on it moves on" {
  tab = open_woods()
  expect tab.is_visible("It borders Ash, Dogwood and Elm.")
  expect labels(tab) == ["Ash", "Birch", "Dogwood", "Elm"]
  click_map(tab, 1000, 1000)
  expect heading(tab) == "Meet Birch"
  click_map(tab, 4000, 1000)
  expect heading(tab) == "Meet Ash"
}

test "a click next door takes the neighbors away" {
  set_time_limit(120s)
  tab = open_woods(ash_after(0))
  expect labels(tab) == [] and inks(tab) == [5, 0, 0]
  click_map(tab, 4000, 1000)
  expect heading(tab) == "Next door"
  expect tab.is_visible("You chose Birch, which shares a border with Ash.")
  expect tab.is_visible("You seem to know Ash by its neighbors, so that clue goes away for now.")
  expect labels(tab) == ["Ash", "Birch", "Cedar"]
  tab.click("Drill this neighborhood")
  for round, expected in [[5, 0, 0], [0, 5, 0], [0, 0, 5]] {
    for _ in 0..3 {
      stakes = if round == 2 { "This one counts." } else { "Just practice." }
      expect tab.is_visible("Round {round + 1} of 3. {stakes}")
      expect inks(tab) == expected and labels(tab) == []
      expect tab.count(css(".hairline")) == if round == 0 { 6 } else { 0 }
      expect tab.count(css(".prompt .silhouette")) == 1
      match heading(tab).cut(' ').1 else "" {
        "Ash" => click_map(tab, 1000, 1000)
        "Birch" => click_map(tab, 4000, 1000)
        else => click_map(tab, 5100, 6100)
      }

      expect heading(tab).starts_with("Yes, ")
      wait(1s)
    }
  }
}

test "a click on a lookalike takes the shape away" {
  tab = open_woods(ash_after(0))
  click_map(tab, 7000, 1000)
  expect tab.is_visible("You chose Elm. Its shape matches Ash by 100%, but they share no border.")
  expect tab.is_visible("You seem to know Ash by its shape, so that clue goes away for now.")
  expect tab.attribute(css(".highlight.chosen"), "d") == "M500 500L2500 500L2500 2500L500 2500Z"
  tab.click("Drill this pair")
  expect heading(tab) == "Find Elm" and labels(tab) == ["Birch", "Cedar"]
  expect inks(tab) == [2, 0, 3] and tab.count(css(".silhouette, .hairline")) == 0
  expect tab.texts(css(".clue")) == ["Clue: neighbors"]
  click_map(tab, 7000, 1000)
  wait(1s)
  expect heading(tab) == "Find Ash"
  expect tab.texts(css(".clue")) == ["Clue: neighbors", "Taken away: shape"]
}

test "leaving a drill doesn't bring the clue back" {
  tab = open_woods(ash_after(2))
  tab.type("Its name", "Elm")
  tab.click("Check")
  tab.click("Drill this pair")
  expect tab.is_visible("Round 1 of 3. Just practice.")
  tab.click("Leave")
  expect not tab.is_visible("Round 1 of 3. Just practice.") and tab.is_visible("I don’t know")
  expect tab.texts(css(".leaning p")) == ["1 by shape", "0 by neighbors"]
}

test "a region that only touches a corner isn't next door, and water is no answer" {
  tab = open_woods(ash_after(0))
  click_map(tab, 7000, 5000)
  expect tab.is_visible("That’s open water. Try again.")
  click_map(tab, 3000, 3000)
  expect tab.is_visible(
    "You chose Dogwood, which neither borders Ash nor closely matches its shape."
  )
  expect tab.is_focused("Next") and not tab.is_visible("That’s open water. Try again.")
  click_map(tab, 1000, 1000)
  wait(5s)
  expect heading(tab) == "This is Ash"
}

test "a region under the fog is named from its neighbors" {
  tab = open_woods(ash_after(1))
  expect labels(tab) == ["Birch", "Cedar"] and inks(tab) == [0, 3, 2]
  expect tab.count(css(".fog")) == 1 and tab.count(css(".silhouette")) == 0
  expect tab.is_visible("It borders Birch and Cedar.")
  expect ["cx", "cy", "r"].map(name => tab.attribute(css(".fog"), name) else "")
    == ["1500", "1500", "1866"]
  for side in ["M2500 500L2500 2500", "M2500 2500L500 2500"] {
    expect tab.count(css(".border.erased[d='{side}']")) == 1
  }

  expect tab.is_focused("Its name") and tab.is_disabled("Check")
  tab.type("Its name", "Oak")
  tab.press("enter")
  expect tab.has_text(role(:alert), "No region here has that name.")
  tab.type("Its name", " ash")
  tab.press("enter")
  expect heading(tab) == "Yes, Ash" and tab.count(css(".pip.earned")) == 2
  expect tab.is_visible(role(:img, "Name: 1 of 2"))
    and tab.is_visible(role(:img, "Position: 1 of 3"))
}

test "an answer that she looks up earns nothing" {
  (has_peeked, names_known) = each((false, "1"), (true, "0"))
  tab = open_woods(ash_after(2))
  tab.click(if has_peeked { "Study" } else { "Maps" })
  tab.click("Drill")
  expect tab.is_visible("You’ve just seen the names, so this one is practice.") == has_peeked
  tab.type("Its name", "Ash")
  tab.click("Check")
  expect tab.texts(css(".totals dd")) == ["0 of 6", names_known, "0"]
}

test "an answer that she looks up earns nothing after a reload either" {
  tab = open_woods(ash_after(2))
  tab.click("Study")
  tab.reload()
  tab.type("Its name", "Ash")
  tab.click("Check")
  expect heading(tab) == "Yes, Ash" and tab.texts(css(".totals dd")) == ["0 of 6", "0", "0"]
}

test "a lone silhouette is shown with no map" {
  tab = open_woods(ash_after(2))
  expect tab.attribute(css(".lone path"), "d") == "M500 500L2500 500L2500 2500L500 2500Z"
  expect not tab.is_visible(css("#map")) and not tab.screen().contains("Ash")
  tab.type("Its name", "Elm")
  tab.click("Check")
  expect heading(tab) == "A lookalike" and tab.is_visible(css("#map"))
}

test "shading would show erased borders, so it waits for the answer" {
  tab = open_woods(ash_after(4))
  expect inks(tab) == [0, 0, 5] and tab.count(css(".region.shade-0")) == 6
  tab.click("I don’t know")
  expect tab.attribute(css(".region.shade-3"), "d") == "M500 500L2500 500L2500 2500L500 2500Z"
}

test "reloading doesn't take back a miss" {
  tab = open_woods(ash_after(4))
  tab.click("I don’t know")
  tab.reload()
  expect tab.texts(css(".leaning p")) == ["0 by shape", "1 by neighbors"]
}

test "the last answer finishes the map, which is still finished after a reload" {
  var progress = Progress()
  answer_well(edit progress, "Ash", 4)
  for name in ["Birch", "Cedar", "Dogwood", "Elm", "Fir"] { answer_well(edit progress, name, 5) }
  tab = open_woods(progress)
  click_map(tab, 1000, 1000)
  expect tab.is_visible("Ash is learned. You’ve recalled both its name and its position.")
  tab.click("Next")
  expect heading(tab) == "You know it by heart"
  tab.reload()
  expect heading(tab) == "You know it by heart" and tab.count(css(".region.shade-5")) == 6
  expect labels(tab) == ["Ash", "Birch", "Cedar", "Dogwood", "Elm", "Fir"]
  tab.click("Keep reviewing")
  expect tab.is_visible("I don’t know")
}

test "the view closes in on a speck only once that gives nothing away" {
  var progress = Progress()
  for name in ["Gum", "Ash", "Birch"] { progress.see(name) }
  tab = open_woods(progress, more: [outlined("Gum", [box(0, 0, 140, 140)])])
  frame = tab.bounding_box(css(".sheet"))
  expect tab.bounding_box(css("#map")).width.is_near(frame.width, 1.0)
  tab.click("I don’t know")
  wait(1s)
  drawn = tab.bounding_box(css("#map"))
  expect drawn.width.is_near(10.0 * frame.width, 1.0) and drawn.x.is_near(frame.x, 1.0)
}

test "a double click doesn't skip the next region" {
  tab = open_woods()
  tab.double_click("Got it")
  expect heading(tab) == "Meet Ash"
}

test "two tabs build on each other's progress" {
  first = open_woods()
  second = open_tab("/")
  first.click("Got it")
  wait(1s)
  expect heading(second) == "Meet Ash"
  second.click("Got it")
  wait(1s)
  expect heading(first).ends_with(" Birch") and first.is_visible("I don’t know")
}

test "two tabs that have the same question open get one answer's worth between them" {
  first = open_woods(ash_after(1))
  second = open_tab("/")
  for tab in [first, second] { tab.type("Its name", "Ash") }
  first.click("Check")
  if second.is_visible("Check") { second.click("Check") }
  wait(1s)
  for tab in [first, second] {
    tab.reload()
    expect table_in_study(tab)[0][..4] == ["Ash", "Learning", "1 of 2", "1 of 3"]
  }
}
