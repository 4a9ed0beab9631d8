// Each step is an event, and the region of the question that's then open. Returns whether the last
// makes that practice.
fn ends_in_practice(steps: [(Event, Text?)]) -> Bool {
  var lookups = Lookups {}, is_practice = false
  for (event, asked) in steps { is_practice = lookups.note(event, asked) }
  is_practice
}

test "a look spoils just the question whose name it shows" {
  expect ends_in_practice([(:looked_at(["Ash", "Elm"]), "Ash")])
  expect not ends_in_practice([(:looked_at(["Elm"]), "Ash")])
}

test "a new session asks a looked-up question again, until she has answered it" {
  expect ends_in_practice([(:looked_at(["Ash"]), "Ash"), (:began, "Ash")])
  expect not ends_in_practice([
    (:looked_at(["Ash"]), "Ash"),
    (:settled("Ash"), "Ash"),
    (:began, "Ash"),
  ])
}

test "an interrupted question can be looked up, and stays so while she answers others" {
  (region, is_practice) = each(("Ash", true), ("Fir", false))
  expect is_practice == ends_in_practice([
    (:interrupted("Ash"), "Ash"),
    (:looked_at(["Ash", "Elm", "Fir"]), "Elm"),
    (:settled("Elm"), "Elm"),
    (:moved_on, region),
  ])
}
