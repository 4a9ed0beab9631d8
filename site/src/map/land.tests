import ./samples { alone, box, outlined }

test "a click on any island counts, and one on the water between them doesn't" {
  lands = [
    outlined("Main", [box(0, 0, 500, 500)]),
    outlined("Isles", [box(1000, 0, 500, 500), box(3000, 3000, 20, 20)]),
  ].map(alone)
  expect clicked(lands, Point(100, 100), 0.0) == 0
  expect clicked(lands, Point(1100, 100), 0.0) == 1
  expect clicked(lands, Point(3010, 3010), 0.0) == 1
  expect clicked(lands, Point(2000, 2000), 50.0) is none
}

test "a click just offshore counts for the nearest shore" {
  lands =
    [outlined("West", [box(0, 0, 500, 500)]), outlined("East", [box(560, 0, 500, 500)])].map(alone)
  expect clicked(lands, Point(520, 100), 50.0) == 0
  expect clicked(lands, Point(540, 100), 50.0) == 1
  expect clicked(lands, Point(100, 550), 50.0) == 0
  expect clicked(lands, Point(100, 551), 50.0) is none
}
