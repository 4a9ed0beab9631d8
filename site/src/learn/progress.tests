import ../map/samples { birch, woods }

test "she starts at the hub, and goes on to one of its neighbors" {
  atlas = Atlas(woods())
  var progress = Progress()
  expect progress.next_region(atlas, :whole_map) == birch
  progress.see("Birch")
  expect atlas.neighbors(birch).has(progress.next_region(atlas, :whole_map))
}

test "a student who misses everything is never given more than four regions, or one twice running" {
  atlas = Atlas(woods())
  var progress = Progress(), last = -1
  for _ in 0..100 {
    region = progress.next_region(atlas, :whole_map)
    expect region != last
    progress.record(atlas.name(region), Attempt { skill: :naming, clue: :shape, verdict: :lost })
    last = region
  }

  expect 2 <= progress.entries.size <= 4
}
