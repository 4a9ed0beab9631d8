import test_tabs { css }
import ../invent/continent { invent_continent }
import ../learn/card { Attempt }
import ../learn/progress { Progress }
import ../map/atlas { Atlas }
import ../map/region { Region }
import ../map/samples { box, in_world, outlined, ring }
import ../visitor { answer_well, heading, let_rest, next_in_gulf, open_unit }

fn is_cleared(found: [Clearing], point: Point) -> Bool {
  found.any(clearing => clearing.middle.distance(point) <= clearing.radius)
}

test "the grey's edge never follows an erased border, whatever the unit and her answers" (
  seed: u8,
  picks: List<u8>,
) {
  set_time_limit(120s)
  atlas = Frozen.of(Atlas(invent_continent(seed).regions))
  members = atlas.indexes().filter(region => region % (2 + seed % 5) == 0)
  var progress = Progress()
  for member in members {
    answer_well(edit progress, atlas.name(member), (member + seed) % 5)
  }

  var session = Session(atlas, progress, seed, scope: :unit(Set.of(members)))
  for pick in picks.first_items(8).list() + [1, 200] {
    while session.question() is none { session.proceed() }
    question = session.question() else panic("one is open")
    (found, colored) = (clearings(session), session.colored())
    fog = session.fogged().map(region => atlas.shapes[region].bounds)
    erased = atlas.borders.filter(border => question.ink_of(border) == :erased)
    if erased.is_empty() { expect found.is_empty() }
    for border in erased.filter(it => colored.has(it.first) != colored.has(it.second)) {
      for point in border.stretches.flat_map(edge => [edge.from, edge.at(0.5), edge.to]) {
        expect is_cleared(found, point) or fog.any(bounds => bounds.holds(point))
      }
    }

    session.answer(if pick < 128 { Int(pick) % atlas.size() } else { question.region })
    expect clearings(session).is_empty()
  }
}

// A question about Ours, whose unit has one other member. Both are in the middle of one outsider.
fn asking_about(ours: Region, take progress: Progress) -> Session {
  regions = [
    ours,
    outlined("Other", [box(8000, 6000, 200, 200)]),
    outlined("Around", [box(500, 500, 9000, 6000)]),
  ]

  let_rest(edit progress, ["Other"])
  session = Session(Frozen.of(Atlas(regions)), progress, 1, scope: :unit(Set.of([0, 1])))
  expect session.question()?.region == 0
  session
}

fn ours_after(right_answers: Int) -> Progress {
  var progress = Progress()
  answer_well(edit progress, "Ours", right_answers)
  progress
}

test "a square and a triangle leave the same clearing, and none while their borders are drawn" {
  square = outlined("Ours", [box(1000, 1000, 600, 800)])
  triangle = outlined("Ours", [ring([(1000, 1000), (1600, 1000), (1000, 1800)])])
  expect clearings(asking_about(square, ours_after(0))).is_empty()

  // After three right answers she's to find it by its neighbors, and after four all is erased.
  progress = ours_after(each(3, 4))
  found = clearings(asking_about(square, progress))
  expect found == clearings(asking_about(triangle, progress))
  expect found.map(clearing => clearing.middle) == [Point(1300, 1400), Point(8100, 6100)]
  expect found[0].radius == 516.0
}

test "a long member leaves the grey on either side of it" {
  found = clearings(asking_about(outlined("Ours", [box(1000, 3000, 7000, 200)]), ours_after(4)))
  for x in 1000..=8000 by 100 {
    expect is_cleared(found, Point(x, 3000)) and is_cleared(found, Point(x, 3200))
    expect not is_cleared(found, Point(x, 2400)) and not is_cleared(found, Point(x, 3800))
  }
}

test "with every border erased, no outsider between winding members loses its grey" {
  atlas = Frozen.of(Atlas(invent_continent(3).regions))
  members = Set.of([2, 5, 6, 11])
  var progress = Progress()
  for member in members { answer_well(edit progress, atlas.name(member), 4) }
  session = Session(atlas, progress, 1, scope: :unit(members))
  expect session.question()?.ink == :erased
  found = clearings(session)
  for region, shape in atlas.shapes {
    expect members.has(region) or not is_cleared(found, shape.heart)
  }
}

test "a member that only overlaps an outsider is cleared too, and one out at sea isn't" {
  overlapping = asking_about(outlined("Ours", [box(300, 1000, 600, 600)]), ours_after(4))
  expect overlapping.atlas.neighbors(0).is_empty()
  expect is_cleared(clearings(overlapping), Point(900, 1600))
  offshore = asking_about(outlined("Ours", [box(100, 1000, 380, 600)]), ours_after(4))
  expect clearings(offshore).map(clearing => clearing.middle) == [Point(8100, 6100)]
}

test "nothing is cleared around what's under fog, but a distant exclave still is" {
  var progress = ours_after(0)
  progress.record("Ours", Attempt { skill: :locating, clue: :shape, verdict: :lookalike })
  session = asking_about(
    outlined("Ours", [box(1000, 1000, 2000, 800), box(8000, 1000, 100, 100)]),
    progress,
  )
  expect session.fogged().sorted() == [0, 1]
  expect clearings(session).map(clearing => clearing.middle) == [Point(8050, 1050)]
}

test "the page clears the grey along an erased border, and only there" with test_tabs {
  set_time_limit(120s)
  tab = open_unit(progress: next_in_gulf("Ghana", 3))
  expect heading(tab) == "Find Ghana" and tab.count(css(".cleared > .outsider")) == 4
  expect tab.count(css(".under-grey")) == 4 and tab.count(css(".cleared ~ .under-grey")) == 0

  drawn = List.filled_by(tab.count(css("#clearings .clearing")), index => {
    disc = css(".clearing:nth-of-type({index + 1})")
    numbers = ["cx", "cy", "r"].map(
      name => tab.attribute(disc, name)?.to_float() else panic("a disc has it")
    )
    Clearing { middle: Point.nearest(numbers[0], numbers[1]), radius: numbers[2] * 0.75 }
  })

  expect tab.attribute(css("#clearing stop:first-child"), "offset") == "0.75"
  for y in 20..=26 { expect is_cleared(drawn, in_world(177.0, F64(y))) }
  expect not is_cleared(drawn, in_world(174.0, 23.0))

  tab.click("I don’t know")
  expect tab.count(css(".outsider")) == 4 and tab.count(css(".cleared, .under-grey")) == 0
}
