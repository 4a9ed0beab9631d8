import random
import test_tabs { BrowserTab, css, wait }
import ../learn/progress { Progress }
import ../map/region { bounds_of }
import ../map/samples { box, gulf_members, in_world, outlined, school }
import ../visitor {
  click, do_well, drawn_view, heading, labels, next_in_gulf, open_unit, reload_until, rows_in_study,
  subject,
}
import ./sheet { in_view }

fn shows(view: Bounds, names: [Text]) -> Bool {
  school().all(region => not names.has(region.name) or view.covers(bounds_of(region.islands)))
}

fn is_locating(tab: BrowserTab) -> Bool { heading(tab).cut(' ').0 is "Find" | "Place" }

test "each stage's view shows what it has to, whatever the unit and her answers" (
  seed: u16,
  picks: List<u8>,
) {
  // The regions are of all sizes, some are at the sheet's edges, and some have a distant islet.
  var rng = random.new(seed)
  (spread, corner) = ([300, 2000, 6000][rng.below(3)], rng.below(2))
  atlas = Frozen.of(Atlas(List.filled_by(6, index => {
    (x, y) = (rng.below(spread), rng.below(spread))
    (left, top) = if corner == 0 { (x, y) } else { (9000 - x, 6000 - y) }
    size = [5, 200, 1000][rng.below(3)]
    islet = box(rng.below(9000), rng.below(6000), 2, 2)
    outlined("Plot {index}", [box(left, top, size, size), islet][..1 + rng.below(2)])
  })))

  members = atlas.indexes().first_items(2 + rng.below(4)).list()
  var session = Session(atlas, Progress(), seed, scope: :unit(Set.of(members)))
  var views = Map<List<Int>, Zoom>()
  for pick in picks + [0, 5, 1, 4, 2, 3] {
    while session.question() is none { session.proceed() }
    question = session.question() else panic("one is open")
    zoom = opening_zoom(session)
    expect 1.0 <= zoom.scale <= 12.0 and in_view(zoom).covers(atlas.shapes[question.region].bounds)
    if question.task != :identify {
      in_play = Set.of(members + (session.drill?.members else [])).keys().sorted()
      expect in_play.all(region => in_view(zoom).covers(atlas.shapes[region].bounds))
      expect views.get_or_insert(in_play, zoom) == zoom
    }

    picked = if pick % 12 < 6 { Int(pick) % 6 } else { question.region }
    session.answer(picked)
    view = in_view(opening_zoom(session))
    expect view.covers(atlas.shapes[question.region].bounds)
    if picked != question.region and not members.has(picked) {
      expect view.covers(atlas.lands[picked].bounds())
    }
  }
}

test "a unit's view has a margin, and leaves out a member's distant islet" {
  atlas = Atlas([
    outlined("Near", [box(4000, 3000, 1000, 500), box(100, 100, 10, 10)]),
    outlined("Next", [box(5000, 3000, 500, 500)]),
    outlined("Far", [box(9000, 6000, 500, 500)]),
  ])
  expect in_view(overview(atlas, :unit(Set.of([0, 1]))))
    == Bounds { left: 3750, top: 2550, right: 5750, bottom: 3950 }
  expect overview(atlas, :whole_map) == Zoom()
}

test "a large member is met on the unit's view, and not on the whole map" {
  atlas = Frozen.of(Atlas(school()))
  scope: Scope = :unit(Set.of([2, 3]))
  session = Session(atlas, Progress(), 1, scope: scope)
  var progress = Progress()
  progress.see("Ghana")
  next = Session(atlas, progress, 1, scope: scope)
  expect session.stage == :meeting(3) and opening_zoom(session).scale > 8.0
  expect next.stage == :meeting(2) and opening_zoom(next) == overview(atlas, scope)
}

test "every find or place question of a unit opens on the same close view" with test_tabs {
  set_time_limit(5m)
  (tab, atlas) = (open_unit(), Atlas(school()))
  var views = List<Bounds>(), asked = Set<Text>()
  for _ in 0..40 {
    if heading(tab) == "You know Gulf by heart" { break }
    if is_locating(tab) {
      views.push(drawn_view(tab))
      asked.add(subject(tab, atlas))
    }

    _ = do_well(tab, atlas)
  }

  expect asked == Set.of(gulf_members) and views.all(view => view == views[0])
  expect views[0].width() <= 10_000 / 8 and shows(views[0], gulf_members)
  expect drawn_view(tab) == views[0]
}

test "an outsider next door joins a drill and its view, but only for practice" with test_tabs {
  set_time_limit(5m)
  (tab, atlas) = (open_unit(progress: next_in_gulf("Ghana", 0)), Atlas(school()))
  reload_until(tab, "Find Ghana")
  wait(1s)
  click(tab, in_world(176.0, 23.0))
  expect heading(tab) == "Next door" and labels(tab) == ["Ghana", "Mali", "Togo"]
  expect shows(drawn_view(tab), ["Ghana", "Mali"])
  tab.click("Drill this neighborhood")
  view = drawn_view(tab)
  expect shows(view, gulf_members + ["Mali"]) and view.width() < 5000
  for round in 1..=3 {
    var asked = List<Text>()
    for _ in 0..3 {
      counts = round == 3 and subject(tab, atlas) != "Mali"
      stakes = if counts { "This one counts." } else { "Just practice." }
      expect tab.is_visible("Round {round} of 3. {stakes}") and drawn_view(tab) == view
      asked.push(do_well(tab, atlas))
    }

    expect asked.sorted() == ["Ghana", "Mali", "Togo"]
  }

  expect rows_in_study(tab)["Mali"] == "Not met | 0 of 2 | 0 of 3 | –"
}

test "a distant lookalike is in view for the answer and the drill, and no longer" with test_tabs {
  set_time_limit(5m)
  (tab, atlas) = (open_unit(progress: next_in_gulf("Ghana", 0)), Atlas(school()))
  reload_until(tab, "Find Ghana")
  usual = drawn_view(tab)
  tab.click("Show all")
  expect drawn_view(tab).width() == 10_000
  click(tab, in_world(252.0, 43.0))
  expect heading(tab) == "A lookalike" and shows(drawn_view(tab), ["Ghana", "Laos"])
  tab.click("Drill this pair")
  wait(1s)
  expect do_well(tab, atlas) == "Laos" and heading(tab) == "Find Ghana"
  expect shows(drawn_view(tab), ["Ghana", "Laos"]) and tab.count(css(".fog")) == 2
  for region in school().filter(region => region.name is "Ghana" | "Laos") {
    middle = bounds_of(region.islands).middle()
    expect tab.count(css(".fog[cx='{middle.x}'][cy='{middle.y}']")) == 1
  }

  expect labels(tab) == ["Mali", "Togo"]
  for _ in 0..5 { _ = do_well(tab, atlas) }
  expect not tab.is_visible("Leave")
  while not is_locating(tab) { _ = do_well(tab, atlas) }
  expect drawn_view(tab) == usual
  expect rows_in_study(tab)["Laos"] == "Not met | 0 of 2 | 0 of 3 | –"
}

test "Enter doesn't pick where the crosshair was left, once that's out of view" with test_tabs {
  set_time_limit(120s)
  tab = open_unit(progress: next_in_gulf("Ghana", 0))
  tab.click("Show all")
  wait(1s)
  tab.focus(css("#map"))
  for _ in 0..16 { tab.press("left") }
  tab.press("enter")
  expect tab.has_text(css(".prompt"), "You chose West")
  for _ in 0..2 {
    tab.press("enter")
    wait(1s)
  }

  expect is_locating(tab) and tab.is_focused(css("#map"))
}
