import ../paste/lines { read_lines }
import ../paste/outline { fit }
import ../trace/sketch { Sketch }
import ./samples { box }

fn meant(typed: Str) -> Text? {
  names: List<Text> = ["Côte d’Ivoire", "Niger", "Nigeria", "Iran", "Gambia", "Iceland", "Ireland"]
  names[try region_named(names, typed)]
}

test "case, accents, spaces and punctuation don't matter" {
  expect meant("  cote d'ivoire ") == "Côte d’Ivoire"
  expect meant("IRAN") == "Iran"
}

test "one slip of the fingers is forgiven" {
  expect meant(each("Gambai", "Gamba", "Gammbia", "Gembia")) == "Gambia"
}

test "another region's name is never taken for a typo" {
  expect meant("Ireland") == "Ireland" and meant("Iceland") == "Iceland"
}

test "what's unclear means nothing" {
  expect meant(each("", "Nigera", "Iraq", "Zambia", "Gembie", "Iseland")) is none
}

test "accents matter where they're all that tells two names apart" {
  names: List<Text> = ["Shānxī", "Shǎnxī"]
  expect region_named(names, " SHǍNXĪ ") == 1 and region_named(names, "Shanxi") is none
}

table Mark | text: Str {
  plain    | "a"
  accent   | "á"
  digit    | "1"
  hyphen   | "-"
  stop     | "."
  word     | " a"
}

test "pasted or traced, each different name is a region, which typing that name means" (
  endings: List<(Mark, Mark, Mark)>,
) {
  var names = List<Text>()
  for (a, b, c) in endings.first_items(30) { names.push_unique("Ward{a.text}{b.text}{c.text}") }
  var lines = "", sketch = Sketch {}
  for index, name in names {
    lines.add("{name}: {index},0 {index + 1},0 {index},1\n")
    sketch.clicks = box(100 * index, 0, 50, 50).corners
    sketch.close_outline(name)
  }

  for regions in [fit(read_lines(lines)).regions, sketch.regions] {
    expect regions.map(region => region.name) == names
  }

  for index, name in names { expect region_named(names, name) == index }
}
