import ./samples { box, land }

fn meant(typed: Str) -> Text? {
  names = ["Côte d’Ivoire", "Niger", "Nigeria", "Iran", "Gambia", "Iceland", "Ireland"]
  regions = names.map(name => land(name, [box(0, 0, 9, 9)]))
  regions[try region_named(regions, typed)].name
}

test "case, accents, spaces and punctuation don't matter" {
  expect meant("  cote d'ivoire ") == "Côte d’Ivoire"
  expect meant("IRAN") == "Iran"
}

test "one slip of the fingers is forgiven" {
  expect meant(each("Gambai", "Gamba", "Gammbia", "Gembia")) == "Gambia"
}

test "another region's name is never taken for a typo" {
  expect meant("Ireland") == "Ireland" and meant("Iceland") == "Iceland"
}

test "what's unclear means nothing" {
  expect meant(each("", "Nigera", "Iraq", "Zambia", "Gembie", "Iseland")) is none
}
