// Phrases about names, for any part of the page.

pub fn listed(names: [Text]) -> Text {
  if names.size <= 1 { return names.join("") }
  "{names[..names.size - 1].join(", ")} and {names[names.size - 1]}"
}

pub fn covered_notice(names: [Text]) -> Text {
  (verb, pronoun) = if names.size == 1 { ("is", "it") } else { ("are", "them") }
  "{listed(names)} {verb} left out because others cover {pronoun}."
}
