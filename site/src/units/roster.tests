const names: List<Text> = ["Ghana", "Togo", "Benin", "Nigeria", "Niger"]

fn members(roster: Roster) -> List<Text> {
  names.filter(name => roster.has(names.find(name) else -1))
}

test "a list is matched as typed answers are, and what matches nothing is listed once" {
  var roster = Roster()
  roster.set_list(
    "ghana\r\nTOGO\n\n \u{a0}\nNigerai\nNarnia\nGhana\n narnia\nTog",
    Spellings(names),
  )
  expect members(roster) == ["Ghana", "Togo", "Nigeria"] and roster.unmatched == ["Narnia", "Tog"]
}

test "a name that's typed a letter at a time adds only the region that it ends as" {
  var roster = Roster([1])
  for length in 0..=7 { roster.set_list("Nigeria"[..length], Spellings(names)) }
  expect members(roster) == ["Togo", "Nigeria"] and roster.unmatched == []
}

test "a click overrules the list, until that name is taken out and listed again" {
  var roster = Roster()
  roster.set_list("Ghana\nTogo", Spellings(names))
  roster.toggle(0)
  roster.set_list("Ghana\nTogo\nBenin", Spellings(names))
  expect members(roster) == ["Togo", "Benin"]
  for list in ["Togo", "Togo\nGhana"] { roster.set_list(list, Spellings(names)) }
  expect members(roster) == ["Ghana", "Togo"]
}
