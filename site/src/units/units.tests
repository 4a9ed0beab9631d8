import json

fn with_gulf() -> Units {
  var units = Units()
  units.save("g", " The Gulf ", Set.of(["Ghana", "Togo"]))
  units
}

test "a unit needs two members, and a name of its own" {
  (name, members, reason) = each(
    ("", "Mali Laos", Refusal.no_name),
    (" \u{a0}\t", "Mali Laos", Refusal.no_name),
    (" the   GULF ", "Mali Laos", Refusal.name_taken),
    ("Asia", "Laos", Refusal.too_few),
    ("Asia", "Laos Laos", Refusal.too_few),
  )
  var units = with_gulf()
  names = members.words().list().map(word => "{word}")
  var refusal: Refusal? = none
  units.save("new", name, Set.of(names)) catch problem { refusal = problem }
  expect refusal == reason and units == with_gulf()
}

test "a unit may keep its own name, and overlap another" {
  var units = with_gulf()
  units.save("g", "the gulf", Set.of(["Ghana", "Benin"]))
  units.save("s", "Sahel", Set.of(["Ghana", "Mali"]))
  expect units.ids().map(id => units.all[id].name) == ["Sahel", "the gulf"]
  expect units.all["g"].members.keys() == ["Ghana", "Benin"]
  expect json.decode<Units>(json.encode(units)) == units
}

test "a deleted unit's name is free again" {
  var units = with_gulf()
  units.delete("g")
  units.save("new", "The Gulf", Set.of(["Mali", "Laos"]))
  expect units.ids() == ["new"]
}
