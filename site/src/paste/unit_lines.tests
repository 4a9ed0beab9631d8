import ../map/samples { box, iberia, leon, outlined, widened }
import ./lines { write_lines }
import ./reading { read_pasted }

fn reopened(text: Str) -> KeptUnits {
  :ready(_, kept) = read_pasted(text) else panic("it can be read")
  kept
}

fn summary(units: Units) -> List<Text> {
  units.ids().map(id => "{units.all[id].name}: {units.all[id].members.keys().join(", ")}")
}

test "a download's units come back as they were, whatever is in their names" (typed: Text) {
  odd = each("Ward: 1,2 | 3", `Unit {"name":"A","members":[]}`, `"Ward", \ é`)
  names = List.filled_by(3, index => "{odd}{"}".repeat(index)}")
  regions = List.filled_by(3, index => outlined(names[index], [box(100 * index, 0, 50, 50)]))
  var units = Units()
  units.save("a", "A{typed}: 0,0 1,0 1,1", Set.of(names[..2]))
  units.save("b", odd, Set.of(names))
  download = write_lines(regions, units: units)
  expect read_pasted(download) is :ready(fitted, _) and fitted.regions == regions
  expect summary(reopened(download).units) == summary(units) and reopened(download).notices == []
}

test "a member that's missing or left out is dropped, and so is a unit that's left too small" {
  kept = reopened(widened("""
    {iberia}
    {leon}
    Speck: 5,5 5,5 5,5
    Unit \{"name":"Iberia","members":["Spain","aragon","Leon","Speck"]}
    Unit \{"name":"North","members":["Frances","France"]}
    Unit \{"name":"IBERIA","members":["West","East"]}
    """))
  expect summary(kept.units) == ["Iberia: Aragon, Leon"]
  expect kept.notices == [
    "Spain and Speck were dropped from Iberia, since they aren’t on this map.",
    "Frances was dropped from North, since it isn’t on this map.",
    "The unit “North” was dropped. A unit needs at least two members.",
    "The unit “IBERIA” was dropped. Another unit has that name.",
  ]
}

test "a unit that can't be read is reported with its line" {
  expect read_pasted(widened(`Unit {"name":"Gulf"}`))
    == :refused("Line 3 has a unit without its name and its members.")
}
