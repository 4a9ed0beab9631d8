// A download's units, each on a line such as: Unit {"name":"Gulf","members":["Ghana","Togo"]}
import json { Json }
import ../map/region { Region }
import ../map/spelling { identity }
import ../units/units { Units }
import ../wording { listed }
import ./outline { Unreadable }

const unit_word = "Unit "

// She may have edited the download, so this is just what it says.
pub data ListedUnit is Json { name: Text, members: List<Text> }

// A region's name may begin this way too, but its line ends with a number.
pub fn is_unit_line(line: Str) -> Bool {
  line.trim().starts_with("{unit_word}\{") and line.trim().ends_with("}")
}

pub fn write_units(units: Units) -> Text {
  var text = ""
  for id in units.ids() {
    unit = ListedUnit { name: units.all[id].name, members: units.all[id].members.keys() }
    text.add("{unit_word}{json.encode(unit)}\n")
  }

  text
}

pub fn read_units(text: Str) -> List<ListedUnit> {
  var units = List<ListedUnit>()
  for index, line in text.lines() {
    if not is_unit_line(line) { continue }
    unit = json.try_decode<ListedUnit>(line.trim()[unit_word.size..]) else fail Unreadable {
      reason: "Line {index + 1} has a unit without its name and its members.",
    }

    units.push(unit)
  }

  units
}

// `notices` tell her what was dropped.
pub data KeptUnits { units: Units = Units(), notices: List<Text> = [] }

// No typo is forgiven, or a missing Iceland would be taken for some other region.
pub fn keep_units(listed_units: [ListedUnit], regions: [Region]) -> KeptUnits {
  names = Map.of(regions, region => (identity(region.name), region.name))
  var kept = KeptUnits {}
  for index, unit in listed_units {
    missing = unit.members.filter(member => not names.has(identity(member)))
    if not missing.is_empty() {
      (verb, pronoun) = if missing.size == 1 {
        ("was", "it isn’t")
      } else {
        ("were", "they aren’t")
      }

      kept.notices.push(
        "{listed(missing)} {verb} dropped from {unit.name}, since {pronoun} on this map."
      )
    }

    members = Set.of(unit.members.filter_map(member => names.get(identity(member))))
    kept.units.save("{index}", unit.name, members) catch refusal {
      kept.notices.push("The unit “{unit.name}” was dropped. {refusal.message}")
    }
  }

  kept
}
