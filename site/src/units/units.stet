// The named parts of one map. A unit knows its members by their names, as her progress does.
import json { Json }
import unicode
import ../map/region { fewest_regions }
import ../map/spelling { identity }

pub table Refusal | message: Str {
  no_name         | "A unit needs a name."
  name_taken      | "Another unit has that name."
  too_few         | "A unit needs at least two members."
}

pub data Unit is Json { name: Text, members: Set<Text> }

// Each unit is kept under an id, so that it's still the same unit once it's renamed.
pub type Units { pub readonly all: Map<Text, Unit> = Map() }
  claim every _, unit in @all { unit.members.size >= 2 and not unit.name.is_empty() }
  // allow(slow-guard): units are made by hand, one at a time, so a map has few.
  claim every id, unit in @all {
    every other_id, other in @all {
      id == other_id or identity(unit.name) != identity(other.name)
    }
  }

pub Units is Json

pub fn Units.new() -> Units { Units {} }

// Their ids, in the order of their names.
pub fn Units.ids(self) -> List<Text> { @all.keys().sorted_by(id => identity(@all[id].name)) }

// Adds a unit, or replaces the one that has this id.
pub fn Units.save(edit self, id: Str, name: Str, members: Set<Text>) {
  spec trimmed = unicode.trim(name)
  spec is_taken = any other_id, other in old @all {
    other_id != id and identity(other.name) == identity(trimmed)
  }

  claim fails == (trimmed.is_empty() or is_taken or members.size < 2)
  claim if fails {
    identical(self, old self)
  } else {
    @all.get(id) == Unit { name: trimmed, members }
  }

  claim every other: Text { other == id or @all.get(other) == old @all.get(other) }

  unit = Unit { name: unicode.trim(name), members }
  if unit.name.is_empty() { fail Refusal.no_name }
  if @all.any((other_id, other) => other_id != id and identity(other.name) == identity(unit.name)) {
    fail Refusal.name_taken
  }

  if members.size < fewest_regions { fail Refusal.too_few }
  @all[id] = unit
}

pub fn Units.delete(edit self, id: Str) {
  claim not @all.has(id)
  claim every other: Text { other == id or @all.get(other) == old @all.get(other) }

  _ = @all.swap_remove(id)
}
