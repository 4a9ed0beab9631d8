// The members that she's choosing for a unit, by clicks and from a list.
import unicode
import ../map/spelling { Spellings, identity }

// The list is read again after each key, so its members are kept apart from those that she clicked.
// Otherwise typing "Nigeria" would leave Niger behind.
pub type Roster {
  clicked_on: Set<Int>,
  listed: Set<Int> = Set(),
  clicked_off: Set<Int> = Set(),
  pub readonly list: Text = "",
  pub readonly unmatched: List<Text> = [],
}

pub fn Roster.new(members: [Int] = []) -> Roster { Roster { clicked_on: Set.of(members) } }

pub fn Roster.has(self, region: Int) -> Bool {
  @clicked_on.has(region) or (@listed.has(region) and not @clicked_off.has(region))
}

pub fn Roster.toggle(edit self, region: Int) {
  claim every other: Int { @has(other) == (old @has(other) != (other == region)) }

  if not @has(region) {
    @clicked_on.add(region)
    return
  }

  @clicked_on.swap_remove(region)
  if @listed.has(region) { @clicked_off.add(region) }
}

pub fn Roster.set_list(edit self, list: Str, spellings: Spellings) {
  var listed = Set<Int>(), unmatched = List<Text>(), seen = Set<Text>()
  for line in list.lines() {
    name = unicode.trim(line)
    if name.is_empty() or not seen.add(identity(name)) { continue }
    match spellings.region_named(name) {
      some(region) => _ = listed.add(region)
      none => unmatched.push(name)
    }
  }

  @clicked_off.retain_all(listed)
  @listed = listed
  @list = list
  @unmatched = unmatched
}
