// Her maps, with their units and her progress, which are kept in the browser.
import json { Json }
import page
import storage
import ../invent/continent { invent_continent }
import ../learn/progress { Progress }
import ../map/region { OutlineMap }
import ../units/units { Unit, Units }

// Every newcomer starts with this continent.
const first_seed = 1

// Progress and units are kept apart from the outlines, which are too large to save at every change.
live maps = storage.records<OutlineMap>("maps")
live progress = storage.records<Progress>("progress")
live units = storage.records<Units>("units")
live last_opened = storage.slot<Text>("last-opened", "")

// The id of the unit that she last chose, for each map that has one.
data Choices is Json { by_map: Map<Text, Text> = Map() }

live last_choices = storage.slot("chosen-units", Choices {})

// Each tab has its own, so choosing a map or a unit in one doesn't interrupt a drill in another.
var chosen_id = @last_opened.value
var choices = @last_choices.value

pub live is_loading = @maps.is_loading or @progress.is_loading or @units.is_loading
pub live are_maps_saved = @maps.is_saved and @units.is_saved
pub live ids = @maps.all.keys().sorted_by(id => (@maps.all[id].title, id))
pub live open_id = if @maps.all.has(@chosen_id) { @chosen_id } else { @ids.first() else "" }
pub live open_map: OutlineMap? = if @is_loading { none } else { @maps.all.get(@open_id) }
pub live open_progress = progress_with(@open_id)
pub live open_units = units_with(@open_id)

// These are none for the whole map, which is also what a deleted unit leaves her with.
pub live chosen_unit_id: Text? = if @choices.by_map.get(@open_id) is some(id)
    and @open_units.all.has(id) {
  id
} else {
  none
}

pub live chosen_unit: Unit? = if @chosen_unit_id is some(id) {
  @open_units.all.get(id)
} else {
  none
}

pub fn map_with(id: Str) -> OutlineMap? { @maps.all.get(id) }
pub fn progress_with(id: Str) -> Progress { @progress.all.get(id) else Progress() }
pub fn save_progress(id: Str, made: Progress) { @progress.set(id, made) }
pub fn forget_progress(id: Str) { @progress.remove(id) }

pub fn units_with(id: Str) -> Units { @units.all.get(id) else Units() }

// Adds a unit to the open map, or changes the one that has this id.
pub fn save_unit(unit_id: Str, name: Str, members: Set<Text>) {
  var changed = units_with(@open_id)
  changed.save(unit_id, name, members)
  @units.set(@open_id, changed)
}

pub fn delete_unit(id: Str, unit_id: Str) { @units.change(id, it => it.delete(unit_id)) }

// None is the whole map.
pub fn choose_unit(unit_id: Text?) { set_choice(@open_id, unit_id) }

fn set_choice(id: Text, unit_id: Text?) {
  @choices.set(id, unit_id)
  @last_choices.change(it => it.set(id, unit_id))
}

fn Choices.set(edit self, id: Str, unit_id: Text?) {
  if unit_id is some(chosen) { @by_map[id] = chosen } else { _ = @by_map.swap_remove(id) }
}

// Returns the new map's id.
pub fn add(map: OutlineMap, its_units: Units = Units()) -> Text {
  id = "{page.uuid()}"
  @maps.set(id, map)
  if not its_units.all.is_empty() { @units.set(id, its_units) }
  id
}

pub fn open(id: Str) {
  @chosen_id = id
  @last_opened.set(id)
}

pub fn delete(id: Str) {
  if @ids == [id] { open(add(invent_continent(Random.below(1 << 32)))) }
  @maps.remove(id)
  @units.remove(id)
  @progress.remove(id)
  set_choice(id, none)
}

// A tab that has fallen back on the first map keeps it, even if another comes to sort before it.
task keep_open_map {
  restart on @open_map, @open_id

  if @open_map is not none { @chosen_id = @open_id }
}

// There's always a map to drill, so a newcomer can start at once.
task stock_empty_shelf {
  run while not @is_loading and @ids.is_empty()

  @maps.set("first", invent_continent(first_seed))
}
