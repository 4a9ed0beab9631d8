// Where she chooses to drill a unit or the whole map.
import ../state/library

pub view UnitChoice() {
  if library.open_units.all.is_empty() { return }
  <label class="unit-choice">
    "Drilling"
    <select
      value={library.chosen_unit_id else ""}
      on.change={library.choose_unit(if value.is_empty() { none } else { value })}
    >
      <option value="">"The whole map"</option>
      <optgroup label="Units">
        for id in library.open_units.ids() {
          unit = library.open_units.all.get(id) else continue
          <option value={id}>{unit.name}</option>
        }
      </optgroup>
    </select>
  </label>
}
