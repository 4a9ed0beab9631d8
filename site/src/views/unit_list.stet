// The units of the map that's open, and how much of each she has learned.
import icons { Icon }
import page
import widgets/dialog
import ../learn/progress { Progress }
import ../state/library

// `on.edit` gives the id of the unit to change, or a fresh one for a new unit.
pub view UnitList(progress: Progress, on.edit: Text) {
  <div class="units">
    <header>
      <h3 class="eyebrow">"Units"</h3>
      <button class="small" id="new-unit" on.click={on.edit("{page.uuid()}")}>"New unit"</button>
    </header>
    if library.open_units.all.is_empty() {
      <p class="muted">"Make a unit to drill just a part of the map."</p>
    }
    <ul>
      for id in library.open_units.ids() {
        unit = library.open_units.all.get(id) else continue
        learned = unit.members.count(name => progress.card(name).is_learned())
        <li>
          <p>
            <b>{unit.name}</b>
            <small class="muted">"{learned} of {unit.members.size} learned"</small>
          </p>
          <button class="ghost icon small" aria-label="Change {unit.name}" on.click={on.edit(id)}>
            <Icon name={icons.pencil}/>
          </button>
          <button
            class="ghost icon small"
            aria-label="Delete {unit.name}"
            on.click={ask_to_delete(library.open_id, id, unit.name)}
          >
            <Icon name={icons.trash_2}/>
          </button>
        </li>
      }
    </ul>
  </div>
}

action ask_to_delete(map_id: Text, id: Text, name: Text) {
  skip if running

  if await dialog.confirm(
    "Delete {name}?",
    detail: "Its regions stay on the map, and so does your progress with them.",
    accept: "Delete the unit",
    is_destructive: true,
  ) {
    library.delete_unit(map_id, id)
  }
}
