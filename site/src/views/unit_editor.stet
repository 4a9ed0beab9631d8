// Where she names a unit and chooses its members. Study's map is clicked to do that too.
import text_search
import widgets/combobox { MultiSelect, Option }
import ../map/atlas { Atlas }
import ../map/spelling { Spellings }
import ../state/library
import ../units/roster { Roster }
import ../units/units { Refusal }

pub view UnitEditor(atlas: Frozen<Atlas>, id: Str, edit roster: Roster, on.close) {
  var name = library.open_units.all.get(id)?.name else ""
  var refusal: Refusal? = none
  live spellings = Spellings(atlas.names())

  task drop_stale_refusal {
    restart on @name, @roster

    @refusal = none
  }

  fn save() {
    members = atlas.indexes().filter(region => @roster.has(region))
    library.save_unit(
      id,
      @name,
      Set.of(members.map(region => atlas.lands[region].name)),
    ) catch reason {
      @refusal = reason
      return
    }

    on.close()
  }

  <form class="panel prompt unit-editor" on.submit={save()}>
    <h2>
      if library.open_units.all.has(id) { "Change a unit" } else { "A new unit" }
    </h2>
    <label>"Unit’s name" <input autocomplete="off" autofocus value={edit @name}/></label>
    <Members atlas={atlas} roster={edit @roster}/>
    <label>
      "Or paste a list, one name a line"
      <textarea
        spellcheck="false"
        value={@roster.list}
        on.input={@roster.set_list(value, @spellings)}
      ></textarea>
    </label>
    if not @roster.unmatched.is_empty() {
      <div class="unmatched warning" role="status">
        <p>"These match no region:"</p>
        <ul>
          for line in @roster.unmatched { <li>{line}</li> }
        </ul>
      </div>
    }
    if @refusal is some(refusal) { <p class="danger" role="alert">{refusal.message}</p> }
    <footer>
      <button type="button" on.click={on.close()}>"Cancel"</button>
      <button class="primary">"Save the unit"</button>
    </footer>
  </form>
}

view Members(atlas: Frozen<Atlas>, edit roster: Roster) {
  var query = ""
  live options = atlas.names().map(name => Option { value: name, label: name })
  live chosen =
    atlas.indexes().filter(region => @roster.has(region)).map(region => @options[region])
  live found =
    @options.filter(option => text_search.fold(option.label).contains(text_search.fold(@query)))

  fn choose(wanted: [Option]) {
    names = Set.of(wanted.map(option => option.value))
    for region in atlas.indexes() {
      if @roster.has(region) != names.has(atlas.name(region)) { @roster.toggle(region) }
    }
  }

  <div class="members">
    <header>
      <p><b>{@chosen.size.with_noun("member", "members")}</b></p>
      <button type="button" class="small ghost" on.click={@roster = Roster()}>"Clear"</button>
    </header>
    <p class="muted">"Click regions on the map to add them or take them out."</p>
    // A search that finds nothing would leave Enter to the form, which would save the unit.
    <MultiSelect
      aria-label="Members"
      placeholder="Search"
      chosen={@chosen}
      options={@found}
      on.search={@query = value}
      on.change={choose(value)}
      on.keydown.enter={event.prevent_default()}
    />
  </div>
}
