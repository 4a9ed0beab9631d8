// Her maps, and the ways to get another.
import browser
import icons { Icon }
import widgets/dialog
import widgets/menus { Menu, MenuItem }
import ../invent/continent { invent_continent }
import ../map/enclaves { lands_of }
import ../map/paths { land_path }
import ../map/region { OutlineMap }
import ../paste/lines { write_lines }
import ../state/library
import ../state/tracing
import ./paste_dialog { PasteDialog }
import ./pictures { Thumbnail }

// `on.open` gives the id of the map that she has chosen to drill.
pub view Shelf(on.open: Text, on.trace) {
  var is_pasting = false

  <div class="shelf">
    <h2>"Start a new map"</h2>
    <div class="ways">
      <Way
        name="Invent a continent"
        icon={icons.sparkles}
        on.click={on.open(library.add(invent_continent(Random.below(1 << 32))))}
      >
        "Sixteen regions that nobody has seen, with lookalikes hidden among them."
      </Way>
      <Way name="Paste outlines" icon={icons.clipboard_paste} on.click={@is_pasting = true}>
        "Bring the countries or provinces that you’re studying, as GeoJSON or as lists of corners."
      </Way>
      <Way name="Trace your own" icon={icons.pen_tool} on.click={on.trace()}>
        "Click out the corners of each region, over a picture of your worksheet if you have one."
      </Way>
    </div>
    <h2>"Your maps"</h2>
    <ul class="map-cards">
      for id in library.ids {
        map = library.map_with(id) else continue
        <MapCard id={id} map={map} on.open={on.open(id)} on.trace={on.trace()}/>
      }
    </ul>
  </div>
  if @is_pasting {
    <PasteDialog
      on.add={on.open(library.add(value.0, its_units: value.1))}
      on.close={@is_pasting = false}
    />
  }
}

view Way(name: Str, icon: icons.Drawing, children: view(), ...button) {
  <button class="plain panel way" aria-label={name} ...>
    <Icon name={icon}/>
    <b>{name}</b>
    <span class="muted">children()</span>
  </button>
}

view MapCard(id: Str, map: OutlineMap, on.open, on.trace) {
  live paths = lands_of(map.regions).map(land_path)
  live progress = library.progress_with(id)
  live cards = map.regions.map(region => @progress.card(region.name))

  fn download() {
    text = write_lines(map.regions, units: library.units_with(id))
    Files.download(File([text], "{map.title}.txt"))
  }

  action revise() {
    skip if running

    if tracing.is_under_way {
      if not await dialog.confirm("Replace the map that you’re tracing?", accept: "Replace it") {
        return
      }
    }

    tracing.start_from(map)
    await on.trace()
  }

  <li class="panel map-card" aria-current={if id == library.open_id { "true" }}>
    <button class="plain" aria-label="Open {map.title}" on.click={on.open()}>
      <Thumbnail paths={@paths} shades={@cards.map(card => card.mastery())}/>
    </button>
    <header>
      <div>
        <h3>{map.title}</h3>
        <p class="muted">"{@cards.count(card => card.is_learned())} of {@cards.size} learned"</p>
      </div>
      <Menu class="ghost icon" aria-label="More for {map.title}">
        view label() { <Icon name={icons.ellipsis}/> }
        if tracing.can_copy(map) { <MenuItem on.click={revise()}>"Revise a copy"</MenuItem> }
        <MenuItem on.click={download()}>"Download the outlines"</MenuItem>
        <MenuItem on.click={ask_to_start_over(id, map.title)}>"Start over"</MenuItem>
        <MenuItem on.click={ask_to_delete(id, map.title)}>"Delete"</MenuItem>
      </Menu>
    </header>
  </li>
}

action ask_to_start_over(id: Text, title: Text) {
  skip if running

  detail = "The map stays, and your progress with it is forgotten."
  if await dialog.confirm(
    "Start {title} over?",
    detail: detail,
    accept: "Forget my progress",
    is_destructive: true,
  ) {
    library.forget_progress(id)
  }
}

action ask_to_delete(id: Text, title: Text) {
  skip if running

  has_units = not library.units_with(id).all.is_empty()
  detail = if has_units {
    "Its units and your progress go too."
  } else {
    "Your progress with it goes too."
  }

  if await dialog.confirm(
    "Delete {title}?",
    detail: detail,
    accept: "Delete the map",
    is_destructive: true,
  ) {
    library.delete(id)
  }
}
