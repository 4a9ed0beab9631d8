// The things that are drawn on a sheet, from the bottom up.
import ../learn/question { Ink }
import ../learn/scope { Scope }
import ../map/atlas { Atlas }
import ../map/paths { edges_path, land_path, rough_path }
import ../map/geometry { sheet_height, sheet_width }
import ../map/lettering { Offset }
import ./clearings { Clearing }

// A clearing is wholly plain for this share of its disc's radius, and then the grey fades in.
const clear_share = 0.75

// Shaded land shows each region's mastery. Blank land is all one color, so that it gives away no
// border, and its grey fades out in the clearings.
pub type Look = shaded(List<Int>) | blank(List<Clearing>)

fn Look.shade(self, region: Int) -> Int {
  if self is :shaded(masteries) { masteries[region] } else { 0 }
}

// The regions that aren't `colored` are grey.
pub view Ground(atlas: Frozen<Atlas>, look: Look, colored: Scope) {
  live paths = atlas.lands.map(land_path)
  live rough = atlas.lands.map(rough_path).join("")
  live grey = atlas.indexes().filter(region => not colored.has(region))
  live clearings: List<Clearing> = if look is :blank(found) { found } else { [] }

  // These outline every region, but the land then covers all except the coast.
  <path class="shallows" d={@rough}/>
  <path class="surf" d={@rough}/>
  for region, path in @paths key region { <path class="coast" d={path}/> }

  // The grey goes first, so that it covers no member where outlines overlap.
  if not @clearings.is_empty() {
    <ClearingMask clearings={@clearings}/>
    for region in @grey { <path class="under-grey shade-0" d={@paths[region]}/> }
  }
  <g class.cleared={not @clearings.is_empty()}>
    for region in @grey {
      <path class="region shade-{look.shade(region)} outsider" d={@paths[region]}/>
    }
  </g>
  for region, path in @paths key region {
    if colored.has(region) {
      <path class="region shade-{look.shade(region)}" d={path}/>
    }
  }
}

view ClearingMask(clearings: List<Clearing>) {
  <radialGradient id="clearing">
    <stop offset={clear_share} stop-color="black"/>
    <stop offset="1" stop-color="black" stop-opacity="0"/>
  </radialGradient>
  <mask id="clearings" maskUnits="userSpaceOnUse">
    <rect width={sheet_width} height={sheet_height} fill="white"/>
    for index, clearing in clearings key index {
      radius = (clearing.radius / clear_share).ceil()
      <circle class="clearing" cx={clearing.middle.x} cy={clearing.middle.y} r={radius}/>
    }
  </mask>
}

// `inks` has an ink for each of the atlas's borders.
pub view Borders(atlas: Frozen<Atlas>, inks: List<Ink>) {
  live paths = atlas.borders.map(border => edges_path(border.stretches))
  live outlines = atlas.lands.map(land_path)
  live faintest = faintest_of(inks)

  for region, path in @outlines key region {
    if has_hairline(atlas, region, @faintest) { <path class="hairline" d={path}/> }
  }
  for border, path in @paths key border { <path class="border {inks[border].name}" d={path}/> }
}

pub fn all_drawn(atlas: Atlas) -> List<Ink> { List.filled(atlas.borders.size, Ink.drawn) }

fn faintest_of(inks: [Ink]) -> Ink {
  if inks.has(:erased) { :erased } else if inks.has(:faint) { :faint } else { :drawn }
}

// A hairline goes all the way around a region, so it fades before the borders do.
fn has_hairline(atlas: Atlas, region: Int, faintest: Ink) -> Bool {
  match faintest {
    // Outlines that overlap share no border, and would look like one region without it.
    :drawn => true
    // A small region with no border would lose its outline in what it overlaps.
    :faint => atlas.is_small(region) and atlas.neighbors(region).is_empty()
    :erased => false
  }
}

pub type Tint = chosen | right | wrong | neighbor | lookalike

pub view Highlight(atlas: Frozen<Atlas>, region: Int, tint: Tint) {
  <path class="highlight {tint.name}" d={land_path(atlas.lands[region])}/>
}

// `leader` is where the line to a name ends, if it has been moved.
pub data Place { offset: Offset, width: Int, leader: Offset? }

// `places` has a place for each name. With none, each is at its region's heart.
pub view Labels(atlas: Frozen<Atlas>, regions: List<Int>, places: [Place] = []) {
  for index, region in regions key region {
    end = places.get(index)?.leader else continue
    heart = atlas.shapes[region].heart
    <g transform="translate({heart.x} {heart.y})">
      <line class="leader-edge unzoomed" x2={end.x} y2={end.y}/>
      <line class="leader unzoomed" x2={end.x} y2={end.y}/>
    </g>
  }
  for index, region in regions key region {
    (heart, place) = (atlas.shapes[region].heart, places.get(index))
    <g transform="translate({heart.x} {heart.y})">
      <text
        class="label unzoomed"
        x={place?.offset.x}
        y={place?.offset.y}
        textLength={place?.width}
        lengthAdjust="spacingAndGlyphs"
      >
        {atlas.name(region)}
      </text>
    </g>
  }
}
