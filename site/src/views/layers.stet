// The things that are drawn on a sheet, from the bottom up.
import ../learn/question { Ink }
import ../learn/scope { Scope }
import ../map/atlas { Atlas }
import ../map/paths { edges_path, islands_path, land_path, rough_path }
import ../map/geometry { sheet_height, sheet_width }
import ../map/lettering { Offset }
import ./clearings { Clearing }

// A clearing is wholly plain for this share of its disc's radius, and then the grey fades in.
const clear_share = 0.75

// `shades` has each region's mastery. With none, the `colored` regions are all one color, and give
// away no border. The others are grey, except in the clearings.
pub view Ground(
  atlas: Frozen<Atlas>,
  shades: List<Int>? = none,
  colored: Scope = :whole_map,
  clearings: List<Clearing> = [],
) {
  live paths = atlas.lands.map(land_path)
  live rough = atlas.lands.map(rough_path).join("")
  live grey = atlas.indexes().filter(region => not colored.has(region))

  // These outline every region, but the land then covers all except the coast.
  <path class="shallows" d={@rough}/>
  <path class="surf" d={@rough}/>
  for region, path in @paths key region { <path class="coast" d={path}/> }

  // The grey goes first, so that it covers no member where outlines overlap.
  if not clearings.is_empty() {
    <ClearingMask clearings={clearings}/>
    for region in @grey { <path class="under-grey shade-0" d={@paths[region]}/> }
  }
  <g class.cleared={not clearings.is_empty()}>
    for region in @grey {
      <path class="region shade-{shades?.get(region) else 0} outsider" d={@paths[region]}/>
    }
  </g>
  for region, path in @paths key region {
    if colored.has(region) {
      <path class="region shade-{shades?.get(region) else 0}" d={path}/>
    }
  }
}

view ClearingMask(clearings: List<Clearing>) {
  <radialGradient id="clearing">
    <stop offset={clear_share} stop-color="black"/>
    <stop offset="1" stop-color="black" stop-opacity="0"/>
  </radialGradient>
  <mask id="clearings" maskUnits="userSpaceOnUse">
    <rect width={sheet_width} height={sheet_height} fill="white"/>
    for index, clearing in clearings key index {
      radius = (clearing.radius / clear_share).ceil()
      <circle class="clearing" cx={clearing.middle.x} cy={clearing.middle.y} r={radius}/>
    }
  </mask>
}

// `inks` has an ink for each of the atlas's borders. With none, they're all drawn.
pub view Borders(atlas: Frozen<Atlas>, inks: List<Ink>? = none) {
  live paths = atlas.borders.map(border => edges_path(border.stretches))
  live outlines = atlas.lands.map(land_path)

  // Outlines that overlap share no border, and would look like one region without these.
  if inks?.all(ink => ink == :drawn) else true {
    for region, path in @outlines key region { <path class="hairline" d={path}/> }
  } else if inks?.has(:erased) == false {
    // A small region with no border would lose its outline in what it overlaps.
    for region, path in @outlines key region {
      if atlas.is_small(region) and atlas.neighbors(region).is_empty() {
        <path class="hairline" d={path}/>
      }
    }
  }
  for border, path in @paths key border {
    ink = inks?.get(border) else Ink.drawn
    <path class="border {ink.name}" d={path}/>
  }
}

pub type Tint = chosen | right | wrong | neighbor | lookalike

pub view Highlight(atlas: Frozen<Atlas>, region: Int, tint: Tint) {
  <path class="highlight {tint.name}" d={land_path(atlas.lands[region])}/>
}

// `leader` is where the line to a name ends, if it has been moved.
pub data Place { offset: Offset, width: Int, leader: Offset? }

// `places` has a place for each name. With none, each is at its region's heart.
pub view Labels(atlas: Frozen<Atlas>, regions: List<Int>, places: [Place] = []) {
  for index, region in regions key region {
    end = places.get(index)?.leader else continue
    heart = atlas.shapes[region].heart
    <g transform="translate({heart.x} {heart.y})">
      <line class="leader-edge unzoomed" x2={end.x} y2={end.y}/>
      <line class="leader unzoomed" x2={end.x} y2={end.y}/>
    </g>
  }
  for index, region in regions key region {
    (heart, place) = (atlas.shapes[region].heart, places.get(index))
    <g transform="translate({heart.x} {heart.y})">
      <text
        class="label unzoomed"
        x={place?.offset.x}
        y={place?.offset.y}
        textLength={place?.width}
        lengthAdjust="spacingAndGlyphs"
      >
        {atlas.name(region)}
      </text>
    </g>
  }
}

// The regions that have room for their names at this scale.
pub fn roomy_regions(atlas: Atlas, scale: F64) -> List<Int> {
  atlas.indexes().filter(region => {
    F64(atlas.shapes[region].bounds.width()) * scale >= 75.0 * F64(atlas.name(region).char_count())
  })
}

// Every silhouette fills the same square, so its size gives nothing away.
pub view Silhouette(atlas: Frozen<Atlas>, region: Int) {
  live shape = atlas.shapes[region]
  live middle = @shape.bounds.middle()
  live half = F64(@shape.bounds.span()) * 0.54

  <svg
    class="silhouette"
    viewBox="{F64(@middle.x) - @half} {F64(@middle.y) - @half} {2.0 * @half} {2.0 * @half}"
    aria-hidden="true"
  >
    <path d={islands_path(@shape.silhouette)}/>
  </svg>
}

pub view Thumbnail(paths: [Text], shades: [Int] = []) {
  <svg class="thumbnail" viewBox="0 0 {sheet_width} {sheet_height}" aria-hidden="true">
    for region, path in paths key region {
      <path class="shade-{shades.get(region) else 0}" d={path}/>
    }
  </svg>
}
