// The sheet that she traces on.
import extra/zoomable { Zoom }
import ../map/atlas { Atlas }
import ../map/geometry { Point, sheet_height, sheet_width }
import ../map/paths { land_path, line_path }
import ../state/tracing
import ../trace/sketch { Sketch }
import ../trace/snapping { snapped }
import ./layers { Labels }
import ./sheet { Sheet, reach }

// `on.close` comes when she clicks the first corner again.
pub view TracingSheet(atlas: Frozen<Atlas>, picture: File?, on.close) {
  var zoom = Zoom()
  var aim: Point? = none
  live rings = tracing.sketch.rings()
  live next_click = @aim.map(point => landing(point))
  live clicks = if @next_click is some(point) {
    tracing.sketch.clicks + [point]
  } else {
    tracing.sketch.clicks
  }

  live outline = Sketch { ..tracing.sketch, clicks: @clicks }.outline()

  fn closes_outline(point: Point) -> Bool {
    tracing.sketch.clicks.size >= 3 and tracing.sketch.clicks[0].distance(point) <= reach(@zoom)
  }

  fn landing(point: Point) -> Point {
    if closes_outline(point) {
      tracing.sketch.clicks[0]
    } else {
      snapped(point, @rings, reach(@zoom))
    }
  }

  <Sheet
    label="The tracing sheet"
    zoom={edit @zoom}
    aim={edit @aim}
    on.pick={if closes_outline(value) { on.close() } else { tracing.add_click(landing(value)) }}
  >
    if picture is some(file) {
      <foreignObject width={sheet_width} height={sheet_height}>
        <img class="underlay" file={file} alt=""/>
      </foreignObject>
    }
    for index, land in atlas.lands key index { <path class="traced" d={land_path(land)}/> }
    <Labels atlas={atlas} regions={atlas.indexes()}/>
    <path class="outline" d={line_path(@outline)}/>
    for index, click in @clicks key index {
      <g transform="translate({click.x} {click.y})">
        <circle class="corner unzoomed" class.first={index == 0} r="50"/>
      </g>
    }
  </Sheet>
}
