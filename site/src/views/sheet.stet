// The sheet that every map is drawn on. It can be zoomed, and picked from by pointer or by keys.
import page
import extra/zoomable { Zoom, Zoomable }
import ../map/geometry { Bounds, Point, sheet_height, sheet_width }

// The view never closes in by itself any further than this.
const closest = 12.0

// A unit takes up this share of the view's width or height, and the rest is its margin.
const unit_share = 0.75

// On a phone, the map is so small that its lines and names are drawn larger.
var boost = 1.0

task follow_window {
  loop {
    @boost = if Window.matches_media("(width < 36rem)") { 1.7 } else { 1.0 }
    await Window.wait_for(["resize"])
  }
}

// Lines and names keep their size on screen. This is one of their units, in the sheet's.
pub fn pen_unit(zoom: Zoom) -> F64 { @boost / zoom.scale }

// How much of the view's bottom right corner the zoom buttons may cover, in the pen's units. On a
// phone, they only just stick out of their own strip.
pub fn buttons_size() -> (Int, Int) {
  if @boost > 1.0 { (2400, 120) } else { (2400, 900) }
}

// How far off a click may be, in the sheet's units. It's about the same on screen at any zoom.
pub fn reach(zoom: Zoom) -> F64 { 130.0 / zoom.scale }

// A small region's dot keeps its size on screen too.
pub fn dot_radius(zoom: Zoom) -> F64 { 50.0 / zoom.scale }

// A view that's close enough to make out something of this size.
pub fn zoom_on(bounds: Bounds) -> Zoom {
  scale = min(1400.0 / F64(bounds.span()), closest)
  if scale < 1.5 { Zoom() } else { centered(scale, bounds.middle()) }
}

// The closest view that shows all of this, with a margin.
pub fn zoom_around(bounds: Bounds) -> Zoom {
  fit = min(F64(sheet_width) / F64(bounds.width()), F64(sheet_height) / F64(bounds.height()))
  centered((unit_share * fit).clamp(1.0, closest), bounds.middle())
}

// The part of the sheet that's in view.
pub fn in_view(zoom: Zoom) -> Bounds {
  half = 0.5 / zoom.scale
  (x, y) = (zoom.x.clamp(half, 1.0 - half), zoom.y.clamp(half, 1.0 - half))
  Bounds.around([-half, half].map(side => {
    Point.nearest((x + side) * F64(sheet_width), (y + side) * F64(sheet_height))
  }))
}

// The view stops at the sheet's edges.
fn centered(scale: F64, middle: Point) -> Zoom {
  margin = min(0.5 / scale, 0.5)
  (x, y) = (F64(middle.x) / F64(sheet_width), F64(middle.y) / F64(sheet_height))
  Zoom(scale, x.clamp(margin, 1.0 - margin), y.clamp(margin, 1.0 - margin))
}

// The point of the sheet that's under the pointer, or none if that's outside the frame.
pub fn point_under(event: PointerEvent) -> Point? {
  (x, y) = (event.client_x, event.client_y)
  frame = try page.rect(".sheet")
  if not (0.0 <= x - frame.x <= frame.width and 0.0 <= y - frame.y <= frame.height) { return none }
  drawn = try page.rect("#map")
  scale = F64(sheet_width) / drawn.width
  Point.nearest((x - drawn.x) * scale, (y - drawn.y) * scale)
}

// `aim` is where the pointer or the keyboard's crosshair is.
pub view Sheet(
  label: Str,
  edit zoom: Zoom,
  edit aim: Point? = none,
  on.pick: Point,
  children: view(),
) {
  var is_using_keys = false

  // A click's own position is cut down to whole pixels, and a small region is only a few wide.
  var pressed_at: Point? = none

  fn click(pointer: PointerEvent) {
    point = @pressed_at.take() else point_under(pointer) else return

    // The second half of a double click would otherwise answer the next question.
    if pointer.click_count <= 1 { on.pick(point) }
  }

  fn steer(key: KeyEvent) {
    (across, down) = match key.key {
      "ArrowLeft" => (-1.0, 0.0)
      "ArrowRight" => (1.0, 0.0)
      "ArrowUp" => (0.0, -1.0)
      "ArrowDown" => (0.0, 1.0)
      else => return
    }

    key.prevent_default()
    key.stop_propagation()
    step = (if key.shift { 50.0 } else { 250.0 }) / @zoom.scale
    from = @aim else Point.nearest(@zoom.x * F64(sheet_width), @zoom.y * F64(sheet_height))
    to = Point.nearest(F64(from.x) + across * step, F64(from.y) + down * step)
    @aim = to
    @zoom = centered(@zoom.scale, to)
    @is_using_keys = true
  }

  <div class="sheet" style.--zoom={@zoom.scale} style.--boost={@boost}>
    <Zoomable label="Zoom and pan" zoom={edit @zoom} most={24.0}>
      <svg
        id="map"
        viewBox="0 0 {sheet_width} {sheet_height}"
        role="button"
        aria-label="{label}. The arrow keys aim, and Enter picks."
        tabindex="0"
        on.pointerdown={@pressed_at = point_under(event)}
        on.click={click(event)}
        on.pointermove={
          @aim = point_under(event)
          @is_using_keys = false
        }
        on.pointerleave={@aim = none}
        on.keydown={steer(event)}
        on.keydown.enter.prevent={
          if @is_using_keys and not event.repeat and @aim is some(point) { on.pick(point) }
        }
      >
        <Graticule/>
        children()
        if @is_using_keys and @aim is some(point) {
          <g transform="translate({point.x} {point.y})">
            <path class="crosshair unzoomed" d="M-170 0H-40M40 0H170M0-170V-40M0 40V170"/>
          </g>
        }
      </svg>
    </Zoomable>
  </div>
}

view Graticule() {
  <g class="graticule">
    for x in 1000..sheet_width by 1000 { <line x1={x} x2={x} y2={sheet_height}/> }
    for y in 1000..sheet_height by 1000 { <line y1={y} y2={y} x2={sheet_width}/> }
  </g>
}
