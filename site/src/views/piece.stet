// A loose shape, which she drags from its tray onto the map.
import ../map/atlas { Atlas, Shape }
import ../map/geometry { Point }
import ../map/paths { islands_path }
import ./pictures { Silhouette }
import ./sheet { point_under }

data Hand { pointer: Int, x: F64, y: F64 }

pub view PieceInTray(atlas: Frozen<Atlas>, region: Int, edit aim: Point?, on.place: Point) {
  var hand: Hand? = none

  fn carry(pointer: PointerEvent) {
    @hand = Hand { pointer: pointer.id, x: pointer.client_x, y: pointer.client_y }
    @aim = point_under(pointer)
  }

  fn put_back() {
    @hand = none
    @aim = none
  }

  fn let_go(pointer: PointerEvent) {
    put_back()
    if point_under(pointer) is some(point) { on.place(point) }
  }

  task put_back_on_escape {
    run while @hand is not none

    await Window.wait_for_key("Escape")
    put_back()
  }

  <div
    class="tray loose"
    class.lifted={@hand is not none}
    on.pointerdown={if event.button == 0 and @hand is none { carry(event) }}
    on.pointermove={if @hand?.pointer == event.id { carry(event) }}
    on.pointerup={if @hand?.pointer == event.id { let_go(event) }}
    on.pointercancel={put_back()}
  >
    <Silhouette atlas={atlas} region={region}/>
    if @hand is some(hand) and @aim is none {
      <div class="in-hand" style.left="{hand.x}px" style.top="{hand.y}px">
        <Silhouette atlas={atlas} region={region}/>
      </div>
    }
  </div>
}

// Over the map, the piece has its true size, and is held by its heart.
pub view PieceOnMap(shape: Shape, aim: Point) {
  live path = islands_path(shape.silhouette)

  <path
    class="piece"
    d={@path}
    transform="translate({aim.x - shape.heart.x} {aim.y - shape.heart.y})"
  />
}
