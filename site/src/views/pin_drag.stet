// Dragging a shop from the run sheet to a tile, which pins it.
import browser
import icons { Icon }
import page
import extra/sortable/dragging { Point }
import widgets/toasts
import ../rules/cycle { Day }
import ../rules/slot { Slot, slot_with }
import ../state

// The element that has the tiles, and may scroll.
const tiles = ".weeks"

fn is_over(selector: Str, pointer: Point) -> Bool {
  box = page.rect(selector) else return false
  box.x <= pointer.x < box.x + box.width and box.y <= pointer.y < box.y + box.height
}

pub helper pin_drag() {
  var held: Int? = none
  var target: Day? = none
  pub live shop = state.territory.shops.first_where(it => it.id == @held)

  // The days that a drop would pin it to.
  pub live days: Slot? = slot_with(try @target, (try @shop).frequency)

  pub live drag =
    dragging.drag<Int>(on.lift: lift(value), on.follow: aim(), on.drop: drop(), on.cancel: let_go())

  task follow_the_drag {
    run while @held is not none

    document.on_keydown(press => if press.key == "Escape" { let_go() })
    var last_frame = await Window.next_frame()
    loop {
      now = await Window.next_frame()
      if tiles_element() is some(element) { @drag.scroll_near_edges(element, now - last_frame) }
      last_frame = now
      aim()
    }
  }

  fn lift(id: Int) {
    @held = id
    if tiles_element() is some(element) { @drag.capture_in(element) }
  }

  fn aim() {
    @target = state.calendar.work.cycle_days()
      .first_where(day => is_over("[data-day='{day}']", @drag.pointer))
    if not is_over(tiles, @drag.pointer) { @target = none }
  }

  fn let_go() {
    @drag.stop()
    (@held, @target) = (none, none)
  }

  fn drop() {
    aim()
    (dropped, chosen) = (copy @shop, copy @days)
    let_go()
    (some(it), some(slot)) = (dropped, chosen) else return
    is_saved = state.change(territory => territory.pin_shop(it.id, slot.first)) catch refusal {
      return toasts.show(refusal.reason, kind: :error)
    }

    if is_saved {
      toasts.show("Pinned {it.name} to “{slot.label()}”.", kind: :success)
    }
  }
}

fn tiles_element() -> HTMLElement? { document.query_selector(tiles)?.as<HTMLElement>() }

// It follows the pointer.
pub view HeldShop(pinning: pin_drag) {
  if pinning.shop is some(shop) {
    <div
      class="held"
      aria-hidden="true"
      style.left="{pinning.drag.pointer.x}px"
      style.top="{pinning.drag.pointer.y}px"
    >
      <Icon name={icons.pin}/> <strong>{shop.name}</strong>
      if pinning.days is some(slot) { <span>{slot.label()}</span> }
    </div>
  }
}
