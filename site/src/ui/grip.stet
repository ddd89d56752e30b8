// The browser moves a slider as soon as a finger lands on it, even if the finger goes on to scroll
// the page. So what a finger sets is held back, until it's known to be a tap or a sideways drag.
import ./history

// A browser decides whether to scroll before a finger has gone this many pixels.
const slop = 16.0

// A finger that's known to be dragging is `free`, as the mouse and the keys always are.
type Motion = free | landed(id: Int, x: F64, y: F64) | scrolling

// Stands between a slider and its `value`. The slider shows `thumb`, reports to `move_thumb`, and
// is drawn inside a Grip.
pub helper grip<T: Copy + Owned>(value: T, on.slide: T) {
  var motion = Motion.free
  var held: T? = none
  pub live thumb: T = @held else value

  pub fn move_thumb(to: T) {
    if @motion == :free { on.slide(to) } else { @held = to }
  }

  pub fn press(pointer: PointerEvent) {
    @held = none
    @motion = if pointer.touch or pointer.pen {
      :landed(pointer.id, pointer.client_x, pointer.client_y)
    } else {
      :free
    }
  }

  pub fn move(pointer: PointerEvent) {
    :landed(id, x, y) = @motion else return
    if pointer.id != id { return }

    // Near the diagonal it could be either, so that's left to the browser.
    lead = (pointer.client_x - x).abs() - (pointer.client_y - y).abs()
    if lead > slop { set_free() } else if lead < -slop { scroll() }
  }

  pub fn scroll() {
    @motion = :scrolling
    @held = none
  }

  // Passes on what was held back, unless that was a scroll's.
  pub fn set_free() {
    if @held is some(to) and @motion != :scrolling { on.slide(to) }
    @motion = :free
    @held = none
  }
}

// Undo hears of the pointer as well as of changes, since a drag that ends where it began sends
// none.
pub view Grip<T: Copy + Owned>(grip: grip<T>, children: view()) {
  // A scroll has no pointerup, and can go on moving the thumb until the touch ends. A pen's scroll
  // may have no touch either, and is over by the next press or key.
  <div
    on.pointerdown={
      history.hear(:changed_grip)
      grip.press(event)
    }
    on.pointermove={grip.move(event)}
    on.pointercancel={grip.scroll()}
    on.pointerup={
      grip.set_free()
      history.hear(:changed_grip)
    }
    on.touchend={grip.set_free()}
    on.keydown={grip.set_free()}
    on.change={history.hear(:changed_grip)}
  >
    children()
  </div>
}
