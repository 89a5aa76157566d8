// The input of every slider. A browser moves one as soon as a finger lands on it, though the finger
// may be about to scroll the page. This waits until it has lifted, or is moving along the slider.
import page
import ../drags
import ../geometry/point { Point }
import ./fields { leave_number_field }

const slop = 8.0

// `before` is the setting when the finger landed, and `wanted` the one that the browser has given
// since. It gives none for a slider that was disabled.
data Finger {
  pointer: Int,
  pixel: Point,
  before: Int,
  wanted: Int? = none,
  is_sliding: Bool = false,
}

// `on.slide` hears each setting on the way, until `on.let_go`. If the drag is canceled, it hears
// the first one again, and then comes `on.give_up`.
pub view RangeInput(setting: Int, on.slide: Int, on.let_go, on.give_up, ...input) {
  var id = page.uuid()
  var finger: Finger? = none

  // The browser may go on moving the slider after it has taken the finger over.
  var is_scrolling = false

  fn land(event: PointerEvent) {
    @is_scrolling = false
    if @finger is not none or not (event.touch or event.pen) { return }
    pixel = Point(event.client_x, event.client_y)
    @finger = Finger { pointer: event.id, pixel, before: setting }
  }

  fn hear(wanted: Int) {
    if edit @finger is some(held) {
      held.wanted = wanted
      if not held.is_sliding { return }
    }

    if not @is_scrolling { on.slide(wanted) }
  }

  fn follow(event: PointerEvent) {
    held = @finger else return
    way = Point(event.client_x, event.client_y) - held.pixel
    if held.pointer != event.id or held.is_sliding or way.x.abs() <= max(slop, way.y.abs()) {
      return
    }

    @finger = Finger { ..held, is_sliding: true }
    await leave_number_field()
    drags.begin(event)
    on.slide(held.wanted else return)
  }

  fn lift(event: PointerEvent) {
    if @finger?.pointer != event.id { return }
    wanted = @finger.take()?.wanted else return
    await leave_number_field()
    on.slide(wanted)

    // The browser sends no change of its own if the slider was held still.
    Window.report_change("range-{@id}")
  }

  fn cancel(event: PointerEvent) {
    if @finger?.pointer != event.id { return }
    held = @finger.take() else return
    @is_scrolling = true
    if not held.is_sliding { return }
    on.slide(held.before)
    on.give_up()
  }

  <input
    id="range-{@id}"
    type="range"
    value={setting}
    on.pointerdown={land(event)}
    on.input={hear(value)}
    on.pointermove={await follow(event)}
    on.pointerup={await lift(event)}
    on.pointercancel={cancel(event)}
    on.touchend={@is_scrolling = false}
    on.touchcancel={@is_scrolling = false}
    on.change={on.let_go()}
    ...
  />
}
