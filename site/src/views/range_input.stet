// The input of every slider. A browser moves one as soon as a finger lands on it, though the finger
// may be about to scroll the page. This waits until it has lifted, or is moving along the slider.
import page
import ../drags { Drag, finger_slop }
import ./typing { leave_number_field }

// `before` is the setting when the finger landed, and `wanted` the one that the browser has given
// since. It gives none for a slider that was disabled.
data Grip { before: Int, wanted: Int? = none, is_sliding: Bool = false }

// `on.slide` hears each setting on the way, until `on.finish`. If the drag is canceled, it hears
// the first one again, and then comes `on.cancel`.
pub view RangeInput(setting: Int, on.slide: Int, on.finish, on.cancel, ...input) {
  var id = page.uuid()

  // A mouse's drag is left to the browser.
  var drag: Drag<Grip>? = none

  // The browser may go on moving the slider after it has taken the finger over.
  var is_scrolling = false

  fn begin(event: PointerEvent) {
    @is_scrolling = false
    if @drag is none and (event.touch or event.pen) {
      @drag = Drag(event, Grip { before: setting })
    }
  }

  fn hear(wanted: Int) {
    if edit @drag is some(drag) {
      drag.grip.wanted = wanted
      if not drag.grip.is_sliding { return }
    }

    if not @is_scrolling { on.slide(wanted) }
  }

  fn follow(event: PointerEvent) {
    var began = @drag else return
    if not began.is_by(event) or began.grip.is_sliding { return }
    way = began.way_to(event)
    if way.x.abs() <= max(finger_slop, way.y.abs()) { return }

    began.grip.is_sliding = true
    @drag = began
    await leave_number_field()
    drags.make_provisional(event)
    on.slide(began.grip.wanted else return)
  }

  // Ends the drag if it's this pointer's.
  fn release(event: PointerEvent) -> Grip? {
    if @drag is some(drag) and drag.is_by(event) { @drag.take()?.grip } else { none }
  }

  fn finish(event: PointerEvent) {
    wanted = release(event)?.wanted else return
    await leave_number_field()
    on.slide(wanted)

    // The browser sends no change of its own if the slider was held still.
    Window.report_change("range-{@id}")
  }

  fn cancel(event: PointerEvent) {
    grip = release(event) else return
    @is_scrolling = true
    if not grip.is_sliding { return }
    on.slide(grip.before)
    on.cancel()
  }

  <input
    id="range-{@id}"
    type="range"
    value={setting}
    on.pointerdown={begin(event)}
    on.input={hear(value)}
    on.pointermove={await follow(event)}
    on.pointerup={await finish(event)}
    on.pointercancel={cancel(event)}
    on.touchend={@is_scrolling = false}
    on.touchcancel={@is_scrolling = false}
    on.change={on.finish()}
    ...
  />
}
