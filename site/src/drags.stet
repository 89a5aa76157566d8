// What the drags of a dog, a pose and a slider have in common. A view begins its drag and follows
// it, and then either finishes it, which keeps the change, or cancels it, which doesn't.
import ./geometry/point { Point }

// A press may slip this many pixels and still be only a press.
pub const mouse_slop = 3.0
pub const finger_slop = 8.0

// A drag belongs to the pointer that began it. `grip` is whatever else its view has to remember.
pub type Drag<T> { pointer: Int, start: Point, pub grip: T }

pub fn Drag.new<T>(event: PointerEvent, take grip: T) -> Drag<T> {
  Drag { pointer: event.id, start: Point(event.client_x, event.client_y), grip }
}

pub fn Drag.is_by(self, event: PointerEvent) -> Bool { @pointer == event.id }

// From where the pointer came down to where it is now, in pixels.
pub fn Drag.way_to(self, event: PointerEvent) -> Point {
  Point(event.client_x, event.client_y) - @start
}

var provisional: Drag<()>? = none
pub live is_provisional = @provisional is not none

// A drag that changes the design as it goes may yet be canceled. So it calls this, and until its
// pointer has gone, the design isn't a step of Undo, and isn't saved for other tabs to take as one.
pub fn make_provisional(event: PointerEvent) { @provisional = Drag(event, ()) }

// Goes round the whole page, so it hears a pointer go even if the view that it was dragging in has
// gone first. `on.finish` comes after each click, key or drag that's complete.
// allow(a11y): It's no control, and only hears the clicks of those inside it.
pub view Inputs(children: view(), on.finish, ...div) {
  // A stray key or finger doesn't cut a drag in two.
  fn finish() {
    if not @is_provisional { on.finish() }
  }

  fn release(event: PointerEvent) {
    if @provisional is some(drag) and drag.is_by(event) { @provisional = none }
    finish()
  }

  <div
    on.click={finish()}
    on.change={finish()}
    on.keyup={finish()}
    on.pointerup={release(event)}
    on.pointercancel={release(event)}
    ...
  >
    children()
  </div>
}
