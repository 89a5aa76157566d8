// A drag that changes the design as it goes may yet be canceled. So until its pointer has gone, it
// isn't a step of Undo, and isn't saved for other tabs to take as one.
var pointer: Int? = none
pub live is_under_way = @pointer is not none

pub fn begin(event: PointerEvent) { @pointer = event.id }

pub fn end(event: PointerEvent) {
  if @pointer == event.id { @pointer = none }
}
