// What becomes of a number that's still being typed when a finger goes on to something else.
import browser

// Sends a number that's still being typed, as Enter would. A mouse's press does that by itself, but
// a finger's doesn't, so await this before a finger chooses a dog or changes the design.
pub fn leave_number_field() {
  field = document.query_selector("[type='number']:focus")?.as<HTMLElement>() else return
  field.blur()

  // The field's handler can't run until the caller's has ended or is waiting.
  await next_draw()
}
