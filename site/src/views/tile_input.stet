// Lets a mouse, a finger or the arrow keys choose and move a dog on the cloth.
import browser
import extra/zoomable { Zoom, Zoomable }
import ../cloth/artwork { Artwork }
import ../drags { Drag, finger_slop, mouse_slop }
import ../geometry/point { Point }
import ../packing/arrangement { Arrangement, Dog }
import ../packing/hand
import ../packing/shapes { Shapes }
import ./choice { Choice }
import ./tile_preview { TilePreview, place_of }
import ./typing { leave_number_field }

// Where on the cloth the pointer came down, and how the cloth lay in its frame.
data Grip { place: Point, zoom: Zoom }

table nudge(key: Str) -> (Int, Int)? {
  "ArrowLeft"  => (-1, 0)
  "ArrowRight" => (1, 0)
  "ArrowUp"    => (0, -1)
  "ArrowDown"  => (0, 1)
  else         => none
}

fn is_first_pointer(event: PointerEvent) -> Bool {
  browser.event_of(event.handle)?.as<browser.PointerEvent>()?.is_primary == true
}

// The cloth mustn't scroll from under the pointer, as it might with Window.focus.
fn focus_chosen_dog() {
  document.get_element_by_id("chosen-dog")?.as<SVGElement>()?.focus(prevent_scroll: true)
}

// A drag only drafts a move, and `on.put_down` hears it when it's finished. `children` are marks to
// lay over the cloth.
pub view TileInput(
  artwork: Artwork,
  shapes: Shapes,
  arrangement: Arrangement?,
  edit choice: Choice,
  children: view(),
  on.put_down: Dog,
) {
  live chosen = @choice.dog_in(arrangement)
  var drag: Drag<Grip>? = none
  var zoom = Zoom()

  fn begin(event: PointerEvent) {
    if not is_first_pointer(event) {
      // A second finger makes a pinch, unless the dog is already on its way.
      if @choice.draft is none { @drag = none } else { event.stop_propagation() }
      return
    }

    cancel()
    if event.button != 0 { return }
    place = place_of(event) else return
    dog = hand.dog_under(shapes, arrangement else return, place) else return

    // A typed number changes the dog that's chosen, and this may be a press on that very dog.
    was_chosen = dog == @chosen
    await leave_number_field()
    @choice = Choice { dog: if was_chosen { @choice.dog } else { dog } }
    focus_chosen_dog()
    @drag = Drag(event, Grip { place, zoom: @zoom })
  }

  fn follow(event: PointerEvent) {
    began = @drag else return

    // The frame has to hear every press, in case a pinch follows. So it has just panned, too.
    @zoom = began.grip.zoom
    if not began.is_by(event) { return }

    // Choosing a dog mustn't pin it.
    slop = if event.touch { finger_slop } else { mouse_slop }
    if @choice.draft is none and began.way_to(event).length() < slop { return }
    way = (place_of(event) else return) - began.grip.place
    @choice.draft =
      @chosen?.moved_by(way.x.round().to_int_clamped(), way.y.round().to_int_clamped())
  }

  fn finish(event: PointerEvent) {
    if @drag is some(drag) and drag.is_by(event) {
      @drag = none
      on.put_down(@choice.draft else return)
    }
  }

  fn cancel() {
    @drag = none
    @choice.draft = none
  }

  fn press_key(event: KeyEvent) {
    if event.key == "Escape" { return cancel() }
    (across, down) = nudge(event.key) else return
    if event.alt or event.ctrl or event.meta { return }
    event.prevent_default()
    cells = if event.shift { 10 } else { 1 }
    if @drag is none {
      on.put_down((@chosen else return).moved_by(across * cells, down * cells))
    }
  }

  <div
    class="preview"
    on.pointermove={follow(event)}
    on.pointerup={finish(event)}
    on.pointercancel={cancel()}
  >
    <Zoomable label="Fabric" fills={true} zoom={edit @zoom}>
      <TilePreview
        artwork={artwork}
        has_chosen_dog={@chosen is not none}
        on.pointerdown={await begin(event)}
        // On a dog, a finger doesn't scroll the page and a mouse doesn't focus the frame.
        on.touchstart={if @drag is not none { event.prevent_default() }}
        on.mousedown={if @drag is not none { event.prevent_default() }}
        on.keydown={press_key(event)}
      >
        children()
      </TilePreview>
    </Zoomable>
  </div>
}
