// The One tile preview, where dogs are arranged and pinned by hand.
import browser
import extra/zoomable { Zoom, Zoomable }
import ../cloth/artwork { Artwork }
import ../drags { Drag, finger_slop, mouse_slop }
import ../geometry/point { Point }
import ../packing/arrangement { Arrangement, Dog }
import ../packing/hand
import ../packing/layout { Layout }
import ../packing/order { Order }
import ../packing/shapes { Shapes }
import ./dog_fields { DogFields }
import ./hand_marks { LeftBehind, Lifted, Pins }
import ./pin_fields { DogPicker, PinButtons }
import ./tile_preview { TilePreview, place_of }
import ./typing { leave_number_field }

// Where on the cloth the pointer came down, and how the cloth lay in its frame.
data Grip { place: Point, zoom: Zoom }

table nudge(key: Str) -> (Int, Int)? {
  "ArrowLeft"  => (-1, 0)
  "ArrowRight" => (1, 0)
  "ArrowUp"    => (0, -1)
  "ArrowDown"  => (0, 1)
  else         => none
}

fn is_first_pointer(event: PointerEvent) -> Bool {
  browser.event_of(event.handle)?.as<browser.PointerEvent>()?.is_primary == true
}

// The cloth mustn't scroll from under the pointer, as it might with Window.focus.
fn focus_chosen_dog() {
  document.get_element_by_id("chosen-dog")?.as<SVGElement>()?.focus(prevent_scroll: true)
}

// `layout` is on show, and may be behind `order`.
pub view Arranger(
  order: Order,
  layout: Layout,
  artwork: Artwork,
  tile_inches: Int,
  on.arrange: Arrangement,
) {
  live at_hand = hand.within_reach(layout, order)
  live settings = layout.order.settings()
  live shapes = Shapes(@settings)

  // Pins have to wait while dogs are shuffling aside.
  live is_shuffling =
    layout.order != order and @at_hand is some(dogs) and hand.is_tangled(@shapes, dogs)

  // A dog is known by how it lies, so it stays chosen for as long as nothing else moves it.
  var picked: Dog? = none
  live index: Size? = if @picked is some(dog) { @at_hand?.dogs.find(dog) } else { none }
  live chosen = if @index is none { none } else { @picked }

  // The chosen dog as it would be if the hand let go now.
  var held: Dog? = none
  live lifted = @chosen.map(dog => @held else dog)
  var was_refused = false
  live obstacles = if @at_hand is some(dogs) and @index is some(index) {
    some(hand.obstacles(@shapes, dogs, index))
  } else {
    none
  }

  live is_blocked = @held is some(dog)
    and @obstacles is some(pinned)
    and not pinned.has_room(@shapes, @settings.poses, dog)

  task forget_refusal {
    restart on order

    @was_refused = false
  }

  fn has_left(dog: Dog) -> Bool {
    (dog == @chosen and dog != @lifted) or (@at_hand is some(left) and not left.dogs.has(dog))
  }

  fn choose(dog: Dog?) {
    @picked = dog
    @held = none
    @was_refused = false
  }

  fn put_down(dog: Dog) {
    @held = none
    if dog == @chosen { return }
    changed = hand.change(@shapes, @at_hand else return, @index else return, dog)
    @was_refused = changed is none
    arrangement = changed else return
    @picked = dog
    on.arrange(arrangement)
  }

  var drag: Drag<Grip>? = none
  var zoom = Zoom()

  fn begin(event: PointerEvent) {
    if not is_first_pointer(event) {
      // A second finger makes a pinch, unless the dog is already on its way.
      if @held is none { @drag = none } else { event.stop_propagation() }
      return
    }

    cancel()
    if event.button != 0 { return }
    place = place_of(event) else return
    dog = hand.dog_under(@shapes, @at_hand else return, place) else return

    // A typed number changes the dog that's chosen, and this may be a press on that very dog.
    was_chosen = dog == @chosen
    await leave_number_field()
    choose(if was_chosen { @picked } else { dog })
    focus_chosen_dog()
    @drag = Drag(event, Grip { place, zoom: @zoom })
  }

  fn follow(event: PointerEvent) {
    began = @drag else return

    // The frame has to hear every press, in case a pinch follows. So it has just panned, too.
    @zoom = began.grip.zoom
    if not began.is_by(event) { return }
    pixels = began.way_to(event).length()
    if @held is none and pixels < (if event.touch { finger_slop } else { mouse_slop }) { return }
    way = (place_of(event) else return) - began.grip.place
    @held = @chosen?.moved_by(way.x.round().to_int_clamped(), way.y.round().to_int_clamped())
  }

  fn finish(event: PointerEvent) {
    if @drag is not some(drag) or not drag.is_by(event) { return }
    @drag = none
    if @held is some(dog) { put_down(dog) }
  }

  fn cancel() {
    @drag = none
    @held = none
  }

  fn press_key(event: KeyEvent) {
    if event.key == "Escape" { return cancel() }
    (across, down) = nudge(event.key) else return
    if event.alt or event.ctrl or event.meta { return }
    event.prevent_default()
    cells = if event.shift { 10 } else { 1 }
    if @drag is none {
      put_down((@chosen else return).moved_by(across * cells, down * cells))
    }
  }

  <div
    class="preview"
    on.pointermove={follow(event)}
    on.pointerup={finish(event)}
    on.pointercancel={cancel()}
  >
    <Zoomable label="Fabric" fills={true} zoom={edit @zoom}>
      <TilePreview
        artwork={artwork}
        has_chosen_dog={@chosen is not none}
        on.pointerdown={await begin(event)}
        // On a dog, a finger doesn't scroll the page and a mouse doesn't focus the frame.
        on.touchstart={if @drag is not none { event.prevent_default() }}
        on.mousedown={if @drag is not none { event.prevent_default() }}
        on.keydown={press_key(event)}
      >
        for at, dog in layout.dogs() key at {
          if has_left(dog) {
            <LeftBehind dog={dog} order={@settings} artwork={artwork}/>
          }
        }
        if @lifted is some(dog) {
          <Lifted dog={dog} order={@settings} artwork={artwork} is_blocked={@is_blocked}/>
        }
        <Pins dogs={@at_hand?.pinned() else layout.kept_pins()}/>
      </TilePreview>
    </Zoomable>
  </div>
  <div class="arranging" role="group" aria-label="Arranging">
    <DogPicker arrangement={@at_hand} index={@index} on.choose={choose(value)}/>
    <PinButtons
      arrangement={@at_hand}
      must_wait={@is_shuffling}
      index={@index}
      pins={order.pinned().size}
      on.arrange={on.arrange(value)}
    />
    <p class="notice" class.refusal={@is_blocked or @was_refused} aria-live="polite">
      if @is_blocked {
        "It can't go there: a pinned dog is in the way."
      } else if @was_refused and @held is none {
        "Not changed: a pinned dog is in the way."
      } else if @chosen is none {
        "Press on a dog to choose it."
      } else {
        "Drag it, or use the arrow keys. A change pins it."
      }
    </p>
    <DogFields
      dog={@lifted}
      poses={@settings.poses}
      tile_inches={tile_inches}
      // A typed number may just have changed the dog, and `chosen` waits for the new order.
      on.turn={@held = @picked?.turned_to(value)}
      on.finish_turn={put_down(@held else return)}
      on.cancel_turn={@held = none}
      on.put_down={put_down(value)}
    />
  </div>
}
