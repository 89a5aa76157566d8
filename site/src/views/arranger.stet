// The One tile preview, where dogs are arranged and pinned by hand.
import extra/zoomable { Zoomable }
import ../cloth/artwork { Artwork }
import ../packing/arrangement { Arrangement, Dog }
import ../packing/hand
import ../packing/layout { Layout }
import ../packing/order { Order }
import ../packing/shapes { Shapes }
import ./dog_fields { DogFields }
import ./hand_marks { LeftBehind, Lifted, Pins }
import ./pin_fields { DogPicker, PinButtons }
import ./tile_preview { TilePreview }

// `layout` is on show, and may be behind `order`.
pub view Arranger(
  order: Order,
  layout: Layout,
  artwork: Artwork,
  tile_inches: Int,
  on.arrange: Arrangement,
) {
  live at_hand = hand.within_reach(layout, order)
  live settings = layout.order.settings()
  live shapes = Shapes(@settings)

  // Pins have to wait while dogs are shuffling aside.
  live is_shuffling =
    layout.order != order and @at_hand is some(dogs) and hand.is_tangled(@shapes, dogs)

  // A dog is known by how it lies, so it stays chosen for as long as nothing else moves it.
  var picked: Dog? = none
  live index: Size? = if @picked is some(dog) { @at_hand?.dogs.find(dog) } else { none }
  live chosen = if @index is none { none } else { @picked }

  // The chosen dog as it would be if the hand let go now.
  var held: Dog? = none
  live lifted = @chosen.map(dog => @held else dog)
  var was_refused = false
  live obstacles = if @at_hand is some(dogs) and @index is some(index) {
    some(hand.obstacles(@shapes, dogs, index))
  } else {
    none
  }

  live is_blocked = @held is some(dog)
    and @obstacles is some(pinned)
    and not pinned.has_room(@shapes, @settings.poses, dog)

  fn has_left(dog: Dog) -> Bool {
    (dog == @chosen and dog != @lifted) or (@at_hand is some(left) and not left.dogs.has(dog))
  }

  fn choose(dog: Dog?) {
    @picked = dog
    @held = none
    @was_refused = false
  }

  fn put_down(dog: Dog) {
    @held = none
    if dog == @chosen { return }
    changed = hand.change(@shapes, @at_hand else return, @index else return, dog)
    @was_refused = changed is none
    arrangement = changed else return
    @picked = dog
    on.arrange(arrangement)
  }

  <div class="preview">
    <Zoomable label="Fabric" fills={true}>
      <TilePreview artwork={artwork}>
        for at, dog in layout.dogs() key at {
          if has_left(dog) {
            <LeftBehind dog={dog} order={@settings} artwork={artwork}/>
          }
        }
        if @lifted is some(dog) {
          <Lifted dog={dog} order={@settings} artwork={artwork} is_blocked={@is_blocked}/>
        }
        <Pins dogs={@at_hand?.pinned() else layout.kept_pins()}/>
      </TilePreview>
    </Zoomable>
  </div>
  <div class="arranging" role="group" aria-label="Arranging">
    <DogPicker arrangement={@at_hand} index={@index} on.choose={choose(value)}/>
    <PinButtons
      arrangement={@at_hand}
      must_wait={@is_shuffling}
      index={@index}
      pins={order.pinned().size}
      on.arrange={
        @was_refused = false
        on.arrange(value)
      }
    />
    <p class="notice" class.refusal={@is_blocked or @was_refused} aria-live="polite">
      if @is_blocked {
        "It can't go there: a pinned dog is in the way."
      } else if @was_refused and @held is none {
        "Not changed: a pinned dog is in the way."
      } else if @chosen is none {
        "Press on a dog to choose it."
      } else {
        "Drag it, or use the arrow keys. A change pins it."
      }
    </p>
    <DogFields
      dog={@lifted}
      poses={@settings.poses}
      tile_inches={tile_inches}
      on.hold={@held = value}
      on.put_down={put_down(value)}
    />
  </div>
}
