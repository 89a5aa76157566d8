// The One tile preview, where dogs are arranged and pinned by hand.
import ../cloth/artwork { Artwork }
import ../packing/arrangement { Arrangement, Dog }
import ../packing/hand
import ../packing/layout { Layout }
import ../packing/order { Order }
import ../packing/shapes { Shapes }
import ./choice { Choice }
import ./dog_fields { DogFields }
import ./hand_marks { LeftBehind, Lifted, Pins }
import ./pin_fields { DogPicker, PinButtons }
import ./tile_input { TileInput }

// `layout` is on show, and may be behind `order`.
pub view Arranger(
  order: Order,
  layout: Layout,
  artwork: Artwork,
  tile_inches: Int,
  on.arrange: Arrangement,
) {
  live at_hand = hand.within_reach(layout, order)
  live settings = layout.order.settings()
  live shapes = Shapes(@settings)

  // Pins have to wait while dogs are shuffling aside.
  live is_shuffling =
    layout.order != order and @at_hand is some(dogs) and hand.is_tangled(@shapes, dogs)

  var choice = Choice {}
  live index = @choice.index_in(@at_hand)
  live shown = @choice.dog_in(@at_hand).map(dog => @choice.draft else dog)

  live obstacles = if @at_hand is some(dogs) and @index is some(index) {
    some(hand.obstacles(@shapes, dogs, index))
  } else {
    none
  }

  live is_blocked = @choice.draft is some(dog)
    and @obstacles is some(pinned)
    and not pinned.has_room(@shapes, @settings.poses, dog)

  task forget_refusal {
    restart on order

    @choice.was_refused = false
  }

  fn put_down(dog: Dog) {
    on.arrange(@choice.put_down(@shapes, @at_hand, dog) else return)
  }

  fn has_left(dog: Dog) -> Bool {
    @at_hand is some(left) and (@choice.has_moved(dog) or not left.dogs.has(dog))
  }

  <TileInput
    artwork={artwork}
    shapes={@shapes}
    arrangement={@at_hand}
    choice={edit @choice}
    on.put_down={put_down(value)}
  >
    for at, dog in layout.dogs() key at {
      if has_left(dog) {
        <LeftBehind dog={dog} order={@settings} artwork={artwork}/>
      }
    }
    if @shown is some(dog) {
      <Lifted dog={dog} order={@settings} artwork={artwork} is_blocked={@is_blocked}/>
    }
    <Pins dogs={@at_hand?.pinned() else layout.kept_pins()}/>
  </TileInput>
  <div class="arranging" role="group" aria-label="Arranging">
    <DogPicker arrangement={@at_hand} index={@index} on.choose={@choice = Choice { dog: value }}/>
    <PinButtons
      arrangement={@at_hand}
      must_wait={@is_shuffling}
      index={@index}
      pins={order.pinned().size}
      on.arrange={on.arrange(value)}
    />
    <Notice choice={@choice} has_dog={@index is not none} is_blocked={@is_blocked}/>
    <DogFields
      dog={@shown}
      poses={@settings.poses}
      tile_inches={tile_inches}
      // A typed number may just have changed the dog, and `shown` waits for the new order.
      on.turn={@choice.draft = @choice.dog?.turned_to(value)}
      on.finish_turn={put_down(@choice.draft else return)}
      on.cancel_turn={@choice.draft = none}
      on.put_down={put_down(value)}
    />
  </div>
}

view Notice(choice: Choice, has_dog: Bool, is_blocked: Bool) {
  <p class="notice" class.refusal={is_blocked or choice.was_refused} aria-live="polite">
    if is_blocked {
      "It can't go there: a pinned dog is in the way."
    } else if choice.was_refused and choice.draft is none {
      "Not changed: a pinned dog is in the way."
    } else if has_dog {
      "Drag it, or use the arrow keys. A change pins it."
    } else {
      "Press on a dog to choose it."
    }
  </p>
}
