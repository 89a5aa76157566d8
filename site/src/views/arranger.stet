// The One tile preview, where dogs are arranged and pinned by hand.
import extra/zoomable { Zoomable }
import ../cloth/artwork { Artwork }
import ../packing/arrangement { Arrangement }
import ../packing/hand
import ../packing/layout { Layout }
import ../packing/order { Order }
import ../packing/shapes { Shapes }
import ./hand_marks { Pins }
import ./tile_preview { TilePreview }

// `layout` is on show, and may be behind `order`.
pub view Arranger(order: Order, layout: Layout, artwork: Artwork, on.arrange: Arrangement) {
  live at_hand = hand.within_reach(layout, order)
  live settings = layout.order.settings()
  live shapes = Shapes(@settings)

  // Pins have to wait while dogs are shuffling aside.
  live to_pin = if layout.order != order
      and @at_hand is some(dogs)
      and hand.is_tangled(@shapes, dogs) {
    none
  } else {
    @at_hand
  }

  <div class="preview">
    <Zoomable label="Fabric" fills={true}>
      <TilePreview artwork={artwork}>
        <Pins dogs={@at_hand?.pinned() else layout.kept_pins()}/>
      </TilePreview>
    </Zoomable>
  </div>
  <div class="arranging" role="group" aria-label="Arranging">
    <button
      class="small"
      disabled={@to_pin is not some(dogs) or dogs.loose().is_empty()}
      on.click={on.arrange(hand.pin_all(@to_pin else return))}
    >
      "Pin all"
    </button>
    <button
      class="small"
      disabled={@to_pin is none or order.pinned().is_empty()}
      on.click={on.arrange(hand.unpin_all(@to_pin else return))}
    >
      "Unpin all"
    </button>
  </div>
}
