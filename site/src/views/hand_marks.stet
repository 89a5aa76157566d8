// Marks for arranging dogs. They're drawn only in One tile, and are never exported.
import ../art/dye { color_of }
import ../cloth/artwork { Artwork, Spot }
import ../packing/arrangement { Dog }
import ../packing/order { Order }

// Each pin's point is at its dog's middle.
pub view Pins(dogs: [Dog]) {
  for index, dog in dogs key index {
    <g class="pin" transform="translate({dog.middle.x} {dog.middle.y})">
      <line x2="2.4" y2="-4.6"/>
      <circle cx="2.8" cy="-5.4" r="2.4"/>
    </g>
  }
}

// Washes out a dog and its border, which are still on the cloth, though the hand has moved it.
pub view LeftBehind(dog: Dog, order: Order, artwork: Artwork) {
  if dog.placement(order.poses) is some(at) and at.motif is :dog(pose) {
    border = artwork.plates[pose].border
    <path
      class="left-behind"
      d={outline(artwork, pose)}
      transform={Spot(at, order.toss.scale(at.motif)).transform()}
      fill="{color_of(artwork.ground)}"
      stroke="{color_of(artwork.ground)}"
      stroke-width={border?.width else 0.0}
      stroke-linejoin="round"
    />
  }
}

// The chosen dog, with a ring around it and its border.
pub view Lifted(dog: Dog, order: Order, artwork: Artwork, is_blocked: Bool) {
  if dog.placement(order.poses) is some(at) and at.motif is :dog(pose) {
    scale = order.toss.scale(at.motif)
    hidden = 2.0 * F64(order.toss.border)
    <g class="lifted" class.blocked={is_blocked} transform={Spot(at, scale).transform()}>
      <path class="ring-shadow" d={outline(artwork, pose)} stroke-width={hidden + 4.4 / scale}/>
      <path class="ring" d={outline(artwork, pose)} stroke-width={hidden + 3.2 / scale}/>
      <use href="#plate-{pose}"/>
    </g>
  }
}

fn outline(artwork: Artwork, pose: Size) -> Text {
  artwork.plates[pose].picture.map(layer => layer.outline).join("")
}
