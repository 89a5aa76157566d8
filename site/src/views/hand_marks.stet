// Marks for arranging dogs. They're drawn only in One tile, and are never exported.
import ../packing/arrangement { Dog }

// Each pin's point is at its dog's middle.
pub view Pins(dogs: [Dog]) {
  for index, dog in dogs key index {
    <g class="pin" transform="translate({dog.middle.x} {dog.middle.y})">
      <line x2="2.4" y2="-4.6"/>
      <circle cx="2.8" cy="-5.4" r="2.4"/>
    </g>
  }
}
