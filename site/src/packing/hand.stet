// What a person can do to a tile by hand. Each step starts from the dogs that are on the cloth, and
// gives an arrangement to pack. `shapes` are always those of the arrangement's own settings.
import ../geometry/point { Point, heading }
import ../rules/grid { side }
import ./arrangement { Arrangement, Dog }
import ./layout { Layout }
import ./order { Order }
import ./pins { Pinboard }
import ./promises { clear_pins, fate_among }
import ./shapes { Shapes }

// Pins that are set aside aren't on the cloth, so this forgets them.
pub fn pick_up(layout: Layout) -> Arrangement {
  dogs = layout.dogs()
  pins = layout.kept_pins().map(dog => Size(dogs.find(dog) else panic("a kept pin is in the tile")))
  Arrangement {
    build: layout.order.build,
    poses: layout.order.poses,
    toss: layout.order.toss,
    dogs,
    pins,
  }
}

// What the next step starts from, when `layout` is on show and `order` is wanted. Steps can come
// faster than tiles are packed, so each builds on the last. It's none while dogs are being dealt.
pub fn within_reach(layout: Layout, order: Order) -> Arrangement? {
  if layout.order == order { return pick_up(layout) }
  if layout.order.settings() == order.settings() and order.is_as_left() {
    order.arrangement
  } else {
    none
  }
}

// A press this many cells from a dog still counts, so that a leg or a tail can be caught.
const near_enough = 1.5

// The dog at a point of the endless cloth, whichever repeat that's in.
pub fn dog_under(shapes: Shapes, arrangement: Arrangement, at: Point) -> Dog? {
  nearest = try arrangement.dogs.min_by(dog => cells_away(shapes, arrangement, dog, at))
  if cells_away(shapes, arrangement, nearest, at) <= near_enough { nearest } else { none }
}

fn cells_away(shapes: Shapes, arrangement: Arrangement, dog: Dog, at: Point) -> F64 {
  :dog(pose) = dog.placement(arrangement.poses)?.motif else return F64.infinity()
  scale = arrangement.toss.scale(:dog(pose))
  border = arrangement.toss.border_reach(:dog(pose))
  apart =
    Point(to_nearest_repeat(at.x - F64(dog.middle.x)), to_nearest_repeat(at.y - F64(dog.middle.y)))
  on_dog = apart.turned(heading(F64(-dog.turn.degrees))).mirrored_if(dog.turn.is_mirrored)
  from_border = shapes.cushions[pose].distance(on_dog * (1.0 / scale)) - border

  // A dog's middle, where its pin goes in, may be between its legs.
  min(from_border * scale, apart.length() - near_enough)
}

fn to_nearest_repeat(cells: F64) -> F64 { cells - F64(side) * (cells / F64(side)).round() }

// A dog that's pinned already keeps its age.
pub fn pin(take arrangement: Arrangement, index: Size) -> Arrangement {
  require index < arrangement.dogs.size

  if arrangement.pins.has(index) { return arrangement }
  Arrangement { ..arrangement, pins: arrangement.pins + [index] }
}

pub fn unpin(take arrangement: Arrangement, index: Size) -> Arrangement {
  Arrangement { ..arrangement, pins: arrangement.pins.filter(other => other != index) }
}

pub fn pin_all(take arrangement: Arrangement) -> Arrangement {
  var pinned = arrangement
  for index in 0..pinned.dogs.size { pinned = pin(pinned, index) }
  pinned
}

pub fn unpin_all(take arrangement: Arrangement) -> Arrangement {
  Arrangement { ..arrangement, pins: [] }
}

// The pinned dogs that one dog has to keep clear of.
pub fn obstacles(shapes: Shapes, arrangement: Arrangement, index: Size) -> Pinboard {
  Pinboard(shapes, arrangement.poses, unpin(arrangement, index).pinned())
}

// Puts one dog down another way, and pins it. This is none if a pinned dog is in the way.
pub fn change(shapes: Shapes, arrangement: Arrangement, index: Size, dog: Dog) -> Arrangement? {
  require index < arrangement.dogs.size

  // It's refused just if the pose is unticked, or the dog would lie on another that's pinned.
  spec others = clear_pins(shapes, arrangement.poses, unpin(arrangement, index).pinned())
  claim (result is none) == (fate_among(shapes, arrangement.poses, others, dog) != :kept)

  // No other dog changes, and no pin is lost or changes its age.
  claim if result is some(changed) {
    changed.dogs == arrangement.dogs[..index] + [dog] + arrangement.dogs[index + 1..]
      and changed.pins
        == if arrangement.pins.has(index) { arrangement.pins } else { arrangement.pins + [index] }
  }

  if not obstacles(shapes, arrangement, index).has_room(shapes, arrangement.poses, dog) {
    return none
  }

  var dogs = arrangement.dogs
  dogs[index] = dog
  pin(Arrangement { ..arrangement, dogs }, index)
}

// Whether some dog has yet to shuffle aside. Pinning or unpinning one then would change which.
pub fn is_tangled(shapes: Shapes, arrangement: Arrangement) -> Bool {
  Pinboard(shapes, arrangement.poses, arrangement.dogs).tile.pieces.size < arrangement.dogs.size
}
