// The words in which `pack` states its rules. They speak only of a layout's placements, which
// are what the page draws, and work out each footprint afresh from the order's shapes.
import ../dog/pose { Pose }
import ../rules/gaps { GapSize, separation }
import ../rules/grid { Cell, Offset, side }
import ../rules/motif { Filler, Motif, Turn }
import ./arrangement { Dog }
import ./layout { Layout, Placement }
import ./order { Order, Toss }
import ./pins { Fate, Pin }
import ./shapes { Shapes }

pub spec fn lies_on(shapes: Shapes, placement: Placement, cell: Cell) -> Bool {
  any offset in shapes.stamp(placement.motif, placement.turn).footprint {
    placement.middle.plus(offset) == cell
  }
}

pub spec fn is_taken(shapes: Shapes, placements: [Placement], cell: Cell) -> Bool {
  any placement in placements { lies_on(shapes, placement, cell) }
}

// No two shapes share a cell, even across the tile's edges.
pub spec fn are_apart(shapes: Shapes, placements: [Placement]) -> Bool {
  opaque

  every later in 0..placements.size {
    every earlier in 0..later {
      every cell: Cell {
        not (lies_on(shapes, placements[earlier], cell)
          and lies_on(shapes, placements[later], cell))
      }
    }
  }
}

// What that means on the printed cloth, with no wrapping. If a shape that's shifted by whole tiles
// shares a cell with some shape, that's itself, and it hasn't moved.
pub proof fn stay_apart_on_the_cloth(
  shapes: Shapes,
  placements: [Placement],
  first: Size,
  second: Size,
  a: Offset,
  b: Offset,
  across: Int,
  down: Int,
) {
  require are_apart(shapes, placements) and first < placements.size and second < placements.size

  spec one = placements[first]
  spec other = placements[second]

  require shapes.stamp(one.motif, one.turn).footprint.has(a)
  require shapes.stamp(other.motif, other.turn).footprint.has(b)
  require one.middle.x + a.x + across * side == other.middle.x + b.x
  require one.middle.y + a.y + down * side == other.middle.y + b.y

  claim first == second and across == 0 and down == 0

  shared = one.middle.plus(a)
  prove shared == other.middle.plus(b)
  prove lies_on(shapes, one, shared) and lies_on(shapes, other, shared)
}

// The 24 turns that a shape is tried at are 15 degrees apart, and every other one is mirrored.
pub spec fn usual_turn(step: Int) -> Turn {
  require 0 <= step < 24

  Turn { degrees: 7 + 15 * step, is_mirrored: step % 2 == 1 }
}

pub spec fn has_room(shapes: Shapes, placements: [Placement], newcomer: Placement) -> Bool {
  every cell: Cell {
    not (lies_on(shapes, newcomer, cell) and is_taken(shapes, placements, cell))
  }
}

pub spec fn can_take(shapes: Shapes, placements: [Placement], motif: Motif, middle: Cell) -> Bool {
  any step in 0..24 {
    has_room(shapes, placements, Placement { motif, turn: usual_turn(step), middle })
  }
}

pub spec fn fits_nowhere(shapes: Shapes, placements: [Placement], motif: Motif) -> Bool {
  opaque

  every middle: Cell { not can_take(shapes, placements, motif, middle) }
}

pub spec fn dogs_among(placements: [Placement]) -> [Placement] {
  placements.filter(placement => placement.motif is :dog(_))
}

// If a dog was left out, no chosen pose fits among the dogs that are there. Fillers are no excuse.
pub spec fn turns_no_dog_away(shapes: Shapes, layout: Layout) -> Bool {
  layout.dogs_left_out == 0 or every pose in 0..layout.order.poses.size {
    fits_nowhere(shapes, dogs_among(layout.placements), :dog(pose))
  }
}

// No shape is inside the circle around `center` whose radius squared is `size`.
pub spec fn is_clear(shapes: Shapes, placements: [Placement], center: Cell, size: Int) -> Bool {
  every cell: Cell {
    if is_taken(shapes, placements, cell) { size <= separation(center, cell) }
  }
}

// The gap at a cell is the largest such circle.
pub spec fn is_gap(shapes: Shapes, placements: [Placement], center: Cell, size: Int) -> Bool {
  is_clear(shapes, placements, center, size) and every other: GapSize {
    if is_clear(shapes, placements, center, other) { other <= size }
  }
}

// A filler's gap has exactly this size, and no gap that could take it is larger.
pub spec fn took_largest_gap(
  shapes: Shapes,
  before: [Placement],
  filler: Placement,
  size: Int,
) -> Bool {
  opaque

  is_gap(shapes, before, filler.middle, size) and every center: Cell {
    every other: GapSize {
      if can_take(shapes, before, filler.motif, center)
          and is_clear(shapes, before, center, other) {
        other <= size
      }
    }
  }
}

// The dogs come first. Each shape after them is a filler, in the largest gap that those before it
// left.
pub spec fn are_tucked(shapes: Shapes, placements: [Placement], sizes: [GapSize]) -> Bool {
  opaque

  dogs = placements.size - sizes.size
  dogs >= 0 and every index, placement in placements {
    if index < dogs {
      placement.motif is :dog(_)
    } else {
      placement.motif is :filler(_)
        and took_largest_gap(shapes, placements[..index], placement, sizes[index - dogs])
    }
  }
}

pub spec fn count_of(placements: [Placement], filler: Filler) -> Int {
  placements.count(placement => placement.motif == :filler(filler))
}

// Each kind is there as often as was asked, or else less often, and no gap is left for another.
pub spec fn turns_no_filler_away(shapes: Shapes, placements: [Placement], toss: Toss) -> Bool {
  opaque

  every filler: Filler {
    count_of(placements, filler) == toss.wanted(filler)
      or (count_of(placements, filler) < toss.wanted(filler)
        and fits_nowhere(shapes, placements, :filler(filler)))
  }
}

// The tile has a dog with just this pose, turn, flip and middle.
pub spec fn is_on_cloth(poses: [Pose], placements: [Placement], dog: Dog) -> Bool {
  any placement in placements {
    placement.motif is :dog(pose)
      and pose < poses.size
      and (poses[pose].nap, placement.turn, placement.middle) == (dog.nap, dog.turn, dog.middle)
  }
}

// No pinned dog is moved or lost without a word.
pub spec fn loses_no_pin(order: Order, layout: Layout) -> Bool {
  layout.pins.map(pin => pin.dog) == order.pinned() and every pin in layout.pins {
    pin.fate != :kept or is_on_cloth(order.poses, layout.placements, pin.dog)
  }
}

// Going from the oldest, each pinned dog that's ticked and clear of those that were taken before
// it.
pub spec fn clear_pins(shapes: Shapes, poses: [Pose], pinned: [Dog]) -> [Placement] {
  newest = pinned.last() else return []
  older = clear_pins(shapes, poses, pinned[..pinned.size - 1])
  if newest.placement(poses) is some(at) and has_room(shapes, older, at) {
    older + [at]
  } else {
    older
  }
}

pub spec fn fate_among(shapes: Shapes, poses: [Pose], older: [Placement], dog: Dog) -> Fate {
  at = dog.placement(poses) else return :unticked
  if has_room(shapes, older, at) { :kept } else { :too_close }
}

// A pin is set aside just if its pose is unticked, older pins fill How many, or it's too close to
// an older one that's kept.
pub spec fn are_honored(shapes: Shapes, order: Order, pins: [Pin]) -> Bool {
  pins.size == order.pinned().size and every index, pin in pins {
    older = clear_pins(shapes, order.poses, order.pinned()[..index])
    fate = fate_among(shapes, order.poses, older, order.pinned()[index])
    pin.fate == if fate != :unticked and older.size >= order.toss.dogs { :too_many } else { fate }
  }
}

// Each loose dog is still there, unless it lay on a pinned one or on a loose one before it.
pub spec fn stay_put(
  shapes: Shapes,
  pinned: [Placement],
  loose: [Placement],
  placements: [Placement],
) -> Bool {
  every index, dog in loose {
    placements.has(dog)
      or not has_room(shapes, pinned, dog)
      or not has_room(shapes, loose[..index], dog)
  }
}
