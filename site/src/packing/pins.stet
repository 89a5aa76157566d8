// Decides which pins are kept, oldest first, and why the others are set aside.
import ../dog/pose { Pose }
import ../rules/tile { Tile }
import ./arrangement { Dog }
import ./layout { Layout, Placement }
import ./order { Order }
import ./placing { has_only_dogs, placed }
import ./promises { are_honored, clear_pins, fate_among, loses_no_pin }
import ./shapes { Shapes }

// A pin that isn't kept is set aside, for the first of these reasons that applies.
pub type Fate = kept | unticked | too_many | too_close

pub data Pin { dog: Dog, fate: Fate }

// What becomes of a pin if How many is no limit, and how many older pins are kept then.
data Standing { pin: Pin, older: Size }

// The tile has every pinned dog that's ticked and clear of the older ones, oldest first. It leaves
// How many out of account, so that asking for more dogs starts from the very same pins.
pub type Pinboard { pub readonly tile: Tile, standings: List<Standing> }

pub fn Pinboard.new(shapes: Shapes, poses: [Pose], pinned: [Dog]) -> Pinboard {
  claim has_only_dogs(shapes, result.tile) and result.tile.pieces.size <= pinned.size
  claim placed(result.tile) == clear_pins(shapes, poses, pinned)
  claim are_standings(shapes, poses, pinned, result.standings, placed(result.tile))

  var tile = Tile(), standings = List<Standing>()
  for done, dog in pinned {
    invariant has_only_dogs(shapes, tile) and tile.pieces.size <= done
    invariant placed(tile) == clear_pins(shapes, poses, pinned[..done])
    invariant are_standings(shapes, poses, pinned[..done], standings, placed(tile))

    older = tile.pieces.size
    fate: Fate = match dog.placement(poses) {
      some(at) => if placing.put(shapes, edit tile, at) { :kept } else { :too_close }
      none => :unticked
    }

    standings.push(Standing { pin: Pin { dog, fate }, older })
  }

  Pinboard { tile, standings }
}

// Each pin has its fate, and one that's kept comes just after the older ones in `kept`.
spec fn are_standings(
  shapes: Shapes,
  poses: [Pose],
  pinned: [Dog],
  standings: [Standing],
  kept: [Placement],
) -> Bool {
  standings.size == pinned.size and every index, standing in standings {
    (older, dog) = (clear_pins(shapes, poses, pinned[..index]), pinned[index])
    standing.pin == Pin { dog, fate: fate_among(shapes, poses, older, dog) }
      and standing.older == older.size
      and (standing.pin.fate != :kept
        or (standing.older < kept.size and dog.placement(poses) == some(kept[standing.older])))
  }
}

// What becomes of each pin when this many dogs are wanted.
pub fn Pinboard.pins(self, wanted: Size) -> List<Pin> {
  @standings.map(standing => {
    is_too_many = standing.older >= wanted and standing.pin.fate != :unticked
    if is_too_many { Pin { ..standing.pin, fate: :too_many } } else { standing.pin }
  })
}

// Whether one more pin would be ticked, and clear of all that are here.
pub fn Pinboard.has_room(self, shapes: Shapes, poses: [Pose], dog: Dog) -> Bool {
  dog.placement(poses) is some(at) and placing.fits(shapes, @tile, at)
}

// The first so many of the pinned dogs are there, or all of them if there are fewer.
pub spec fn has_first(placements: [Placement], pinned: [Placement], count: Int) -> Bool {
  every index, dog in pinned { index >= count or placements.has(dog) }
}

// It's the board that this order's pins make.
pub spec fn is_board_of(shapes: Shapes, order: Order, board: Pinboard) -> Bool {
  placed(board.tile) == clear_pins(shapes, order.poses, order.pinned())
    and are_standings(shapes, order.poses, order.pinned(), board.standings, placed(board.tile))
}

pub proof fn are_accounted_for(shapes: Shapes, order: Order, board: Pinboard, layout: Layout) {
  require is_board_of(shapes, order, board) and layout.pins == board.pins(order.toss.dogs)
  require has_first(layout.placements, placed(board.tile), order.toss.dogs)
  claim loses_no_pin(order, layout) and are_honored(shapes, order, layout.pins)
}
