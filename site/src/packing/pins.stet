// Decides which pins are kept, oldest first, and why the others are set aside.
import ../dog/pose { Pose }
import ../rules/tile { Tile }
import ./arrangement { Dog }
import ./shapes { Shapes }

// A pin that isn't kept is set aside, for the first of these reasons that applies.
pub type Fate = kept | unticked | too_many | too_close

pub data Pin { dog: Dog, fate: Fate }

// What becomes of a pin if How many is no limit, and how many older pins are kept then.
data Standing { pin: Pin, older: Size }

// The tile has every pinned dog that's ticked and clear of the older ones, oldest first. It leaves
// How many out of account, so that asking for more dogs starts from the very same pins.
pub type Pinboard { pub readonly tile: Tile, standings: List<Standing> }

pub fn Pinboard.new(shapes: Shapes, poses: [Pose], pinned: [Dog]) -> Pinboard {
  var tile = Tile(), standings = List<Standing>()
  for dog in pinned {
    older = tile.pieces.size
    fate: Fate = match dog.placement(poses) {
      some(at) => if tile.add(shapes.stamp(at.motif, at.turn), at.middle) {
        :kept
      } else {
        :too_close
      }
      none => :unticked
    }

    standings.push(Standing { pin: Pin { dog, fate }, older })
  }

  Pinboard { tile, standings }
}

// What becomes of each pin when this many dogs are wanted.
pub fn Pinboard.pins(self, wanted: Size) -> List<Pin> {
  @standings.map(standing => {
    is_too_many = standing.older >= wanted and standing.pin.fate != :unticked
    if is_too_many { Pin { ..standing.pin, fate: :too_many } } else { standing.pin }
  })
}

// Whether one more pin would be ticked, and clear of all that are here.
pub fn Pinboard.has_room(self, shapes: Shapes, poses: [Pose], dog: Dog) -> Bool {
  at = dog.placement(poses) else return false
  @tile.has_room(shapes.stamp(at.motif, at.turn), at.middle)
}
