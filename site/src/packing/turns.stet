// The turns at which a dog or a filler is tried in a gap.
import ../rules/grid { Cell }
import ../rules/motif { Motif, Turn }
import ../rules/tile { Stamp, Tile }
import ../rules/tuck
import ./layout { Placement }
import ./placing { are_true, is_true, placed, stamp_fits }
import ./promises { can_take, fits_nowhere, has_room, usual_turn }
import ./shapes { Shapes }

// They're 15 degrees apart, and every other one is mirrored.
pub fn every_turn(shapes: Shapes, motif: Motif) -> List<Stamp> {
  claim are_turns_of(shapes, result, motif)

  List.filled_by(24, step => shapes.stamp(motif, Turn {
    degrees: 7 + 15 * step,
    is_mirrored: step % 2 == 1,
  }))
}

pub fn every_dog(shapes: Shapes, poses: Size) -> List<Stamp> {
  claim every stamp in result { is_true(shapes, stamp) and stamp.motif is :dog(_) }
  claim every pose in 0..poses { has_every_turn(result, :dog(pose)) }

  var stamps = List<Stamp>()
  for pose in 0..poses { stamps.append(every_turn(shapes, :dog(pose))) }

  stamps
}

pub spec fn has_every_turn(stamps: [Stamp], motif: Motif) -> Bool {
  every step in 0..24 {
    any stamp in stamps { stamp.motif == motif and stamp.turn == usual_turn(step) }
  }
}

pub spec fn are_turns_of(shapes: Shapes, stamps: [Stamp], motif: Motif) -> Bool {
  has_every_turn(stamps, motif)
    and every stamp in stamps { is_true(shapes, stamp) and stamp.motif == motif }
}

pub proof fn same_room(shapes: Shapes, tile: Tile, stamps: [Stamp], motif: Motif, middle: Cell) {
  require are_true(shapes, tile.pieces) and has_every_turn(stamps, motif)
  require every stamp in stamps { is_true(shapes, stamp) }
  claim if can_take(shapes, placed(tile), motif, middle) { tuck.can_take(tile, stamps, middle) }

  prove every stamp in stamps {
    if has_room(shapes, placed(tile), Placement { motif: stamp.motif, turn: stamp.turn, middle }) {
      tile.has_room(stamp, middle)
    }
  } by {
    stamp_fits(shapes, tile, stamp, middle)
  }
}

pub proof fn full_tile(shapes: Shapes, tile: Tile, stamps: [Stamp], motif: Motif) {
  require are_true(shapes, tile.pieces) and has_every_turn(stamps, motif)
  require every stamp in stamps { is_true(shapes, stamp) }
  require tuck.is_full(tile, stamps)
  claim fits_nowhere(shapes, placed(tile), motif)

  prove every middle: Cell { not can_take(shapes, placed(tile), motif, middle) } by {
    same_room(shapes, tile, stamps, motif, middle)
  }
}
