// Goes between a tile's pieces, which have footprints, and the placements that a layout lists.
import ../rules/grid { Cell }
import ../rules/motif { Motif }
import ../rules/tile { Piece, Stamp, Tile, begins_with }
import ./layout { Placement }
import ./promises { fits_nowhere, has_room, is_taken, lies_on }
import ./shapes { Shapes }

pub fn placement_of(piece: Piece) -> Placement {
  Placement { motif: piece.stamp.motif, turn: piece.stamp.turn, middle: piece.middle }
}

pub fn fits(shapes: Shapes, tile: Tile, dog: Placement) -> Bool {
  claim if has_only_dogs(shapes, tile) { result == has_room(shapes, placed(tile), dog) }

  stamp = shapes.stamp(dog.motif, dog.turn)
  proof if has_only_dogs(shapes, tile) { stamp_fits(shapes, tile, stamp, dog.middle) }
  tile.has_room(stamp, dog.middle)
}

// Returns false if the dog would overlap another.
pub fn put(shapes: Shapes, edit tile: Tile, dog: Placement) -> Bool {
  proved require has_only_dogs(shapes, tile) and dog.motif is :dog(_)
  claim has_only_dogs(shapes, tile) and begins_with(tile, old tile)
  claim result == has_room(shapes, placed(old tile), dog)
  claim placed(tile) == if result { placed(old tile) + [dog] } else { placed(old tile) }

  stamp = shapes.stamp(dog.motif, dog.turn)
  proof stamp_fits(shapes, tile, stamp, dog.middle)
  tile.add(stamp, dog.middle)
}

pub spec fn placed(tile: Tile) -> [Placement] { tile.pieces.map(placement_of) }

// A stamp is true if its footprint is that of its own motif, at its own turn.
pub spec fn is_true(shapes: Shapes, stamp: Stamp) -> Bool {
  stamp == shapes.stamp(stamp.motif, stamp.turn)
}

pub spec fn are_true(shapes: Shapes, pieces: [Piece]) -> Bool {
  every piece in pieces { is_true(shapes, piece.stamp) }
}

pub spec fn has_only_dogs(shapes: Shapes, tile: Tile) -> Bool {
  are_true(shapes, tile.pieces) and every piece in tile.pieces { piece.stamp.motif is :dog(_) }
}

pub proof fn same_cells(shapes: Shapes, tile: Tile) {
  require are_true(shapes, tile.pieces)
  claim every cell: Cell { tile.is_taken(cell) == is_taken(shapes, placed(tile), cell) }
}

pub proof fn stamp_fits(shapes: Shapes, tile: Tile, stamp: Stamp, middle: Cell) {
  spec newcomer = Placement { motif: stamp.motif, turn: stamp.turn, middle }

  require are_true(shapes, tile.pieces) and is_true(shapes, stamp)

  claim has_room(shapes, placed(tile), newcomer) == tile.has_room(stamp, middle)

  same_cells(shapes, tile)
  prove every offset in stamp.footprint { lies_on(shapes, newcomer, middle.plus(offset)) }
}

pub proof fn no_room_is_gained(
  shapes: Shapes,
  before: [Placement],
  after: [Placement],
  motif: Motif,
) {
  require every placement in before { after.has(placement) }
  require fits_nowhere(shapes, before, motif)
  claim fits_nowhere(shapes, after, motif)
}
