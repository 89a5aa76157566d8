// Lays the crowd's dogs on a tile, and makes up for any that it refuses.
import ../rules/fill { dog_count }
import ../rules/tile { Piece, Tile, begins_with }
import ./layout { Placement }
import ./placing { has_only_dogs, is_true, placed }
import ./promises { fits_nowhere }
import ./shapes { Shapes }
import ./turns { every_dog, full_tile }

// The tile has the dogs that are wanted, or else fewer and no room for another.
pub spec fn is_laid(shapes: Shapes, tile: Tile, wanted: Size) -> Bool {
  is_full = every pose in 0..shapes.dogs.size { fits_nowhere(shapes, placed(tile), :dog(pose)) }
  has_only_dogs(shapes, tile)
    and (dog_count(tile) == wanted or (dog_count(tile) < wanted and is_full))
}

pub fn lay_dogs(shapes: Shapes, pinned: Tile, loose: [Placement], wanted: Size) -> Tile {
  require dog_count(pinned) <= wanted
  claim dog_count(result) <= wanted and begins_with(result, pinned)
  claim if has_only_dogs(shapes, pinned) { is_laid(shapes, result, wanted) }

  var tile = fill.lay_out(pinned, proposals(shapes, loose), wanted)
  if dog_count(tile) < wanted { top_up(edit tile, shapes, wanted) }
  tile
}

pub fn top_up(edit tile: Tile, shapes: Shapes, wanted: Size) {
  proved require dog_count(tile) <= wanted
  claim dog_count(old tile) <= dog_count(tile) <= wanted and begins_with(tile, old tile)
  claim if has_only_dogs(shapes, old tile) { is_laid(shapes, tile, wanted) }

  dogs = every_dog(shapes, shapes.dogs.size)
  left_out = fill.top_up(edit tile, wanted, dogs)
  prove every pose in 0..shapes.dogs.size {
    if left_out > 0 and has_only_dogs(shapes, tile) {
      fits_nowhere(shapes, placed(tile), :dog(pose))
    }
  } by {
    full_tile(shapes, tile, dogs, :dog(pose))
  }
}

pub fn proposals(shapes: Shapes, dogs: [Placement]) -> List<Piece> {
  require every dog in dogs { dog.motif is :dog(_) }
  claim every piece in result {
    is_true(shapes, piece.stamp) and piece.stamp.motif is :dog(_)
  }

  dogs.map(dog => Piece { stamp: shapes.stamp(dog.motif, dog.turn), middle: dog.middle })
}
