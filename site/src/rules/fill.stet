// A tile holds exactly the dogs that were asked for, or says how many didn't fit. The dogs go in
// first and the fillers last, so a filler never takes a dog's place.
import ./tile { Piece, Stamp, Tile, begins_with }
import ./tuck { Opening, is_full, is_tucked }

pub fn dog_count(tile: Tile) -> Int { tile.pieces.count(piece => piece.stamp.motif is :dog(_)) }

// Lays those of the proposed dogs that really fit around the ones that are pinned.
pub fn lay_out(pinned: Tile, proposed: [Piece], wanted: Size) -> Tile {
  claim dog_count(result) <= max(wanted, dog_count(pinned)) and begins_with(result, pinned)
  claim every piece in result.pieces { pinned.pieces.has(piece) or proposed.has(piece) }

  var tile = pinned
  for piece in proposed {
    invariant dog_count(tile) <= max(wanted, dog_count(pinned)) and begins_with(tile, pinned)

    if dog_count(tile) < wanted { _ = tile.add(piece.stamp, piece.middle) }
  }

  tile
}

// Adds dogs until there are enough, and returns how many didn't fit.
pub fn top_up(edit tile: Tile, wanted: Size, dogs: [Stamp]) -> Size {
  proved require dog_count(tile) <= wanted
  require every stamp in dogs { stamp.motif is :dog(_) }
  claim dog_count(tile) + result == wanted and dog_count(tile) >= dog_count(old tile)
  claim every piece in tile.pieces { (old tile).pieces.has(piece) or dogs.has(piece.stamp) }
  claim begins_with(tile, old tile)

  // Nobody is told that a dog didn't fit while there's still room for one.
  claim result == 0 or is_full(tile, dogs)

  while dog_count(tile) < wanted {
    if tuck.tuck(edit tile, dogs) is none { break }
  }

  wanted - dog_count(tile)
}

// Returns the gap that the filler went into, or none if no gap can take it.
pub fn add_filler(edit tile: Tile, turns: [Stamp]) -> Opening? {
  require every stamp in turns { stamp.motif is :filler(_) }
  claim (result is none) == is_full(old tile, turns)
  claim if result is none { identical(tile, old tile) }
  claim if result is some(opening) { is_tucked(old tile, tile, turns, opening) }
  claim dog_count(tile) == dog_count(old tile)

  tuck.tuck(edit tile, turns)
}
