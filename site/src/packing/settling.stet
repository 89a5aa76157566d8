// Settles as many dogs as it can, in such a way that asking for more never holds fewer.
import ../rules/fill { dog_count }
import ../rules/grid
import ../rules/motif { Turn }
import ../rules/tile { Tile, begins_with }
import ./crowd { Crowd }
import ./laying { is_laid, lay_dogs, proposals, top_up }
import ./pins { has_first }
import ./placing { has_only_dogs, placed }
import ./shapes { Shapes }
import ./start { Start }

part proofs/settling

// No jostling nests dogs more closely than this, so it would be wasted on any more of them.
const most_coverage = 0.7

// Once more dogs than this are left out, there's little hope of squeezing another in.
const most_to_squeeze = 3

// The dogs on a tile, and the crowd that goes on proposing places for them.
pub data Litter { crowd: Crowd, tile: Tile }

// Tosses all the loose dogs at once. If they don't fit, it starts from the very tile that asking
// for one fewer gives, which is why asking for more can't hold fewer.
pub fn settle_dogs(shapes: Shapes, start: Start, wanted: Size) -> Litter {
  proved require is_laid(shapes, start.tile, start.asked)
  claim is_laid(shapes, result.tile, wanted)
  claim has_first(placed(result.tile), placed(start.board.tile), wanted)
  claim wanted != start.asked or result.tile.pieces == start.tile.pieces
  claim identical(settled(shapes, start, wanted), some(result))

  if wanted <= start.asked { return cut_to(start, wanted) }
  toss_all(shapes, start, wanted)
    else with_another(shapes, start.board.tile, settle_dogs(shapes, start, wanted - 1), wanted)
}

// The dogs that were left in place, without any that are too many. The loose ones go first.
fn cut_to(start: Start, wanted: Size) -> Litter {
  claim result.tile.pieces == start.tile.pieces[..min(wanted, start.tile.pieces.size)]

  tile = start.tile.first(min(wanted, start.tile.pieces.size))
  Litter { crowd: start.crowd_of(tile), tile }
}

// This is none unless they all fit.
fn toss_all(shapes: Shapes, start: Start, wanted: Size) -> Litter? {
  claim if result is some(litter) {
    dog_count(litter.tile) == wanted
      and begins_with(litter.tile, start.board.tile)
      and (has_only_dogs(shapes, litter.tile) or not has_only_dogs(shapes, start.board.tile))
  }

  if not may_fit(shapes, wanted) { return none }
  crowd = start.crowd_of(start.board.tile).tossed(wanted)
  tile = fill.lay_out(start.board.tile, proposals(shapes, crowd.loose()), wanted)
  if dog_count(tile) == wanted { Litter { crowd, tile } } else { none }
}

// Looks for room for one more dog than `fewer` was asked to hold.
fn with_another(shapes: Shapes, pinned: Tile, fewer: Litter, wanted: Size) -> Litter {
  claim dog_count(fewer.tile) <= dog_count(result.tile) <= max(wanted, dog_count(fewer.tile))
  claim if wanted > 0
      and is_laid(shapes, fewer.tile, wanted - 1)
      and has_only_dogs(shapes, pinned) {
    is_laid(shapes, result.tile, wanted)
  }

  claim begins_with(result.tile, fewer.tile) or begins_with(result.tile, pinned)

  var crowd = fewer.crowd, tile = fewer.tile

  // A tile that left a dog out is full already.
  if dog_count(tile) == wanted - 1 { top_up(edit tile, shapes, wanted) }
  if wanted - dog_count(tile) <= most_to_squeeze and crowd.squeeze_in() {
    squeezed = lay_dogs(shapes, pinned, crowd.loose(), wanted)
    if dog_count(squeezed) >= dog_count(tile) { tile = squeezed }
  }

  Litter { crowd, tile }
}

fn may_fit(shapes: Shapes, dogs: Size) -> Bool {
  cells_each = F64(shapes.dogs.sum(dog => dog.footprint(Turn {}).size)) / F64(shapes.dogs.size)
  F64(dogs) * cells_each <= most_coverage * F64(grid.side * grid.side)
}
