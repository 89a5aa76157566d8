// Carries what the rules say of a tile's gaps over to the placements that are taken from it.
part of fillers

spec fn times_in(queue: [Filler], kind: Filler) -> Int { queue.count(filler => filler == kind) }

proof fn same_gap(shapes: Shapes, tile: Tile, center: Cell, size: Int) {
  require are_true(shapes, tile.pieces) and gaps.is_gap(tile, center, size)
  claim is_gap(shapes, placed(tile), center, size)

  same_cells(shapes, tile)
}

proof fn same_largest_gap(
  shapes: Shapes,
  tile: Tile,
  stamps: [Stamp],
  opening: Opening,
  filler: Placement,
) {
  require are_true(shapes, tile.pieces) and are_turns_of(shapes, stamps, filler.motif)
  require tuck.is_largest(tile, stamps, opening) and filler.middle == opening.center
  claim took_largest_gap(shapes, placed(tile), filler, opening.size)

  same_gap(shapes, tile, opening.center, opening.size)
  prove every center: Cell {
    every other: GapSize {
      if can_take(shapes, placed(tile), filler.motif, center)
          and is_clear(shapes, placed(tile), center, other) {
        other <= opening.size
      }
    }
  } by {
    same_room(shapes, tile, stamps, filler.motif, center)
    same_gap(shapes, tile, center, gaps.measure(tile).at(center))
  }
}

proof fn shuffled_turns(shapes: Shapes, before: [Stamp], after: [Stamp], motif: Motif) {
  require are_turns_of(shapes, before, motif) and is_permutation(after, before)
  claim are_turns_of(shapes, after, motif)
}

proof fn no_fillers_yet(shapes: Shapes, dogs: [Placement]) {
  require are_tucked(shapes, dogs, [])
  claim every kind: Filler { count_of(dogs, kind) == 0 }
}

proof fn filler_added(
  shapes: Shapes,
  before: Tile,
  after: Tile,
  stamps: [Stamp],
  kind: Filler,
  opening: Opening,
  sizes: [GapSize],
) {
  require are_true(shapes, before.pieces) and are_tucked(shapes, placed(before), sizes)
  require are_turns_of(shapes, stamps, :filler(kind))
    and tuck.is_tucked(before, after, stamps, opening)

  spec filler = Placement {
    motif: :filler(kind),
    turn: stamps[opening.turn].turn,
    middle: opening.center,
  }

  claim placed(after) == placed(before) + [filler]
  claim are_true(shapes, after.pieces)
  claim are_tucked(shapes, placed(after), sizes + [opening.size])
  claim every other: Filler {
    count_of(placed(after), other)
      == count_of(placed(before), other) + if other == kind { 1 } else { 0 }
  }

  claim every motif: Motif {
    if fits_nowhere(shapes, placed(before), motif) { fits_nowhere(shapes, placed(after), motif) }
  }

  same_largest_gap(shapes, before, stamps, opening, filler)
  prove every motif: Motif {
    if fits_nowhere(shapes, placed(before), motif) { fits_nowhere(shapes, placed(after), motif) }
  } by {
    no_room_is_gained(shapes, placed(before), placed(after), motif)
  }
}
