// Carries what the rules say of a tile over to the placements that are taken from it.
part of pack

// What every try at a tile has, whether or not it's the one that's kept.
spec fn is_finished(order: Order, shapes: Shapes, layout: Layout) -> Bool {
  layout.order == order
    and are_apart(shapes, layout.placements)
    and layout.dog_count() + layout.dogs_left_out == order.toss.dogs
    and turns_no_dog_away(shapes, layout)
    and are_tucked(shapes, layout.placements, layout.gaps)
    and turns_no_filler_away(shapes, layout.placements, order.toss)
    and identical(layout.stripes, find_stripes(layout.placements, order, shapes))
}

// The tile has the dogs that are wanted, or else fewer and no room for another.
spec fn is_laid(shapes: Shapes, tile: Tile, wanted: Size) -> Bool {
  is_full = every pose in 0..shapes.dogs.size { fits_nowhere(shapes, placed(tile), :dog(pose)) }
  has_only_dogs(shapes, tile)
    and (dog_count(tile) == wanted or (dog_count(tile) < wanted and is_full))
}

spec fn is_start_of(order: Order, shapes: Shapes, start: Start) -> Bool {
  pins.is_board_of(shapes, order, start.board)
    and is_laid(shapes, start.tile, start.asked)
    and stay_put(shapes, placed(start.board.tile), order.loose(), placed(start.tile))
    and if order.in_force() is some(arrangement) { start.asked == arrangement.toss.dogs }
}

proof fn same_dogs(shapes: Shapes, before: Tile, after: Tile, wanted: Size) {
  require is_laid(shapes, before, wanted) and is_permutation(after.pieces, before.pieces)
  claim is_laid(shapes, after, wanted) and dog_count(after) == dog_count(before)
  claim every dog in placed(before) { placed(after).has(dog) }

  prove every pose in 0..shapes.dogs.size {
    if fits_nowhere(shapes, placed(before), :dog(pose)) {
      fits_nowhere(shapes, placed(after), :dog(pose))
    }
  } by {
    no_room_is_gained(shapes, placed(before), placed(after), :dog(pose))
  }
}

// What `settle_dogs` gives, or none if it doesn't return. A proof can't look into recursive code,
// so this gives it the outline.
spec fn settled(shapes: Shapes, start: Start, wanted: Size) -> Litter? {
  claim if result is some(litter) { dog_count(litter.tile) <= wanted }

  if wanted <= start.asked {
    if not (start.cut_to(wanted) returns _) { return none }
    return start.cut_to(wanted)
  }

  if not (toss_all(shapes, start, wanted) returns _) { return none }
  if toss_all(shapes, start, wanted) is some(litter) { return litter }
  fewer = try settled(shapes, start, wanted - 1)
  if not (with_another(shapes, start.board.tile, fewer, wanted) returns _) { return none }
  with_another(shapes, start.board.tile, fewer, wanted)
}

spec fn settles(order: Order, dogs: Int) -> Bool {
  Shapes(order) returns _
    and Start(order, Shapes(order)) returns _
    and settled(Shapes(order), Start(order, Shapes(order)), order.toss.dogs) is some(litter)
    and dog_count(litter.tile) == dogs
}

proof fn settles_no_fewer(shapes: Shapes, start: Start, fewer: Size, more: Size) {
  require fewer <= more and has_only_dogs(shapes, start.tile)
  claim if settled(shapes, start, fewer) is some(less)
      and settled(shapes, start, more) is some(most) {
    dog_count(less.tile) <= dog_count(most.tile)
  }

  if fewer < more { settles_no_fewer(shapes, start, fewer, more - 1) }
}

proof fn more_settle(order: Order, more: DogCount, less: Int, most: Int) {
  spec larger = Order { ..order, toss: Toss { ..order.toss, dogs: more } }

  require more >= order.toss.dogs and settles(order, less) and settles(larger, most)

  claim most >= less

  prove identical(Shapes(larger), Shapes(order))
  settles_no_fewer(Shapes(order), Start(order, Shapes(order)), order.toss.dogs, more)
}
