// The steps from what's proved of each stage to the claims on `pack`.
part of pack

// What every try at a tile has, whether or not it's the one that's kept.
spec fn is_finished(order: Order, shapes: Shapes, layout: Layout) -> Bool {
  layout.order == order
    and are_apart(shapes, layout.placements)
    and layout.dog_count() + layout.dogs_left_out == order.toss.dogs
    and turns_no_dog_away(shapes, layout)
    and are_tucked(shapes, layout.placements, layout.gaps)
    and turns_no_filler_away(shapes, layout.placements, order.toss)
    and identical(layout.stripes, find_stripes(layout.placements, order, shapes))
}

proof fn same_dogs(shapes: Shapes, before: Tile, after: Tile, wanted: Size) {
  require is_laid(shapes, before, wanted) and is_permutation(after.pieces, before.pieces)
  claim is_laid(shapes, after, wanted) and dog_count(after) == dog_count(before)
  claim every dog in placed(before) { placed(after).has(dog) }

  prove every pose in 0..shapes.dogs.size {
    if fits_nowhere(shapes, placed(before), :dog(pose)) {
      fits_nowhere(shapes, placed(after), :dog(pose))
    }
  } by {
    no_room_is_gained(shapes, placed(before), placed(after), :dog(pose))
  }
}

spec fn settles(order: Order, dogs: Int) -> Bool {
  Shapes(order) returns _
    and Start(order, Shapes(order)) returns _
    and settled(Shapes(order), Start(order, Shapes(order)), order.toss.dogs) is some(litter)
    and dog_count(litter.tile) == dogs
}

proof fn more_settle(order: Order, more: DogCount, less: Int, most: Int) {
  spec larger = Order { ..order, toss: Toss { ..order.toss, dogs: more } }

  require more >= order.toss.dogs and settles(order, less) and settles(larger, most)

  claim most >= less

  prove identical(Shapes(larger), Shapes(order))
  settles_no_fewer(Shapes(order), Start(order, Shapes(order)), order.toss.dogs, more)
}
