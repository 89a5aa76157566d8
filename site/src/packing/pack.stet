// Packs an order into a tile. The crowd proposes where the dogs go, and the rules decide.
import ../rules/fill { dog_count }
import ../rules/tile { Tile }
import ./fillers { add_fillers }
import ./laying { is_laid, lay_dogs }
import ./layout { Layout }
import ./order { DogCount, Order, Toss }
import ./pins { Pin, has_first }
import ./placing { has_only_dogs, no_room_is_gained, placed, placement_of }
import ./promises {
  are_apart, are_honored, are_tucked, clear_pins, dogs_among, fits_nowhere, loses_no_pin, stay_put,
  turns_no_dog_away, turns_no_filler_away,
}
import ./settling { settle_dogs, settled, settles_no_fewer }
import ./shapes { Shapes }
import ./sightings { find_stripes }
import ./start { Start }

part proofs/pack

const tries_at_stripes = 3

export fn pack(order: Order) -> Layout {
  spec first = first_toss(order)
  claim result.order == order
  claim are_apart(Shapes(order), result.placements)
  claim result.dog_count() + result.dogs_left_out == order.toss.dogs
  claim turns_no_dog_away(Shapes(order), result)
  claim settles(order, result.dog_count())
  claim are_tucked(Shapes(order), result.placements, result.gaps)
  claim turns_no_filler_away(Shapes(order), result.placements, order.toss)

  // A pinned dog is just as it was left, or else set aside for a good reason. And after a change
  // by hand, only dogs that are in the way move.
  claim loses_no_pin(order, result) and are_honored(Shapes(order), order, result.pins)
  claim if order.is_as_left() {
    stay_put(
      Shapes(order),
      clear_pins(Shapes(order), order.poses, order.pinned()),
      order.loose(),
      result.placements,
    )
  }

  // Breaking up stripes keeps the count of dogs, adds no stripe, and is only done on request.
  claim result.dog_count() == first.dog_count()
  claim result.stripes.size <= result.first_stripes.size
  claim order.toss.breaks_stripes or result.placements == first.placements

  // The two lists are all that the search finds in this tile, and in the first toss.
  claim identical(result.stripes, find_stripes(result.placements, order, Shapes(order)))
  claim identical(result.first_stripes, find_stripes(first.placements, order, Shapes(order)))

  shapes = Shapes(order)
  start = Start(order, shapes)
  litter = settle_dogs(shapes, start, order.toss.dogs)
  (pinned, fates) = (start.pinned(order.toss.dogs), start.board.pins(order.toss.dogs))
  spec unsorted = litter.tile
  dogs = in_order(order, litter.tile)
  proof same_dogs(shapes, unsorted, dogs, order.toss.dogs)
  var crowd = litter.crowd, best = finish(order, shapes, dogs, fates)
  spec unbroken = best
  prove has_first(best.placements, placed(start.board.tile), order.toss.dogs)
  for _ in 0..tries_at_stripes {
    invariant is_finished(order, shapes, best) and best.pins == fates
    invariant has_first(best.placements, placed(start.board.tile), order.toss.dogs)
    invariant not order.is_as_left() or best.placements == unbroken.placements

    // No try that's kept is worse than the first.
    invariant best.dog_count() == unbroken.dog_count()
    invariant best.stripes.size <= best.first_stripes.size
    invariant identical(best.first_stripes, unbroken.stripes)

    if best.stripes.is_empty() or not order.toss.breaks_stripes or order.is_as_left() { break }

    // Once the dogs have moved the gaps are different, so the fillers all go in afresh.
    crowd.break_up_stripes()
    tile = lay_dogs(shapes, pinned, crowd.loose(), order.toss.dogs)
    prove has_only_dogs(shapes, pinned)
    prove has_first(placed(tile), placed(start.board.tile), order.toss.dogs)
    best = better_of(best, finish(order, shapes, tile, fates))
  }

  proof pins.are_accounted_for(shapes, order, start.board, best)
  best
}

// With everything else the same, and whether or not stripes are broken up.
pub proof fn asking_for_more_never_holds_fewer(order: Order, more: DogCount) {
  require more >= order.toss.dogs

  spec larger = Order { ..order, toss: Toss { ..order.toss, dogs: more } }

  claim if pack(order) returns less {
    if pack(larger) returns most { most.dog_count() >= less.dog_count() }
  } by {
    if pack(order) returns less {
      if pack(larger) returns most { more_settle(order, more, less.dog_count(), most.dog_count()) }
    }
  }
}

// The tile as it is before any stripes are broken up.
spec fn first_toss(order: Order) -> Layout {
  shapes = Shapes(order)
  (start, wanted) = (Start(order, shapes), order.toss.dogs)
  tile = in_order(order, settle_dogs(shapes, start, wanted).tile)
  finish(order, shapes, tile, start.board.pins(wanted))
}

// Which of two rows is reported can depend on the order of the dogs, so pinning one mustn't change
// that. Dogs that have moved since go last.
fn in_order(order: Order, take tile: Tile) -> Tile {
  claim is_permutation(result.pieces, (old tile).pieces)

  arrangement = order.arrangement else return tile
  left = arrangement.dogs.filter_map(dog => dog.placement(order.poses))
  tile.sort_by(piece => left.find(placement_of(piece)) else left.size)
  tile
}

fn better_of(before: Layout, after: Layout) -> Layout {
  // Breaking up a stripe never costs a dog. Nor may it gain one, which asking for more could lose.
  claim result.dog_count() == before.dog_count()

  is_better = after.dog_count() == before.dog_count() and after.stripes.size < before.stripes.size
  if is_better { Layout { ..after, first_stripes: before.first_stripes } } else { before }
}

fn finish(order: Order, shapes: Shapes, take tile: Tile, pins: [Pin]) -> Layout {
  proved require is_laid(shapes, tile, order.toss.dogs) and shapes.dogs.size == order.poses.size
  claim result.dog_count() == dog_count(old tile)
  claim is_finished(order, shapes, result) and result.pins == pins
  claim every dog in placed(old tile) { result.placements.has(dog) }
  claim identical(result.stripes, result.first_stripes)

  dogs_left_out = order.toss.dogs - dog_count(tile)
  prove dogs_among(placed(tile)) == placed(tile)
  gaps = add_fillers(edit tile, order.toss, shapes)
  placements = tile.pieces.map(placement_of)
  found = find_stripes(placements, order, shapes)
  Layout { order, placements, dogs_left_out, gaps, stripes: found, first_stripes: found, pins }
}
