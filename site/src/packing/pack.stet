// Packs an order into a tile. The crowd proposes where the dogs go, and the rules decide.
import ../rules/fill { dog_count }
import ../rules/grid
import ../rules/motif { Turn }
import ../rules/tile { Piece, Tile, begins_with }
import ./crowd { Crowd }
import ./fillers { add_fillers }
import ./footprint
import ./layout { Layout, Placement }
import ./order { DogCount, Order, Toss }
import ./pins { Pin, Pinboard, has_first }
import ./placing { has_only_dogs, is_true, no_room_is_gained, placed, placement_of }
import ./promises {
  are_apart, are_honored, are_tucked, clear_pins, dogs_among, fits_nowhere, loses_no_pin, stay_put,
  turns_no_dog_away, turns_no_filler_away,
}
import ./shapes { Shapes }
import ./shuffle
import ./sightings { find_stripes }
import ./turns { every_dog, full_tile }

part proofs/pack

// No jostling nests dogs more closely than this, so it would be wasted on any more of them.
const most_coverage = 0.7

// Once more dogs than this are left out, there's little hope of squeezing another in.
const most_to_squeeze = 3

// A cushion is only roughly a dog's shape. So the crowd keeps dogs this many of their units further
// apart than their footprints need, or the tile would refuse more of the places that it proposes.
const cushion_slack = 1.5

const tries_at_stripes = 3

export fn pack(order: Order) -> Layout {
  spec first = first_toss(order)
  claim result.order == order
  claim are_apart(Shapes(order), result.placements)
  claim result.dog_count() + result.dogs_left_out == order.toss.dogs
  claim turns_no_dog_away(Shapes(order), result)
  claim settles(order, result.dog_count())
  claim are_tucked(Shapes(order), result.placements, result.gaps)
  claim turns_no_filler_away(Shapes(order), result.placements, order.toss)

  // A pinned dog is just as it was left, or else set aside for a good reason. And after a change
  // by hand, only dogs that are in the way move.
  claim loses_no_pin(order, result) and are_honored(Shapes(order), order, result.pins)
  claim if order.is_as_left() {
    stay_put(
      Shapes(order),
      clear_pins(Shapes(order), order.poses, order.pinned()),
      order.loose(),
      result.placements,
    )
  }

  // Breaking up stripes keeps the count of dogs, adds no stripe, and is only done on request.
  claim result.dog_count() == first.dog_count()
  claim result.stripes.size <= result.first_stripes.size
  claim order.toss.breaks_stripes or result.placements == first.placements

  // The two lists are all that the search finds in this tile, and in the first toss.
  claim identical(result.stripes, find_stripes(result.placements, order, Shapes(order)))
  claim identical(result.first_stripes, find_stripes(first.placements, order, Shapes(order)))

  shapes = Shapes(order)
  start = Start(order, shapes)
  litter = settle_dogs(shapes, start, order.toss.dogs)
  (pinned, fates) = (start.pinned(order.toss.dogs), start.board.pins(order.toss.dogs))
  spec unsorted = litter.tile
  dogs = in_order(order, litter.tile)
  proof same_dogs(shapes, unsorted, dogs, order.toss.dogs)
  var crowd = litter.crowd, best = finish(order, shapes, dogs, fates)
  spec unbroken = best
  prove has_first(best.placements, placed(start.board.tile), order.toss.dogs)
  for _ in 0..tries_at_stripes {
    invariant is_finished(order, shapes, best) and best.pins == fates
    invariant has_first(best.placements, placed(start.board.tile), order.toss.dogs)
    invariant not order.is_as_left() or best.placements == unbroken.placements

    // No try that's kept is worse than the first.
    invariant best.dog_count() == unbroken.dog_count()
    invariant best.stripes.size <= best.first_stripes.size
    invariant identical(best.first_stripes, unbroken.stripes)

    if best.stripes.is_empty() or not order.toss.breaks_stripes or order.is_as_left() { break }

    // Once the dogs have moved the gaps are different, so the fillers all go in afresh.
    crowd.break_up_stripes()
    tile = lay_dogs(shapes, pinned, crowd.loose(), order.toss.dogs)
    prove has_only_dogs(shapes, pinned)
    prove has_first(placed(tile), placed(start.board.tile), order.toss.dogs)
    best = better_of(best, finish(order, shapes, tile, fates))
  }

  proof pins.are_accounted_for(shapes, order, start.board, best)
  best
}

// With everything else the same, and whether or not stripes are broken up.
pub proof fn asking_for_more_never_holds_fewer(order: Order, more: DogCount) {
  require more >= order.toss.dogs

  spec larger = Order { ..order, toss: Toss { ..order.toss, dogs: more } }

  claim if pack(order) returns less {
    if pack(larger) returns most { most.dog_count() >= less.dog_count() }
  } by {
    if pack(order) returns less {
      if pack(larger) returns most { more_settle(order, more, less.dog_count(), most.dog_count()) }
    }
  }
}

// The tile as it is before any stripes are broken up.
spec fn first_toss(order: Order) -> Layout {
  shapes = Shapes(order)
  (start, wanted) = (Start(order, shapes), order.toss.dogs)
  tile = in_order(order, settle_dogs(shapes, start, wanted).tile)
  finish(order, shapes, tile, start.board.pins(wanted))
}

// Which of two rows is reported can depend on the order of the dogs, so pinning one mustn't change
// that. Dogs that have moved since go last.
fn in_order(order: Order, take tile: Tile) -> Tile {
  claim is_permutation(result.pieces, (old tile).pieces)

  arrangement = order.arrangement else return tile
  left = arrangement.dogs.filter_map(dog => dog.placement(order.poses))
  tile.sort_by(piece => left.find(placement_of(piece)) else left.size)
  tile
}

fn better_of(before: Layout, after: Layout) -> Layout {
  // Breaking up a stripe never costs a dog. Nor may it gain one, which asking for more could lose.
  claim result.dog_count() == before.dog_count()

  is_better = after.dog_count() == before.dog_count() and after.stripes.size < before.stripes.size
  if is_better { Layout { ..after, first_stripes: before.first_stripes } } else { before }
}

fn empty_crowd(toss: Toss, shapes: Shapes) -> Crowd {
  scale = toss.scale(:dog(0))
  margin = toss.paint_reach(:dog(0)) + footprint.allowance / scale
  spacing = F64(toss.spacing) + 2.0 * margin + cushion_slack
  Crowd(shapes.cushions, scale, spacing, toss.number, border: toss.border_reach(:dog(0)))
}

// The dogs on a tile, and the crowd that goes on proposing places for them.
data Litter { crowd: Crowd, tile: Tile }

// What's settled before any dog is tossed. None of it depends on How many.
type Start {
  board: Pinboard,
  empty: Crowd,
  // The pinned dogs, and then any loose ones that still have the places where they were left.
  tile: Tile,
  // How many dogs that tile was asked to hold.
  asked: Size,
}
  claim begins_with(@tile, @board.tile) and @tile.pieces.size <= @asked

// Asking for more dogs has to start from the very same place, so `start_of` isn't told how many.
fn Start.new(order: Order, shapes: Shapes) -> Start {
  claim is_start_of(order, shapes, result)

  start_of(order.uncounted(), shapes)
}

fn start_of(order: Order, shapes: Shapes) -> Start {
  claim is_start_of(order, shapes, result)

  (board, empty) = (Pinboard(shapes, order.poses, order.pinned()), empty_crowd(order.toss, shapes))
  asked = order.in_force()?.toss.dogs else board.tile.pieces.size
  var tile = shuffle.make_way(shapes, board.tile, order.loose())
  if tile.pieces.size > asked {
    panic("an arrangement has no more dogs than it was asked for")
  }

  if dog_count(tile) < asked { top_up(edit tile, shapes, asked) }
  Start { board, empty, tile, asked }
}

// The pinned dogs that are kept when this many dogs are wanted.
fn Start.pinned(self, wanted: Size) -> Tile {
  claim has_first(placed(result), placed(@board.tile), wanted)

  @board.tile.first(min(wanted, @board.tile.pieces.size))
}

// The dogs that were left in place, without any that are too many. The loose ones go first.
fn Start.cut_to(self, wanted: Size) -> Litter {
  claim result.tile.pieces == @tile.pieces[..min(wanted, @tile.pieces.size)]

  tile = @tile.first(min(wanted, @tile.pieces.size))
  Litter { crowd: @crowd_of(tile), tile }
}

// The tile begins with as many of the pinned dogs as it has room for.
fn Start.crowd_of(self, tile: Tile) -> Crowd {
  @empty.holding(tile.pieces.map(placement_of), min(tile.pieces.size, @board.tile.pieces.size))
}

// Tosses all the loose dogs at once. If they don't fit, it starts from the very tile that asking
// for one fewer gives, which is why asking for more can't hold fewer.
fn settle_dogs(shapes: Shapes, start: Start, wanted: Size) -> Litter {
  proved require is_laid(shapes, start.tile, start.asked)
  claim is_laid(shapes, result.tile, wanted)
  claim has_first(placed(result.tile), placed(start.board.tile), wanted)
  claim wanted != start.asked or result.tile.pieces == start.tile.pieces
  claim identical(settled(shapes, start, wanted), some(result))

  if wanted <= start.asked { return start.cut_to(wanted) }
  toss_all(shapes, start, wanted)
    else with_another(shapes, start.board.tile, settle_dogs(shapes, start, wanted - 1), wanted)
}

// This is none unless they all fit.
fn toss_all(shapes: Shapes, start: Start, wanted: Size) -> Litter? {
  claim if result is some(litter) {
    dog_count(litter.tile) == wanted
      and begins_with(litter.tile, start.board.tile)
      and (has_only_dogs(shapes, litter.tile) or not has_only_dogs(shapes, start.board.tile))
  }

  if not may_fit(shapes, wanted) { return none }
  crowd = start.crowd_of(start.board.tile).tossed(wanted)
  tile = fill.lay_out(start.board.tile, proposals(shapes, crowd.loose()), wanted)
  if dog_count(tile) == wanted { Litter { crowd, tile } } else { none }
}

// Looks for room for one more dog than `fewer` was asked to hold.
fn with_another(shapes: Shapes, pinned: Tile, fewer: Litter, wanted: Size) -> Litter {
  claim dog_count(fewer.tile) <= dog_count(result.tile) <= max(wanted, dog_count(fewer.tile))
  claim if wanted > 0
      and is_laid(shapes, fewer.tile, wanted - 1)
      and has_only_dogs(shapes, pinned) {
    is_laid(shapes, result.tile, wanted)
  }

  claim begins_with(result.tile, fewer.tile) or begins_with(result.tile, pinned)

  var crowd = fewer.crowd, tile = fewer.tile

  // A tile that left a dog out is full already.
  if dog_count(tile) == wanted - 1 { top_up(edit tile, shapes, wanted) }
  if wanted - dog_count(tile) <= most_to_squeeze and crowd.squeeze_in() {
    squeezed = lay_dogs(shapes, pinned, crowd.loose(), wanted)
    if dog_count(squeezed) >= dog_count(tile) { tile = squeezed }
  }

  Litter { crowd, tile }
}

fn may_fit(shapes: Shapes, dogs: Size) -> Bool {
  cells_each = F64(shapes.dogs.sum(dog => dog.footprint(Turn {}).size)) / F64(shapes.dogs.size)
  F64(dogs) * cells_each <= most_coverage * F64(grid.side * grid.side)
}

fn finish(order: Order, shapes: Shapes, take tile: Tile, pins: [Pin]) -> Layout {
  proved require is_laid(shapes, tile, order.toss.dogs) and shapes.dogs.size == order.poses.size
  claim result.dog_count() == dog_count(old tile)
  claim is_finished(order, shapes, result) and result.pins == pins
  claim every dog in placed(old tile) { result.placements.has(dog) }
  claim identical(result.stripes, result.first_stripes)

  dogs_left_out = order.toss.dogs - dog_count(tile)
  prove dogs_among(placed(tile)) == placed(tile)
  gaps = add_fillers(edit tile, order.toss, shapes)
  placements = tile.pieces.map(placement_of)
  found = find_stripes(placements, order, shapes)
  Layout { order, placements, dogs_left_out, gaps, stripes: found, first_stripes: found, pins }
}

fn lay_dogs(shapes: Shapes, pinned: Tile, loose: [Placement], wanted: Size) -> Tile {
  require dog_count(pinned) <= wanted
  claim dog_count(result) <= wanted and begins_with(result, pinned)
  claim if has_only_dogs(shapes, pinned) { is_laid(shapes, result, wanted) }

  var tile = fill.lay_out(pinned, proposals(shapes, loose), wanted)
  if dog_count(tile) < wanted { top_up(edit tile, shapes, wanted) }
  tile
}

fn top_up(edit tile: Tile, shapes: Shapes, wanted: Size) {
  proved require dog_count(tile) <= wanted
  claim dog_count(old tile) <= dog_count(tile) <= wanted and begins_with(tile, old tile)
  claim if has_only_dogs(shapes, old tile) { is_laid(shapes, tile, wanted) }

  dogs = every_dog(shapes, shapes.dogs.size)
  left_out = fill.top_up(edit tile, wanted, dogs)
  prove every pose in 0..shapes.dogs.size {
    if left_out > 0 and has_only_dogs(shapes, tile) {
      fits_nowhere(shapes, placed(tile), :dog(pose))
    }
  } by {
    full_tile(shapes, tile, dogs, :dog(pose))
  }
}

fn proposals(shapes: Shapes, dogs: [Placement]) -> List<Piece> {
  require every dog in dogs { dog.motif is :dog(_) }
  claim every piece in result {
    is_true(shapes, piece.stamp) and piece.stamp.motif is :dog(_)
  }

  dogs.map(dog => Piece { stamp: shapes.stamp(dog.motif, dog.turn), middle: dog.middle })
}
