// Packs an order into a tile. The crowd proposes where the dogs go, and the rules decide.
import random
import ../art/picture { edge_width }
import ../geometry/point { Disc, Point }
import ../rules/fill { dog_count }
import ../rules/gaps { GapSize }
import ../rules/grid { Cell, Offset }
import ../rules/motif { Filler, Motif, Turn }
import ../rules/tile { Piece, Stamp, Tile }
import ../rules/tuck { Opening }
import ./crowd { Crowd }
import ./footprint
import ./layout { Layout, Placement }
import ./order { DogCount, Order, Toss }
import ./promises {
  are_apart, are_tucked, can_take, count_of, dogs_among, fits_nowhere, has_room, is_clear, is_gap,
  is_taken, lies_on, took_largest_gap, turns_no_dog_away, turns_no_filler_away, usual_turn,
}
import ./shapes { Shapes }
import ./stripes { Sighting, Stripe }

part proofs/pack

// No jostling nests dogs more closely than this, so it would be wasted on any more of them.
const most_coverage = 0.7

const tries_at_stripes = 3

export fn pack(order: Order) -> Layout {
  spec first = first_toss(order)
  claim result.order == order
  claim are_apart(Shapes(order), result.placements)
  claim result.dog_count() + result.dogs_left_out == order.toss.dogs
  claim turns_no_dog_away(Shapes(order), result)
  claim are_tucked(Shapes(order), result.placements, result.gaps)
  claim turns_no_filler_away(Shapes(order), result.placements, order.toss)

  // Breaking up stripes never costs a dog or adds a stripe, and is only done if it's asked for.
  claim result.dog_count() >= first.dog_count()
  claim result.stripes.size <= result.first_stripes.size
  claim order.toss.breaks_stripes or result.placements == first.placements

  // The two lists are all that the search finds in this tile, and in the first toss.
  claim identical(result.stripes, find_stripes(result.placements, order, Shapes(order)))
  claim identical(result.first_stripes, find_stripes(first.placements, order, Shapes(order)))

  shapes = Shapes(order)
  var crowd = toss_dogs(order.toss, shapes)
  var best = finish(order, shapes, crowd)
  spec start = best
  for _ in 0..tries_at_stripes {
    invariant is_finished(order, shapes, best)

    // No try that's kept is worse than the first.
    invariant best.dog_count() >= start.dog_count()
    invariant best.stripes.size <= best.first_stripes.size
    invariant identical(best.first_stripes, start.stripes)

    if best.stripes.is_empty() or not order.toss.breaks_stripes { break }

    // Once the dogs have moved the gaps are different, so the fillers all go in afresh.
    crowd.break_up_stripes()
    best = better_of(best, finish(order, shapes, crowd))
  }

  best
}

// With everything else the same, and whether or not stripes are broken up.
pub proof fn asking_for_more_never_holds_fewer(order: Order, more: DogCount) {
  require more >= order.toss.dogs

  spec larger = Order { ..order, toss: Toss { ..order.toss, dogs: more } }

  claim pack(larger).dog_count() >= pack(order).dog_count()
}

// The tile as it is before any stripes are broken up.
spec fn first_toss(order: Order) -> Layout {
  finish(order, Shapes(order), toss_dogs(order.toss, Shapes(order)))
}

fn better_of(before: Layout, after: Layout) -> Layout {
  // Breaking up a stripe never costs a dog.
  claim result.dog_count() >= before.dog_count()

  is_better = after.dog_count() >= before.dog_count() and after.stripes.size < before.stripes.size
  if is_better { Layout { ..after, first_stripes: before.first_stripes } } else { before }
}

fn toss_dogs(toss: Toss, shapes: Shapes) -> Crowd {
  cells_each = F64(shapes.dogs.sum(dog => dog.footprint(Turn {}).size)) / F64(shapes.dogs.size)
  room_for = (most_coverage * F64(grid.side * grid.side) / cells_each).to_int_clamped(1, toss.dogs)
  scale = toss.scale(:dog(0))
  spacing = F64(toss.spacing) + 2.0 * (edge_width + footprint.allowance / scale) + 1.5
  Crowd.toss(shapes.cushions, room_for, scale, spacing, toss.number)
}

fn finish(order: Order, shapes: Shapes, crowd: Crowd) -> Layout {
  claim is_finished(order, shapes, result)
  claim identical(result.stripes, result.first_stripes)

  var (tile, dogs_left_out) = lay_dogs(order, shapes, crowd)
  prove dogs_among(placed(tile)) == placed(tile)
  gaps = add_fillers(edit tile, order.toss, shapes)
  placements = tile.pieces.map(placement_of)
  found = find_stripes(placements, order, shapes)
  Layout { order, placements, dogs_left_out, gaps, stripes: found, first_stripes: found }
}

fn placement_of(piece: Piece) -> Placement {
  Placement { motif: piece.stamp.motif, turn: piece.stamp.turn, middle: piece.middle }
}

// Also returns how many dogs didn't fit.
fn lay_dogs(order: Order, shapes: Shapes, crowd: Crowd) -> (Tile, Size) {
  claim are_true(shapes, result.0.pieces)
  claim every piece in result.0.pieces { piece.stamp.motif is :dog(_) }
  claim dog_count(result.0) + result.1 == order.toss.dogs
  claim result.1 == 0
    or every pose in 0..order.poses.size { fits_nowhere(shapes, placed(result.0), :dog(pose)) }

  wanted = order.toss.dogs
  var tile = fill.lay_out(proposals(shapes, crowd), wanted)
  if dog_count(tile) == wanted { return (tile, 0) }
  dogs = every_dog(shapes, order.poses.size)
  left_out = fill.top_up(edit tile, wanted, dogs)
  prove every pose in 0..order.poses.size {
    if left_out > 0 { fits_nowhere(shapes, placed(tile), :dog(pose)) }
  } by {
    full_tile(shapes, tile, dogs, :dog(pose))
  }

  (tile, left_out)
}

fn proposals(shapes: Shapes, crowd: Crowd) -> List<Piece> {
  claim every piece in result {
    is_true(shapes, piece.stamp) and piece.stamp.motif is :dog(_)
  }

  crowd.sleepers.map(sleeper => Piece {
    stamp: shapes.stamp(:dog(sleeper.pose), sleeper.turn),
    middle: Cell { x: sleeper.middle.x.to_int_clamped(), y: sleeper.middle.y.to_int_clamped() },
  })
}

// The turns that are tried in a gap are 15 degrees apart, and every other one is mirrored.
fn every_turn(shapes: Shapes, motif: Motif) -> List<Stamp> {
  claim are_turns_of(shapes, result, motif)

  List.filled_by(24, step => shapes.stamp(motif, Turn {
    degrees: 7 + 15 * step,
    is_mirrored: step % 2 == 1,
  }))
}

fn every_dog(shapes: Shapes, poses: Size) -> List<Stamp> {
  claim every stamp in result { is_true(shapes, stamp) and stamp.motif is :dog(_) }
  claim every pose in 0..poses { has_every_turn(result, :dog(pose)) }

  var stamps = List<Stamp>()
  for pose in 0..poses { stamps.append(every_turn(shapes, :dog(pose))) }

  stamps
}

// The kinds of filler take turns, so that no kind gets all the large gaps.
fn add_fillers(edit tile: Tile, toss: Toss, shapes: Shapes) -> List<GapSize> {
  proved require are_true(shapes, tile.pieces) and are_tucked(shapes, placed(tile), [])
  claim are_true(shapes, tile.pieces) and are_tucked(shapes, placed(tile), result)
  claim turns_no_filler_away(shapes, placed(tile), toss)
  claim dog_count(tile) == dog_count(old tile)
  claim dogs_among(placed(tile)) == dogs_among(placed(old tile))

  var turns = Filler.all.map(filler => every_turn(shapes, :filler(filler)))
  var gaps = List<GapSize>(), out_of_room = Set<Filler>(), rng = random.new(toss.number)
  queue = filler_queue(toss)
  proof no_fillers_yet(shapes, placed(tile))
  for done, filler in queue {
    invariant turns.size == Filler.all.size
    invariant every kind: Filler { are_turns_of(shapes, turns[Int(kind)], :filler(kind)) }
    invariant are_true(shapes, tile.pieces)
    invariant are_tucked(shapes, placed(tile), gaps)
    invariant dogs_among(placed(tile)) == dogs_among(placed(old tile))
    invariant every kind: Filler {
      if out_of_room.has(kind) {
        count_of(placed(tile), kind) < times_in(queue[..done], kind)
      } else {
        count_of(placed(tile), kind) == times_in(queue[..done], kind)
      }
    }

    invariant every kind: Filler {
      if out_of_room.has(kind) { fits_nowhere(shapes, placed(tile), :filler(kind)) }
    }

    if out_of_room.has(filler) { continue }
    spec unshuffled = turns[Int(filler)]
    rng.shuffle(edit turns[Int(filler)])
    proof shuffled_turns(shapes, unshuffled, turns[Int(filler)], :filler(filler))
    spec before = tile
    match fill.add_filler(edit tile, turns[Int(filler)]) {
      some(opening) => {
        proof filler_added(shapes, before, tile, turns[Int(filler)], filler, opening, gaps)
        gaps.push(opening.size)
      }
      none => {
        proof full_tile(shapes, tile, turns[Int(filler)], :filler(filler))
        out_of_room.add(filler)
      }
    }
  }

  gaps
}

fn filler_queue(toss: Toss) -> List<Filler> {
  claim every kind: Filler { times_in(result, kind) == toss.wanted(kind) }

  rounds = max(toss.bones, max(toss.socks, toss.balls))
  var queue = List<Filler>()
  for round in 0..rounds {
    invariant every kind: Filler { times_in(queue, kind) == min(round, toss.wanted(kind)) }

    queue.append(Filler.all.filter(filler => round < toss.wanted(filler)))
  }

  queue
}

fn find_stripes(placements: [Placement], order: Order, shapes: Shapes) -> List<Stripe> {
  sightings = placements.map(placement => {
    loops = shapes.silhouette(placement.motif).turned(placement.turn)
    dots = loops.flat_map(points => points.map(center => Disc { center, radius: 0.0 }))
    Sighting(placement.motif, Point(F64(placement.middle.x), F64(placement.middle.y)), dots)
  })

  stripes.find(sightings, order.poses.size, order.toss.dog_length())
}
