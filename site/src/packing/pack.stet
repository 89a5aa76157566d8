// Packs an order into a tile. The crowd proposes where the dogs go, and the rules decide.
import random
import ../art/picture { edge_width }
import ../geometry/point { Disc, Point }
import ../rules/fill { dog_count }
import ../rules/gaps { GapSize }
import ../rules/grid { Cell, Offset }
import ../rules/motif { Filler, Motif, Turn }
import ../rules/tile { Piece, Stamp, Tile }
import ./crowd { Crowd }
import ./footprint
import ./layout { Layout, Placement }
import ./order { Order, Toss }
import ./promises { are_apart }
import ./shapes { Shapes }
import ./stripes { Sighting, Stripe }

// No jostling nests dogs more closely than this, so it would be wasted on any more of them.
const most_coverage = 0.7

const tries_at_stripes = 3

export fn pack(order: Order) -> Layout {
  claim result.order == order
  claim are_apart(Shapes(order), result.placements)
  claim result.dog_count() + result.dogs_left_out == order.toss.dogs
  claim result.stripes.size <= result.first_stripes.size

  shapes = Shapes(order)
  var crowd = toss_dogs(order.toss, shapes)
  var best = finish(order, shapes, crowd)
  for _ in 0..tries_at_stripes {
    invariant best.order == order and are_apart(shapes, best.placements)
    invariant best.dog_count() + best.dogs_left_out == order.toss.dogs
    invariant best.stripes.size <= best.first_stripes.size

    if best.stripes.is_empty() or not order.toss.breaks_stripes { break }

    // Once the dogs have moved the gaps are different, so the fillers all go in afresh.
    crowd.break_up_stripes()
    best = better_of(best, finish(order, shapes, crowd))
  }

  best
}

fn better_of(before: Layout, after: Layout) -> Layout {
  // Breaking up a stripe never costs a dog.
  claim result.dog_count() >= before.dog_count()

  is_better = after.dog_count() >= before.dog_count() and after.stripes.size < before.stripes.size
  if is_better { Layout { ..after, first_stripes: before.first_stripes } } else { before }
}

fn toss_dogs(toss: Toss, shapes: Shapes) -> Crowd {
  cells_each = F64(shapes.dogs.sum(dog => dog.footprint(Turn {}).size)) / F64(shapes.dogs.size)
  room_for = (most_coverage * F64(grid.side * grid.side) / cells_each).to_int_clamped(1, toss.dogs)
  scale = toss.scale(:dog(0))
  spacing = F64(toss.spacing) + 2.0 * (edge_width + footprint.allowance / scale) + 1.5
  Crowd.toss(shapes.cushions, room_for, scale, spacing, toss.number)
}

fn finish(order: Order, shapes: Shapes, crowd: Crowd) -> Layout {
  claim result.order == order and are_apart(shapes, result.placements)
  claim result.dog_count() + result.dogs_left_out == order.toss.dogs
  claim result.stripes.size == result.first_stripes.size

  wanted = order.toss.dogs
  var tile = fill.lay_out(proposals(shapes, crowd), wanted), dogs_left_out: Size = 0
  if dog_count(tile) < wanted {
    dogs_left_out = fill.top_up(edit tile, wanted, every_dog(shapes, order.poses.size))
  }

  gaps = add_fillers(edit tile, order.toss, shapes)
  found = find_stripes(tile, order, shapes)
  placements = tile.pieces.map(piece => Placement {
    motif: piece.stamp.motif,
    turn: piece.stamp.turn,
    middle: piece.middle,
  })

  Layout { order, placements, dogs_left_out, gaps, stripes: found, first_stripes: found }
}

fn proposals(shapes: Shapes, crowd: Crowd) -> List<Piece> {
  claim are_true(shapes, result)

  crowd.sleepers.map(sleeper => Piece {
    stamp: shapes.stamp(:dog(sleeper.pose), sleeper.turn),
    middle: Cell { x: sleeper.middle.x.to_int_clamped(), y: sleeper.middle.y.to_int_clamped() },
  })
}

// The turns that are tried in a gap are 15 degrees apart, and every other one is mirrored.
fn every_turn(shapes: Shapes, motif: Motif) -> List<Stamp> {
  claim every stamp in result { is_true(shapes, stamp) and stamp.motif == motif }

  List.filled_by(24, step => shapes.stamp(motif, Turn {
    degrees: 7 + 15 * step,
    is_mirrored: step % 2 == 1,
  }))
}

fn every_dog(shapes: Shapes, poses: Size) -> List<Stamp> {
  claim every stamp in result { is_true(shapes, stamp) and stamp.motif is :dog(_) }

  var stamps = List<Stamp>()
  for pose in 0..poses { stamps.append(every_turn(shapes, :dog(pose))) }

  stamps
}

spec fn is_true(shapes: Shapes, stamp: Stamp) -> Bool {
  stamp == shapes.stamp(stamp.motif, stamp.turn)
}

spec fn are_true(shapes: Shapes, pieces: [Piece]) -> Bool {
  every piece in pieces { is_true(shapes, piece.stamp) }
}

// The kinds of filler take turns, so that no kind gets all the large gaps.
fn add_fillers(edit tile: Tile, toss: Toss, shapes: Shapes) -> List<GapSize> {
  proved require are_true(shapes, tile.pieces)
  claim are_true(shapes, tile.pieces)
  claim dog_count(tile) == dog_count(old tile)

  var turns = Filler.all.map(filler => every_turn(shapes, :filler(filler)))
  var gaps = List<GapSize>(), out_of_room = Set<Filler>(), rng = random.new(toss.number)
  for filler in filler_queue(toss) {
    invariant are_true(shapes, tile.pieces)
    invariant every stamps in turns {
      every stamp in stamps { is_true(shapes, stamp) }
    }

    if out_of_room.has(filler) { continue }
    rng.shuffle(edit turns[Int(filler)])
    match fill.add_filler(edit tile, turns[Int(filler)]) {
      some(opening) => gaps.push(opening.size)
      none => out_of_room.add(filler)
    }
  }

  gaps
}

fn filler_queue(toss: Toss) -> List<Filler> {
  rounds = max(toss.bones, max(toss.socks, toss.balls))
  var queue = List<Filler>()
  for round in 0..rounds {
    queue.append(Filler.all.filter(filler => round < toss.wanted(filler)))
  }

  queue
}

fn find_stripes(tile: Tile, order: Order, shapes: Shapes) -> List<Stripe> {
  sightings = tile.pieces.map(piece => {
    loops = shapes.silhouette(piece.stamp.motif).turned(piece.stamp.turn)
    dots = loops.flat_map(points => points.map(center => Disc { center, radius: 0.0 }))
    Sighting(piece.stamp.motif, Point(F64(piece.middle.x), F64(piece.middle.y)), dots)
  })

  stripes.find(sightings, order.poses.size, order.toss.dog_length())
}
