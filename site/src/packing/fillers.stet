// Tucks the bones, socks and balls into the gaps that the dogs have left.
import random
import ../rules/fill { dog_count }
import ../rules/gaps { GapSize }
import ../rules/grid { Cell }
import ../rules/motif { Filler, Motif }
import ../rules/tile { Stamp, Tile }
import ../rules/tuck { Opening }
import ./layout { Placement }
import ./order { Toss }
import ./placing { are_true, no_room_is_gained, placed, same_cells }
import ./promises {
  are_tucked, can_take, count_of, dogs_among, fits_nowhere, is_clear, is_gap, took_largest_gap,
  turns_no_filler_away,
}
import ./shapes { Shapes }
import ./turns { are_turns_of, every_turn, full_tile, same_room }

part proofs/fillers

// The kinds of filler take turns, so that no kind gets all the large gaps.
pub fn add_fillers(edit tile: Tile, toss: Toss, shapes: Shapes) -> List<GapSize> {
  proved require are_true(shapes, tile.pieces) and are_tucked(shapes, placed(tile), [])
  claim are_true(shapes, tile.pieces) and are_tucked(shapes, placed(tile), result)
  claim turns_no_filler_away(shapes, placed(tile), toss)
  claim dog_count(tile) == dog_count(old tile)
  claim dogs_among(placed(tile)) == dogs_among(placed(old tile))

  var turns = Filler.all.map(filler => every_turn(shapes, :filler(filler)))
  var gaps = List<GapSize>(), out_of_room = Set<Filler>(), rng = random.new(toss.number)
  queue = filler_queue(toss)
  proof no_fillers_yet(shapes, placed(tile))
  for done, filler in queue {
    invariant turns.size == Filler.all.size
    invariant every kind: Filler { are_turns_of(shapes, turns[Int(kind)], :filler(kind)) }
    invariant are_true(shapes, tile.pieces)
    invariant are_tucked(shapes, placed(tile), gaps)
    invariant dogs_among(placed(tile)) == dogs_among(placed(old tile))
    invariant every kind: Filler {
      if out_of_room.has(kind) {
        count_of(placed(tile), kind) < times_in(queue[..done], kind)
      } else {
        count_of(placed(tile), kind) == times_in(queue[..done], kind)
      }
    }

    invariant every kind: Filler {
      if out_of_room.has(kind) { fits_nowhere(shapes, placed(tile), :filler(kind)) }
    }

    if out_of_room.has(filler) { continue }
    spec unshuffled = turns[Int(filler)]
    rng.shuffle(edit turns[Int(filler)])
    proof shuffled_turns(shapes, unshuffled, turns[Int(filler)], :filler(filler))
    spec before = tile
    match fill.add_filler(edit tile, turns[Int(filler)]) {
      some(opening) => {
        proof filler_added(shapes, before, tile, turns[Int(filler)], filler, opening, gaps)
        gaps.push(opening.size)
      }
      none => {
        proof full_tile(shapes, tile, turns[Int(filler)], :filler(filler))
        out_of_room.add(filler)
      }
    }
  }

  gaps
}

fn filler_queue(toss: Toss) -> List<Filler> {
  claim every kind: Filler { times_in(result, kind) == toss.wanted(kind) }

  rounds = max(toss.bones, max(toss.socks, toss.balls))
  var queue = List<Filler>()
  for round in 0..rounds {
    invariant every kind: Filler { times_in(queue, kind) == min(round, toss.wanted(kind)) }

    queue.append(Filler.all.filter(filler => round < toss.wanted(filler)))
  }

  queue
}
