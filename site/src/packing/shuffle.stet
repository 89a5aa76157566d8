// Finds new places for the loose dogs that a pinned one has been put down on.
import ../rules/grid { Cell, distance, side }
import ../rules/motif { Turn }
import ../rules/tile { Tile, begins_with }
import ./layout { Placement }
import ./placing { has_only_dogs, placed, put }
import ./promises { stay_put }
import ./shapes { Shapes }

// A dog is tried at turns this many degrees apart, starting from its own.
const twist_step = 5

// Turning by this many degrees disturbs a dog as much as moving by a cell.
const degrees_a_cell = 2

// A dog that's in nobody's way stays, and each of the others goes to the nearest place that's free.
pub fn make_way(shapes: Shapes, pinned: Tile, loose: [Placement]) -> Tile {
  proved require has_only_dogs(shapes, pinned) and every dog in loose { dog.motif is :dog(_) }
  claim has_only_dogs(shapes, result) and begins_with(result, pinned)
  claim stay_put(shapes, placed(pinned), loose, placed(result))

  var tile = pinned, in_the_way = List<Placement>()
  for done, dog in loose {
    invariant every other in in_the_way { other.motif is :dog(_) }
    invariant every other in placed(tile) { placed(pinned).has(other) or loose[..done].has(other) }
    invariant stay_put(shapes, placed(pinned), loose[..done], placed(tile))

    if not put(shapes, edit tile, dog) { in_the_way.push(dog) }
  }

  for dog in in_the_way {
    invariant has_only_dogs(shapes, tile) and begins_with(tile, pinned)

    if nearest_place(shapes, tile, dog) is some(moved) { _ = put(shapes, edit tile, moved) }
  }

  tile
}

fn nearest_place(shapes: Shapes, tile: Tile, dog: Placement) -> Placement? {
  claim if result is some(moved) { moved.motif == dog.motif }

  var best: Placement? = none, least = Int.max_value()
  twists = List.filled_by(360 / twist_step, step => step * twist_step - 180)
  for twist in twists.sorted_by(degrees => degrees.abs()) {
    for_turning = (twist / degrees_a_cell).pow(2)
    if for_turning >= least { break }
    turn = Turn { ..dog.turn, degrees: (dog.turn.degrees + twist).floor_mod(360) }
    stamp = shapes.stamp(dog.motif, turn)
    for y in 0..side {
      for x in 0..side {
        upset = for_turning + distance(x, dog.middle.x).pow(2) + distance(y, dog.middle.y).pow(2)
        if upset < least and tile.has_room(stamp, Cell { x, y }) {
          best = Placement { motif: dog.motif, turn, middle: Cell { x, y } }
          least = upset
        }
      }
    }
  }

  best
}
