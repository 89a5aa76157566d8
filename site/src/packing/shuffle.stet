// Finds new places for the loose dogs that a pinned one has been put down on. Like the crowd, this
// only proposes places.
import ../rules/grid { Cell, distance, side }
import ../rules/motif { Turn }
import ../rules/tile { Tile }
import ./layout { Placement }
import ./shapes { Shapes }

// A dog is tried at turns this many degrees apart, starting from its own.
const twist_step = 5

// Turning by this many degrees disturbs a dog as much as moving by a cell.
const degrees_a_cell = 2

// A dog that's in nobody's way stays, and each of the others goes to the nearest place that's free.
pub fn make_way(shapes: Shapes, pinned: Tile, loose: [Placement]) -> List<Placement> {
  var tile = pinned, staying = List<Placement>(), in_the_way = List<Placement>()
  for dog in loose {
    if tile.add(shapes.stamp(dog.motif, dog.turn), dog.middle) {
      staying.push(dog)
    } else {
      in_the_way.push(dog)
    }
  }

  for dog in in_the_way {
    moved = nearest_place(shapes, tile, dog) else continue
    _ = tile.add(shapes.stamp(moved.motif, moved.turn), moved.middle)
    staying.push(moved)
  }

  staying
}

fn nearest_place(shapes: Shapes, tile: Tile, dog: Placement) -> Placement? {
  var best: Placement? = none, least = Int.max_value()
  twists = List.filled_by(360 / twist_step, step => step * twist_step - 180)
  for twist in twists.sorted_by(degrees => degrees.abs()) {
    for_turning = (twist / degrees_a_cell).pow(2)
    if for_turning >= least { break }
    turn = Turn { ..dog.turn, degrees: (dog.turn.degrees + twist).floor_mod(360) }
    stamp = shapes.stamp(dog.motif, turn)
    for y in 0..side {
      for x in 0..side {
        upset = for_turning + distance(x, dog.middle.x).pow(2) + distance(y, dog.middle.y).pow(2)
        if upset < least and tile.has_room(stamp, Cell { x, y }) {
          best = Placement { motif: dog.motif, turn, middle: Cell { x, y } }
          least = upset
        }
      }
    }
  }

  best
}
