// The pins, and the loose dogs that stay where they were left.
import ../rules/fill { dog_count }
import ../rules/tile { Tile, begins_with }
import ./crowd { Crowd }
import ./footprint
import ./laying { is_laid, top_up }
import ./order { Order, Toss }
import ./pins { Pinboard, has_first }
import ./placing { placed, placement_of }
import ./promises { stay_put }
import ./shapes { Shapes }
import ./shuffle

// A cushion is only roughly a dog's shape. So the crowd keeps dogs this many of their units further
// apart than their footprints need, or the tile would refuse more of the places that it proposes.
const cushion_slack = 1.5

// What's settled before any dog is tossed. None of it depends on How many.
pub type Start {
  pub readonly board: Pinboard,
  empty: Crowd,
  // The pinned dogs, and then any loose ones that still have the places where they were left.
  pub readonly tile: Tile,
  // How many dogs that tile was asked to hold.
  pub readonly asked: Size,
}
  claim begins_with(@tile, @board.tile) and @tile.pieces.size <= @asked

// Asking for more dogs has to start from the very same place, so `start_of` isn't told how many.
pub fn Start.new(order: Order, shapes: Shapes) -> Start {
  claim is_start_of(order, shapes, result)

  start_of(order.uncounted(), shapes)
}

fn start_of(order: Order, shapes: Shapes) -> Start {
  claim is_start_of(order, shapes, result)

  (board, empty) = (Pinboard(shapes, order.poses, order.pinned()), empty_crowd(order.toss, shapes))
  asked = order.in_force()?.toss.dogs else board.tile.pieces.size
  var tile = shuffle.make_way(shapes, board.tile, order.loose())
  if tile.pieces.size > asked {
    panic("an arrangement has no more dogs than it was asked for")
  }

  if dog_count(tile) < asked { top_up(edit tile, shapes, asked) }
  Start { board, empty, tile, asked }
}

fn empty_crowd(toss: Toss, shapes: Shapes) -> Crowd {
  scale = toss.scale(:dog(0))
  margin = toss.paint_reach(:dog(0)) + footprint.allowance / scale
  spacing = F64(toss.spacing) + 2.0 * margin + cushion_slack
  Crowd(shapes.cushions, scale, spacing, toss.number, border: toss.border_reach(:dog(0)))
}

// The pinned dogs that are kept when this many dogs are wanted.
pub fn Start.pinned(self, wanted: Size) -> Tile {
  claim has_first(placed(result), placed(@board.tile), wanted)

  @board.tile.first(min(wanted, @board.tile.pieces.size))
}

// The tile begins with as many of the pinned dogs as it has room for.
pub fn Start.crowd_of(self, tile: Tile) -> Crowd {
  @empty.holding(tile.pieces.map(placement_of), min(tile.pieces.size, @board.tile.pieces.size))
}

pub spec fn is_start_of(order: Order, shapes: Shapes, start: Start) -> Bool {
  pins.is_board_of(shapes, order, start.board)
    and is_laid(shapes, start.tile, start.asked)
    and stay_put(shapes, placed(start.board.tile), order.loose(), placed(start.tile))
    and if order.in_force() is some(arrangement) { start.asked == arrangement.toss.dogs }
}
