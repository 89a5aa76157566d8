import ./grid { Cell }
import ./helpers { block }

// Each of these dogs is nearly as wide as the tile and 61 cells tall, so that four could fit.
fn long_dog() -> Stamp { block(127, 30, motif: :dog(0)) }

fn at_heights(heights: [Int]) -> List<Piece> {
  heights.map(y => Piece { stamp: long_dog(), middle: Cell { x: 0, y } })
}

test "a proposed dog is refused if it overlaps another, or is one too many" {
  expect lay_out(Tile(), at_heights([0, 60, 61]), 3).pieces.map(piece => piece.middle.y) == [0, 61]
  expect dog_count(lay_out(Tile(), at_heights([0, 61, 122]), 2)) == 2
}

test "a tile is topped up to the number asked for, and the rest are reported" {
  (wanted, held, left_out) = each((3, 3, 0), (4, 4, 0), (7, 4, 3))
  var tile = lay_out(Tile(), at_heights([0, 61, 122]), wanted)
  expect top_up(edit tile, wanted, [long_dog()]) == left_out
  expect dog_count(tile) == held
}
