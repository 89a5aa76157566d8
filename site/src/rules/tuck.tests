import ./helpers { block }

// Walls that leave a square room 55 cells wide, around (228, 60), and a corridor 21 cells tall,
// along y = 200. Hairline cracks between them take nothing in these tests.
fn room_and_corridor() -> Tile {
  var tile = Tile()
  expect tile.add(block(100, 27), Cell { x: 100, y: 60 })
  expect tile.add(block(127, 50), Cell { x: 127, y: 138 })
  expect tile.add(block(127, 0), Cell { x: 127, y: 189 })
  expect tile.add(block(127, 0), Cell { x: 127, y: 211 })
  expect tile.add(block(127, 38), Cell { x: 127, y: 250 })
  tile
}

test "a small shape takes the middle of the largest gap" {
  var tile = room_and_corridor()
  expect tuck(edit tile, [block(3, 3)])
    == Opening { center: Cell { x: 228, y: 60 }, size: 28 * 28, turn: 0 }
}

test "a long shape passes over a larger gap that can't take it, and turns to fit" {
  var tile = room_and_corridor()
  opening = tuck(edit tile, [block(3, 40), block(40, 3)]) else panic("the corridor is free")
  expect (opening.center.y, opening.turn) == (200, 1)
}

test "a shape that fits nowhere is left out" {
  var tile = room_and_corridor()
  expect tuck(edit tile, [block(28, 28)]) is none
  expect tile.pieces.size == 5
}
