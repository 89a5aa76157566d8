import ./helpers { block }

test "a gap is measured to the nearest shape, even if that's across an edge" {
  var tile = Tile()
  expect measure(tile).at(Cell { x: 9, y: 9 }) == boundless
  expect tile.add(block(1, 1), Cell { x: 1, y: 1 })
  sizes = measure(tile)
  expect sizes.at(Cell { x: 2, y: 2 }) == 0
  expect sizes.at(Cell { x: 5, y: 6 }) == 25
  expect sizes.at(Cell { x: 251, y: 244 }) == 169
}
