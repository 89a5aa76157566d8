import ./helpers { block }

test "shapes may touch, but may not share a cell" {
  var tile = Tile()
  expect tile.add(block(2, 2), Cell { x: 50, y: 50 })
  expect not tile.add(block(2, 2), Cell { x: 54, y: 54 })
  expect tile.add(block(2, 2), Cell { x: 55, y: 54 })
  expect tile.pieces.size == 2
}

test "a shape in one corner blocks the other three" {
  var tile = Tile()
  expect tile.add(block(2, 2), Cell { x: 0, y: 0 })
  (x, y) = each((254, 0), (0, 254), (254, 254))
  expect not tile.add(block(0, 0), Cell { x, y })
  expect tile.add(block(0, 0), Cell { x: 253, y: 253 })
}
