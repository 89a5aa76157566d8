fn round_shape(motif: Motif, x: F64, y: F64, radius: F64) -> Sighting {
  Sighting(motif, Point(x, y), [Disc { center: Point {}, radius }])
}

// These dogs are so fat that they leave no lanes.
fn rows_among(dogs: [(Size, F64, F64)], dog_length: F64) -> List<(Kind, Direction)> {
  shapes = dogs.map(((pose, x, y)) => round_shape(:dog(pose), x, y, 127.0))
  find(shapes, 2, dog_length).map(stripe => (stripe.kind, stripe.direction))
}

test "one small shape leaves a lane in every direction" {
  found = find([round_shape(:dog(0), 10.0, 100.0, 28.0)], 1, 80.0)
  expect found.map(stripe => (stripe.direction, stripe.width().round()))
    == [(:level, 200.0), (:upright, 200.0), (:rising, 125.0), (:falling, 125.0)]
  expect found[0].band == Band { start: 128.0, end: 328.0 }
}

test "a filler blocks a lane, even from across the edge, unless it leaves a twentieth of a dog" {
  dog = round_shape(:dog(0), 128.0, 128.0, 110.0)
  expect lanes([dog], :level, 80.0).map(lane => lane.width()) == [36.0]
  expect lanes([dog, round_shape(:filler(:ball), 9.0, 255.0, 16.0)], :level, 80.0) == []
  expect lanes([dog, round_shape(:filler(:ball), 9.0, 254.0, 16.0)], :level, 80.0).size == 1
}

test "dogs in line make a row only if their poses match" {
  expect rows_among([(1, 20.0, 50.0), (1, 150.0, 69.0)], 80.0) == [(:row(1, 2), :level)]
  expect rows_among([(0, 20.0, 50.0), (1, 150.0, 69.0)], 80.0) == []
  expect rows_among([(1, 20.0, 50.0), (1, 150.0, 71.0)], 80.0) == []
}

test "a row is found where it straddles the tile's edge" {
  expect rows_among([(0, 250.0, 20.0), (0, 4.0, 150.0)], 80.0) == [(:row(0, 2), :upright)]
}

test "a diagonal is longer, so it takes more dogs to make a row" {
  expect rows_among([(0, 10.0, 10.0), (0, 95.0, 95.0)], 80.0) == []
  expect rows_among([(0, 10.0, 10.0), (0, 95.0, 95.0), (0, 180.0, 180.0)], 80.0)
    == [(:row(0, 3), :falling)]
  expect rows_among([(0, 10.0, 180.0), (0, 95.0, 95.0), (0, 180.0, 10.0)], 80.0)
    == [(:row(0, 3), :rising)]
}

test "a stripe's corners lie on its two edges" (direction: Direction) {
  stripe = Stripe { kind: :lane, direction, band: Band(10.0, 30.0) }
  expect stripe.corners().map(at => direction.offset(at)) == [10.0, 30.0, 30.0, 10.0]
}

expect find([], 1, 80.0) == []
