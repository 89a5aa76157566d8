// Round dogs, 30 units in radius, make it easy to tell whether two of them touch.
fn round_dogs(count: Size, seed: Int) -> Crowd {
  rim = List.filled_by(12, hour => Disc { center: heading(F64(hour) * 30.0) * 15.0, radius: 15.0 })
  Crowd([Cushion(rim, rim)], 1.0, 2.0, seed).tossed(count)
}

fn closest_pair(crowd: Crowd) -> F64 {
  var closest = F64.infinity()
  for index, one in crowd.sleepers {
    for other in crowd.sleepers[..index] {
      (x, y) = ((one.middle.x - other.middle.x).abs(), (one.middle.y - other.middle.y).abs())
      closest = min(closest, min(x, 256.0 - x).hypot(min(y, 256.0 - y)))
    }
  }

  closest
}

test "a thin crowd spreads out over the whole tile" {
  crowd = round_dogs(4, each(1, 2))
  expect crowd.sleepers.size == 4 and closest_pair(crowd) > 120.0
}

test "dogs are squeezed in until the crowd is closely packed, and none touch" {
  var crowd = round_dogs(12, 1), before = crowd.sleepers
  while crowd.squeeze_in() { before = crowd.sleepers }
  expect crowd.sleepers == before
  expect closest_pair(crowd) >= 59.0
  expect crowd.sleepers.size >= 15
}

test "a missing pose is squeezed in first, and then the most compact" {
  cushions = [30.0, 10.0, 20.0]
    .map(radius => Disc { center: Point {}, radius })
    .map(disc => Cushion([disc], [disc]))
  var crowd = Crowd(cushions, 1.0, 2.0, 1).tossed(2)
  for _ in 0..3 { expect crowd.squeeze_in() }
  expect crowd.sleepers.map(sleeper => sleeper.pose) == [0, 1, 2, 1, 1]
}

test "the crowd sees a lane end at a dog's border" {
  dog = [Disc { center: Point {}, radius: 30.0 }]
  crowd = Crowd([Cushion(dog, dog)], 0.5, 2.0, 1, border: 4.0).tossed(1)
  expect crowd.stripes_among(crowd.sightings())[0].width() == 256.0 - 34.0
}

test "dogs that settled into stripes are jostled out of them" {
  var crowd = round_dogs(5, 1)
  crowd.sleepers = List.filled_by(
    5,
    index => Sleeper(0, Point(F64(index) * 64.0, F64(index / 4) * 128.0), Turn {}),
  )
  before = crowd.stripiness(crowd.sightings())
  crowd.break_up_stripes()
  expect crowd.stripiness(crowd.sightings()) < before / 4.0

  // Evenly spaced, they would all lie in line at a slant of two to one, beside lanes 54 wide.
  expect stripes.find(crowd.sightings(), 1, 100.0)
    .all(stripe => stripe.kind != :lane or stripe.width() < 20.0)
  expect crowd.sleepers.size == 5 and closest_pair(crowd) >= 59.0
}
