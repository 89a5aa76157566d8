import ../tracing { outlines_of }
import ./helpers { mongrel_order, stock_order }
import ./layout { Layout }
import ./order { Order, Toss }
import ./pack

fn round_shape(motif: Motif, x: F64, y: F64, radius: F64) -> Sighting {
  Sighting(motif, Point(x, y), [Disc { center: Point {}, radius }])
}

// These dogs are so fat that they leave no lanes.
fn rows_among(dogs: [(Size, F64, F64)], dog_length: F64) -> List<(Kind, Direction)> {
  shapes = dogs.map(((pose, x, y)) => round_shape(:dog(pose), x, y, 127.0))
  find(shapes, 2, dog_length).map(stripe => (stripe.kind, stripe.direction))
}

test "one small shape leaves a lane in every direction" {
  found = find([round_shape(:dog(0), 10.0, 100.0, 28.0)], 1, 80.0)
  expect found.map(stripe => (stripe.direction, stripe.width().round()))
    == [(:level, 200.0), (:upright, 200.0), (:rising, 125.0), (:falling, 125.0)]
  expect found[0].band == Band { start: 128.0, end: 328.0 }
}

test "a filler blocks a lane, even from across the edge, unless it leaves a twentieth of a dog" {
  dog = round_shape(:dog(0), 128.0, 128.0, 110.0)
  expect lanes([dog], :level, 80.0).map(lane => lane.width()) == [36.0]
  expect lanes([dog, round_shape(:filler(:ball), 9.0, 255.0, 16.0)], :level, 80.0) == []
  expect lanes([dog, round_shape(:filler(:ball), 9.0, 254.0, 16.0)], :level, 80.0).size == 1
}

test "dogs in line make a row only if their poses match" {
  expect rows_among([(1, 20.0, 50.0), (1, 150.0, 69.0)], 80.0) == [(:row(1, 2), :level)]
  expect rows_among([(0, 20.0, 50.0), (1, 150.0, 69.0)], 80.0) == []
  expect rows_among([(1, 20.0, 50.0), (1, 150.0, 71.0)], 80.0) == []
}

test "a row is found where it straddles the tile's edge" {
  expect rows_among([(0, 250.0, 20.0), (0, 4.0, 150.0)], 80.0) == [(:row(0, 2), :upright)]
}

test "a diagonal is longer, so it takes more dogs to make a row" {
  expect rows_among([(0, 10.0, 10.0), (0, 95.0, 95.0)], 80.0) == []
  expect rows_among([(0, 10.0, 10.0), (0, 95.0, 95.0), (0, 180.0, 180.0)], 80.0)
    == [(:row(0, 3), :falling)]
  expect rows_among([(0, 10.0, 180.0), (0, 95.0, 95.0), (0, 180.0, 10.0)], 80.0)
    == [(:row(0, 3), :rising)]
}

test "a stripe's corners lie on its two edges" (direction: Direction) {
  stripe = Stripe { kind: :lane, direction, band: Band(10.0, 30.0) }
  expect stripe.corners().map(at => direction.offset(at)) == [10.0, 30.0, 30.0, 10.0]
}

expect find([], 1, 80.0) == []

// The rest of this file counts a packed tile's stripes afresh, by README.md's words and the drawn
// outlines. It tries every line across the cloth in turn.

fn line_through(at: Point, direction: Direction) -> F64 {
  match direction {
    :level => at.y
    :upright => at.x
    :rising => at.x + at.y
    :falling => at.x - at.y
  }
}

// Diagonal lines are this many times as long as the others, and as closely numbered.
fn slant(direction: Direction) -> F64 {
  if direction is :rising | :falling { 2.0.sqrt() } else { 1.0 }
}

fn length_of_dog(layout: Layout) -> F64 { 256.0 * F64(layout.order.toss.dog_size) / 100.0 }

const lines_tried = 256 * 50
const line_pitch = 256.0 / F64(lines_tried)

fn blocked_lines(layout: Layout, direction: Direction) -> List<Bool> {
  var blocked = List.filled(lines_tried, false)
  for outline in layout.placements.flat_map(placement => outlines_of(layout.order, placement)) {
    lines = outline.points
      .map(at => (line_through(at, direction) / line_pitch).round().to_int_clamped())
      .sorted()
    for line in lines[0]..=lines[lines.size - 1] { blocked[line.floor_mod(lines_tried)] = true }
  }

  blocked
}

fn counted_lanes(layout: Layout, direction: Direction) -> List<Band> {
  blocked = blocked_lines(layout, direction)
  var found = List<Band>()
  for start in 0..lines_tried {
    if not blocked[start] { continue }
    var end = start + 1
    while not blocked[end % lines_tried] { end += 1 }
    if F64(end - start) * line_pitch / slant(direction) >= length_of_dog(layout) / 20.0 {
      found.push(Band { start: F64(start) * line_pitch, end: F64(end) * line_pitch })
    }
  }

  found
}

fn expect_true_lanes(layout: Layout, direction: Direction) {
  reported = layout.stripes.filter(stripe => stripe.kind == :lane and stripe.direction == direction)
  counted = counted_lanes(layout, direction)
  expect reported.size == counted.size
  for band in counted {
    expect reported.any(
      lane => lane.band.start.is_near(band.start, 0.1) and lane.band.end.is_near(band.end, 0.1)
    )
  }
}

fn lies_in(line: F64, band: Band) -> Bool {
  [-256.0, 0.0, 256.0, 512.0].any(shift => band.start <= line + shift <= band.end)
}

// The most dogs that make a row, or 0 if none do.
fn fullest_row(layout: Layout, direction: Direction, lines: [F64]) -> Int {
  breadth = length_of_dog(layout) / 4.0 * slant(direction)
  var most = 0
  for start in 0..256 {
    dogs = lines.count(line => lies_in(line, Band { start: F64(start), end: F64(start) + breadth }))
    if dogs >= 2 and F64(dogs) * length_of_dog(layout) >= 128.0 * slant(direction) {
      most = max(most, dogs)
    }
  }

  most
}

// Rows can tie for a dog. So each that's reported has to be a fullest one among the dogs that are
// left, and the last has to leave no row.
fn expect_true_rows(layout: Layout, direction: Direction, pose: Size) {
  var lines = layout.placements
    .filter(placement => placement.motif == :dog(pose))
    .map(dog => line_through(Point(F64(dog.middle.x), F64(dog.middle.y)), direction))
  for stripe in layout.stripes {
    :row(row_pose, dogs) = stripe.kind else continue
    if row_pose != pose or stripe.direction != direction { continue }
    expect ((stripe.band.end - stripe.band.start) / slant(direction)).is_near(
      length_of_dog(layout) / 4.0,
      0.001,
    )
    expect dogs >= 2 and dogs == fullest_row(layout, direction, lines)
    expect dogs == lines.count(line => lies_in(line, stripe.band))
    lines.retain(line => not lies_in(line, stripe.band))
  }

  expect fullest_row(layout, direction, lines) == 0
}

fn packed_and_recounted(order: Order) -> Layout {
  layout = pack.pack(order)
  for direction in Direction.all {
    expect_true_lanes(layout, direction)
    for pose in 0..order.poses.size { expect_true_rows(layout, direction, pose) }
  }

  layout
}

const bare = Toss { bones: 0, socks: 0, balls: 0, breaks_stripes: false }

test "a first toss reports just the stripes that a fresh count finds" {
  set_time_limit(2m)
  orders = [
    stock_order(:greyhound, Toss { breaks_stripes: false }),
    stock_order(:greyhound, Toss { ..bare, dogs: 9 }, naps: [:bagel]),
    stock_order(:whippet, Toss { ..bare, dogs: 24, dog_size: 20 }, naps: [:roach, :shrimp]),
    stock_order(:dachshund, Toss { ..bare, dogs: 2, bones: 2, socks: 1, balls: 3 }),
    mongrel_order(Toss { ..bare, dogs: 1, dog_size: 50, spacing: 10 }),
    mongrel_order(Toss { ..bare, number: 2, dogs: 3, dog_size: 20, socks: 6, balls: 12 }),
    mongrel_order(Toss { ..bare, number: 3, dogs: 5, dog_size: 45 }, naps: [:flat_out, :bagel]),
  ]
  found = orders.flat_map(order => packed_and_recounted(order).stripes)

  // Between them, these tiles have both kinds of stripe in all four directions.
  expect Set.of(found.map(stripe => (stripe.kind == :lane, stripe.direction))).size == 8
}

test "a mended tile reports just the stripes that it still has, and has lost no dog" {
  set_time_limit(2m)
  (order, is_cured) = each(
    (stock_order(:greyhound, Toss { breaks_stripes: false }), true),
    (stock_order(:podenco, Toss { ..bare, dogs: 12 }, naps: [:shrimp]), false),
    (mongrel_order(Toss { ..bare, number: 4, dogs: 4, dog_size: 25, balls: 2 }), false),
  )
  first = packed_and_recounted(order)
  mended =
    packed_and_recounted(Order { ..order, toss: Toss { ..order.toss, breaks_stripes: true } })
  expect mended.first_stripes == first.stripes and mended.stripes.size < first.stripes.size
  expect mended.stripes.is_empty() == is_cured
  expect mended.dog_count() >= first.dog_count()
}
