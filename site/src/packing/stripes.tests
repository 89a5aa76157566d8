import ../tracing { border_of, outlines_of }
import ./helpers { mongrel_order, no_fillers, stock_order }
import ./layout { Layout }
import ./order { Order, Toss }
import ./pack

fn round_shape(motif: Motif, x: F64, y: F64, radius: F64) -> Sighting {
  Sighting(motif, Point(x, y), [Disc { center: Point {}, radius }])
}

// Each row's pose, how many dogs it has, and its direction. These are so fat that they leave no
// lanes.
fn rows_among(dogs: [(Size, F64, F64)], dog_length: F64) -> List<(Size, Size, Direction)> {
  shapes = dogs.map(((pose, x, y)) => round_shape(:dog(pose), x, y, 127.0))
  find(shapes, 2, dog_length).map(stripe => {
    :row(pose, middles) = stripe.kind else panic("there's no lane")
    (pose, middles.size, stripe.direction)
  })
}

test "one small shape leaves a lane in every direction" {
  found = find([round_shape(:dog(0), 10.0, 100.0, 28.0)], 1, 80.0)
  expect found.map(stripe => (stripe.direction, stripe.width().round())) == [
    (:level, 200.0), (:upright, 200.0), (:rising, 125.0), (:falling, 125.0),
    (:shallow_rising, 58.0), (:shallow_falling, 58.0), (:steep_rising, 58.0),
    (:steep_falling, 58.0),
  ]
  expect found[0].band == Band { start: 128.0, end: 328.0 }
}

test "a filler blocks a lane, even from across the edge, unless it leaves a twentieth of a dog" {
  dog = round_shape(:dog(0), 128.0, 128.0, 110.0)
  expect lanes([dog], :level, 80.0).map(lane => lane.width()) == [36.0]
  expect lanes([dog, round_shape(:filler(:ball), 9.0, 255.0, 16.0)], :level, 80.0) == []
  expect lanes([dog, round_shape(:filler(:ball), 9.0, 254.0, 16.0)], :level, 80.0).size == 1
}

test "dogs in line make a row only if their poses match" {
  expect rows_among([(1, 20.0, 50.0), (1, 150.0, 69.0)], 80.0) == [(1, 2, :level)]
  expect rows_among([(0, 20.0, 50.0), (1, 150.0, 69.0)], 80.0) == []
  expect rows_among([(1, 20.0, 50.0), (1, 150.0, 71.0)], 80.0) == []
}

test "a row is found where it straddles the tile's edge" {
  expect rows_among([(0, 250.0, 20.0), (0, 4.0, 150.0)], 80.0) == [(0, 2, :upright)]
}

test "a diagonal is longer, so it takes more dogs to make a row" {
  expect rows_among([(0, 10.0, 10.0), (0, 95.0, 95.0)], 80.0) == []
  expect rows_among([(0, 10.0, 10.0), (0, 95.0, 95.0), (0, 180.0, 180.0)], 80.0)
    == [(0, 3, :falling)]
  expect rows_among([(0, 10.0, 180.0), (0, 95.0, 95.0), (0, 180.0, 10.0)], 80.0)
    == [(0, 3, :rising)]
}

test "dogs in line at a slant of two to one aren't a row" {
  dogs = List.filled_by(5, step => (Size(0), F64(step * 512 / 5 % 256), F64(step * 256 / 5)))
  expect rows_among(dogs, 80.0) == []
}

test "a stripe's corners lie on its two edges" (direction: Direction) {
  stripe = Stripe { kind: :lane, direction, band: Band(10.0, 30.0) }
  expect stripe.corners().map(at => direction.offset(at)) == [10.0, 30.0, 30.0, 10.0]
}

expect find([], 1, 80.0) == []

// The rest of this file counts stripes afresh, by README.md's words. It has its own list of
// directions, each as so many tiles across and down, and tells a stripe's by its corners.

const row_slants = [Point(1.0, 0.0), Point(0.0, 1.0), Point(1.0, -1.0), Point(1.0, 1.0)]

const lane_slants: List<Point> =
  row_slants + [Point(2.0, -1.0), Point(2.0, 1.0), Point(1.0, -2.0), Point(1.0, 2.0)]

// Lines are numbered so that the numbers repeat with the tile. Those at a slant are
// `slant.length()` times as long as a level one, and as closely numbered.
fn line_through(at: Point, slant: Point) -> F64 { at.y * slant.x - at.x * slant.y }

fn runs_at(stripe: Stripe, slant: Point) -> Bool {
  along = stripe.corners()[3] - stripe.corners()[0]
  min((along - slant * 256.0).length(), (along + slant * 256.0).length()) < 0.001
}

// The lines that a stripe covers. They reach a hair past its corners, which have been rounded.
fn lines_of(stripe: Stripe, slant: Point) -> Band {
  lines = stripe.corners().map(at => line_through(at, slant)).sorted()
  Band(lines[0] - 0.000001, lines[3] + 0.000001)
}

fn lanes_at(found: [Stripe], slant: Point) -> List<Band> {
  found
    .filter(stripe => stripe.kind == :lane and runs_at(stripe, slant))
    .map(lane => lines_of(lane, slant))
}

// How much empty cloth there is around a line, measured square to it, or 0 if a disc is on it.
fn room_around(line: F64, slant: Point, discs: [Disc]) -> F64 {
  var ahead = F64.infinity(), behind = F64.infinity()
  for disc in discs {
    apart = (line_through(disc.center, slant) - line).floor_mod(256.0)
    ahead = min(ahead, apart / slant.length() - disc.radius)
    behind = min(behind, (256.0 - apart) / slant.length() - disc.radius)
  }

  if ahead > 0.0 and behind > 0.0 { ahead + behind } else { 0.0 }
}

test "a line is in just one lane if there's room around it, and otherwise in none" (
  first: (u8, u8, u8),
  others: List<(u8, u8, u8)>,
) {
  discs = ([first] + others).map(((x, y, size)) => Disc {
    center: Point(F64(x), F64(y)),
    radius: 1.0 + F64(size) / 2.0 / F64(1 + others.size),
  })

  shapes = discs.map(disc => round_shape(:filler(:ball), disc.center.x, disc.center.y, disc.radius))
  found = find(shapes, 1, 77.7)
  expect found.all(stripe => lane_slants.any(slant => runs_at(stripe, slant)))
  for slant in lane_slants {
    reported = lanes_at(found, slant)
    for step in 0..256 {
      line = F64(step) + 0.3141
      is_in_lane = room_around(line, slant, discs) >= 77.7 / 20.0
      expect reported.count(band => lies_in(line, band)) == if is_in_lane { 1 } else { 0 }
    }
  }
}

// For a packed tile, it tries every line across the drawn outlines and borders in turn.

fn length_of_dog(layout: Layout) -> F64 { 256.0 * F64(layout.order.toss.dog_size) / 100.0 }

const lines_tried = 256 * 50
const line_pitch = 256.0 / F64(lines_tried)

fn blocked_lines(layout: Layout, slant: Point) -> List<Bool> {
  var blocked = List.filled(lines_tried, false)
  for placement in layout.placements {
    border = border_of(layout.order, placement.motif) * slant.length()
    for outline in outlines_of(layout.order, placement) {
      lines = outline.points
        .flat_map(at => [-border, border].map(past => line_through(at, slant) + past))
        .map(line => (line / line_pitch).round().to_int_clamped())
        .sorted()
      for line in lines[0]..=lines[lines.size - 1] { blocked[line.floor_mod(lines_tried)] = true }
    }
  }

  blocked
}

fn counted_lanes(layout: Layout, slant: Point) -> List<Band> {
  blocked = blocked_lines(layout, slant)
  var found = List<Band>()
  for start in 0..lines_tried {
    if not blocked[start] { continue }
    var end = start + 1
    while not blocked[end % lines_tried] { end += 1 }
    if F64(end - start) * line_pitch / slant.length() >= length_of_dog(layout) / 20.0 {
      found.push(Band { start: F64(start) * line_pitch, end: F64(end) * line_pitch })
    }
  }

  found
}

fn expect_true_lanes(layout: Layout, slant: Point) {
  (reported, counted) = (lanes_at(layout.stripes, slant), counted_lanes(layout, slant))
  expect reported.size == counted.size
  for band in counted {
    expect reported.any(
      lane => lane.start.is_near(band.start, 0.1) and lane.end.is_near(band.end, 0.1)
    )
  }
}

fn lies_in(line: F64, band: Band) -> Bool {
  [-256.0, 0.0, 256.0, 512.0].any(shift => band.start <= line + shift <= band.end)
}

// The most dogs that make a row, or 0 if none do.
fn fullest_row(layout: Layout, slant: Point, lines: [F64]) -> Int {
  breadth = length_of_dog(layout) / 4.0 * slant.length()
  var most = 0
  for start in 0..256 {
    dogs = lines.count(line => lies_in(line, Band { start: F64(start), end: F64(start) + breadth }))
    if dogs >= 2 and F64(dogs) * length_of_dog(layout) >= 128.0 * slant.length() {
      most = max(most, dogs)
    }
  }

  most
}

// Rows can tie for a dog. So each that's reported has to be a fullest one among the dogs that are
// left, and the last has to leave no row.
fn expect_true_rows(layout: Layout, slant: Point, pose: Size) {
  var lines = layout.placements
    .filter(placement => placement.motif == :dog(pose))
    .map(dog => line_through(Point(F64(dog.middle.x), F64(dog.middle.y)), slant).floor_mod(256.0))
  for stripe in layout.stripes {
    :row(row_pose, dogs) = stripe.kind else continue
    if row_pose != pose or not runs_at(stripe, slant) { continue }
    band = lines_of(stripe, slant)
    expect ((band.end - band.start) / slant.length()).is_near(length_of_dog(layout) / 4.0, 0.001)
    expect dogs.size >= 2 and dogs.size == fullest_row(layout, slant, lines)
    expect dogs.map(middle => line_through(middle, slant).floor_mod(256.0))
      == lines.filter(line => lies_in(line, band))
    lines.retain(line => not lies_in(line, band))
  }

  expect fullest_row(layout, slant, lines) == 0
}

fn packed_and_recounted(order: Order) -> Layout {
  layout = pack.pack(order)
  for slant in lane_slants { expect_true_lanes(layout, slant) }
  for slant in row_slants {
    for pose in 0..order.poses.size { expect_true_rows(layout, slant, pose) }
  }

  for stripe in layout.stripes {
    slants = if stripe.kind == :lane { lane_slants[..] } else { row_slants[..] }
    expect slants.any(slant => runs_at(stripe, slant))
  }

  layout
}

const bare = Toss { ..no_fillers, breaks_stripes: false }

test "a first toss reports just the stripes that a fresh count finds" {
  set_time_limit(2m)
  orders = [
    stock_order(:greyhound, Toss { breaks_stripes: false }),
    stock_order(:greyhound, Toss { ..bare, dogs: 9 }, naps: [:bagel]),
    stock_order(:whippet, Toss { ..bare, dogs: 24, dog_size: 20 }, naps: [:roach, :shrimp]),
    stock_order(:dachshund, Toss { ..bare, dogs: 2, bones: 2, socks: 1, balls: 3 }),
    mongrel_order(Toss { ..bare, dogs: 1, dog_size: 50, spacing: 10 }),
    mongrel_order(Toss { ..bare, number: 2, dogs: 3, dog_size: 20, socks: 6, balls: 12 }),
    mongrel_order(Toss { ..bare, number: 3, dogs: 5, dog_size: 45 }, naps: [:flat_out, :bagel]),
  ]
  found = orders.flat_map(order => packed_and_recounted(order).stripes)

  // Between them, these tiles have lanes in all eight directions, and rows in all four.
  expect Set.of(found.map(stripe => (stripe.kind == :lane, stripe.direction))).size == 12
}

test "a lane ends at a dog's border, and at a filler's outline" {
  set_time_limit(2m)
  order = each(
    stock_order(:greyhound, Toss { ..bare, dogs: 9, border: 3 }, naps: [:bagel]),
    mongrel_order(Toss { ..bare, dogs: 2, bones: 2, balls: 3, border: 1, breaks_stripes: true }),
  )
  expect packed_and_recounted(order).stripes.any(stripe => stripe.kind == :lane)
}

test "five small dogs and no fillers leave just the lanes that are reported" {
  set_time_limit(2m)
  toss = Toss { ..bare, number: each(1, 2, 3, 4, 5), dogs: 5, dog_size: 25, breaks_stripes: true }
  _ = packed_and_recounted(stock_order(:greyhound, toss))
}

test "a mended tile reports just the stripes that it still has, and has lost no dog" {
  set_time_limit(2m)
  (order, is_cured) = each(
    (stock_order(:greyhound, Toss { breaks_stripes: false }), true),
    (stock_order(:podenco, Toss { ..bare, dogs: 12 }, naps: [:shrimp]), false),
    (mongrel_order(Toss { ..bare, number: 5, dogs: 4, dog_size: 25, balls: 2 }), false),
  )
  first = packed_and_recounted(order)
  mended =
    packed_and_recounted(Order { ..order, toss: Toss { ..order.toss, breaks_stripes: true } })
  expect mended.first_stripes == first.stripes and mended.stripes.size < first.stripes.size
  expect mended.stripes.is_empty() == is_cured
  expect mended.dog_count() >= first.dog_count()
}

test "a tile that no try improves keeps its stripes, and reports them" {
  set_time_limit(2m)
  toss = Toss { ..bare, number: 4, dogs: 4, dog_size: 25, balls: 2 }
  first = packed_and_recounted(mongrel_order(toss))
  tried = packed_and_recounted(mongrel_order(Toss { ..toss, breaks_stripes: true }))
  expect tried.placements == first.placements and tried.stripes.size == 10
}
