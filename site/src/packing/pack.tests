import crc
import random
import ../art/picture { edge_width }
import ../dog/build { Build }
import ../dog/figure { Figure }
import ../dog/pose { Joint, Nap, Pose }
import ../geometry/point { Point }
import ../rules/grid { Cell }
import ../rules/motif { Filler, Motif, Turn }
import ../tracing { closest_approach, outlines_of }
import ./helpers { arranged, dog_at, lattice, mongrel_order, no_fillers, stock_order, with_pins }
import ./layout { Placement }

fn greyhounds(toss: Toss, naps: [Nap] = Nap.all) -> Layout {
  pack(stock_order(:greyhound, toss, naps: naps))
}

test "a ball wholly inside a dog is no distance from it, even across a corner of the tile" {
  order = stock_order(:dachshund, Toss { dog_size: 50, filler_size: 60 }, naps: [:big_stretch])
  dog = Placement { motif: :dog(0), turn: Turn {}, middle: Cell { x: 255, y: 255 } }
  ball = Placement { motif: :filler(:ball), turn: Turn {}, middle: Cell { x: 0, y: 0 } }
  expect tracing.distance_to(outlines_of(order, dog), Point(256.0, 256.0), 5.0) == 5.0
  expect closest_approach(order, [dog, ball]) == 0.0
  expect closest_approach(order, [dog, Placement { ..ball, middle: Cell { x: 0, y: 128 } }]) == 15.0
}

test "the usual toss holds all that was asked for" {
  set_time_limit(2m)
  layout = greyhounds(Toss {})
  expect layout.dog_count() == 15 and layout.dogs_left_out == 0
  expect List.filled_by(6, pose => layout.count(:dog(pose))) == [3, 3, 3, 2, 2, 2]
  expect Filler.all.map(filler => layout.count(:filler(filler))) == [12, 10, 20]
}

// Each row is a toss, how many dogs were asked for, and how many it has been known to hold by then.
test "asking for another dog or two loses none that a toss has held" {
  set_time_limit(2m)
  (number, dogs, held) = each((1, 17, 17), (1, 19, 17), (1, 20, 18), (2, 18, 18), (2, 19, 18))
  layout = greyhounds(Toss { number, dogs })
  expect layout.dog_count() >= held and layout.dog_count() + layout.dogs_left_out == dogs
}

// Asks for each count in turn, and returns how many dogs the tiles hold.
fn held_along_slider(order: Order, counts: [DogCount]) -> List<Int> {
  layouts = counts.map(dogs => pack(Order { ..order, toss: Toss { ..order.toss, dogs } }))
  expect layouts.all(layout => layout.dog_count() + layout.dogs_left_out == layout.order.toss.dogs)
  held = layouts.map(layout => layout.dog_count())
  expect held == held.sorted()
  held
}

test "the number of large dogs held never falls along the slider" {
  set_time_limit(5m)
  toss = Toss { ..no_fillers, dog_size: 44, breaks_stripes: each(true, false) }
  held = held_along_slider(mongrel_order(toss, naps: [:roach, :shrimp]), [6, 7, 8, 9, 10, 40])
  expect held[0] == 6 and held[5] < 40
}

fn expect_spaced(order: Order) {
  inked = edge_width * (1.0 + min(F64(order.toss.filler_size) / 100.0, 1.0))
  expect closest_approach(order, pack(order).placements) >= F64(order.toss.spacing) + inked
}

test "real outlines keep their spacing and both inked edges apart, even across the edges" {
  set_time_limit(2m)
  toss = each(
    Toss { dogs: 40, dog_size: 50, spacing: 0, balls: 40, filler_size: 60 },
    Toss { dogs: 30, dog_size: 20, spacing: 0 },
    Toss { dogs: 12, spacing: 10, filler_size: 150 },
  )
  expect_spaced(stock_order(:greyhound, toss))
}

// With so many fillers, any hollow in a large dog's footprint would get one.
const crammed = Toss { dogs: 9, dog_size: 45, spacing: 0, bones: 40, socks: 40, balls: 40 }

test "real outlines keep their spacing in the other breeds" {
  set_time_limit(2m)
  expect_spaced(stock_order(each(:whippet, :podenco, :dachshund), crammed))
}

test "real outlines keep their spacing in adjusted builds and poses" {
  set_time_limit(2m)
  toss = each(
    crammed,
    Toss { ..crammed, number: 2, dog_size: 50, spacing: 3, filler_size: 60 },
    Toss { ..crammed, number: 3, dog_size: 38, filler_size: 150 },
    Toss { number: 4, dogs: 6, dog_size: 40, spacing: 10 },
    Toss { number: 5, dogs: 1, dog_size: 50, spacing: 10 },
  )
  expect_spaced(mongrel_order(toss))
}

test "borders keep the spacing from each other and from the fillers, even across the edges" {
  set_time_limit(2m)
  order = each(
    stock_order(:greyhound, Toss { border: 3 }),
    stock_order(:dachshund, Toss { ..crammed, border: 1 }),
    mongrel_order(Toss { ..crammed, number: 2, dog_size: 50, spacing: 3, border: 2 }),
    mongrel_order(Toss { number: 3, dogs: 12, dog_size: 20, spacing: 10, border: 3 }),
  )

  // A filler's inked edge is outside its outline.
  inked = edge_width * F64(order.toss.filler_size) / 100.0
  expect closest_approach(order, pack(order).placements) >= F64(order.toss.spacing) + inked
}

test "each filler of a kind gets a gap no larger than the one before" {
  set_time_limit(2m)
  layout = greyhounds(Toss { ..no_fillers, dogs: 5, dog_size: 45, balls: 30 })
  expect layout.gaps.size == 30 and layout.gaps == layout.gaps.sorted().reversed()
}

test "the kinds of filler take turns" {
  layout = greyhounds(Toss { dogs: 1, bones: 3, socks: 1, balls: 2, breaks_stripes: false })
  expect layout.placements[1..].map(placement => placement.motif)
    == [Filler.bone, :sock, :ball, :bone, :ball, :bone].map(filler => Motif.filler(filler))
}

test "stripes are broken up only if that's asked for" {
  set_time_limit(2m)
  toss = Toss { ..no_fillers, dogs: 9 }
  left = greyhounds(Toss { ..toss, breaks_stripes: false }, naps: [:bagel])
  broken = greyhounds(toss, naps: [:bagel])
  expect left.stripes.any(stripe => stripe.kind == :lane)
  expect left.stripes.any(stripe => stripe.kind is :row(_, _))
  expect broken.first_stripes == left.stripes
  expect broken.stripes == [] and broken.dog_count() == 9
}

test "the longest dog fits in the tile however it lies" (bends: [i8; 17], nap: Nap) {
  set_time_limit(2m)
  var pose = nap.pose()
  for joint in Joint.all { pose = pose.bent(joint, 2 * Int(bends[Int(joint)])) }
  expect reach(pose) < most_reach
}

// At the largest size a tile is 200 units wide, and the widest margin is under 10.
const most_reach = 90.0

const longest = Build {
  legs: 100,
  chest: 100,
  weight: 100,
  neck: 100,
  snout: 100,
  tail: 100,
  ears: :pricked,
}

fn reach(pose: Pose) -> F64 {
  points = Figure(longest, pose).centered().outlines().flat_map(outline => outline.points)
  points.map(at => at.length()).max() else 0.0
}

// Random poses seldom come near the limit, so this climbs toward it.
fn stretched(nap: Nap, seed: Int) -> Pose {
  var pose = nap.pose(), rng = random.new(seed)
  for _ in 0..1000 {
    tried = pose.bent(Joint.all[rng.below(Joint.all.size)], rng.below(121) - 60)
    if reach(tried) >= reach(pose) { pose = tried }
  }

  pose
}

test "the longest dog can be packed at its fullest stretch and largest size" {
  set_time_limit(2m)
  toss = Toss { ..no_fillers, dogs: 1, dog_size: 50, spacing: 10, border: each(0, 3) }
  pose = stretched(each(:big_stretch, :roach, :flat_out), each(1, 2))
  expect pack(Order { build: longest, poses: [pose], toss }).dog_count() == 1
  expect reach(pose) < most_reach
}

// Changes if any shape's motif, turn or place does.
fn fingerprint(layout: Layout) -> u32 {
  words = layout.placements.map(placement => {
    Placement { motif, turn, middle } = placement
    plate = match motif {
      :dog(pose) => "{pose}"
      :filler(filler) => "{filler.name}"
    }

    "{plate} {turn.degrees} {turn.is_mirrored} {middle.x} {middle.y}"
  })

  crc.crc32(0, words.join(","))
}

// These were taken before dogs could be pinned. A design is saved as its settings, so a change here
// changes the cloth of everyone who has one.
test "a design that was never arranged gives the tile that it always has" {
  set_time_limit(2m)
  (toss, naps, expected) = each(
    (Toss {}, Nap.all[..], 289070396),
    (Toss { number: 2, dogs: 9 }, [Nap.bagel, :shrimp][..], 4080482669),
    (Toss { dogs: 9, dog_size: 50, breaks_stripes: false }, Nap.all[..], 327592644),
  )
  expect Int(fingerprint(greyhounds(toss, naps: naps))) == expected
}

// These are for the scripts that count work.
fn among_pins(order: Order, each_way: Size) -> Order {
  with_pins(order, lattice(order.poses[0].nap, each_way))
}

// No hand can put so many dogs in the way at once, so this is the most shuffling that there can be.
fn heaped(order: Order) -> Order {
  arranged(order, List.filled(order.toss.dogs, dog_at(order.poses[0].nap, 0, 0)), [0])
}
