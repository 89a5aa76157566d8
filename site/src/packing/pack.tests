import ../art/filler_picture
import ../dog/build { Breed, Build }
import ../dog/figure { Figure }
import ../dog/pose { Joint, Nap, Pose }

fn greyhounds(toss: Toss, naps: [Nap] = Nap.all) -> Layout {
  pack(Order { build: Breed.greyhound.build, poses: naps.map(nap => nap.pose()), toss })
}

// Points along a placed shape's outlines, worked out without the grid or the packer's geometry.
fn outline_points(layout: Layout, placement: Placement) -> List<Point> {
  outlines = match placement.motif {
    :dog(pose) => Figure(layout.order.build, layout.order.poses[pose]).centered().outlines()
    :filler(filler) => [filler_picture.outline(filler)]
  }

  scale = layout.order.toss.scale(placement.motif)
  angle = F64(placement.turn.degrees).to_radians()
  outlines.flat_map(outline => outline.trace(0.5)).map(at => {
    x = if placement.turn.is_mirrored { -at.x } else { at.x }
    Point(
      F64(placement.middle.x) + scale * (x * angle.cos() - at.y * angle.sin()),
      F64(placement.middle.y) + scale * (x * angle.sin() + at.y * angle.cos()),
    )
  })
}

// The least distance between two shapes on the cloth, in a dog's units, if that's under 15.
fn closest_approach(layout: Layout) -> F64 {
  var dots = List<(Point, Int)>()
  for index, placement in layout.placements {
    for at in outline_points(layout, placement) {
      for repeat in [0.0, 256.0] {
        dots.push((Point(at.x.floor_mod(256.0) + repeat, at.y.floor_mod(256.0)), index))
      }
    }
  }

  dots.sort_by(((at, _)) => at.x)
  scale = layout.order.toss.scale(:dog(0))
  var closest = 15.0 * scale
  for index, (one, shape) in dots {
    for (other, other_shape) in dots[index + 1..] {
      if other.x - one.x > closest { break }
      rise = (other.y - one.y).abs()
      if other_shape != shape {
        closest = min(closest, Point(other.x - one.x, min(rise, 256.0 - rise)).length())
      }
    }
  }

  closest / scale
}

test "the usual toss holds all that was asked for" {
  set_time_limit(2m)
  layout = greyhounds(Toss {})
  expect layout.dog_count() == 15 and layout.dogs_left_out == 0
  expect List.filled_by(6, pose => layout.count(:dog(pose))) == [3, 3, 3, 2, 2, 2]
  expect Filler.all.map(filler => layout.count(:filler(filler))) == [12, 10, 20]
}

// README.md gives these numbers. Each count asked for starts a search of its own.
test "near capacity, asking for more dogs may hold more of them or fewer" {
  set_time_limit(2m)
  (asked, held) = each((17, 17), (19, 16), (20, 18))
  layout = greyhounds(Toss { dogs: asked })
  expect (layout.dog_count(), layout.dogs_left_out) == (held, asked - held)
}

test "real outlines keep their spacing and both inked edges apart, even across the edges" {
  set_time_limit(2m)
  toss = each(
    Toss { dogs: 40, dog_size: 50, spacing: 0, balls: 40, filler_size: 60 },
    Toss { dogs: 30, dog_size: 20, spacing: 0 },
    Toss { dogs: 12, spacing: 10, filler_size: 150 },
  )
  inked = edge_width * (1.0 + min(F64(toss.filler_size) / 100.0, 1.0))
  expect closest_approach(greyhounds(toss)) >= F64(toss.spacing) + inked
}

test "each filler of a kind gets a gap no larger than the one before" {
  set_time_limit(2m)
  layout = greyhounds(Toss { dogs: 5, dog_size: 45, bones: 0, socks: 0, balls: 30 })
  expect layout.gaps.size == 30 and layout.gaps == layout.gaps.sorted().reversed()
}

test "stripes are broken up only if that's asked for" {
  set_time_limit(2m)
  toss = Toss { dogs: 9, bones: 0, socks: 0, balls: 0 }
  left = greyhounds(Toss { ..toss, breaks_stripes: false }, naps: [:bagel])
  broken = greyhounds(toss, naps: [:bagel])
  expect left.stripes.any(stripe => stripe.kind == :lane)
  expect left.stripes.any(stripe => stripe.kind is :row(_, _))
  expect broken.first_stripes == left.stripes
  expect broken.stripes == [] and broken.dog_count() == 9
}

test "the longest dog fits in the tile however it lies" (bends: [i8; 17], nap: Nap) {
  set_time_limit(2m)
  var pose = nap.pose()
  for joint in Joint.all { pose = pose.bent(joint, 2 * Int(bends[Int(joint)])) }
  expect reach(pose) < most_reach
}

// At the largest size a tile is 200 units wide, and the widest margin is under 7.
const most_reach = 92.0

const longest = Build {
  legs: 100,
  chest: 100,
  weight: 100,
  neck: 100,
  snout: 100,
  tail: 100,
  ears: :pricked,
}

fn reach(pose: Pose) -> F64 {
  points = Figure(longest, pose).centered().outlines().flat_map(outline => outline.points)
  points.map(at => at.length()).max() else 0.0
}

// Random poses seldom come near the limit, so this climbs toward it.
fn stretched(nap: Nap, seed: Int) -> Pose {
  var pose = nap.pose(), rng = random.new(seed)
  for _ in 0..1000 {
    tried = pose.bent(Joint.all[rng.below(Joint.all.size)], rng.below(121) - 60)
    if reach(tried) >= reach(pose) { pose = tried }
  }

  pose
}

test "the longest dog can be packed at its fullest stretch and largest size" {
  set_time_limit(2m)
  toss = Toss { dogs: 1, dog_size: 50, spacing: 10, bones: 0, socks: 0, balls: 0 }
  pose = stretched(each(:big_stretch, :roach, :flat_out), each(1, 2))
  expect pack(Order { build: longest, poses: [pose], toss }).dog_count() == 1
  expect reach(pose) < most_reach
}
