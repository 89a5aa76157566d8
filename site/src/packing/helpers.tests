import random { Rng }
import ../dog/build { Breed, Build, Ears }
import ../dog/pose { Joint, Nap, Pose }
import ../rules/grid { Cell }
import ../rules/motif { Turn }
import ./arrangement { Arrangement, Dog }
import ./layout { Layout, Placement }
import ./order { Order, Toss }
import ./stripes { Stripe }

pub const no_fillers = Toss { bones: 0, socks: 0, balls: 0 }

pub fn dog_at(nap: Nap, x: Int, y: Int, degrees: Int = 0) -> Dog {
  Dog { nap, turn: Turn { degrees }, middle: Cell { x, y } }
}

// The order with these dogs left in it, and with pins in these of them, oldest first.
pub fn arranged(order: Order, dogs: [Dog], pins: [Size]) -> Order {
  Order { build, poses, toss, .. } = order
  Order { ..order, arrangement: Arrangement { build, poses, toss, dogs, pins } }
}

// The order with these dogs pinned, oldest first, on an earlier toss.
pub fn with_pins(order: Order, dogs: [Dog]) -> Order {
  earlier = Order { ..order, toss: Toss { number: 9999, dogs: 40 } }
  Order { ..arranged(earlier, dogs, List.filled_by(dogs.size, at => Size(at))), toss: order.toss }
}

// A layout that was never packed. It has just these dogs or fillers, and these stripes.
pub fn bare_layout(order: Order, placements: [Placement], stripes: [Stripe] = []) -> Layout {
  dogs_left_out = order.toss.dogs - placements.count(placement => placement.motif is :dog(_))
  Layout { order, placements, dogs_left_out, gaps: [], stripes, first_stripes: stripes }
}

// So many dogs each way, evenly spaced, which leaves the most awkward room between them.
pub fn lattice(nap: Nap, each_way: Size) -> List<Dog> {
  List.filled_by(each_way * each_way, at => {
    dog_at(
      nap,
      at % each_way * 256 / each_way,
      at / each_way * 256 / each_way,
      degrees: at * 77 % 360,
    )
  })
}

pub fn stock_order(breed: Breed, toss: Toss, naps: [Nap] = Nap.all) -> Order {
  Order { build: breed.build, poses: naps.map(nap => nap.pose()), toss }
}

// A dog of no breed, with every joint adjusted. The toss's number decides how.
pub fn mongrel_order(toss: Toss, naps: [Nap] = Nap.all) -> Order {
  var rng = random.new(toss.number)
  build = Build {
    legs: rng.below(101),
    chest: rng.below(101),
    weight: rng.below(101),
    neck: rng.below(101),
    snout: rng.below(101),
    tail: rng.below(101),
    ears: Ears.all[rng.below(Ears.all.size)],
  }

  Order { build, poses: naps.map(nap => contorted(nap, edit rng)), toss }
}

fn contorted(nap: Nap, edit rng: Rng) -> Pose {
  var pose = nap.pose()
  for joint in Joint.all { pose = pose.bent(joint, rng.below(181) - 90) }
  pose
}
