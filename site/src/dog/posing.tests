import ./build { Breed }
import ./pose { Joint, Nap }

const greyhound = Breed.greyhound.build

test "a handle reaches a place that it can, by bending its own limb alone" (limb: Limb) {
  start = Nap.flat_out.pose()
  target = handle(Figure(greyhound, start.bent(limb.joints()[0], 25)), limb)
  pulled = pull(greyhound, start, limb, target)
  expect miss(greyhound, start, limb, target) > 4.0 and miss(greyhound, pulled, limb, target) < 1.5
  expect Joint.all.all(joint => joint.limb == limb or pulled.angle(joint) == start.angle(joint))
}

test "a nose that's pulled too far stops at its limit" {
  expect pull(greyhound, Nap.flat_out.pose(), :head, Point(60.0, -900.0)).angle(:skull) == -25.0
}
