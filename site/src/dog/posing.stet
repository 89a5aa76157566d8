// Poses a dog by pulling on the end of a limb.
import ../geometry/point { Point }
import ./build { Build }
import ./figure { Figure, Part }
import ./pose { Limb, Pose }

// The part that a limb is held by, and how far along it.
table grip(limb: Limb) -> (Part, F64) {
  :back      => (:body, 1.0)
  :neck      => (:head, 0.0)
  :head      => (:head, 4.0)
  :tail      => (:tail, 6.0)
  :near_fore => (:near_fore, 6.0)
  :far_fore  => (:far_fore, 6.0)
  :near_hind => (:near_hind, 7.0)
  :far_hind  => (:far_hind, 7.0)
}

pub fn handle(figure: Figure, limb: Limb) -> Point {
  (part, along) = grip(limb)
  figure.ribbon(part).at(along, 0.0)
}

// Bends the limb's joints a degree at a time, for as long as that brings its handle nearer.
pub fn pull(build: Build, pose: Pose, limb: Limb, target: Point) -> Pose {
  var best = pose, least = miss(build, pose, limb, target)
  loop {
    before = least
    for joint in limb.joints() {
      for degrees in [-1, 1] {
        tried = best.bent(joint, degrees)
        distance = miss(build, tried, limb, target)
        if distance < least {
          best = tried
          least = distance
        }
      }
    }

    if not (least < before) { return best }
  }
}

fn miss(build: Build, pose: Pose, limb: Limb, target: Point) -> F64 {
  (handle(Figure(build, pose), limb) - target).length()
}
