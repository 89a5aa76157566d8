// Puts flesh on a pose. A greyhound is about 100 units from its nose to its rump, and the origin is
// at its shoulders.
import ../geometry/curve { Curve }
import ../geometry/point { Disc, Point, heading }
import ../geometry/ribbon { Ribbon, Station }
import ./build { Build, Ears, blend }
import ./pose { Limb, Pose }

// The parts of a dog, in the order that they're painted.
pub type Part = far_hind | far_fore | tail | body | near_hind | near_fore | head | ear

pub type Figure { ribbons: List<Ribbon> }

pub fn Figure.new(build: Build, pose: Pose) -> Figure {
  spine = Spine(build, pose)
  ribbons = Part.all.map(part => match part {
    :far_hind => hind_leg(spine, build, pose, :far_hind)
    :far_fore => foreleg(spine, build, pose, :far_fore)
    :tail => tail(spine, build, pose)
    :body => body(spine, build)
    :near_hind => hind_leg(spine, build, pose, :near_hind)
    :near_fore => foreleg(spine, build, pose, :near_fore)
    :head => head(spine.skull, build)
    :ear => ear(spine.skull, build.ears)
  })

  Figure { ribbons }
}

pub fn Figure.ribbon(self, part: Part) -> read Ribbon { @ribbons[Int(part)] }

pub fn Figure.outlines(self) -> List<Curve> { @ribbons.map(ribbon => ribbon.outline()) }

pub fn Figure.discs(self, step: F64) -> List<Disc> {
  @ribbons.flat_map(ribbon => ribbon.discs(step))
}

// The center of the box around the dog.
pub fn Figure.middle(self) -> Point {
  var low = Point {}, high = Point {}
  for at in @outlines().flat_map(outline => outline.points) {
    low = Point(min(low.x, at.x), min(low.y, at.y))
    high = Point(max(high.x, at.x), max(high.y, at.y))
  }

  low.toward(high, 0.5)
}

// Puts the origin near the center of the smallest circle around the dog, by ever shorter steps
// toward its farthest point. From the center of its box, a long dog could reach half across a tile.
pub fn Figure.centered(self) -> Figure {
  points = @outlines().flat_map(outline => outline.points)
  var center = @middle()
  for step in 8..100 {
    farthest = points.max_by(at => (at - center).length()) else panic("a dog has an outline")
    center = center.toward(farthest, 1.0 / F64(step))
  }

  Figure { ribbons: @ribbons.map(ribbon => ribbon.moved(center * -1.0)) }
}

// The end of a bone, and the way that it points.
data Bone { end: Point, degrees: F64 }

fn Bone.then(self, turn: F64, length: F64) -> Bone {
  Bone { end: @end + heading(@degrees + turn) * length, degrees: @degrees + turn }
}

data Spine {
  rump: Bone,
  hips: Bone,
  waist: Bone,
  ribs: Bone,
  shoulders: Bone,
  breast: Bone,
  throat: Bone,
  skull: Bone,
}

fn Spine.new(build: Build, pose: Pose) -> Spine {
  (curl, nod) = (pose.angle(:spine), pose.angle(:neck))
  neck_bone = blend(build.neck, 6.0, 11.5)
  shoulders = Bone { end: Point {}, degrees: if pose.nap == :roach { 180.0 } else { 0.0 } }
  ribs = shoulders.then(180.0 - curl * 0.15, 14.0)
  waist = ribs.then(-curl * 0.33, 17.0)
  hips = waist.then(-curl * 0.35 - 6.0, 12.0)
  rump = hips.then(-curl * 0.17 - 14.0, 4.5)
  breast = shoulders.then(nod * 0.25, 9.0)
  throat = breast.then(nod * 0.4, neck_bone)
  skull = throat.then(nod * 0.35, neck_bone).then(pose.angle(:skull), 0.0)
  Spine { rump, hips, waist, ribs, shoulders, breast, throat, skull }
}

fn body(spine: Spine, build: Build) -> Ribbon {
  (chest, fat) = (blend(build.chest, 11.0, 18.0), blend(build.weight, 0.0, 2.2))
  Ribbon([
    Station(spine.rump.end, 5.0 + fat, 5.0 + fat),
    Station(spine.hips.end, 6.6 + fat, 5.5 + fat * 1.5),
    Station(spine.waist.end, 7.0 + fat, 4.0 + fat * 4.0),
    Station(spine.ribs.end, 7.0 + fat, chest + fat - 1.0),
    Station(spine.shoulders.end, 7.2 + fat, chest + fat - 1.0),
    Station(spine.breast.end, 6.0 + fat, chest * 0.55 + fat),
    Station(spine.throat.end, 5.0 + fat, 5.6 + fat),
    Station(spine.skull.end, 5.2, 5.0),
  ])
}

fn head(skull: Bone, build: Build) -> Ribbon {
  (snout, fat) = (blend(build.snout, 6.0, 15.0), blend(build.weight, 0.0, 1.2))
  Ribbon([
    Station(skull.then(0.0, -0.5).end, 5.4, 5.0),
    Station(skull.then(0.0, 6.0).end, 6.0 + fat, 6.2 + fat),
    Station(skull.then(0.0, 12.5).end, 3.4 + fat, 5.4 + fat),
    Station(skull.then(0.0, 12.5 + snout * 0.55).end, 1.9 + fat, 4.6 + fat),
    Station(skull.then(0.0, 12.5 + snout).end, 1.2 + fat, 3.6 + fat),
  ])
}

fn ear(skull: Bone, ears: Ears) -> Ribbon {
  root = skull.then(-50.0, 4.2)
  (turn, fold, length, width, tip) = match ears {
    :rose => (-112.0, -50.0, 5.2, 3.2, 0.9)
    :pricked => (-72.0, 0.0, 7.0, 3.9, 0.7)
    :floppy => (165.0, -14.0, 7.0, 5.0, 3.4)
  }

  middle = root.then(turn, length)
  Ribbon([
    Station(root.end, 2.2, 2.2),
    Station(middle.end, width, width),
    Station(middle.then(fold, length * 1.1).end, tip, tip),
  ])
}

fn tail(spine: Spine, build: Build, pose: Pose) -> Ribbon {
  (length, girth) = (blend(build.tail, 2.5, 8.0), blend(build.weight, 1.0, 1.4))
  var bone = spine.rump.then(15.0, 2.0).then(pose.angle(:tail_root), 0.0)
  var stations: List<Station> = [Station(bone.end, 2.6 * girth, 2.6 * girth)]
  for index, width in [2.0, 1.6, 1.4, 1.25, 1.1, 0.85] {
    // The curl tightens toward the tip, and these shares of it add up to one.
    bone = bone.then(pose.angle(:tail_curl) * F64(index) / 15.0, length)
    stations.push(Station(bone.end, width * girth, width * girth))
  }

  Ribbon(stations)
}

fn foreleg(spine: Spine, build: Build, pose: Pose, limb: Limb) -> Ribbon {
  angles = limb.joints().map(joint => pose.angle(joint))
  (length, girth) = (blend(build.legs, 0.4, 1.15), blend(build.weight, 1.0, 1.5))
  shoulder = spine.shoulders.then(0.0, 2.0).then(90.0, 5.0)
  elbow = shoulder.then(angles[0], 9.0 + 5.0 * length)
  wrist = elbow.then(angles[1], 20.0 * length)
  upper: List<Station> = [
    Station(shoulder.end, 5.4, 5.4),
    Station(elbow.end, 3.2 * girth, 3.6 * girth),
    Station(elbow.end.toward(wrist.end, 0.6), 2.1 * girth, 2.1 * girth),
    Station(wrist.end, 2.1 * girth, 2.1 * girth),
  ]
  Ribbon(upper + paw(wrist.then(angles[2], 1.0 + 5.5 * length), girth))
}

fn hind_leg(spine: Spine, build: Build, pose: Pose, limb: Limb) -> Ribbon {
  angles = limb.joints().map(joint => pose.angle(joint))
  (length, girth) = (blend(build.legs, 0.4, 1.15), blend(build.weight, 1.0, 1.5))
  haunch = blend(build.weight, 6.8, 9.0)
  hip = spine.hips.then(-90.0, 1.0)
  knee = hip.then(angles[0], 10.0 + 10.0 * length)
  hock = knee.then(angles[1], 19.0 * length)
  upper: List<Station> = [
    Station(hip.end, haunch, haunch),
    Station(hip.end.toward(knee.end, 0.5), haunch + 0.6, haunch),
    Station(knee.end, 4.6 * girth, 4.8 * girth),
    Station(knee.end.toward(hock.end, 0.6), 2.4 * girth, 2.4 * girth),
    Station(hock.end, 2.0 * girth, 2.7 * girth),
  ]
  Ribbon(upper + paw(hock.then(angles[2], 1.0 + 10.0 * length), girth))
}

fn paw(ankle: Bone, girth: F64) -> List<Station> {
  [
    Station(ankle.end, 1.75 * girth, 1.75 * girth),
    Station(ankle.then(-10.0, 3.0).end, 2.5 * girth, 2.5 * girth),
    Station(ankle.then(-10.0, 5.2).end, 2.0 * girth, 2.0 * girth),
  ]
}
