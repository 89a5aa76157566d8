// The poses on offer, as they've been adjusted, and which of them go on the cloth.
import json { Json }
import ./pose { Nap, Pose }

pub type Repertoire { adjusted: List<Pose> = [], chosen: List<Nap> = Nap.all }
  where not chosen.is_empty()

pub Repertoire is Json

// The order that poses were adjusted in makes no difference, so putting one back is no change.
Repertoire is Equal {
  fn equals(self, other: Self) -> Bool {
    @chosen == other.chosen and Nap.all.all(nap => @pose(nap) == other.pose(nap))
  }
}

pub fn Repertoire.new() -> Repertoire { Repertoire {} }

pub fn Repertoire.pose(self, nap: Nap) -> Pose {
  @adjusted.first_where(pose => pose.nap == nap) else nap.pose()
}

pub fn Repertoire.adjust(edit self, pose: Pose) {
  @adjusted.retain(other => other.nap != pose.nap)
  if pose != pose.nap.pose() { @adjusted.push(pose) }
}

pub fn Repertoire.has(self, nap: Nap) -> Bool { @chosen.has(nap) }

pub fn Repertoire.has_only(self, nap: Nap) -> Bool { @chosen.all(other => other == nap) }

// The last pose can't be taken off the cloth.
pub fn Repertoire.toggle(edit self, nap: Nap) {
  chosen = Nap.all.filter(other => @has(other) != (other == nap))
  if not chosen.is_empty() { @chosen = chosen }
}

pub fn Repertoire.on_cloth(self) -> List<Pose> {
  Nap.all.filter(nap => @has(nap)).map(nap => @pose(nap))
}

test "one pose is always left" {
  var poses = Repertoire()
  for nap in Nap.all { poses.toggle(nap) }
  expect poses.on_cloth() == [Nap.shrimp.pose()]
}
