// A finished tile, without the cells that it was packed by.
import ../dog/pose { Nap, Pose }
import ../rules/gaps { GapSize }
import ../rules/grid { Cell }
import ../rules/motif { Motif, Turn }
import ./arrangement { Dog }
import ./order { Order }
import ./pins { Pin }
import ./stripes { Stripe }

pub data Placement { motif: Motif, turn: Turn, middle: Cell }

pub data Layout {
  order: Order,
  // The dogs, and then the fillers in the order that they went in.
  placements: List<Placement>,
  dogs_left_out: Size,
  // The size of the gap that each filler went into.
  gaps: List<GapSize>,
  stripes: List<Stripe>,
  // The stripes that there were before any were broken up.
  first_stripes: List<Stripe>,
  // What became of each of the order's pins, oldest first.
  pins: List<Pin> = [],
}

pub fn Layout.dog_count(self) -> Int { @placements.count(placement => placement.motif is :dog(_)) }

pub fn Layout.dogs(self) -> List<Dog> {
  @placements.filter_map(placement => match placement.motif {
    :dog(pose) =>
      some(Dog { nap: @order.poses[pose].nap, turn: placement.turn, middle: placement.middle })
    :filler(_) => none
  })
}

// The pinned dogs that are in the tile, oldest pin first.
pub fn Layout.kept_pins(self) -> List<Dog> {
  @pins.filter(pin => pin.fate == :kept).map(pin => pin.dog)
}

pub fn Layout.is_all_pinned(self) -> Bool { 0 < @dog_count() and @kept_pins().size == @dog_count() }

// There are dogs enough for every pose, but too few of them are loose for those that no pin has.
pub fn Layout.has_too_few_loose(self) -> Bool {
  (pinned, wanted) = (@kept_pins(), @order.toss.dogs)
  unpinned_poses = @order.poses.count(pose => not pinned.any(dog => dog.nap == pose.nap))
  wanted >= @order.poses.size and wanted - pinned.size < unpinned_poses
}

pub fn Layout.dogs_in(self, nap: Nap) -> Int {
  pose = @order.poses.find_where(chosen => chosen.nap == nap) else return 0
  @count(:dog(pose))
}

// The chosen poses that no dog in the tile is in.
pub fn Layout.missing_poses(self) -> List<Pose> {
  var missing = List<Pose>()
  for index, pose in @order.poses {
    invariant missing.is_empty() == every earlier in 0..index { @count(:dog(earlier)) > 0 }

    if @count(:dog(index)) == 0 { missing.push(pose) }
  }

  missing
}

pub fn Layout.count(self, motif: Motif) -> Int {
  @placements.count(placement => placement.motif == motif)
}
