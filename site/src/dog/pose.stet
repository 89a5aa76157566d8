// How a dog is lying. It's seen from the side, facing right, and each joint turns clockwise.
import json { Json }

pub table Limb | label: Str {
  back         | "Back"
  neck         | "Neck"
  head         | "Nose"
  tail         | "Tail"
  near_fore    | "Upper front paw"
  far_fore     | "Lower front paw"
  near_hind    | "Upper hind paw"
  far_hind     | "Lower hind paw"
}

// Each limb's joints, from the body outward, and how many degrees they can bend.
pub table Joint | limb: Limb | least: Int | most: Int {
  spine         | :back      | -55        | 150
  neck          | :neck      | -75        | 115
  skull         | :head      | -25        | 95
  tail_root     | :tail      | -100       | 60
  tail_curl     | :tail      | -170       | 170
  near_shoulder | :near_fore | -85        | 70
  near_elbow    | :near_fore | -135       | 0
  near_wrist    | :near_fore | -15        | 120
  far_shoulder  | :far_fore  | -85        | 70
  far_elbow     | :far_fore  | -135       | 0
  far_wrist     | :far_fore  | -15        | 120
  near_hip      | :near_hind | -75        | 70
  near_knee     | :near_hind | 15         | 125
  near_hock     | :near_hind | -125       | 0
  far_hip       | :far_hind  | -75        | 70
  far_knee      | :far_hind  | 15         | 125
  far_hock      | :far_hind  | -125       | 0
}

// No pose bends a joint farther than it goes.
pub data Pose { angles: List<Int>, is_belly_up: Bool = false }
  where angles.size == Joint.all.size
    and every joint in Joint.all { joint.least <= angles[Int(joint)] <= joint.most }

pub Pose is Json

pub fn Limb.joints(self) -> List<Joint> { Joint.all.filter(joint => joint.limb == self) }

pub fn Pose.angle(self, joint: Joint) -> F64 { F64(@angles[Int(joint)]) }

// A joint stops at its limit.
pub fn Pose.bent(self, joint: Joint, degrees: Int) -> Pose {
  var angles = @angles
  angles[Int(joint)] = (angles[Int(joint)] + degrees).clamp(joint.least, joint.most)
  Pose { ..self, angles }
}

// The poses to start from. Their angles are in Joint's order.
pub table Nap  | label: Str     | body: [Int; 5]          | forelegs: [Int; 6]            | hind_legs: [Int; 6] {
  flat_out     | "Flat out"     | [30, -5, 35, -45, 80]   | [15, -50, 25, -5, -55, 20]    | [-42, 60, -55, -12, 55, -45]
  roach        | "Roach"        | [-30, -30, 10, 10, -90] | [25, -115, 110, -20, -10, 45] | [-55, 90, -70, 5, 65, -50]
  bagel        | "Bagel"        | [140, 95, 50, -65, -95] | [45, -100, 100, 30, -80, 90]  | [-45, 110, -110, -35, 105, -100]
  chin_on_paws | "Chin on paws" | [15, 20, -10, -55, 130] | [25, -118, 0, 5, -105, 0]     | [-55, 125, -125, -65, 120, -125]
  big_stretch  | "Big stretch"  | [-20, -15, 15, 5, 70]   | [-50, -15, 15, -30, -20, 25]  | [40, 30, -15, 18, 35, -20]
  shrimp       | "Shrimp"       | [80, 35, 50, -60, -60]  | [35, -95, 110, 15, -75, 70]   | [-40, 85, -85, -18, 70, -70]
}

pub fn Nap.pose(self) -> Pose {
  Pose { angles: @body[..] + @forelegs[..] + @hind_legs[..], is_belly_up: self == :roach }
}

expect Nap.flat_out.pose().bent(:spine, 500).angle(:spine) == 150.0
