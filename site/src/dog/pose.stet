// How a dog is lying. It's seen from the side, facing right, and each joint turns clockwise.
import json { Json }

pub table Limb | label: Str {
  back         | "Back"
  neck         | "Neck"
  head         | "Nose"
  tail         | "Tail"
  near_fore    | "Upper front paw"
  far_fore     | "Lower front paw"
  near_hind    | "Upper hind paw"
  far_hind     | "Lower hind paw"
}

// Each limb's joints, from the body outward, and how many degrees they can bend.
pub table Joint | limb: Limb | least: Int | most: Int {
  spine         | :back      | -55        | 150
  neck          | :neck      | -75        | 115
  skull         | :head      | -25        | 95
  tail_root     | :tail      | -100       | 60
  tail_curl     | :tail      | -170       | 170
  near_shoulder | :near_fore | -85        | 70
  near_elbow    | :near_fore | -135       | 0
  near_wrist    | :near_fore | -15        | 120
  far_shoulder  | :far_fore  | -85        | 70
  far_elbow     | :far_fore  | -135       | 0
  far_wrist     | :far_fore  | -15        | 120
  near_hip      | :near_hind | -75        | 70
  near_knee     | :near_hind | 15         | 125
  near_hock     | :near_hind | -125       | 0
  far_hip       | :far_hind  | -75        | 70
  far_knee      | :far_hind  | 15         | 125
  far_hock      | :far_hind  | -125       | 0
}

// A pose is a nap that may have been adjusted. No pose bends a joint farther than it goes.
pub data Pose { nap: Nap, angles: List<Int> }
  where angles.size == Joint.all.size
    and every joint in Joint.all { joint.least <= angles[Int(joint)] <= joint.most }

pub Pose is Json

pub fn Limb.joints(self) -> List<Joint> { Joint.all.filter(joint => joint.limb == self) }

pub fn Pose.angle(self, joint: Joint) -> F64 { F64(@angles[Int(joint)]) }

// A joint stops at its limit.
pub fn Pose.bent(self, joint: Joint, degrees: Int) -> Pose {
  var angles = @angles
  angles[Int(joint)] = (angles[Int(joint)] + degrees).clamp(joint.least, joint.most)
  Pose { ..self, angles }
}

// The poses to start from. Their angles are in Joint's order.
pub table Nap  | label: Str     | body: [Int; 5]            | forelegs: [Int; 6]           | hind_legs: [Int; 6] {
  flat_out     | "Flat out"     | [12, -12, 40, -50, 90]    | [12, -48, 50, 0, -58, 45]    | [-22, 50, -50, -38, 52, -50]
  roach        | "Roach"        | [-30, -30, 10, 10, -90]   | [-5, -75, 105, 5, -10, 55]   | [-55, 90, -70, 5, 65, -50]
  bagel        | "Bagel"        | [112, 100, 50, -62, -105] | [35, -35, 30, 25, -40, 20]   | [-8, 62, -100, -15, 65, -100]
  chin_on_paws | "Chin on paws" | [12, 14, -2, -55, 130]    | [12, -104, 0, -8, -82, 0]    | [-42, 112, -125, -58, 112, -125]
  big_stretch  | "Big stretch"  | [-25, -25, 22, -5, -60]   | [-55, -15, 35, -38, -22, 35] | [32, 30, -15, 16, 35, -15]
  shrimp       | "Shrimp"       | [62, 22, 55, -58, -60]    | [22, -80, 100, 0, -75, 80]   | [-25, 72, -75, -8, 65, -70]
}

pub Nap is Json

pub fn Nap.pose(self) -> Pose {
  Pose { nap: self, angles: @body[..] + @forelegs[..] + @hind_legs[..] }
}

expect Nap.flat_out.pose().bent(:spine, 500).angle(:spine) == 150.0
