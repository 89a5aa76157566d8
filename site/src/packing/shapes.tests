import ../art/picture { edge_width }
import ../dog/build { Build }
import ../dog/pose { Joint, Nap }
import ../geometry/point { Point }
import ../rules/grid { Cell, Offset }
import ../rules/motif { Turn }
import ../tracing { distance_to, is_inside, outlines_of }
import ./layout { Placement }

type Degrees = Int where 0 <= it < 360

// The first cell that a footprint should have and doesn't, or has and is well clear of the shape.
fn wrong_cell(order: Order, motif: Motif, turn: Turn) -> Offset? {
  footprint = Set.of(Shapes(order).stamp(motif, turn).footprint)
  outlines = outlines_of(order, Placement { motif, turn, middle: Cell { x: 0, y: 0 } })
  spacing = 256.0 * F64(order.toss.dog_size) / 100.0 * F64(order.toss.spacing) / 100.0
  border = 256.0 * F64(order.toss.dog_size) / 100.0 * F64(order.toss.border) / 100.0
  margin = edge_width * order.toss.scale(motif)
    + spacing / 2.0
    + if motif is :dog(_) { border } else { 0.0 }
  for y in -127..=127 {
    for x in -127..=127 {
      (cell, center) = (Offset { x, y }, Point(F64(x), F64(y)))
      apart = if is_inside(outlines, center) {
        0.0
      } else {
        distance_to(outlines, center, margin + 1.1)
      }

      // A cell's corner is 0.71 from its center.
      is_wrong = if footprint.has(cell) { apart > margin + 1.05 } else { apart <= margin + 0.71 }
      if is_wrong { return cell }
    }
  }

  none
}

test "any dog's footprint has its inside, edge, border and half the spacing, and little more" (
  build: Build,
  nap: Nap,
  bends: [i8; 17],
  toss: Toss,
  degrees: Degrees,
  is_mirrored: Bool,
) {
  set_time_limit(2m)
  var pose = nap.pose()
  for joint in Joint.all { pose = pose.bent(joint, 2 * Int(bends[Int(joint)])) }
  order = Order { build, poses: [pose], toss }
  expect wrong_cell(order, :dog(0), Turn { degrees, is_mirrored }) == none
}

test "any filler's footprint has its inside, its inked edge and half the spacing, and little more" (
  build: Build,
  filler: Filler,
  toss: Toss,
  degrees: Degrees,
  is_mirrored: Bool,
) {
  set_time_limit(2m)
  order = Order { build, poses: [Nap.bagel.pose()], toss }
  expect wrong_cell(order, :filler(filler), Turn { degrees, is_mirrored }) == none
}
