// Plain geometry for tests to judge shapes by. It goes by the text of the paths that are drawn, and
// shares nothing with the packer's own tracing, turning or filling.
import ./art/dog_picture
import ./art/filler_picture
import ./art/picture { Picture, edge_width }
import ./cloth/colorway { Colorway, Scheme }
import ./dog/coat { Coat, Coloring }
import ./dog/figure { Figure }
import ./geometry/point { Point }
import ./packing/layout { Placement }
import ./packing/order { Order }
import ./rules/motif { Motif }

// Straight steps along a curve, and the box around them.
pub data Trail { points: List<Point>, low: Point, high: Point }

pub fn Trail.new(points: [Point]) -> Trail {
  var low = points[0], high = points[0]
  for at in points {
    low = Point(min(low.x, at.x), min(low.y, at.y))
    high = Point(max(high.x, at.x), max(high.y, at.y))
  }

  Trail { points, low, high }
}

fn Trail.may_reach(self, at: Point, reach: F64) -> Bool {
  @low.x - reach <= at.x <= @high.x + reach and @low.y - reach <= at.y <= @high.y + reach
}

pub fn Trail.moved(self, shift: Point) -> Trail { Trail(@points.map(at => at + shift)) }

pub fn picture_of(order: Order, motif: Motif, coat: Coat, colorway: Colorway) -> Picture {
  match motif {
    :dog(pose) => dog_picture.paint(Figure(order.build, order.poses[pose]).centered(), coat)
    :filler(filler) => filler_picture.paint(filler, colorway.dye(filler))
  }
}

// A placed shape's outlines, in cells. They may run past the tile's edges.
pub fn outlines_of(order: Order, placement: Placement) -> List<Trail> {
  picture_of(order, placement.motif, Coloring.fawn.coat, Scheme.teal.colorway)
    .flat_map(layer => trails(layer.outline, order, placement))
}

// How far a shape's border reaches past its outline, in cells. It starts at the inked edge.
pub fn border_of(order: Order, motif: Motif) -> F64 {
  if motif is :filler(_) or order.toss.border == 0 { return 0.0 }
  dog_length = 256.0 * F64(order.toss.dog_size) / 100.0
  edge_width * order.toss.scale(motif) + dog_length * F64(order.toss.border) / 100.0
}

// The numbers in a transform, or in a list of points.
pub fn numbers_in(text: Str) -> List<F64> {
  text
    .replace("(", " ")
    .replace(")", " ")
    .replace(",", " ")
    .words()
    .list()
    .filter_map(word => word.to_float())
}

// One trail for each curve in a path.
pub fn trails_along(path: Str) -> List<Trail> {
  path.split('M').list()[1..].map(curve => Trail(points_along(curve)))
}

// The same for a placed shape's path, in cells.
pub fn trails(path: Str, order: Order, placement: Placement) -> List<Trail> {
  scale = order.toss.scale(placement.motif)
  angle = F64(placement.turn.degrees).to_radians()
  trails_along(path).map(trail => Trail(trail.points.map(at => {
    x = if placement.turn.is_mirrored { -at.x } else { at.x }
    Point(
      F64(placement.middle.x) + scale * (x * angle.cos() - at.y * angle.sin()),
      F64(placement.middle.y) + scale * (x * angle.sin() + at.y * angle.cos()),
    )
  })))
}

// A trail strays no farther than this from its curve, in the units of the path.
const tolerance = 0.01

fn points_along(curve: Str) -> List<Point> {
  words = curve.replace("C", " ").replace("Z", "")
  numbers = words.words().list().map(word => word.to_float() else panic("a path has only numbers"))
  controls = List.filled_by(numbers.size / 2, at => Point(numbers[2 * at], numbers[2 * at + 1]))
  var points: List<Point> = [controls[0]]
  for start in 0..controls.size - 1 by 3 {
    arc = controls[start..start + 4]
    bend = max((arc[0] - arc[1] * 2.0 + arc[2]).length(), (arc[1] - arc[2] * 2.0 + arc[3]).length())
    steps = (0.75 * bend / tolerance).sqrt().ceil().to_int_clamped(1)
    for step in 1..=steps { points.push(bezier(arc, F64(step) / F64(steps))) }
  }

  points
}

fn bezier(controls: [Point], share: F64) -> Point {
  if controls.size == 1 { return controls[0] }
  bezier(
    List.filled_by(controls.size - 1, at => controls[at].toward(controls[at + 1], share)),
    share,
  )
}

// How many times a closed trail goes round a point.
pub fn Trail.winding(self, at: Point) -> Int {
  if not @may_reach(at, 0.0) { return 0 }
  var winding = 0
  for index in 1..@points.size {
    (from, to) = (@points[index - 1], @points[index])
    if (from.y <= at.y) == (to.y <= at.y) { continue }
    if from.x + (to.x - from.x) * (at.y - from.y) / (to.y - from.y) > at.x {
      winding += if to.y > from.y { 1 } else { -1 }
    }
  }

  winding
}

pub fn is_inside(outlines: [Trail], at: Point) -> Bool {
  outlines.any(outline => outline.winding(at) != 0)
}

// The distance to the nearest trail, or `most` if that's less.
pub fn distance_to(lines: [Trail], at: Point, most: F64) -> F64 {
  var least = most
  for line in lines {
    if not line.may_reach(at, least) { continue }
    for index in 1..line.points.size {
      (from, to) = (line.points[index - 1], line.points[index])
      if from.y - at.y > least and to.y - at.y > least { continue }
      if at.y - from.y > least and at.y - to.y > least { continue }
      step = to - from
      share = if from == to {
        0.0
      } else {
        ((at - from).dot(step) / step.dot(step)).clamp(0.0, 1.0)
      }

      least = min(least, (from.toward(to, share) - at).length())
    }
  }

  least
}

// How near a trail comes to all that another encloses, or `most` if that's less.
pub fn Trail.clearance(self, other: Trail, most: F64) -> F64 {
  (ahead, behind) = (other.low - @high, @low - other.high)
  if max(max(ahead.x, ahead.y), max(behind.x, behind.y)) > most { return most }
  outlines = [other]
  var least = most
  for at in @points {
    least = if is_inside(outlines, at) { 0.0 } else { distance_to(outlines, at, least) }
  }

  least
}

// The least distance between two shapes on the cloth, in a dog's units, if that's under 15. A
// shape's own repeats count as other shapes. It's measured from the outside of any border.
pub fn closest_approach(order: Order, placements: [Placement]) -> F64 {
  var parts = List<(Int, Trail)>()
  for shape, placement in placements {
    for outline in outlines_of(order, placement) { parts.push((shape, outline)) }
  }

  scale = order.toss.scale(:dog(0))
  borders = placements.map(placement => border_of(order, placement.motif))
  shifts = [-256.0, 0.0, 256.0].flat_map(x => [-256.0, 0.0, 256.0].map(y => Point(x, y)))
  var closest = 15.0 * scale
  for (shape, outline) in parts {
    for shift in shifts {
      repeat = outline.moved(shift)
      for (other_shape, other) in parts {
        if shape == other_shape and shift == Point {} { continue }
        both = borders[shape] + borders[other_shape]
        closest = repeat.clearance(other, closest + both) - both
      }
    }
  }

  closest / scale
}

test "a trail knows its inside, and how far away its sides and corners are" {
  corners = [(0.0, 0.0), (10.0, 0.0), (10.0, 10.0), (0.0, 0.0)]
  triangle = Trail(corners.map(((x, y)) => Point(x, y)))
  expect is_inside([triangle], Point(7.0, 2.0)) and not is_inside([triangle], Point(2.0, 7.0))
  expect distance_to([triangle], Point(5.0, 2.0), 9.0) == 2.0
  expect distance_to([triangle], Point(13.0, -4.0), 9.0) == 5.0
  expect distance_to([triangle], Point(30.0, 0.0), 9.0) == 9.0
}

expect points_along("0 0C0 8 8 8 8 0Z").has(Point(4.0, 6.0))
