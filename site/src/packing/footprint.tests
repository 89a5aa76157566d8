import ../geometry/curve
import ../tracing { is_inside, trails_along }

fn cells(outline: Curve, turn: Turn, margin: F64 = 0.0) -> Set<Offset> {
  Set.of(Silhouette([outline], 1.0, margin).footprint(turn))
}

test "a disc takes the cells within its radius and margin, and little more" {
  found = cells(curve.circle(Point {}, 20.0), Turn {}, margin: 3.0)
  for y in -30..=30 {
    for x in -30..=30 {
      from_center = Point(F64(x), F64(y)).length()
      if from_center <= 23.71 { expect found.has(Offset { x, y }) }
      if from_center > 24.1 { expect not found.has(Offset { x, y }) }
    }
  }
}

test "a shape is mirrored first, and then turned clockwise" {
  dot = curve.circle(Point(30.0, 10.0), 2.0)
  expect cells(dot, Turn { degrees: 90 }).has(Offset { x: -10, y: 30 })
  expect cells(dot, Turn { degrees: 90, is_mirrored: true }).has(Offset { x: -10, y: -30 })
}

test "every cell that a tangled outline passes through is taken" (
  corners: [(i8, i8); 5],
  degrees: u8,
) {
  outline = curve.closed(corners.map(((x, y)) => Point(F64(x), F64(y)) * 0.1))
  found = cells(outline, Turn { degrees })
  for traced in outline.trace(0.2) {
    at = traced.turned(heading(F64(degrees)))
    expect found.has(Offset { x: rounded_up(at.x - 0.5), y: rounded_up(at.y - 0.5) })
  }
}

test "a star is filled right through, though its outline goes round its middle twice" {
  step = each(144.0, -144.0)
  star = curve.closed(List.filled_by(5, tip => heading(step * F64(tip)) * 30.0))
  (found, drawn) = (cells(star, Turn {}), trails_along(star.path()))
  expect drawn[0].winding(Point {}).abs() == 2
  for y in -30..=30 {
    for x in -30..=30 {
      if is_inside(drawn, Point(F64(x), F64(y))) { expect found.has(Offset { x, y }) }
    }
  }
}
