// Smooth curves through points. The same Bézier arcs are written out for drawing and traced for
// packing, so what's packed is what's drawn.
import ./point { Point, heading }

pub data Curve { points: List<Point>, is_closed: Bool } where points.size >= 2

pub fn closed(points: [Point]) -> Curve { Curve { points, is_closed: true } }
pub fn open(points: [Point]) -> Curve { Curve { points, is_closed: false } }

pub fn circle(center: Point, radius: F64) -> Curve {
  closed(List.filled_by(12, hour => center + heading(F64(hour) * 30.0) * radius))
}

data Arc { start: Point, leaving: Point, arriving: Point, end: Point }

fn Arc.at(self, share: F64) -> Point {
  rest = 1.0 - share
  @start * (rest * rest * rest)
    + @leaving * (3.0 * rest * rest * share)
    + @arriving * (3.0 * rest * share * share)
    + @end * (share * share * share)
}

// A cubic arc never moves faster than three times the longest leg between its control points.
fn Arc.top_speed(self) -> F64 {
  3.0 * max(
    (@leaving - @start).length(),
    max((@arriving - @leaving).length(), (@end - @arriving).length()),
  )
}

// Past its ends, a closed curve goes round again and an open one stays put.
fn Curve.point(self, index: Int) -> Point {
  @points[if @is_closed { index.floor_mod(@points.size) } else { index.clamp(0, @points.size - 1) }]
}

pub fn Curve.direction(self, index: Int) -> Point {
  ((@point(index) - @point(index - 1)).unit() + (@point(index + 1) - @point(index)).unit()).unit()
}

// Each arc's handles are in proportion to its own length, so uneven points make no kinks.
fn Curve.arcs(self) -> List<Arc> {
  List.filled_by(if @is_closed { @points.size } else { @points.size - 1 }, index => {
    (start, end) = (@point(index), @point(index + 1))
    handle = (end - start).length() * 0.34
    Arc {
      start,
      leaving: start + @direction(index) * handle,
      arriving: end - @direction(index + 1) * handle,
      end,
    }
  })
}

// Points along the curve, each at most `step` from the next.
pub fn Curve.trace(self, step: F64) -> List<Point> {
  var traced: List<Point> = [@points[0]]
  for arc in @arcs() {
    count = (arc.top_speed() / step).ceil().to_int() else panic("a curve has a finite length")
    for done in 1..=count { traced.push(arc.at(F64(done) / F64(count))) }
  }

  traced
}

// The curve as an SVG path's data.
pub fn Curve.path(self) -> Text {
  path_of(@arcs()) + if @is_closed { "Z" } else { "" }
}

// The part of that path that runs from one of the curve's points to a later one.
pub fn Curve.path_between(self, from: Int, to: Int) -> Text { path_of(@arcs()[from..to]) }

fn path_of(arcs: [Arc]) -> Text {
  var text = "M{written(arcs[0].start)}"
  for arc in arcs {
    text.add("C{written(arc.leaving)} {written(arc.arriving)} {written(arc.end)}")
  }

  text
}

fn written(at: Point) -> Text { "{at.x.to_fixed(2)} {at.y.to_fixed(2)}" }

expect open([Point(0.0, 0.0), Point(10.0, 0.0)]).path()
  == "M0.00 0.00C3.40 0.00 6.60 0.00 10.00 0.00"

test "a traced circle is round, closed and has no long steps" {
  traced = circle(Point {}, 10.0).trace(0.5)
  expect traced.all(at => at.length().is_near(10.0, 0.01))
  expect traced.first() == traced.last()
  for index in 1..traced.size { expect (traced[index] - traced[index - 1]).length() <= 0.5 }
}
