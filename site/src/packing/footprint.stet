// Turns real outlines into the cells that they touch. It may take a cell too many, but never one
// too few, so shapes whose footprints are apart are apart themselves.
import random
import ../geometry/curve { Curve }
import ../geometry/point { Point, heading }
import ../rules/grid { Offset }
import ../rules/motif { Turn }

const trace_step = 0.5

// A cell's corner is 0.71 from its center, and an outline is within 0.25 of a traced point.
pub const allowance = 1.0

// A motif's outlines, measured in cells, and how much room it keeps clear around them.
pub type Silhouette { loops: List<List<Point>>, margin: F64 }

// `scale` is how many cells there are to each unit of the outlines, and `margin` is in cells.
pub fn Silhouette.new(outlines: [Curve], scale: F64, margin: F64) -> Silhouette {
  loops = outlines.map(outline => outline.trace(trace_step / scale).map(at => at * scale))
  Silhouette { loops, margin }
}

// Points along each outline, once the motif has been turned.
pub fn Silhouette.turned(self, turn: Turn) -> List<List<Point>> {
  direction = heading(F64(turn.degrees))
  @loops.map(points => points.map(at => at.mirrored_if(turn.is_mirrored).turned(direction)))
}

pub fn Silhouette.footprint(self, turn: Turn) -> List<Offset> {
  var sheet = Sheet(rounded_up(@radius() + @margin + allowance))
  for points in @turned(turn) {
    for at in points { sheet.mark_around(at, @margin + allowance) }
    sheet.mark_inside(points)
  }

  // With its cells in no order, a stamp that doesn't fit is found out after only a few.
  var footprint = sheet.marked_cells(), rng = random.new(0)
  rng.shuffle(edit footprint)
  footprint
}

fn Silhouette.radius(self) -> F64 {
  var farthest = 0.0
  for points in @loops {
    for at in points { farthest = max(farthest, at.length()) }
  }

  farthest
}

fn rounded_up(number: F64) -> Int { number.ceil().to_int() else panic("an outline is finite") }

// A square of cells that reaches this far each way from the origin.
type Sheet { reach: Int, marks: List<Bool> }

fn Sheet.new(reach: Int) -> Sheet {
  Sheet { reach, marks: List.filled((2 * reach + 1).pow(2), false) }
}

fn Sheet.index(self, x: Int, y: Int) -> Int { (y + @reach) * (2 * @reach + 1) + x + @reach }

fn Sheet.mark_run(edit self, y: Int, from: F64, to: F64) {
  for index in @index(rounded_up(from), y)..@index(rounded_up(to), y) { @marks[index] = true }
}

fn Sheet.mark_around(edit self, center: Point, radius: F64) {
  for y in rounded_up(center.y - radius)..rounded_up(center.y + radius) {
    rise = F64(y) - center.y
    half_width = max(radius * radius - rise * rise, 0.0).sqrt()
    @mark_run(y, center.x - half_width, center.x + half_width)
  }
}

// Where an outline crosses a row of cells, going down (1) or up (-1).
data Crossing { y: Int, x: F64, winding: Int }

// Fills by the nonzero rule, as SVG does. A traced step is too short to cross two rows.
fn Sheet.mark_inside(edit self, points: [Point]) {
  var crossings = List<Crossing>()
  for index, from in points {
    (row, next_row) = (rounded_up(from.y), rounded_up(points[(index + 1) % points.size].y))
    if row != next_row {
      crossings.push(Crossing { y: min(row, next_row), x: from.x, winding: next_row - row })
    }
  }

  crossings.sort_by(crossing => (crossing.y, crossing.x))
  var winding = 0
  for index, crossing in crossings {
    winding += crossing.winding
    if winding != 0 { @mark_run(crossing.y, crossing.x, crossings[index + 1].x) }
  }
}

fn Sheet.marked_cells(self) -> List<Offset> {
  var cells = List<Offset>()
  for y in -@reach..=@reach {
    for x in -@reach..=@reach {
      if @marks[@index(x, y)] { cells.push(Offset { x, y }) }
    }
  }

  cells
}
