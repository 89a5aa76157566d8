import ../design { Design }
import ../geometry/point { Point }
import ../packing/helpers { bare_layout, stock_order }
import ../packing/order { Toss }
import ../packing/shapes { Shapes }
import ../rules/grid { Cell }
import ../rules/motif { Turn }
import ../tracing { border_of, numbers_in, outlines_of }

// Applies a transform as SVG would, going only by its text.
fn apply(transform: Str, at: Point) -> Point {
  [x, y, degrees, x_scale, y_scale] =
    numbers_in(transform) else panic("a transform has five numbers")
  (across, down, angle) = (at.x * x_scale, at.y * y_scale, degrees.to_radians())
  Point(
    x + across * angle.cos() - down * angle.sin(),
    y + across * angle.sin() + down * angle.cos(),
  )
}

// The point where each of a path's arcs ends.
fn corners(path: Str) -> List<Point> {
  path.replace("Z", "").split('C').list()[1..].map(arc => {
    numbers = numbers_in(arc)
    Point(numbers[4], numbers[5])
  })
}

test "each point of a shape is drawn in the tile just once, on a cell that was kept for it" {
  set_time_limit(2m)
  design = Design {}
  (motif, number) = each((Motif.dog(4), 4), (Motif.filler(:sock), 7))
  (x, y, degrees, is_mirrored) =
    each((128, 128, 0, false), (2, 253, 70, true), (215, 40, 135, false))
  placement = Placement { motif, turn: Turn { degrees, is_mirrored }, middle: Cell { x, y } }
  layout = bare_layout(design.order(), [placement])
  stamp = Shapes(layout.order).stamp(motif, placement.turn)
  kept = Set.of(stamp.footprint.map(offset => placement.middle.plus(offset)))

  drawn = Artwork(layout, design.coat, design.colorway, design.border_color).plates[number]
  for corner in drawn.picture.flat_map(layer => corners(layer.outline)) {
    cells = drawn.spots.filter_map(spot => {
      at = apply(spot.transform(), corner)
      some(Cell { x: try at.x.round().to_int(0, 255), y: try at.y.round().to_int(0, 255) })
    })

    expect cells.size == 1 and kept.has(cells[0])
  }
}

test "a dog is drawn again across an edge that only its border reaches" {
  set_time_limit(2m)
  order = stock_order(:greyhound, Toss { dog_size: 50, border: 3 }, naps: [:big_stretch])
  for degrees in 0..360 by 5 {
    centered = Placement { motif: :dog(0), turn: Turn { degrees }, middle: Cell { x: 0, y: 128 } }
    tip = outlines_of(order, centered).map(outline => outline.high.x).max() else 0.0

    // The border ends within a cell past the right edge.
    x = 257 - (tip + border_of(order, :dog(0))).ceil().to_int_clamped()
    layout = bare_layout(order, [Placement { ..centered, middle: Cell { x, y: 128 } }])
    drawn = Artwork(layout, Design {}.coat, Design {}.colorway, "#ff0000").plates[0]
    expect drawn.spots.map(spot => spot.x) == [x, x - 256]
  }
}
