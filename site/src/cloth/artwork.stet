// One tile, ready to draw, in a square that's `side` wide. The previews and the exports all show
// this.
import ../art/dog_picture
import ../art/dye { Dye }
import ../art/filler_picture
import ../art/picture { Mark, Picture, edge_width, lines }
import ../dog/coat { Coat }
import ../dog/figure { Figure }
import ../geometry/curve { Curve }
import ../packing/layout { Layout, Placement }
import ../rules/grid { side }
import ../rules/motif { Filler, Motif }
import ./colorway { Colorway }

// A place where a picture is drawn. It's scaled, then turned, and then moved.
pub data Spot { x: Int, y: Int, degrees: Int, x_scale: F64, y_scale: F64 }

pub fn Spot.new(placement: Placement, scale: F64) -> Spot {
  Placement { turn, middle, .. } = placement
  x_scale = if turn.is_mirrored { -scale } else { scale }
  Spot { x: middle.x, y: middle.y, degrees: turn.degrees, x_scale, y_scale: scale }
}

pub fn Spot.transform(self) -> Text {
  "translate({@x} {@y}) rotate({@degrees}) scale({@x_scale.to_fixed(6)} {@y_scale.to_fixed(6)})"
}

// A border is a broad line along all of a shape's outlines. It's drawn first, so the picture covers
// its inner half.
pub data Plate { border: Mark?, picture: Picture, spots: List<Spot> }

pub data Artwork { ground: Dye, plates: List<Plate> }

// The dogs take their shapes and their borders' width from the layout's own order, since a newer
// one might not fit it.
pub fn Artwork.new(layout: Layout, coat: Coat, colorway: Colorway, border_color: Dye) -> Artwork {
  // Every pose has the border that was chosen, and no filler has one. The poses' plates come first.
  claim result.plates.size == layout.order.poses.size + Filler.all.size
  claim every number, drawn in result.plates {
    if number < layout.order.poses.size and layout.order.toss.border > 0 {
      drawn.border is some(band)
        and band.color == border_color
        and band.opacity == 1.0
        and band.width == some(2.0 * (edge_width + F64(layout.order.toss.border)))
    } else {
      drawn.border is none
    }
  }

  var plates = List<Plate>()
  for index, pose in layout.order.poses {
    figure = Figure(layout.order.build, pose).centered()
    painted = dog_picture.paint(figure, coat)
    plates.push(plate(layout, :dog(index), painted, figure.outlines(), border_color))
  }

  for filler in Filler.all {
    painted = filler_picture.paint(filler, colorway.dye(filler))
    plates.push(
      plate(layout, :filler(filler), painted, [filler_picture.outline(filler)], border_color)
    )
  }

  Artwork { ground: colorway.ground, plates }
}

fn plate(
  layout: Layout,
  motif: Motif,
  picture: Picture,
  outlines: [Curve],
  border_color: Dye,
) -> Plate {
  toss = layout.order.toss
  (scale, reach) = (toss.scale(motif), toss.paint_reach(motif))
  farthest = outlines.flat_map(outline => outline.trace(2.0)).map(at => at.length()).max() else 0.0
  radius = ((farthest + 1.0 + reach) * scale).ceil().to_int_clamped()
  placements = layout.placements.filter(placement => placement.motif == motif)
  Plate {
    border: if toss.has_border(motif) { lines(outlines, border_color, 2.0 * reach) } else { none },
    picture,
    spots: placements.flat_map(placement => repeats(placement, scale, radius)),
  }
}

// A shape that may cross an edge is drawn again a tile away, so that it comes in at the other side.
fn repeats(placement: Placement, scale: F64, radius: Int) -> List<Spot> {
  spot = Spot(placement, scale)
  reaching_tile(placement.middle.y, radius).flat_map(y => {
    reaching_tile(placement.middle.x, radius).map(x => Spot { ..spot, x, y })
  })
}

fn reaching_tile(middle: Int, radius: Int) -> List<Int> {
  [middle, middle - side, middle + side].filter(at => -radius < at < side + radius)
}

expect reaching_tile(100, 30) == [100]
expect reaching_tile(10, 30) == [10, 266] and reaching_tile(250, 30) == [250, -6]
