// An order's dogs and fillers, in the forms that packing needs.
import ../art/filler_picture
import ../dog/figure { Figure }
import ../geometry/curve { Curve }
import ../rules/motif { Filler, Motif, Turn }
import ../rules/tile { Stamp }
import ./cushion { Cushion }
import ./footprint { Silhouette }
import ./order { Order, Toss }

pub data Shapes { dogs: List<Silhouette>, fillers: List<Silhouette>, cushions: List<Cushion> }

// Asking for more dogs has to give the very same shapes, so `shapes_of` isn't told how many.
pub fn Shapes.new(order: Order) -> Shapes { shapes_of(order.uncounted()) }

fn shapes_of(order: Order) -> Shapes {
  claim result.dogs.size == order.poses.size

  Order { build, poses, toss, .. } = order
  figures = poses.map(pose => Figure(build, pose).centered())
  Shapes {
    dogs: List.filled_by(
      figures.size,
      pose => silhouette(toss, :dog(pose), figures[pose].outlines()),
    ),
    fillers: Filler.all.map(filler => silhouette(toss, :filler(filler), [
      filler_picture.outline(filler),
    ])),
    cushions: figures.map(figure => Cushion(figure.discs(8.0), figure.discs(3.5))),
  }
}

pub fn Shapes.silhouette(self, motif: Motif) -> read Silhouette {
  match motif {
    :dog(pose) => @dogs[pose]
    :filler(filler) => @fillers[Int(filler)]
  }
}

pub fn Shapes.stamp(self, motif: Motif, turn: Turn) -> Stamp {
  claim result.motif == motif and result.turn == turn

  Stamp { motif, turn, footprint: @silhouette(motif).footprint(turn) }
}

// Each shape keeps clear its own inked edge and border, and half of the room between it and a
// neighbor.
fn silhouette(toss: Toss, motif: Motif, outlines: [Curve]) -> Silhouette {
  margin =
    toss.paint_reach(motif) * toss.scale(motif) + toss.dog_length() * F64(toss.spacing) / 200.0
  Silhouette(outlines, toss.scale(motif), margin)
}
