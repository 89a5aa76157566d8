// An order's dogs and fillers, in the forms that packing needs.
import ../art/filler_picture
import ../art/picture { edge_width }
import ../dog/build { Build }
import ../dog/figure { Figure }
import ../dog/pose { Pose }
import ../geometry/curve { Curve }
import ../rules/motif { Filler, Motif, Turn }
import ../rules/tile { Stamp }
import ./cushion { Cushion }
import ./footprint { Silhouette }
import ./order { Order, Toss }

pub data Shapes { dogs: List<Silhouette>, fillers: List<Silhouette>, cushions: List<Cushion> }

// Of the toss, only the sizes, the spacing and the border shape anything.
pub fn Shapes.new(order: Order) -> Shapes {
  Toss { dog_size, spacing, border, filler_size, .. } = order.toss
  shapes_of(order.build, order.poses, Toss { dog_size, spacing, border, filler_size })
}

fn shapes_of(build: Build, poses: [Pose], toss: Toss) -> Shapes {
  claim result.dogs.size == poses.size

  figures = poses.map(pose => Figure(build, pose).centered())
  Shapes {
    dogs: List.filled_by(
      figures.size,
      pose => silhouette(toss, :dog(pose), figures[pose].outlines()),
    ),
    fillers: Filler.all.map(filler => silhouette(toss, :filler(filler), [
      filler_picture.outline(filler),
    ])),
    cushions: figures.map(figure => Cushion(figure.discs(8.0), figure.discs(3.5))),
  }
}

pub fn Shapes.silhouette(self, motif: Motif) -> read Silhouette {
  match motif {
    :dog(pose) => @dogs[pose]
    :filler(filler) => @fillers[Int(filler)]
  }
}

pub fn Shapes.stamp(self, motif: Motif, turn: Turn) -> Stamp {
  claim result.motif == motif and result.turn == turn

  Stamp { motif, turn, footprint: @silhouette(motif).footprint(turn) }
}

// Each shape keeps clear its own inked edge and border, and half of the room between it and a
// neighbor.
fn silhouette(toss: Toss, motif: Motif, outlines: [Curve]) -> Silhouette {
  painted = toss.border_reach(motif) else edge_width
  margin = painted * toss.scale(motif) + toss.dog_length() * F64(toss.spacing) / 200.0
  Silhouette(outlines, toss.scale(motif), margin)
}
