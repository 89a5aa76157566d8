// Looks for stripes in a packed tile, by its shapes' real outlines.
import ../geometry/point { Disc, Point }
import ./layout { Placement }
import ./order { Order }
import ./shapes { Shapes }
import ./stripes { Sighting, Stripe }

pub fn find_stripes(placements: [Placement], order: Order, shapes: Shapes) -> List<Stripe> {
  sightings = placements.map(placement => {
    loops = shapes.silhouette(placement.motif).turned(placement.turn)
    radius = order.toss.border_reach(placement.motif) * order.toss.scale(placement.motif)
    dots = loops.flat_map(points => points.map(center => Disc { center, radius }))
    Sighting(placement.motif, Point(F64(placement.middle.x), F64(placement.middle.y)), dots)
  })

  stripes.find(sightings, order.poses.size, order.toss.dog_length())
}
