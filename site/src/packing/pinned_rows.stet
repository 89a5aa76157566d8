// No toss or setting moves a pinned dog, so none can break up a row that pinned dogs make alone.
import ../geometry/point { Point }
import ./layout { Layout }
import ./stripes { Direction, Stripe, rows }

// How many rows the tile would have if only its pinned dogs were there.
pub fn count(layout: Layout) -> Int {
  var found = 0
  for pose in 0..layout.order.poses.size {
    pinned = pinned_middles(layout, pose)
    for direction in Direction.all.filter(direction => direction.has_rows) {
      found += rows(pinned, pose, direction, layout.order.toss.dog_length()).size
    }
  }

  found
}

// The tile's stripes, less each row whose own pinned dogs would make one by themselves.
pub fn other_stripes(layout: Layout) -> List<Stripe> {
  layout.stripes.filter(stripe => {
    :row(pose, dogs) = stripe.kind else return true
    pinned = pinned_middles(layout, pose).filter(middle => dogs.has(middle))
    rows(pinned, pose, stripe.direction, layout.order.toss.dog_length()).is_empty()
  })
}

fn pinned_middles(layout: Layout, pose: Size) -> List<Point> {
  layout.kept_pins()
    .filter(dog => dog.nap == layout.order.poses[pose].nap)
    .map(dog => Point(F64(dog.middle.x), F64(dog.middle.y)))
}
