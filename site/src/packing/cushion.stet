// A soft stand-in for a dog in one pose, which says quickly how far any point is from the dog.
import ../geometry/point { Disc, Point }

// Distances are known this far from the dog, in the dog's own units.
pub const range = 24.0

const pitch = 1.5

pub type Cushion {
  pub readonly discs: List<Disc>,
  pub readonly radius: F64,
  // The distances are sampled on a square grid with this many columns, centered on the dog.
  columns: Int,
  distances: List<F64>,
}

// Distances are measured to `fine_discs`. The fewer `discs` are what it feels other dogs with.
pub fn Cushion.new(discs: [Disc], fine_discs: [Disc]) -> Cushion {
  radius = fine_discs.map(disc => disc.center.length() + disc.radius).max() else 0.0
  columns = (2.0 * (radius + range) / pitch).ceil().to_int_clamped()
  corner = F64(columns - 1) / 2.0
  distances = List.filled_by(columns * columns, index => {
    nearest(
      fine_discs,
      (F64(index % columns) - corner) * pitch,
      (F64(index / columns) - corner) * pitch,
    )
  })

  Cushion { discs, radius, columns, distances }
}

fn nearest(discs: [Disc], x: F64, y: F64) -> F64 {
  var least = F64.infinity()
  for disc in discs {
    (across, down) = (x - disc.center.x, y - disc.center.y)
    least = min(least, (across * across + down * down).sqrt() - disc.radius)
  }

  least
}

// This is negative inside the dog, and may be infinite beyond `range`.
pub fn Cushion.distance(self, at: Point) -> F64 {
  width = F64(@columns)
  column = at.x / pitch + width / 2.0
  row = at.y / pitch + width / 2.0
  if not (0.0 <= column < width and 0.0 <= row < width) { return F64.infinity() }
  @distances[row.floor().to_int_clamped() * @columns + column.floor().to_int_clamped()]
}

test "a cushion measures from the surface of its nearest disc" {
  discs = [
    Disc { center: Point(-20.0, 0.0), radius: 10.0 },
    Disc { center: Point(20.0, 0.0), radius: 2.0 },
  ]
  cushion = Cushion(discs, discs)
  expect cushion.distance(Point(-20.0, 0.0)).is_near(-10.0, 1.1)
  expect cushion.distance(Point(20.0, 9.0)).is_near(7.0, 1.1)
  expect cushion.distance(Point(0.0, 500.0)) == F64.infinity()
}
