// A soft stand-in for a dog in one pose, which says quickly how far any point is from the dog.
import ../geometry/point { Disc, Point, heading }

// Distances are known this far from the dog, in the dog's own units.
pub const range = 24.0

const pitch = 1.5

// A few discs that lie together, and a disc around them all.
pub data Clump { discs: List<Disc>, bound: Disc }

fn Clump.new(discs: [Disc]) -> Clump {
  center = discs[0].center.toward(discs[discs.size - 1].center, 0.5)
  radius = discs.map(disc => (disc.center - center).length() + disc.radius).max() else 0.0
  Clump { discs, bound: Disc { center, radius } }
}

pub type Cushion {
  pub readonly discs: List<Disc>,
  pub readonly clumps: List<Clump>,
  pub readonly radius: F64,
  // The distances are sampled on a square grid with this many columns, centered on the dog.
  columns: Int,
  distances: List<F64>,
}

// Distances are measured to `fine_discs`. The fewer `discs` are what it feels other dogs with.
pub fn Cushion.new(discs: [Disc], fine_discs: [Disc]) -> Cushion {
  radius = fine_discs.map(disc => disc.center.length() + disc.radius).max() else 0.0
  columns = (2.0 * (radius + range) / pitch).ceil().to_int_clamped()
  corner = F64(columns - 1) / 2.0
  distances = List.filled_by(columns * columns, index => {
    nearest(
      fine_discs,
      (F64(index % columns) - corner) * pitch,
      (F64(index / columns) - corner) * pitch,
    )
  })

  Cushion {
    discs,
    clumps: discs.chunks(6).map(some_discs => Clump(some_discs)),
    radius,
    columns,
    distances,
  }
}

fn nearest(discs: [Disc], x: F64, y: F64) -> F64 {
  var least = F64.infinity()
  for disc in discs {
    (across, down) = (x - disc.center.x, y - disc.center.y)
    least = min(least, (across * across + down * down).sqrt() - disc.radius)
  }

  least
}

// This is negative inside the dog, and may be infinite beyond `range`.
pub fn Cushion.distance(self, at: Point) -> F64 {
  width = F64(@columns)
  column = at.x / pitch + width / 2.0
  row = at.y / pitch + width / 2.0
  if not (0.0 <= column < width and 0.0 <= row < width) { return F64.infinity() }
  @distances[row.floor().to_int_clamped() * @columns + column.floor().to_int_clamped()]
}

// `distance` puts nothing inside the disc nearer than this. Each sample may be most of a pitch out.
pub fn Cushion.least_distance(self, disc: Disc) -> F64 {
  sampled = @distance(disc.center)
  to_center = if sampled == F64.infinity() { disc.center.length() - @radius } else { sampled }
  to_center - disc.radius - 1.5 * pitch
}

test "a cushion measures from the surface of its nearest disc" {
  discs = [
    Disc { center: Point(-20.0, 0.0), radius: 10.0 },
    Disc { center: Point(20.0, 0.0), radius: 2.0 },
  ]
  cushion = Cushion(discs, discs)
  expect cushion.distance(Point(-20.0, 0.0)).is_near(-10.0, 1.1)
  expect cushion.distance(Point(20.0, 9.0)).is_near(7.0, 1.1)
  expect cushion.distance(Point(0.0, 500.0)) == F64.infinity()
}

test "no point in a disc is nearer than the least distance says" (
  x: i8,
  y: i8,
  radius: u8,
  along: u8,
  degrees: u16,
) {
  discs = [
    Disc { center: Point(-20.0, 5.0), radius: 10.0 },
    Disc { center: Point(20.0, 0.0), radius: 2.0 },
  ]
  cushion = Cushion(discs, discs)
  disc = Disc { center: Point(F64(x), F64(y)) * 0.7, radius: F64(radius) / 8.0 }
  at = disc.center + heading(F64(degrees)) * (disc.radius * F64(along) / 255.0)
  expect cushion.distance(at) >= cushion.least_distance(disc)
}
