// Looks for the two kinds of accidental stripe that show up once a tile is repeated.
import ../geometry/point { Disc, Point }
import ../rules/grid
import ../rules/motif { Motif }

const side = F64(grid.side)
const root_two = 1.4142135623730951
const root_five = 2.23606797749979

// The lines that run one way are told apart by their offset, which is `x * per_x + y * per_y` at
// every point on them. Offsets repeat with the tile, and `stretch` of them make a cell's width.
// A shallow line goes two across for each one down, and a steep one goes one across for two down.
pub table Direction | per_x: F64 | per_y: F64 | stretch: F64 | has_rows: Bool {
  level             | 0.0        | 1.0        | 1.0          | true
  upright           | 1.0        | 0.0        | 1.0          | true
  rising            | 1.0        | 1.0        | root_two     | true
  falling           | 1.0        | -1.0       | root_two     | true
  shallow_rising    | 1.0        | 2.0        | root_five    | false
  shallow_falling   | 1.0        | -2.0       | root_five    | false
  steep_rising      | 2.0        | 1.0        | root_five    | false
  steep_falling     | -2.0       | 1.0        | root_five    | false
}

pub fn Direction.offset(self, at: Point) -> F64 { at.x * @per_x + at.y * @per_y }

// The offsets from `start`, which is within the tile, to `end`, which may be past it.
pub data Band { start: F64, end: F64 }

fn Band.new(from: F64, to: F64) -> Band {
  start = from.floor_mod(side)
  Band { start, end: start + to - from }
}

// A row lists its dogs by their middles.
pub type Kind = lane | row(pose: Size, dogs: List<Point>)

pub data Stripe { kind: Kind, direction: Direction, band: Band }

pub fn Stripe.width(self) -> F64 { (@band.end - @band.start) / @direction.stretch }

// The corners of as much of the stripe as there is before it repeats. That's one tile high or wide,
// and may reach from two tiles before this one to three after it.
pub fn Stripe.corners(self) -> List<Point> {
  [(@band.start, 0.0), (@band.end, 0.0), (@band.end, side), (@band.start, side)].map(
    ((offset, along)) => {
      if @direction.per_x == 1.0 {
        Point(offset - along * @direction.per_y, along)
      } else {
        Point(along, offset - along * @direction.per_x)
      }
    }
  )
}

// Where a shape lies, and the band that it blocks in each direction.
pub type Sighting { motif: Motif, middle: Point, shadows: List<Band> }

// The discs are measured from the shape's middle.
pub fn Sighting.new(motif: Motif, middle: Point, discs: [Disc]) -> Sighting {
  shadows = Direction.all.map(direction => {
    var low = F64.infinity(), high = -F64.infinity()
    for disc in discs {
      offset = direction.offset(middle + disc.center)
      low = min(low, offset - disc.radius * direction.stretch)
      high = max(high, offset + disc.radius * direction.stretch)
    }

    Band(low, high)
  })

  Sighting { motif, middle, shadows }
}

// The eye judges a stripe against the size of the dogs, so both searches do too.
pub fn find(shapes: [Sighting], poses: Size, dog_length: F64) -> List<Stripe> {
  var middles = List.filled(poses, List<Point>())
  for shape in shapes {
    if shape.motif is :dog(pose) { middles[pose].push(shape.middle) }
  }

  var found = List<Stripe>()
  for direction in Direction.all {
    found.append(lanes(shapes, direction, dog_length))
    if not direction.has_rows { continue }
    for pose, dogs in middles { found.append(rows(dogs, pose, direction, dog_length)) }
  }

  found
}

// A lane runs right across the cloth, touches nothing, and is a twentieth of a dog wide or more.
fn lanes(shapes: [Sighting], direction: Direction, dog_length: F64) -> List<Stripe> {
  shadows = shapes.map(shape => shape.shadows[Int(direction)]).sorted_by(shadow => shadow.start)
  last_end = shadows.map(shadow => shadow.end).max() else return []
  var found = List<Stripe>(), blocked_to = last_end - side
  for shadow in shadows {
    if shadow.start - blocked_to >= dog_length / 20.0 * direction.stretch {
      found.push(Stripe { kind: :lane, direction, band: Band(blocked_to, shadow.start) })
    }

    blocked_to = max(blocked_to, shadow.end)
  }

  found
}

// A row is two or more dogs in one pose, whose middles lie in a band a quarter of a dog wide, and
// which would fill at least half of that band if they were laid nose to rump.
pub fn rows(middles: [Point], pose: Size, direction: Direction, dog_length: F64) -> List<Stripe> {
  // The crowd searches after every move of every dog, so each band's dogs are counted only once.
  breadth = dog_length / 4.0 * direction.stretch
  var lineups =
    middles.map(middle => Lineup { middle, start: direction.offset(middle).floor_mod(side) })
  for at in 0..lineups.size {
    lineups[at].dogs = count_within(lineups, lineups[at].start, breadth)
  }

  var found = List<Stripe>()
  while lineups.max_by(lineup => lineup.dogs) is some(fullest) {
    Lineup { start, dogs, .. } = fullest
    if dogs < 2 or F64(dogs) * dog_length < side * direction.stretch / 2.0 { break }
    in_row = lineups.filter(lineup => is_within(lineup.start, start, breadth))
    kind = Kind.row(pose, in_row.map(lineup => lineup.middle))
    found.push(Stripe { kind, direction, band: Band(start, start + breadth) })
    lineups.retain(lineup => not is_within(lineup.start, start, breadth))
    for edit lineup in lineups { lineup.dogs -= count_within(in_row, lineup.start, breadth) }
  }

  found
}

// A dog, the band that starts at it, and how many dogs lie in that band that aren't in a row yet.
data Lineup { middle: Point, start: F64, dogs: Int = 0 }

fn count_within(lineups: [Lineup], start: F64, breadth: F64) -> Int {
  lineups.count(lineup => is_within(lineup.start, start, breadth))
}

// Both offsets are within the tile.
fn is_within(offset: F64, start: F64, breadth: F64) -> Bool {
  offset - start + (if offset < start { side } else { 0.0 }) <= breadth
}
