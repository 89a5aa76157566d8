// Jostles soft dogs until they nest, evenly spaced. This only proposes places, and may leave dogs
// overlapping. The tile has the last word.
import random { Rng }
import ../geometry/point { Disc, Point, heading }
import ../rules/grid { Cell }
import ../rules/motif { Turn }
import ./cushion { Cushion }
import ./layout { Placement }
import ./stripes { Sighting, Stripe }

const side = F64(grid.side)

// Dogs start to feel each other this many units before they touch.
const personal_space = 12.0

const tries_at_squeezing = 6

// Where a dog lies, in cells.
pub data Sleeper { pose: Size, middle: Point, turn: Turn, direction: Point }

fn Sleeper.new(pose: Size, at: Point, turn: Turn) -> Sleeper {
  middle = Point(at.x.round().floor_mod(side), at.y.round().floor_mod(side))
  Sleeper { pose, middle, turn, direction: heading(F64(turn.degrees)) }
}

fn Sleeper.to_tile(self, at: Point) -> Point {
  at.mirrored_if(@turn.is_mirrored).turned(@direction)
}

fn Sleeper.from_tile(self, at: Point) -> Point {
  at.turned(Point(@direction.x, -@direction.y)).mirrored_if(@turn.is_mirrored)
}

pub type Crowd {
  pub readonly sleepers: List<Sleeper>,
  // The first so many sleepers are pinned. The rest feel them, but never move them.
  pinned: Size = 0,
  cushions: List<Cushion>,
  // How many cells there are to each of a dog's units.
  scale: F64,
  // Dogs touch if they're fewer than this many units apart.
  spacing: F64,
  // A dog's border narrows the lanes beside it by this many units.
  border: F64,
  minds_stripes: Bool = false,
  rng: Rng,
}

// A crowd with no dogs in it yet.
pub fn Crowd.new(
  cushions: [Cushion],
  scale: F64,
  spacing: F64,
  seed: Int,
  border: F64 = 0.0,
) -> Crowd {
  require not cushions.is_empty()

  Crowd { sleepers: [], cushions, scale, spacing, border, rng: random.new(seed) }
}

// The same crowd with just these dogs in it, of which the first so many are pinned.
pub fn Crowd.holding(self, dogs: [Placement], pinned: Size) -> Crowd {
  require pinned <= dogs.size

  sleepers = dogs.map(dog => {
    :dog(pose) = dog.motif else panic("a crowd has only dogs")
    Sleeper(pose, Point(F64(dog.middle.x), F64(dog.middle.y)), dog.turn)
  })

  Crowd { ..self, sleepers, pinned }
}

// Where the crowd proposes that the loose dogs go.
pub fn Crowd.loose(self) -> List<Placement> {
  @sleepers[@pinned..].map(sleeper => Placement {
    motif: :dog(sleeper.pose),
    turn: sleeper.turn,
    middle: Cell { x: sleeper.middle.x.to_int_clamped(), y: sleeper.middle.y.to_int_clamped() },
  })
}

// Drops dogs at random around the pinned ones, until there are this many in all. Each takes the
// pose that's rarest so far. If there are too many, some are left tangled.
pub fn Crowd.tossed(self, dogs: Size) -> Crowd {
  var crowd = self
  crowd.sleepers.truncate(@pinned)
  for _ in @pinned..dogs {
    pose = crowd.rarest_pose()
    crowd.sleepers.push(anywhere(pose, edit crowd.rng))
  }

  crowd.grow_from(64)
  _ = crowd.untangle()
  crowd
}

fn Crowd.poses(self) -> List<Size> { List.filled_by(@cushions.size, pose => Size(pose)) }

fn Crowd.rarest_pose(self) -> Size {
  @poses().min_by(pose => @sleepers.count(sleeper => sleeper.pose == pose))
    else panic("a crowd has a pose")
}

// Tries to make room for one more dog: in each pose that's missing, and then in the most compact.
// If it can't, it returns false and no dog has moved.
pub fn Crowd.squeeze_in(edit self) -> Bool {
  before = @sleepers
  poses = @poses()
  missing = poses.filter(pose => before.all(sleeper => sleeper.pose != pose))
  most_compact = poses.min_by(pose => @cushions[pose].radius) else panic("a crowd has a pose")
  for attempt in 0..tries_at_squeezing {
    @sleepers.push(anywhere(missing.get(attempt) else most_compact, edit @rng))
    @jostle(before.size, 400)
    @grow_from(84)
    if @untangle() { return true }
    @sleepers = before
  }

  false
}

// Loosens the dogs and settles them again, this time out of line as well as apart.
pub fn Crowd.break_up_stripes(edit self) {
  @minds_stripes = true
  @grow_from(70)
  _ = @untangle()
}

// The dogs start at a percentage of their size, so that their legs can slip past each other.
fn Crowd.grow_from(edit self, first_percent: Int) {
  full_scale = @scale
  for percent in first_percent..100 by 2 {
    @scale = full_scale * F64(percent) / 100.0
    @settle(3)
  }

  @scale = full_scale
  @settle(8)
}

// Tries to part the dogs that touch, and returns false if some still do.
fn Crowd.untangle(edit self) -> Bool {
  for _ in 0..18 {
    index = @most_cramped() else return true
    @jostle(index, 200)
    @settle(2)
  }

  @most_cramped() is none
}

// Pinned dogs may lie closer to each other than the crowd would like, and that's their business.
fn Crowd.most_cramped(self) -> Size? {
  overlaps = List.filled_by(@sleepers.size - @pinned, index => @contact(@pinned + index).overlap)
  worst = try overlaps.max()
  if worst > 1.0 { @pinned + (try overlaps.find(worst)) } else { none }
}

fn Crowd.settle(edit self, rounds: Int) {
  for _ in 0..rounds {
    for index in @pinned..@sleepers.size { @jostle(index, 24) }
  }
}

// Tries random moves of one dog, and keeps each that makes it more comfortable.
fn Crowd.jostle(edit self, index: Size, moves: Int) {
  // The other dogs lie still meanwhile, so they're sighted only once.
  var sightings = if @minds_stripes { @sightings() } else { List<Sighting>() }
  var least = @contact(index).discomfort() + @stripiness(sightings)

  // Wherever this dog goes, the others' rows remain. So a move is hopeless unless it beats
  // the rest of the discomfort, and there's no need to look for stripes after it.
  lasting = if @minds_stripes { @rows_without(index, sightings) } else { 0.0 }
  for _ in 0..moves {
    moved = random_move(@sleepers[index], edit @rng)
    before = replace(edit @sleepers[index], moved)
    var discomfort = @contact(index, enough: least - lasting).discomfort()
    may_be_better = discomfort < least - lasting
    if may_be_better and @minds_stripes {
      sightings[index] = @sighting(@sleepers[index])
      discomfort += @stripiness(sightings)
    }

    if may_be_better and discomfort < least {
      least = discomfort
    } else {
      @sleepers[index] = before
    }
  }
}

fn anywhere(pose: Size, edit rng: Rng) -> Sleeper {
  turn = Turn { degrees: rng.below(360), is_mirrored: rng.chance(0.5) }
  Sleeper(pose, Point(rng.float(), rng.float()) * side, turn)
}

// Most moves are small, and a few go right across the tile.
fn random_move(sleeper: Sleeper, edit rng: Rng) -> Sleeper {
  boldness = rng.float()
  if boldness > 0.8 { return anywhere(sleeper.pose, edit rng) }
  stride = 40.0.pow(boldness)
  twist = ((rng.float() - 0.5) * 8.0 * stride).round().to_int_clamped()
  turn = Turn { ..sleeper.turn, degrees: (sleeper.turn.degrees + twist).floor_mod(360) }
  Sleeper(sleeper.pose, sleeper.middle + heading(360.0 * rng.float()) * stride, turn)
}

// `overlap` adds up how far a dog's discs sink into other dogs, and `nearness` how close they come.
data Contact { overlap: F64 = 0.0, nearness: F64 = 0.0 }

fn Contact.discomfort(self) -> F64 { @nearness + 3.0 * @overlap }

// Most moves are for the worse, so this feels the nearest dogs first, and stops once the discomfort
// reaches `enough`.
fn Crowd.contact(self, index: Size, enough: F64 = F64.infinity()) -> Contact {
  sleeper = @sleepers[index]
  var contact = Contact {}, neighbors = List<(Size, Point)>()
  for other_index, other in @sleepers {
    if other_index == index { continue }
    reach = @cushions[sleeper.pose].radius + @cushions[other.pose].radius + cushion.range
    (across, down) =
      (both_ways(sleeper.middle.x - other.middle.x), both_ways(sleeper.middle.y - other.middle.y))
    for x in across {
      for y in down {
        apart = Point(x / @scale, y / @scale)

        // A faint push from afar spreads a thin crowd, and keeps twins from lying side by side.
        push = if sleeper.pose == other.pose { 9000.0 } else { 3000.0 }
        contact.nearness += push / (apart.dot(apart) + 100.0)
        if apart.length() <= reach { neighbors.push((other_index, apart)) }
      }
    }
  }

  neighbors.sort_by(((_, apart)) => apart.dot(apart))
  for (other_index, apart) in neighbors {
    if contact.discomfort() >= enough { break }
    @feel(sleeper, @sleepers[other_index], apart, edit contact)
    @feel(@sleepers[other_index], sleeper, apart * -1.0, edit contact)
  }

  contact
}

// On a tile that wraps, a neighbor lies to both sides.
fn both_ways(difference: F64) -> [F64; 2] { [difference, difference - side.copysign(difference)] }

fn Crowd.feel(self, sleeper: Sleeper, other: Sleeper, apart: Point, edit contact: Contact) {
  origin = other.from_tile(apart)
  x_axis = other.from_tile(sleeper.to_tile(Point(1.0, 0.0)))
  y_axis = other.from_tile(sleeper.to_tile(Point(0.0, 1.0)))
  surface = @cushions[other.pose]
  for clump in @cushions[sleeper.pose].clumps {
    center = origin + x_axis * clump.bound.center.x + y_axis * clump.bound.center.y
    if surface.least_distance(Disc { ..clump.bound, center }) - @spacing >= personal_space {
      continue
    }

    for disc in clump.discs {
      gap = surface.distance(origin + x_axis * disc.center.x + y_axis * disc.center.y)
        - disc.radius
        - @spacing
      if gap >= personal_space { continue }
      closeness = 1.0 - max(gap, 0.0) / personal_space
      contact.nearness += closeness * closeness * closeness
      contact.overlap += max(-gap, 0.0)
    }
  }
}

fn Crowd.sightings(self) -> List<Sighting> { @sleepers.map(sleeper => @sighting(sleeper)) }

fn Crowd.sighting(self, sleeper: Sleeper) -> Sighting {
  discs = @cushions[sleeper.pose].discs.map(disc => Disc {
    center: sleeper.to_tile(disc.center) * @scale,
    radius: (disc.radius + @border) * @scale,
  })

  Sighting(:dog(sleeper.pose), sleeper.middle, discs)
}

fn Crowd.stripiness(self, sightings: [Sighting]) -> F64 {
  @stripes_among(sightings).sum(stripe => @penalty(stripe))
}

// The stripiness of just the rows that the other dogs make.
fn Crowd.rows_without(self, index: Size, sightings: [Sighting]) -> F64 {
  @stripes_among(sightings[..index] + sightings[index + 1..])
    .filter(stripe => stripe.kind != :lane)
    .sum(stripe => @penalty(stripe))
}

fn Crowd.stripes_among(self, sightings: [Sighting]) -> List<Stripe> {
  stripes.find(sightings, @cushions.size, 100.0 * @scale)
}

fn Crowd.penalty(self, stripe: Stripe) -> F64 {
  match stripe.kind {
    :lane => 4.0 + (stripe.width() / @scale).pow(1.5) / 4.0
    :row(_, dogs) => 8.0 * F64(dogs.size)
  }
}
