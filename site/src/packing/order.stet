// Everything that decides where the shapes go. Colors don't, so changing them moves nothing.
import json { Json }
import ../art/picture { edge_width }
import ../dog/build { Build }
import ../dog/pose { Pose }
import ../rules/grid
import ../rules/motif { Filler, Motif }
import ./arrangement { Arrangement, Dog }
import ./layout { Placement }

pub type DogCount = Int where 1 <= it <= 40
pub type FillerCount = Int where 0 <= it <= 40

// A greyhound's length from nose to rump, as a percentage of the tile's width. At more than half, a
// stretched dog could meet its own next repeat.
pub type DogSize = Int where 20 <= it <= 50

// The least room between two shapes, as a percentage of a dog's length.
pub type Spacing = Int where 0 <= it <= 10

// The width of the band round each dog, as a percentage of a dog's length.
pub type BorderWidth = Int where 0 <= it <= 3

// A percentage of a filler's usual size beside a dog.
pub type FillerSize = Int where 60 <= it <= 150

pub type TossNumber = Int where 1 <= it <= 9999

pub data Toss {
  number: TossNumber = 1,
  dogs: DogCount = 15,
  dog_size: DogSize = 30,
  spacing: Spacing = 1,
  border: BorderWidth = 0,
  bones: FillerCount = 12,
  socks: FillerCount = 10,
  balls: FillerCount = 20,
  filler_size: FillerSize = 90,
  breaks_stripes: Bool = true,
}

pub Toss is Json

pub fn Toss.wanted(self, filler: Filler) -> FillerCount {
  match filler {
    :bone => @bones
    :sock => @socks
    :ball => @balls
  }
}

// In cells.
pub fn Toss.dog_length(self) -> F64 { F64(grid.side * @dog_size) / 100.0 }

// In inches, on a tile of this size.
pub fn Toss.dog_inches(self, tile_inches: Int) -> F64 { F64(tile_inches * @dog_size) / 100.0 }

// How many cells there are to each unit that a motif is drawn in.
pub fn Toss.scale(self, motif: Motif) -> F64 {
  percent = if motif is :dog(_) { 100 } else { @filler_size }
  @dog_length() / 100.0 * F64(percent) / 100.0
}

pub fn Toss.has_border(self, motif: Motif) -> Bool { motif is :dog(_) and @border > 0 }

// How far a motif's paint reaches past its outline, in the units that it's drawn in. A dog is 100
// of those long. Nothing may overlap any of it, not even the hairline of an inked edge.
pub fn Toss.paint_reach(self, motif: Motif) -> F64 {
  if @has_border(motif) { edge_width + F64(@border) } else { edge_width }
}

// How far past its outline a motif ends to the eye, which is what lanes and presses go by. A border
// counts, but a hairline alone doesn't.
pub fn Toss.border_reach(self, motif: Motif) -> F64 {
  if @has_border(motif) { @paint_reach(motif) } else { 0.0 }
}

// Loose dogs are dealt again if any of these changes: the toss's number, or a dog's footprint.
fn Toss.deal(self) -> (TossNumber, DogSize, Spacing, BorderWidth) {
  (@number, @dog_size, @spacing, @border)
}

pub data Order { build: Build, poses: List<Pose>, toss: Toss, arrangement: Arrangement? = none }
  where not poses.is_empty()

// Oldest first, and including any that will be set aside.
pub fn Order.pinned(self) -> List<Dog> { @arrangement?.pinned() else [] }

// The arrangement, if its loose dogs still have their places.
pub fn Order.in_force(self) -> read Arrangement? {
  arrangement = try @arrangement
  is_same = arrangement.toss.deal() == @toss.deal()
    and arrangement.build == @build
    and arrangement.poses == @poses
  if is_same { arrangement } else { none }
}

// Whether the dogs are to be just as a person left them, stripes and all.
pub fn Order.is_as_left(self) -> Bool { @in_force()?.toss.dogs == @toss.dogs }

pub fn Order.settings(self) -> Order { Order { ..self, arrangement: none } }

// The same order, whatever How many is. What's made from this plainly can't depend on How many, and
// the proof that asking for more dogs never holds fewer rests on that.
pub fn Order.uncounted(self) -> Order { Order { ..self, toss: Toss { ..@toss, dogs: 1 } } }

// The loose dogs that still have the places where they were left.
pub fn Order.loose(self) -> List<Placement> {
  claim every dog in result { dog.motif is :dog(_) }

  arrangement = @in_force() else return []
  arrangement.loose().filter_map(dog => dog.placement(@poses))
}
