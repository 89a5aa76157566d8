// The dogs as a person last left them, and which of them are pinned.
import json { Json }
import ../dog/build { Build }
import ../dog/pose { Nap, Pose }
import ../rules/grid { Cell }
import ../rules/motif { Turn }
import ./layout { Placement }
import ./order { Toss }

// Its pose goes by name, which stays the same when other poses are ticked or unticked.
pub data Dog { nap: Nap, turn: Turn, middle: Cell } where 0 <= turn.degrees < 360
pub Dog is Json

// This is none if the dog's pose isn't among those that are ticked.
pub fn Dog.placement(self, poses: [Pose]) -> Placement? {
  pose = try poses.find_where(ticked => ticked.nap == @nap)
  Placement { motif: :dog(pose), turn: @turn, middle: @middle }
}

// A dog that leaves by one edge comes in at the opposite one.
pub fn Dog.moved_by(self, across: Int, down: Int) -> Dog {
  Dog { ..self, middle: Cell { x: grid.wrap(@middle.x + across), y: grid.wrap(@middle.y + down) } }
}

pub fn Dog.turned_to(self, degrees: Int) -> Dog {
  Dog { ..self, turn: Turn { ..@turn, degrees: degrees.floor_mod(360) } }
}

pub fn Dog.flipped(self) -> Dog {
  Dog { ..self, turn: Turn { ..@turn, is_mirrored: not @turn.is_mirrored } }
}

pub data Arrangement {
  // The settings that the dogs were left under.
  build: Build,
  poses: List<Pose>,
  toss: Toss,
  // In the tile's order. The last one to be changed may lie on loose ones, which packing moves.
  dogs: List<Dog>,
  // The positions of the pinned dogs among those, oldest pin first.
  pins: List<Size>,
} where pins.size <= dogs.size <= toss.dogs and every pin in pins { pin < dogs.size }

pub Arrangement is Json

pub fn Arrangement.pinned(self) -> List<Dog> { @pins.map(pin => @dogs[pin]) }

pub fn Arrangement.loose(self) -> List<Dog> {
  var loose = List<Dog>()
  for index, dog in @dogs {
    if not @pins.has(index) { loose.push(dog) }
  }

  loose
}
