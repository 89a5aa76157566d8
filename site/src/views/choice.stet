// The dog that's chosen in One tile, and what's being done to it.
import ../packing/arrangement { Arrangement, Dog }
import ../packing/hand
import ../packing/shapes { Shapes }

pub data Choice {
  // A dog is known by how it lies, so it stays chosen for as long as nothing else moves it.
  dog: Dog? = none,
  // How it would lie if the drag that's under way were finished now.
  draft: Dog? = none,
  was_refused: Bool = false,
}

// This is none if the dog has been moved by something else, or while the dogs are being dealt.
pub fn Choice.index_in(self, arrangement: Arrangement?) -> Size? {
  arrangement?.dogs.find(try @dog)
}

pub fn Choice.dog_in(self, arrangement: Arrangement?) -> Dog? {
  if @index_in(arrangement) is none { none } else { @dog }
}

// Whether a drag has taken this dog from its place.
pub fn Choice.has_moved(self, dog: Dog) -> Bool {
  dog == @dog and @draft is some(draft) and draft != dog
}

// Drops any draft, and lays the chosen dog another way. Returns the arrangement to pack, or none if
// that's no change or is refused.
pub fn Choice.put_down(
  edit self,
  shapes: Shapes,
  arrangement: Arrangement?,
  dog: Dog,
) -> Arrangement? {
  @draft = none
  if dog == @dog { return none }
  changed = hand.change(shapes, try arrangement, try @index_in(arrangement), dog)
  @was_refused = changed is none
  if not @was_refused { @dog = dog }
  changed
}
