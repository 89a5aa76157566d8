import json { Json }

// The fillers are listed from the hardest to fit to the easiest.
pub type Filler = bone | sock | ball

// What a shape is a picture of. A dog's pose is its position among the poses that were chosen.
pub type Motif = dog(pose: Size) | filler(Filler)

// A motif is mirrored first, and then turned clockwise about its middle.
pub data Turn { degrees: Int = 0, is_mirrored: Bool = false }
pub Turn is Json
