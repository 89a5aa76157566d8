// A dog's proportions.
import json { Json }

// A slider's setting.
pub type Level = Int where 0 <= it <= 100

pub fn blend(level: Level, least: F64, most: F64) -> F64 {
  least + (most - least) * F64(level) / 100.0
}

pub table Ears | label: Str {
  rose         | "Folded"
  pricked      | "Pricked"
  floppy       | "Floppy"
}

pub Ears is Json

pub data Build {
  legs: Level,
  chest: Level,
  weight: Level,
  neck: Level,
  snout: Level,
  tail: Level,
  ears: Ears,
}

pub Build is Json

pub table Breed | label: Str  | build: Build {
  greyhound     | "Greyhound" | Build { legs: 80, chest: 80, weight: 20, neck: 75, snout: 80, tail: 80, ears: :rose }
  whippet       | "Whippet"   | Build { legs: 66, chest: 66, weight: 26, neck: 55, snout: 55, tail: 65, ears: :rose }
  podenco       | "Podenco"   | Build { legs: 74, chest: 45, weight: 30, neck: 60, snout: 70, tail: 70, ears: :pricked }
  dachshund     | "Dachshund" | Build { legs: 0, chest: 25, weight: 75, neck: 20, snout: 65, tail: 30, ears: :floppy }
}
