// A dog's colors and markings.
import json { Json }
import ../art/dye { Dye }

pub table Pattern | label: Str {
  solid           | "Solid"
  brindle         | "Brindle"
  patched         | "Patches"
  ticked          | "Speckles"
}

pub Pattern is Json

pub table Muzzle | label: Str {
  plain          | "Plain"
  dark           | "Dark"
  frosted        | "Frosted"
}

pub Muzzle is Json

pub data Coat {
  color: Dye,
  pattern: Pattern = :solid,
  marking_color: Dye = "#4a3428",
  muzzle: Muzzle = :plain,
  has_bib: Bool = true,
  has_white_paws: Bool = true,
  has_white_tail_tip: Bool = true,
  has_blaze: Bool = false,
  collar: Dye = "#d9483b",
}

pub Coat is Json

pub table Coloring | label: Str        | coat: Coat {
  brindle          | "Fawn brindle"    | Coat { color: "#d9a566", pattern: :brindle, muzzle: :dark }
  fawn             | "Fawn"            | Coat { color: "#e8c391", muzzle: :dark }
  red              | "Red"             | Coat { color: "#c4713b", has_blaze: true, collar: "#2f8f8b" }
  blue             | "Blue"            | Coat { color: "#8b93a3", collar: "#f0b93f" }
  tuxedo           | "Black tuxedo"    | Coat { color: "#2c2a31", marking_color: "#8a6a4c", muzzle: :frosted }
  cow              | "White and black" | Coat { color: "#fbf5e9", pattern: :patched, marking_color: "#3d3940", has_blaze: true }
}
