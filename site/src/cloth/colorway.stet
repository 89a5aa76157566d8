// The colors of everything but the dog.
import json { Json }
import ../art/dye { Dye, cream }
import ../rules/motif { Filler }

pub data Colorway { ground: Dye, bones: Dye = cream, socks: Dye, balls: Dye }
pub Colorway is Json

pub fn Colorway.dye(self, filler: Filler) -> Dye {
  match filler {
    :bone => @bones
    :sock => @socks
    :ball => @balls
  }
}

pub table Scheme | label: Str  | colorway: Colorway {
  teal           | "Deep teal" | Colorway { ground: "#22575c", socks: "#ee8069", balls: "#cfdb5a" }
  sage           | "Sage"      | Colorway { ground: "#a9c0ae", socks: "#d65f4c", balls: "#f2cf5b" }
  blush          | "Blush"     | Colorway { ground: "#f3cfc6", socks: "#3f8490", balls: "#c3d354" }
  linen          | "Linen"     | Colorway { ground: "#efe5d2", socks: "#5b82b8", balls: "#e2694f" }
  mustard        | "Mustard"   | Colorway { ground: "#eebf4d", socks: "#35787d", balls: "#e2604a" }
  midnight       | "Midnight"  | Colorway { ground: "#273253", socks: "#e99aa9", balls: "#f0c24f" }
  plum           | "Plum"      | Colorway { ground: "#6b3a55", socks: "#7fb9b0", balls: "#f0a35a" }
}
