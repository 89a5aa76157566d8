// The real sizes of the tile and the cloth.
import json { Json }

pub type TileInches = Int where 8 <= it <= 24

pub data Printing { tile_inches: TileInches = 18 }
pub Printing is Json
