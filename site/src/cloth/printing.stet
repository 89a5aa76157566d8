// The real sizes of the tile and the cloth.
import json { Json }

pub type TileInches = Int where 8 <= it <= 24
pub type Yards = Int where 1 <= it <= 6

// The usual widths of a bolt of cloth.
pub table Bolt | inches: Int {
  quilting     | 42
  upholstery   | 54
  fleece       | 60
}

pub Bolt is Json

pub data Printing { tile_inches: TileInches = 18, yards: Yards = 3, bolt: Bolt = :upholstery }
pub Printing is Json

pub fn Printing.length_inches(self) -> Int { 36 * @yards }

// About how many dogs the whole length holds, if each tile has this many.
pub fn Printing.dogs_on_cloth(self, dogs_in_tile: Int) -> Int {
  dogs_in_tile * @length_inches() * @bolt.inches / (@tile_inches * @tile_inches)
}
