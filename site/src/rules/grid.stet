// The tile is a square grid of cells. What leaves by one edge comes back in by the opposite one.
import json { Json }

pub const side = 256

pub type Position = Int where 0 <= it < side
pub data Cell { x: Position, y: Position }
pub Cell is Json

// A shape reaches less than half a tile from its middle, so it can't meet its own next repeat.
pub type Reach = Int where -side / 2 < it < side / 2
pub data Offset { x: Reach, y: Reach }

pub fn wrap(position: Int) -> Position { position.floor_mod(side) }

pub fn Cell.plus(self, offset: Offset) -> Cell {
  Cell { x: wrap(@x + offset.x), y: wrap(@y + offset.y) }
}

expect Cell { x: 255, y: 0 }.plus(Offset { x: 2, y: -1 }) == Cell { x: 1, y: 255 }

// How far apart two positions are, by the shorter way round the tile.
pub fn distance(from: Position, to: Position) -> Int {
  direct = (from - to).abs()
  min(direct, side - direct)
}

expect distance(3, 10) == 7 and distance(250, 3) == 9
