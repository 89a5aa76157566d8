// No two shapes overlap, even across the tile's edges.
import ./grid { Cell, Offset, side }
import ./motif { Motif, Turn }

// A motif at one turn. Its footprint is every cell that it touches, counted from its middle.
pub data Stamp { motif: Motif, turn: Turn, footprint: List<Offset> }

pub data Piece { stamp: Stamp, middle: Cell }

pub spec fn covers(piece: Piece, cell: Cell) -> Bool {
  any offset in piece.stamp.footprint { piece.middle.plus(offset) == cell }
}

pub type Tile { pub readonly pieces: List<Piece>, taken: [[Bool; side]; side] }
  claim every cell: Cell {
    @taken[cell.y][cell.x] == any piece in @pieces { covers(piece, cell) }
  }
  claim every later in 0..@pieces.size {
    every earlier in 0..later {
      every cell: Cell {
        not (covers(@pieces[earlier], cell) and covers(@pieces[later], cell))
      }
    }
  }

// The tile has every shape of the other, in the same order, before any more.
pub spec fn begins_with(tile: Tile, other: Tile) -> Bool {
  other.pieces.size <= tile.pieces.size and tile.pieces[..other.pieces.size] == other.pieces
}

pub fn Tile.new() -> Tile {
  claim result.pieces.is_empty()

  Tile { pieces: [], taken: [[false; side]; side] }
}

pub fn Tile.is_taken(self, cell: Cell) -> Bool { @taken[cell.y][cell.x] }

pub fn Tile.has_room(self, stamp: Stamp, middle: Cell) -> Bool {
  stamp.footprint.all(offset => not @is_taken(middle.plus(offset)))
}

// This is the only way onto a tile. It returns false if the stamp would overlap another shape.
pub fn Tile.add(edit self, stamp: Stamp, middle: Cell) -> Bool {
  claim result == (old self).has_room(stamp, middle)
  claim if result { @pieces == old @pieces + [Piece { stamp, middle }] }
  claim if not result { identical(self, old self) }

  if not @has_room(stamp, middle) { return false }
  piece = Piece { stamp, middle }
  mark(edit @taken, piece)
  @pieces.push(piece)
  true
}

// A tile with just the first so many of these shapes.
pub fn Tile.first(self, count: Size) -> Tile {
  require count <= @pieces.size
  claim result.pieces == @pieces[..count]

  var taken = [[false; side]; side]
  for piece in @pieces[..count] { mark(edit taken, piece) }
  Tile { pieces: @pieces[..count], taken }
}

// Lists the same shapes in another order.
pub fn Tile.sort_by(edit self, rank: fn(Piece) -> Int) {
  claim is_permutation(@pieces, old @pieces)

  @pieces.sort_by(rank)
}

fn mark(edit taken: [[Bool; side]; side], piece: Piece) {
  claim every cell: Cell {
    taken[cell.y][cell.x] == ((old taken)[cell.y][cell.x] or covers(piece, cell))
  }

  for offset in piece.stamp.footprint {
    covered = piece.middle.plus(offset)
    taken[covered.y][covered.x] = true
  }
}
