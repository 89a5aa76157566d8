import ../art/dye { color_of }
import ../cloth/artwork { Artwork }
import ../rules/grid { side }
import ./drawing { Drawing }

// Covers a rectangle with the tile, repeated from the origin.
pub view Repeat(artwork: Artwork, x: F64 = 0.0, y: F64 = 0.0, width: F64, height: F64) {
  <defs>
    for number, plate in artwork.plates key number {
      <g id="plate-{number}">
        <Drawing group="plate" number={number} picture={plate.picture} border={plate.border}/>
      </g>
    }
    <pattern id="repeat" width={side} height={side} patternUnits="userSpaceOnUse">
      for number, plate in artwork.plates key number {
        for index, spot in plate.spots key index {
          <use href="#plate-{number}" transform={spot.transform()}/>
        }
      }
    </pattern>
  </defs>

  // The ground is in one piece, since a pattern's own would show hairlines where it repeats.
  <rect class="ground" x={x} y={y} width={width} height={height} fill="{color_of(artwork.ground)}"/>
  <rect x={x} y={y} width={width} height={height} fill="url(#repeat)"/>
  <rect x={x} y={y} width={width} height={height} fill="url(#overlay)"/>
}
