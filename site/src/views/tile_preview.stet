import ../cloth/artwork { Artwork }
import ../rules/grid { side }
import ./overlays { Copies }
import ./repeat { Repeat }

const border = 22

// The neighbors go on this far each way, which is enough to fill a frame of any likely shape.
const beyond = F64(4 * side)

// One tile, with its neighbors around it to show how the edges meet. `children` are marks to lay over
// every repeat, which are drawn nowhere else.
pub view TilePreview(artwork: Artwork, children: view()) {
  <svg
    class="tile-preview"
    viewBox="{-border} {-border} {side + 2 * border} {side + 2 * border}"
    role="img"
    aria-label="One tile among its neighbors"
  >
    <Repeat artwork={artwork} x={-beyond} y={-beyond} width={3.0 * beyond} height={3.0 * beyond}/>
    <defs>
      <g id="hand-marks">children()</g>
      <pattern id="hand" width={side} height={side} patternUnits="userSpaceOnUse">
        <Copies group="hand-marks" first={-1} last={1}/>
      </pattern>
    </defs>
    <rect x={-beyond} y={-beyond} width={3.0 * beyond} height={3.0 * beyond} fill="url(#hand)"/>
    <rect class="tile-edge-shadow" width={side} height={side}/>
    <rect class="tile-edge" width={side} height={side}/>
  </svg>
}
