import page
import ../cloth/artwork { Artwork }
import ../geometry/point { Point }
import ../rules/grid { side }
import ./overlays { Copies }
import ./repeat { Repeat }

// At least this many cells of the neighbors show on each side of the tile.
const margin = 22

// The neighbors go on this far each way, which is enough to fill a frame of any likely shape.
const beyond = F64(4 * side)

// Where a pointer is on the cloth, in cells. The tile is in the middle of the preview, and with its
// margin it fills the shorter way.
pub fn place_of(event: PointerEvent) -> Point? {
  box = try page.rect(".tile-preview")
  cells_a_pixel = F64(side + 2 * margin) / min(box.width, box.height)
  middle = Point(box.x + box.width / 2.0, box.y + box.height / 2.0)
  (Point(event.client_x, event.client_y) - middle) * cells_a_pixel
    + Point(F64(side), F64(side)) * 0.5
}

// One tile, with its neighbors around it to show how the edges meet. `children` are marks to lay
// over every repeat, which are drawn nowhere else.
pub view TilePreview(artwork: Artwork, has_chosen_dog: Bool, children: view(), ...svg) {
  <svg
    class="tile-preview"
    viewBox="{-margin} {-margin} {side + 2 * margin} {side + 2 * margin}"
    role="group"
    aria-label="One tile among its neighbors"
    ...
  >
    <Repeat artwork={artwork} x={-beyond} y={-beyond} width={3.0 * beyond} height={3.0 * beyond}/>
    <defs>
      <g id="hand-marks">children()</g>
      <pattern id="hand" width={side} height={side} patternUnits="userSpaceOnUse">
        <Copies group="hand-marks" first={-1} last={1}/>
      </pattern>
    </defs>
    // The chosen dog has many repeats, so the layer that they're on takes the focus for it.
    <rect
      id="chosen-dog"
      x={-beyond}
      y={-beyond}
      width={3.0 * beyond}
      height={3.0 * beyond}
      fill="url(#hand)"
      tabindex={if has_chosen_dog { 0 } else { -1 }}
      role="application"
      aria-label="Move the chosen dog with the arrow keys"
    />
    <rect class="tile-edge-shadow" width={side} height={side}/>
    <rect class="tile-edge" width={side} height={side}/>
  </svg>
}
