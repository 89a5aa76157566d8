// Marks that explain a tile. They're drawn over the previews, and are never exported.
import ../packing/layout { Layout }
import ../rules/grid { side }

pub data Overlays { shows_stripes: Bool = false, shows_gaps: Bool = false }

// Defines the pattern that a Repeat lays over the cloth.
pub view OverlayPattern(layout: Layout, overlays: Overlays) {
  <svg class="definitions" aria-hidden="true">
    <defs>
      <g id="marks">
        if overlays.shows_stripes {
          for index, stripe in layout.stripes key index {
            corners = stripe.corners().map(at => "{at.x},{at.y}").join(" ")
            <polygon
              class={if stripe.kind == :lane { "lane-mark" } else { "row-mark" }}
              points={corners}
            />
          }
        }
        if overlays.shows_gaps { <GapMarks layout={layout}/> }
      </g>
      <pattern id="overlay" width={side} height={side} patternUnits="userSpaceOnUse">
        // A diagonal stripe may end more than a tile to the right of this one.
        for across in -2..=1 {
          for down in -1..=1 { <use href="#marks" x={across * side} y={down * side}/> }
        }
      </pattern>
    </defs>
  </svg>
}

// Each filler's gap as it was when that went in, numbered in the order that they were filled.
view GapMarks(layout: Layout) {
  live fillers = layout.placements.filter(placement => placement.motif is :filler(_))

  for index, filler in @fillers key index {
    <g class="gap-mark" transform="translate({filler.middle.x} {filler.middle.y})">
      <circle r={F64(layout.gaps[index]).sqrt()}/>
      <text y="1.8">"{index + 1}"</text>
    </g>
  }
}

pub view OverlayFields(edit overlays: Overlays) {
  <label><input type="checkbox" checked={edit @overlays.shows_stripes}/>"Mark stripes"</label>
  <label><input type="checkbox" checked={edit @overlays.shows_gaps}/>"Number the gaps"</label>
}
