// Marks that explain a tile. They're drawn over the previews, and are never exported.
import ../packing/layout { Layout }
import ../packing/stripes { Band, Stripe }
import ../rules/grid { side }

const line_width = 0.5

pub data Overlays { shows_stripes: Bool = false, shows_gaps: Bool = false }

// Defines the pattern that a Repeat lays over the cloth.
pub view OverlayPattern(layout: Layout, overlays: Overlays) {
  <svg class="definitions" aria-hidden="true">
    <defs>
      <g id="stripe-marks">
        if overlays.shows_stripes {
          for index, stripe in layout.stripes key index {
            corners = stripe.corners().map(at => "{at.x},{at.y}").join(" ")
            <polygon
              class={if stripe.kind == :lane { "lane-mark" } else { "row-mark" }}
              points={corners}
            />
          }
        }
      </g>
      // Where many lanes cross, their washes run together, and only their edges tell them apart.
      <g id="lane-edges" stroke-width={line_width}>
        if overlays.shows_stripes { <path class="lane-edges" d={lane_edges(layout.stripes)}/> }
      </g>
      <g id="gap-marks">
        if overlays.shows_gaps { <GapMarks layout={layout}/> }
      </g>
      <pattern id="overlay" width={side} height={side} patternUnits="userSpaceOnUse">
        // A slanting stripe's mark runs on through other tiles, and each part is brought back here.
        <Copies group="stripe-marks" first={-3} last={2}/>
        <Copies group="lane-edges" first={-3} last={2}/>
        <Copies group="gap-marks" first={-1} last={1}/>
      </pattern>
    </defs>
  </svg>
}

// Draws a group at each shift from `first` to `last` whole tiles, both across and down.
pub view Copies(group: Literal, first: Int, last: Int) {
  for across in first..=last {
    for down in first..=last { <use href="#{group}" x={across * side} y={down * side}/> }
  }
}

// The lines lie just inside each lane, so that they cover none of the shapes beside it.
fn lane_edges(found: [Stripe]) -> Text {
  var path = ""
  for lane in found.filter(stripe => stripe.kind == :lane) {
    inset = line_width / 2.0 * lane.direction.stretch
    band = Band { start: lane.band.start + inset, end: lane.band.end - inset }
    ends = Stripe { ..lane, band }.corners().map(at => "{at.x} {at.y}")
    path.add("M{ends[0]}L{ends[3]}M{ends[1]}L{ends[2]}")
  }

  path
}

// Each filler's gap as it was when that went in, numbered in the order that they were filled.
view GapMarks(layout: Layout) {
  live fillers = layout.placements.filter(placement => placement.motif is :filler(_))

  for index, filler in @fillers key index {
    <g class="gap-mark" transform="translate({filler.middle.x} {filler.middle.y})">
      <circle r={F64(layout.gaps[index]).sqrt()}/>
      <text y="1.8">"{index + 1}"</text>
    </g>
  }
}

pub view OverlayFields(edit overlays: Overlays) {
  <label><input type="checkbox" checked={edit @overlays.shows_stripes}/>"Mark stripes"</label>
  <label><input type="checkbox" checked={edit @overlays.shows_gaps}/>"Number the gaps"</label>
}
