import ../art/dye { color_of }
import ../art/picture { Mark, Picture, edge_width }

// `group` and `number` keep this drawing's clip paths apart from all others on the page.
pub view Drawing(group: Literal, number: Int, picture: Picture, border: Mark? = none) {
  <g stroke-linecap="round" stroke-linejoin="round">
    if border is some(band) {
      <path
        class="dog-border"
        d={band.path}
        fill="none"
        stroke="{color_of(band.color)}"
        stroke-width={band.width}
      />
    }
    for index, layer in picture key index {
      <path
        d={layer.edge}
        fill="none"
        stroke="{color_of(layer.edge_color)}"
        stroke-width={2.0 * edge_width}
      />
      <path class="outline" d={layer.outline} fill="{color_of(layer.fill)}"/>
      <clipPath id="clip-{group}-{number}-{index}"><path d={layer.outline}/></clipPath>
      <g clip-path="url(#clip-{group}-{number}-{index})">
        for order, mark in layer.marks key order {
          if mark.width is some(width) {
            <path d={mark.path} fill="none" stroke="{color_of(mark.color)}" stroke-width={width}/>
          } else {
            <path d={mark.path} fill="{color_of(mark.color)}" fill-opacity={mark.opacity}/>
          }
        }
      </g>
    }
  </g>
}
