// Writes one tile as an SVG file, at its real size. The shapes are trimmed to the tile, since a
// program that lays copies side by side may not cut them off at the file's frame.
import markup
import ../art/picture { Layer, Mark, edge_width }
import ../rules/grid { side }
import ./artwork { Artwork }

pub fn write(artwork: Artwork, inches: Int) -> Text {
  var plates = List<Html>(), copies = List<Html>()
  for number, plate in artwork.plates {
    layers =
      List.filled_by(plate.picture.size, index => layer_markup(plate.picture[index], number, index))
    border = plate.border.map(mark_markup) else ""
    plates.push("<g id='plate-{number}'>{border}{layers}</g>\n")
    for spot in plate.spots {
      copies.push("<use href='#plate-{number}' transform='{spot.transform()}'/>\n")
    }
  }

  file: Html = """
    <svg xmlns='http://www.w3.org/2000/svg' width='{inches}in' height='{inches}in' viewBox='0 0 {side} {side}'
      stroke-linecap='round' stroke-linejoin='round'>
    <defs>{plates}<clipPath id='tile'><rect width='{side}' height='{side}'/></clipPath></defs>
    <rect width='{side}' height='{side}' fill='{artwork.ground}'/>
    <g clip-path='url(#tile)'>
    {copies}</g></svg>
    """
  file.xml()
}

fn layer_markup(layer: Layer, plate: Int, index: Int) -> Html {
  """
    <path d='{layer.edge}' fill='none' stroke='{layer.edge_color}' stroke-width='{2.0 * edge_width}'/>
    <path d='{layer.outline}' fill='{layer.fill}'/>
    <clipPath id='clip-{plate}-{index}'><path d='{layer.outline}'/></clipPath>
    <g clip-path='url(#clip-{plate}-{index})'>{layer.marks.map(mark_markup)}</g>
    """
}

fn mark_markup(mark: Mark) -> Html {
  match mark.width {
    some(width) =>
      "<path d='{mark.path}' fill='none' stroke='{mark.color}' stroke-width='{width}'/>"
    none => "<path d='{mark.path}' fill='{mark.color}' fill-opacity='{mark.opacity}'/>"
  }
}
