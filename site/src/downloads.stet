// Hands the tile to the browser as a file.
import browser
import widgets/toasts
import ./rules/grid { side }
import ./art/picture { Layer, Mark, edge_width }
import ./cloth/artwork { Artwork }
import ./cloth/png_file { dots_per_inch }
import ./cloth/svg_file

pub fn save_svg(artwork: Artwork, inches: Int) {
  text = svg_file.write(artwork, inches)
  Files.download(Files.from_bytes("sleeping-dogs-{inches}in.svg", "image/svg+xml", text.bytes))
}

pub action save_png(artwork: Artwork, inches: Int) {
  skip if running

  png = await draw_png(artwork, inches * dots_per_inch) catch _ { none }
  match png {
    some(bytes) => Files.download(
      Files.from_bytes("sleeping-dogs-{inches}in-{dots_per_inch}dpi.png", "image/png", bytes)
    )
    none => toasts.show(
      "This browser couldn't make the PNG. Try a smaller tile, or the SVG.",
      kind: :error,
    )
  }
}

fn draw_png(artwork: Artwork, pixels: Int) -> List<u8>? {
  canvas = OffscreenCanvas(pixels, pixels)
  pen = try canvas.get_context("2d")
  pen.fill_style = artwork.ground
  pen.fill_rect(0, 0, pixels, pixels)
  pen.scale(F64(pixels) / F64(side), F64(pixels) / F64(side))
  draw_shapes(pen, artwork)
  blob = await canvas.convert_to_blob(type: "image/png")
  png_file.with_resolution((await blob.array_buffer()).list())
}

fn draw_shapes(pen: OffscreenCanvasRenderingContext2D, artwork: Artwork) {
  pen.line_cap = :round
  pen.line_join = :round
  for plate in artwork.plates {
    for spot in plate.spots {
      pen.save()
      pen.translate(spot.x, spot.y)
      pen.rotate(F64(spot.degrees).to_radians())
      pen.scale(spot.x_scale, spot.y_scale)
      if plate.border is some(border) { draw_border(pen, border) }
      for layer in plate.picture { draw_layer(pen, layer) }
      pen.restore()
    }
  }
}

// A canvas leaves faint hairlines where a broad line folds over itself. A narrower line has them in
// other places, so the two together are solid.
fn draw_border(pen: OffscreenCanvasRenderingContext2D, border: Mark) {
  draw_mark(pen, border)
  draw_mark(pen, Mark { ..border, width: border.width.map(width => 0.95 * width) })
}

fn draw_layer(pen: OffscreenCanvasRenderingContext2D, layer: Layer) {
  pen.save()
  stroke(pen, layer.edge, layer.edge_color, 2.0 * edge_width)
  fill(pen, layer.outline, layer.fill)
  pen.clip(Path2D(layer.outline))
  for mark in layer.marks { draw_mark(pen, mark) }
  pen.restore()
}

fn draw_mark(pen: OffscreenCanvasRenderingContext2D, mark: Mark) {
  pen.global_alpha = mark.opacity
  match mark.width {
    some(width) => stroke(pen, mark.path, mark.color, width)
    none => fill(pen, mark.path, mark.color)
  }
}

fn stroke(pen: OffscreenCanvasRenderingContext2D, path: Str, color: Str, width: F64) {
  pen.stroke_style = color
  pen.line_width = width
  pen.stroke(Path2D(path))
}

fn fill(pen: OffscreenCanvasRenderingContext2D, path: Str, color: Str) {
  pen.fill_style = color
  pen.fill(Path2D(path))
}
