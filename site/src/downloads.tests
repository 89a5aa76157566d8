// Sets the downloaded PNG beside a plain painter, which works out one point's color at a time from
// the packed layout. That knows nothing of the artwork's spots, or of a canvas.
import codec
import test_tabs { becomes_true }
import ./art/dye { Dye }
import ./cloth/colorway { Scheme }
import ./cloth/png_reader { Bitmap, read_png }
import ./cloth/printing { Printing }
import ./design { Design }
import ./dog/build { Breed }
import ./dog/coat { Coloring }
import ./geometry/point { Point }
import ./helpers { lone_dog, open_saved }
import ./packing/helpers as packing { arranged, dog_at, no_fillers }
import ./packing/layout { Placement }
import ./packing/order { Toss }
import ./packing/pack { pack }
import ./tracing { Trail, border_of, distance_to, is_inside, outlines_of, picture_of, trails }

with test_tabs

data Rgb { red: F64, green: F64, blue: F64 }
Rgb is vector

fn Rgb.new(dye: Dye) -> Rgb {
  bytes = codec.from_hex(dye[1..]) else panic("a dye is six hex digits")
  Rgb { red: F64(bytes[0]), green: F64(bytes[1]), blue: F64(bytes[2]) }
}

// The inside of some trails, or a line along them if it has a width.
data Area { trails: List<Trail>, width: F64? = none }

// A canvas softens the rim of an area, so this is none within `blur` of that.
fn Area.has(self, at: Point, blur: F64) -> Bool? {
  reach = (@width else 0.0) / 2.0
  apart = distance_to(@trails, at, reach + 2.0 * blur)
  if (apart - reach).abs() < blur { return none }
  if @width is none { @trails.sum(trail => trail.winding(at)) != 0 } else { apart < reach }
}

data Daub { area: Area, clip: Area? = none, color: Rgb, opacity: F64 = 1.0 }

// A shape on the cloth, with its paint in the order that it goes on.
data Shape { middle: Point, radius: F64, daubs: List<Daub> }

fn Shape.new(design: Design, placement: Placement) -> Shape {
  (order, scale) = (design.order(), design.toss.scale(placement.motif))
  (outlines, border) = (outlines_of(order, placement), border_of(order, placement.motif))
  var daubs = List<Daub>()
  if border > 0.0 {
    daubs.push(Daub {
      area: Area { trails: outlines, width: 2.0 * border },
      color: Rgb(design.border_color),
    })
  }

  for layer in picture_of(order, placement.motif, design.coat, design.colorway) {
    edge = Area { trails: trails(layer.edge, order, placement), width: 2.0 * edge_width * scale }
    inside = Area { trails: trails(layer.outline, order, placement) }
    daubs.push(Daub { area: edge, color: Rgb(layer.edge_color) })
    daubs.push(Daub { area: inside, color: Rgb(layer.fill) })
    for mark in layer.marks {
      area = Area {
        trails: trails(mark.path, order, placement),
        width: mark.width.map(width => width * scale),
      }

      daubs.push(Daub { area, clip: inside, color: Rgb(mark.color), opacity: mark.opacity })
    }
  }

  middle = Point(F64(placement.middle.x), F64(placement.middle.y))
  points = outlines.flat_map(outline => outline.points)
  Shape {
    middle,
    radius: (points.map(at => (at - middle).length()).max() else 0.0) + border + 2.0,
    daubs,
  }
}

// The color of the endless cloth at a point, or none if that's too near a change of color to say.
fn cloth_color(shapes: [Shape], ground: Rgb, point: Point, blur: F64) -> Rgb? {
  var color: Rgb? = ground
  for shape in shapes {
    at = Point(nearest_repeat(point.x, shape.middle.x), nearest_repeat(point.y, shape.middle.y))
    if (at - shape.middle).length() > shape.radius { continue }
    for daub in shape.daubs {
      is_in_area = daub.area.has(at, blur)
      if is_in_area == false { continue }
      is_in_clip = if daub.clip is some(clip) { clip.has(at, blur) } else { some(true) }
      if is_in_clip == false { continue }
      color = if is_in_area is none or is_in_clip is none {
        none
      } else if daub.opacity == 1.0 {
        daub.color
      } else {
        color.map(under => under + (daub.color - under) * daub.opacity)
      }
    }
  }

  color
}

fn nearest_repeat(position: F64, to: F64) -> F64 {
  position + 256.0 * ((to - position) / 256.0).round()
}

// A canvas rounds after each wash, and a muzzle has eight of them.
fn is_alike(pixel: [Int; 4], color: Rgb) -> Bool {
  pixel[3] == 255
    and F64(pixel[0]).is_near(color.red, 4.0)
    and F64(pixel[1]).is_near(color.green, 4.0)
    and F64(pixel[2]).is_near(color.blue, 4.0)
}

// Every pixel along the four edges, and 200 by 200 more across the tile.
fn samples(pixels: Int) -> List<(Int, Int)> {
  var found =
    List.filled_by(200 * 200, index => (index % 200 * pixels / 200, index / 200 * pixels / 200))
  for at in 0..pixels {
    found.extend([(at, 0), (at, pixels - 1), (0, at), (pixels - 1, at)])
  }

  found
}

// How much the picture changes from the column before this one, or from the row before.
fn jump(png: Bitmap, line: Int, is_column: Bool) -> Int {
  before = (line - 1).floor_mod(png.width)
  var total = 0
  for along in 0..png.width {
    (one, other) = if is_column {
      (png.at(before, along), png.at(line, along))
    } else {
      (png.at(along, before), png.at(along, line))
    }

    for channel in 0..4 { total += (one[channel] - other[channel]).abs() }
  }

  total
}

fn expect_painted(png: Bitmap, shapes: [Shape], ground: Rgb) {
  pixel_width = 256.0 / F64(png.width)
  var unjudged = 0, wrong = List<(Int, Int)>()
  for (x, y) in samples(png.width) {
    center = Point(F64(x) + 0.5, F64(y) + 0.5) * pixel_width
    match cloth_color(shapes, ground, center, pixel_width) {
      some(color) => if not is_alike(png.at(x, y), color) { wrong.push((x, y)) }
      none => unjudged += 1
    }
  }

  expect wrong.first() == none
  expect unjudged < samples(png.width).size / 6
}

// Shapes cross both seams, and the picture changes there about as much as it does a pixel away.
// One lost line of pixels would nearly double that.
fn expect_seamless(png: Bitmap) {
  for is_column in [true, false] {
    beside = (jump(png, 1, is_column) + jump(png, png.width - 1, is_column)) / 2
    expect beside > 1000 and beside / 2 < jump(png, 0, is_column) < beside * 3 / 2
  }
}

fn downloaded_png(design: Design) -> Bitmap {
  tab = open_saved(design)
  tab.click("Print")
  earlier = tab.downloads().size
  tab.click("Download PNG")
  expect becomes_true(30s, () => tab.downloads().size == earlier + 1)
  read_png(tab.downloads()[earlier].body)
}

const usual = Design {}

const large_dogs = Design {
  build: Breed.podenco.build,
  coat: Coloring.cow.coat,
  toss: Toss { dogs: 6, dog_size: 50, spacing: 0, filler_size: 60 },
  colorway: Scheme.blush.colorway,
  printing: Printing { tile_inches: 9 },
}

const bordered = Design {
  coat: Coloring.blue.coat,
  toss: Toss { dogs: 9, dog_size: 36, spacing: 0, border: 3 },
  border_color: "#ff0000",
  printing: Printing { tile_inches: 12 },
}

test "the PNG paints each shape where it was packed, and its edges meet" {
  set_time_limit(5m)
  design = each(usual, large_dogs, bordered)
  png = downloaded_png(design)
  pixels = design.printing.tile_inches * 150
  expect png.width == pixels and png.height == pixels

  placements = pack(design.order()).placements
  expect placements.any(placement => placement.motif is :dog(_) and placement.turn.is_mirrored)
  expect_painted(
    png,
    placements.map(placement => Shape(design, placement)),
    Rgb(design.colorway.ground),
  )
  expect_seamless(png)
}

test "the PNG has a dog where it was put, on both sides of an edge, and no pin" {
  set_time_limit(5m)
  loose = Design { toss: Toss { ..no_fillers, dogs: 1, dog_size: 20 } }
  dog = dog_at(:flat_out, 14, 100)
  design = Design { ..loose, arrangement: arranged(loose.order(), [dog], [0]).arrangement }
  placement = Placement { motif: :dog(0), turn: dog.turn, middle: dog.middle }
  expect_painted(downloaded_png(design), [Shape(design, placement)], Rgb(design.colorway.ground))
}

test "with no border, its color changes nothing in the PNG" {
  set_time_limit(5m)
  expect downloaded_png(Design { border_color: "#ff0000" }) == downloaded_png(usual)
}

// It looks at every third pixel each way, but for those within one of the band's two sides.
test "a border is a solid band of so many pixels, with bare cloth beyond and the same dog within" {
  set_time_limit(5m)
  (border, dog_size, tile_inches, band) =
    each((3, 30, 18, 24.3), (2, 30, 18, 16.2), (2, 50, 18, 27.0), (2, 50, 12, 18.0))
  plain = Design {
    ..lone_dog(toss: Toss { ..no_fillers, dog_size }),
    printing: Printing { tile_inches },
  }

  (before, png) =
    (downloaded_png(plain), downloaded_png(Design { ..plain, toss: Toss { ..plain.toss, border } }))

  cell = F64(png.width) / 256.0
  outlines = outlines_of(plain.order(), pack(plain.order()).placements[0])
    .map(outline => Trail(outline.points.map(at => at * cell)))
  ink = edge_width * plain.toss.scale(:dog(0)) * cell
  var wrong = List<(Int, Int)>()
  for y in 0..png.height by 3 {
    for x in 0..png.width by 3 {
      center = Point(F64(x) + 0.5, F64(y) + 0.5)
      past_ink = if is_inside(outlines, center) {
        -ink
      } else {
        distance_to(outlines, center, 50.0) - ink
      }

      is_right = if past_ink < -1.0 {
        png.at(x, y) == before.at(x, y)
      } else if 1.0 < past_ink < band - 1.0 {
        is_alike(png.at(x, y), Rgb("#fbf5e9"))
      } else {
        past_ink <= band + 1.0 or is_alike(png.at(x, y), Rgb("#273253"))
      }

      if not is_right { wrong.push((x, y)) }
    }
  }

  expect wrong.first() == none
}
