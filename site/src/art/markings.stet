// Stripes, patches and speckles. Their places are `(along, across)` on a part's ribbon, and are
// drawn from a fixed seed, so that the dog is the same dog in every pose.
import random { Rng }
import ../dog/coat { Coat }
import ../dog/figure { Part }
import ../geometry/curve { Curve }
import ../geometry/point { Point, heading }
import ../geometry/ribbon { Ribbon }
import ./picture { Mark, patches }

pub fn patch_on(ribbon: Ribbon, places: [(F64, F64)]) -> Curve {
  curve.closed(line_on(ribbon, places).points)
}

pub fn line_on(ribbon: Ribbon, places: [(F64, F64)]) -> Curve {
  curve.open(places.map(((along, across)) => ribbon.at(along, across)))
}

// Covers the ribbon's whole width between two places along it.
pub fn band(ribbon: Ribbon, from: F64, to: F64) -> Curve {
  stops = List.filled_by(5, step => from + (to - from) * F64(step) / 4.0)
  patch_on(ribbon, stops.map(along => (along, -2.0)) + stops.reversed().map(along => (along, 2.0)))
}

pub fn pattern(part: Part, ribbon: Ribbon, coat: Coat) -> List<Mark> {
  var rng = random.new(Int(part))
  match coat.pattern {
    :solid => []
    :brindle => [patches(stripes(part, ribbon, edit rng), coat.marking_color, opacity: 0.55)]
    :patched => [patches(blots(part, ribbon, edit rng), coat.marking_color)]
    :ticked => [patches(speckles(part, ribbon, edit rng), coat.marking_color)]
  }
}

// How far along a part its stripes or speckles go, and how many stripes that has room for.
table marked_stretch(part: Part) -> (F64, Int) {
  :body                   => (5.5, 25)
  :near_hind or :far_hind => (3.8, 12)
  :near_fore or :far_fore => (2.6, 9)
  :tail                   => (4.8, 10)
  :head                   => (0.9, 2)
  :ear                    => (0.0, 0)
}

fn stripes(part: Part, ribbon: Ribbon, edit rng: Rng) -> List<Curve> {
  (stretch, count) = marked_stretch(part)
  List.filled_by(count, index => {
    pitch = stretch / F64(count)
    along = pitch * (F64(index) + 0.3 + 0.4 * rng.float())
    width = pitch * (0.12 + 0.13 * rng.float())
    bend = along + pitch * (0.5 * rng.float() - 0.1)
    (top, tip) = if index % 3 == 1 { (-0.6, 0.9) } else { (-1.5, 0.8 * rng.float()) }
    middle = (top + tip) / 2.0
    patch_on(ribbon, [
      (along, top),
      (bend + width, middle),
      (along - width, tip),
      (bend - width, middle),
    ])
  })
}

fn blots(part: Part, ribbon: Ribbon, edit rng: Rng) -> List<Curve> {
  places: List<(F64, F64, F64)> = match part {
    :body => [(2.75, -0.6, 10.0), (4.7, -0.9, 5.5), (0.0, -1.0, 5.0)]
    :near_hind | :far_hind => [(1.1, 0.2, 5.0)]
    :tail => [(0.5, 0.0, 9.0)]
    :head => [(1.1, -0.5, 6.8)]
    :ear => [(1.0, 0.0, 14.0)]
    :near_fore | :far_fore => []
  }

  places.map(((along, across, radius)) => blot(ribbon.at(along, across), radius, edit rng))
}

fn speckles(part: Part, ribbon: Ribbon, edit rng: Rng) -> List<Curve> {
  (stretch, rows) = marked_stretch(part)
  count = rows * if part == :body { 3 } else { 1 }
  List.filled_by(count, index => {
    // Steps of the golden ratio scatter the speckles evenly.
    across = (F64(index) * 0.618 + 0.15 * rng.float()).floor_mod(1.0) * 2.0 - 1.0
    blot(ribbon.at(stretch * F64(index) / F64(count), across), 0.5 + 0.8 * rng.float(), edit rng)
  })
}

fn blot(center: Point, radius: F64, edit rng: Rng) -> Curve {
  curve.closed(
    List.filled_by(
      8,
      step => center + heading(F64(step) * 45.0) * (radius * (0.82 + 0.36 * rng.float())),
    )
  )
}
