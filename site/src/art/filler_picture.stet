// Bones, socks and balls, in the same units as a dog, each with its middle at the origin.
import ../geometry/curve { Curve }
import ../geometry/point { Point }
import ../rules/motif { Filler }
import ./dye { Dye, cream, ink, line_color }
import ./picture { Layer, Mark, Picture, lines, patches }

fn points(pairs: [(F64, F64)]) -> List<Point> { pairs.map(((x, y)) => Point(x, y)) }

pub fn outline(filler: Filler) -> Curve {
  match filler {
    :bone => {
      end = points([
        (0.0, -2.0), (6.0, -2.3), (8.2, -4.6), (11.2, -4.4), (12.0, -1.9), (10.9, 0.0), (12.0, 1.9),
        (11.2, 4.4), (8.2, 4.6), (6.0, 2.3),
      ])
      curve.closed(end + end.map(at => at * -1.0))
    }
    :sock => curve.closed(points([
      (-4.8, -11.4), (-4.0, -12.2), (2.4, -12.2), (3.2, -11.4), (3.0, -4.0), (3.6, 1.6), (8.8, 5.4),
      (10.4, 8.8), (8.0, 11.8), (4.4, 11.4), (-0.6, 8.2), (-4.4, 6.4), (-5.4, 3.0), (-4.8, -3.0),
    ]))
    :ball => curve.circle(Point {}, 5.0)
  }
}

pub fn paint(filler: Filler, fill: Dye) -> Picture {
  path = outline(filler).path()
  [Layer { outline: path, edge: path, fill, edge_color: line_color(fill), marks: marks(filler) }]
}

fn marks(filler: Filler) -> List<Mark> {
  match filler {
    :bone => {
      shadow = points([
        (-13.0, 3.0), (-9.0, 3.2), (-6.0, 0.9), (6.0, 0.9), (9.0, 3.2), (13.0, 3.0), (11.0, 7.0),
        (-11.0, 7.0),
      ])
      [patches([curve.closed(shadow)], ink, opacity: 0.12)]
    }
    :sock => {
      hoops = [-9.4, -6.2, -3.0].map(y => curve.open(points([(-6.0, y), (5.0, y)])))
      heel_and_toe = points([(-5.4, 6.2), (9.8, 10.6)]).map(at => curve.circle(at, 4.2))
      [lines(hoops, cream, 1.5), patches(heel_and_toe, cream)]
    }
    :ball => [lines([-6.2, 6.2].map(x => curve.circle(Point(x, 0.0), 4.5)), cream, 0.9)]
  }
}
