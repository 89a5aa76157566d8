// A ribbon is a line with flesh on each side. Every part of a dog is one.
import ./curve { Curve }
import ./point { Disc, Point }

// A point on the line, and how far the ribbon reaches to the left and right of it.
pub data Station { at: Point, left: F64, right: F64 }

pub fn Station.new(at: Point, left: F64, right: F64) -> Station { Station { at, left, right } }

data Rung { left: Point, right: Point }

pub type Ribbon { rungs: List<Rung> } where rungs.size >= 2

pub fn Ribbon.new(stations: [Station]) -> Ribbon {
  line = curve.open(stations.map(station => station.at))
  var rungs = List<Rung>()
  for index, station in stations {
    // A rung lies aslant at a bend, so it's stretched to keep the ribbon from pinching there.
    onward = line.direction(index)
    arriving = if index == 0 { onward } else { (station.at - stations[index - 1].at).unit() }
    leftward = onward.turned(Point(0.0, -1.0 / max(onward.dot(arriving), 0.7)))
    rungs.push(Rung {
      left: station.at + leftward * station.left,
      right: station.at - leftward * station.right,
    })
  }

  Ribbon { rungs }
}

pub fn Ribbon.moved(self, shift: Point) -> Ribbon {
  Ribbon { rungs: @rungs.map(rung => Rung { left: rung.left + shift, right: rung.right + shift }) }
}

// The value of `along` at the last station.
pub fn Ribbon.end(self) -> F64 { F64(@rungs.size - 1) }

// `along` counts stations, and `across` runs from -1 at the left edge to 1 at the right. Either may
// go past the edge. Markings are placed this way, so that they bend with the dog.
pub fn Ribbon.at(self, along: F64, across: F64) -> Point {
  index = along.floor().to_int_clamped(0, @rungs.size - 2)
  (from, to, share) = (@rungs[index], @rungs[index + 1], along - F64(index))
  from.left.toward(to.left, share).toward(from.right.toward(to.right, share), (across + 1.0) / 2.0)
}

pub fn Ribbon.outline(self) -> Curve {
  (first, last) = (@rungs[0], @rungs[@rungs.size - 1])
  outward = @rungs.map(rung => rung.left) + [tip(last.left, last.right)]
  back = @rungs.map(rung => rung.right).reversed() + [tip(first.right, first.left)]
  curve.closed(outward + back)
}

// The outline's path from this station onward, for a limb that grows out of the body.
pub fn Ribbon.path_beyond(self, station: Int) -> Text {
  @outline().path_between(station, 2 * @rungs.size - station)
}

fn tip(left: Point, right: Point) -> Point {
  left.toward(right, 0.5) + (left - right).turned(Point(0.0, 0.42))
}

// Discs that roughly fill the ribbon, with their centers at most `step` apart.
pub fn Ribbon.discs(self, step: F64) -> List<Disc> {
  var discs: List<Disc> = [@disc(0.0)]
  for index in 1..@rungs.size {
    start = F64(index - 1)
    count = ((@at(start + 1.0, 0.0) - @at(start, 0.0)).length() / step).ceil().to_int_clamped(1)
    for done in 1..=count { discs.push(@disc(start + F64(done) / F64(count))) }
  }

  discs
}

fn Ribbon.disc(self, along: F64) -> Disc {
  center = @at(along, 0.0)
  Disc { center, radius: (@at(along, 1.0) - center).length() }
}

test "a ribbon that runs to the right has its left side on top" {
  ribbon = Ribbon([Station(Point(0.0, 0.0), 2.0, 4.0), Station(Point(10.0, 0.0), 2.0, 4.0)])
  expect ribbon.at(0.5, -1.0) == Point(5.0, -2.0) and ribbon.at(2.0, 1.0) == Point(20.0, 4.0)
  expect ribbon.discs(5.0) == [0.0, 5.0, 10.0].map(x => Disc { center: Point(x, 1.0), radius: 3.0 })
}
