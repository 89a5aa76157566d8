import random { Rng }
import ./dog/pose { Nap }
import ./geometry/point { Disc, Point }
import ./packing/arrangement { Dog }
import ./packing/helpers { arranged, bare_layout, dog_at, stock_order }
import ./packing/layout { Placement }
import ./packing/order { Toss }
import ./packing/pins { Pin }
import ./packing/stripes { Band, Direction, Kind, Sighting, find }
import ./rules/grid { Cell }
import ./rules/motif { Turn }

// Two of the dogs that `layout_of` lays.
const a_row = Kind.row(0, [Point {}, Point {}])

// The report only counts, so the dogs needn't be packed. They're all in the first pose.
fn layout_of(toss: Toss, poses: Size, dogs_left_out: Size, stripe: Kind) -> Layout {
  dog = Placement { motif: :dog(0), turn: Turn {}, middle: Cell { x: 0, y: 0 } }
  left = [Stripe { kind: stripe, direction: :level, band: Band { start: 0.0, end: 9.0 } }]
  order = stock_order(:greyhound, toss, naps: Nap.all[..poses])
  bare_layout(order, List.filled(toss.dogs - dogs_left_out, dog), stripes: left)
}

// Each thing that a card says to try.
fn advised(finding: Finding) -> List<Text> {
  advice = finding.detail.cut_text("Try ").1 else return []
  advice.cut('.').0
    .replace("dogs or fillers", "dogs or more fillers")
    .replace(" or ", ", ")
    .split_text(", ")
    .list()
    .map(words => Text(words))
}

// This goes by the ends of the sliders, and knows every piece of advice that a card may give.
fn can_follow(words: Str, toss: Toss, poses: Size) -> Bool {
  match words {
    "smaller dogs" => toss.dog_size > 20
    "less spacing" => toss.spacing > 0
    "more dogs" => toss.dogs < 40
    "fewer dogs" => toss.dogs > 1
    "more fillers" => toss.bones + toss.socks + toss.balls < 120
    "more poses" => poses < 6
    "fewer poses" => poses > 1
    "another toss" => true
    else => panic("say when this advice can be followed")
  }
}

test "each card gives just that part of its advice which can be followed" {
  (bones, socks, balls) = each((0, 0, 0), (39, 40, 40), (40, 39, 40), (40, 40, 39), (40, 40, 40))
  toss = Toss {
    dogs: each(1, 2, 39, 40),
    dog_size: each(20, 21),
    spacing: each(0, 1),
    bones,
    socks,
    balls,
  }

  (poses, left_out, stripe) = (each(1, 2, 5, 6), each(0, 1), each(Kind.lane, a_row))

  for_dogs: List<Text> = if left_out == 0 and poses == 1 {
    []
  } else if left_out == 0 and toss.dogs < poses {
    ["more dogs", "fewer poses"]
  } else {
    ["smaller dogs", "less spacing", "another toss"]
  }

  for_stripes: List<Text> = if stripe == :lane {
    ["more dogs", "more fillers"]
  } else {
    ["more poses", "fewer dogs", "another toss"]
  }

  cards = findings(layout_of(toss, poses, left_out, stripe))
  expect cards.map(advised)
    == [for_dogs, [], for_stripes].map(all => all.filter(words => can_follow(words, toss, poses)))
}

test "advice that has lost some of its parts still reads well" {
  full = Toss { dogs: 40, dog_size: 20, spacing: 0, bones: 40, socks: 40, balls: 40 }
  expect dogs(layout_of(full, 1, 3, :lane)).detail == "3 didn't fit. Try another toss."
  for (toss, stripe, detail) in [
    (full, Kind.lane, "1 empty lane."),
    (Toss { ..full, dogs: 39 }, Kind.lane, "1 empty lane. Try more dogs."),
    (Toss { ..full, socks: 39 }, Kind.lane, "1 empty lane. Try more fillers."),
    (full, a_row, "1 row of one pose. Try fewer dogs or another toss."),
  ] {
    expect stripes(layout_of(toss, 6, 0, stripe)).detail == "Couldn't break up {detail}"
  }
}

fn with_fates(layout: Layout, fates: [Fate]) -> Layout {
  Layout { ..layout, pins: fates.map(fate => Pin { dog: dog_at(:flat_out, 0, 0), fate }) }
}

test "the Dogs card counts the pins, and warns of those that are set aside" {
  (fates, words, is_warning) = each(
    ([Fate.kept][..], "1 is pinned.", false),
    ([Fate.kept, :kept][..], "2 are pinned.", false),
    ([Fate.unticked][..], "1 pin is set aside for a pose that's unticked.", true),
    (
      [Fate.kept, :too_close, :too_close][..],
      "1 is pinned. 2 pins are set aside for being too close to an older pin.",
      true,
    ),
    (
      [Fate.kept, :too_close, :too_close, :kept, :kept, :too_many][..],
      "3 are pinned. 3 pins are set aside: 1 because older pins fill How many and 2 for being too close to an older pin.",
      true,
    ),
  )
  card = dogs(with_fates(layout_of(Toss { dogs: 3 }, 1, 0, :lane), fates))
  expect card.detail == "Every dog fits, and nothing overlaps. {words}"
  expect card.is_warning == is_warning
}

test "the Dogs card advises unpinning in place of another toss when every dog is pinned" {
  (pinned, left_out, for_dogs, last) = each(
    (2, 0, ["smaller dogs", "less spacing"][..], "another toss"),
    (3, 0, ["smaller dogs"][..0], "unpinning a dog"),
    (2, 1, ["smaller dogs", "less spacing"][..], "unpinning a dog"),
  )
  layout = layout_of(Toss { dogs: 3 }, 2, left_out, a_row)
  cards = findings(with_fates(layout, List.filled(pinned, Fate.kept) + [:unticked]))
  expect advised(cards[0]) == for_dogs.map(words => Text(words)) + [last]

  // These dogs lie on one spot, so the pinned ones are in a row every way.
  expect cards[2].detail.ends_with("pose. Try moving or unpinning a dog in each pinned row.")
}

test "the page doesn't say that it tried to break up stripes that were left by hand" {
  layout = layout_of(Toss { dogs: 2 }, 6, 0, a_row)
  by_hand = Layout { ..layout, order: arranged(layout.order, layout.dogs(), []) }
  expect stripes(by_hand).detail == "Found 1 row of one pose. Try fewer dogs or another toss."
}

// Dogs strewn over a coarse grid, so that rows are common and often share a dog. Some are pinned,
// one pin is set aside, and some tiles have a lane.
fn strewn(edit rng: Rng) -> Layout {
  (count, left_out, naps) = (2 + rng.below(11), rng.below(2), Nap.all[..1 + rng.below(4)])
  toss = Toss { dogs: count + left_out, dog_size: 20 + 5 * rng.below(7) }
  order = stock_order(:greyhound, toss, naps: naps)
  var dogs = List<Dog>(), pins: List<Pin> = [Pin { dog: dog_at(naps[0], 0, 0), fate: :too_close }]
  share_pinned = rng.below(5)
  for _ in 0..count {
    dog = dog_at(naps[rng.below(1 + rng.below(naps.size))], 8 * rng.below(32), 8 * rng.below(32))
    if dogs.has(dog) { continue }
    dogs.push(dog)
    if rng.below(4) < share_pinned { pins.push(Pin { dog, fate: :kept }) }
  }

  placements = dogs.filter_map(dog => dog.placement(order.poses))
  fat = [Disc { center: Point {}, radius: 127.0 }]
  sightings =
    placements.map(dog => Sighting(dog.motif, Point(F64(dog.middle.x), F64(dog.middle.y)), fat))
  var left = find(sightings, naps.size, toss.dog_length())
  if rng.below(4) == 0 { left.append(layout_of(toss, 1, 0, :lane).stripes) }
  Layout { ..bare_layout(order, placements, stripes: left), pins }
}

fn line_of(dog: Dog, direction: Direction) -> F64 {
  F64(dog.middle.x) * direction.per_x + F64(dog.middle.y) * direction.per_y
}

fn is_in_line(dog: Dog, line: F64, direction: Direction, toss: Toss) -> Bool {
  (line_of(dog, direction) - line).floor_mod(256.0) <= toss.dog_length() / 4.0 * direction.stretch
}

// This goes by the README's words for a row.
fn make_a_row(dogs: [Dog], direction: Direction, toss: Toss) -> Bool {
  direction.has_rows and dogs.any(first => {
    line = line_of(first, direction)
    count = dogs.count(dog => dog.nap == first.nap and is_in_line(dog, line, direction, toss))
    count >= 2 and F64(count) * toss.dog_length() >= 128.0 * direction.stretch
  })
}

// Whether some row's own pinned dogs wouldn't make one. A dog is in the first row that reaches it.
fn has_loose_row(layout: Layout) -> Bool {
  Direction.all.any(direction => {
    var pinned = layout.kept_pins()
    for stripe in layout.stripes.filter(stripe => stripe.direction == direction) {
      :row(pose, _) = stripe.kind else continue
      own = pinned.filter(dog => {
        dog.nap == layout.order.poses[pose].nap
          and is_in_line(dog, stripe.band.start, direction, layout.order.toss)
      })

      if not make_a_row(own, direction, layout.order.toss) { return true }
      pinned.retain(dog => not own.has(dog))
    }

    false
  })
}

test "the Stripes card blames pins just when they make a row, and a toss only for another stripe" {
  var rng = random.new(1), seen = Set<(Bool, Bool, Bool)>()
  for _ in 0..1500 {
    layout = strewn(edit rng)
    (toss, detail) = (layout.order.toss, stripes(layout).detail)
    is_pinned = Direction.all.any(direction => make_a_row(layout.kept_pins(), direction, toss))
    (is_loose, has_lane) = (has_loose_row(layout), layout.stripes.any(it => it.kind == :lane))
    seen.add((is_pinned, is_loose, has_lane))
    expect detail.contains("moving or unpinning a dog") == is_pinned
    expect detail.contains("fewer dogs or another toss") == (is_loose and not has_lane)
    expect detail.contains("more dogs or fillers") == has_lane
    expect is_loose or not ["fewer", "toss", "more poses"].any(word => detail.contains(word))

    order = Order { ..layout.order, toss: Toss { ..toss, breaks_stripes: false } }
    expect not stripes(Layout { ..layout, order }).detail.lower_ascii().contains("try")
  }

  expect seen.size == 8
}

test "the Dogs card blames pins just when no toss could give the tile what it lacks for them" {
  var rng = random.new(2), blamed = 0
  for _ in 0..1500 {
    layout = strewn(edit rng)
    (card, wanted, poses) = (dogs(layout), layout.order.toss.dogs, layout.order.poses)

    // The best that a toss could do is to give each loose dog a pose that no other has.
    pinned = layout.kept_pins().map(dog => dog.nap)
    most_poses = Set.of(pinned).size + wanted - pinned.size
    is_short = most_poses < poses.size <= wanted
    is_stuck = layout.dogs_left_out > 0 and pinned.size == layout.dog_count()
    expect card.detail.contains("unpinning a dog") == (is_short or is_stuck)
    if is_short and layout.dogs_left_out == 0 {
      expect advised(card) == ["unpinning a dog"]
      blamed += 1
    }
  }

  expect blamed > 50
}
