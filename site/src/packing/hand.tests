import random { Rng }
import ../art/picture { edge_width }
import ../dog/pose { Nap }
import ../rules/grid { Cell }
import ../rules/motif { Turn }
import ../tracing { closest_approach }
import ./helpers { arranged, dog_at, no_fillers, stock_order }
import ./order { Order, Toss }
import ./pack { pack }

fn repacked(layout: Layout, arrangement: Arrangement) -> Layout {
  pack(Order { ..layout.order, arrangement })
}

fn with_toss(layout: Layout, toss: Toss) -> Layout { pack(Order { ..layout.order, toss }) }

fn changed(layout: Layout, index: Size, dog: Dog) -> Layout? {
  repacked(layout, try change(Shapes(layout.order), pick_up(layout), index, dog))
}

test "pinning and unpinning change nothing on the cloth, and tosses go around the pins" {
  set_time_limit(5m)
  first = pack(stock_order(:greyhound, Toss {}))
  all = repacked(first, pin_all(pick_up(first)))
  expect all.placements == first.placements and all.kept_pins().size == 15
  expect with_toss(all, Toss { number: 2 }).dogs() == first.dogs()

  expect (first.dogs()[1].nap, first.dogs()[5].nap) == (:roach, :shrimp)
  most = repacked(all, unpin(unpin(pick_up(all), 1), 5))
  expect most.placements == first.placements and most.kept_pins().size == 13
  for number in 2..=6 {
    for breaks_stripes in [true, false] {
      tossed = with_toss(most, Toss { ..no_fillers, number, breaks_stripes })
      expect most.kept_pins().all(dog => tossed.dogs().has(dog)) and tossed.dog_count() == 15
    }
  }
}

test "pinning changes nothing in a tile that left dogs out" {
  set_time_limit(5m)
  first = pack(stock_order(:greyhound, Toss { dogs: 12, dog_size: 50 }, naps: [:bagel, :roach]))
  pinned = repacked(first, pin(pick_up(first), 4))
  expect first.dogs_left_out > 0 and pinned.dogs_left_out == first.dogs_left_out
  expect pinned.placements == first.placements and pinned.stripes == first.stripes
}

test "another border deals the loose dogs again as a toss does, and leaves a pinned one" {
  set_time_limit(2m)
  toss = Toss { ..no_fillers, dogs: 4, border: 1, breaks_stripes: false }
  first = pack(stock_order(:greyhound, toss))
  one = repacked(first, pin(pick_up(first), 2))
  other = with_toss(one, Toss { ..toss, border: each(0, 3) })
  expect other.dog_count() == 4 and not other.order.is_as_left()
  expect other.dogs().filter(dog => first.dogs().has(dog)) == [first.dogs()[2]]
  expect with_toss(other, toss).placements == first.placements
}

test "a change is refused just if another pinned dog is in its way, even across an edge" {
  order = stock_order(:greyhound, Toss { ..no_fillers, dogs: 3, dog_size: 20 }, naps: [:bagel])
  layout = pack(arranged(order, [4, 100, 170].map(x => dog_at(:bagel, x, 90)), [1, 0]))
  expect changed(layout, 1, dog_at(:bagel, 252, 90)) is none
  expect changed(layout, 2, dog_at(:bagel, 100, 100)) is none

  // Its own old place is no obstacle, and its pin stays the oldest.
  nudged = changed(layout, 1, dog_at(:bagel, 101, 90)) else panic("nothing is in the way")
  expect nudged.kept_pins() == [dog_at(:bagel, 101, 90), dog_at(:bagel, 4, 90)]
}

test "a dog dropped on a loose one stays just there, and the tile holds them all" {
  set_time_limit(5m)
  first = pack(stock_order(:greyhound, Toss { ..no_fillers, dogs: 8 }))
  for under in first.dogs()[1..] {
    dropped = Dog { ..first.dogs()[0], middle: under.middle }
    after = changed(first, 0, dropped) else panic("no dog is pinned")
    expect after.kept_pins() == [dropped] and after.dogs().has(dropped) and after.dog_count() == 8
  }
}

test "eighteen dogs stay as more are asked for, and their pins come back after fewer" {
  set_time_limit(10m)
  toss = Toss { dogs: 18 }
  first = pack(stock_order(:greyhound, toss))
  one = repacked(first, pin(pick_up(first), 12))
  expect one.placements == first.placements and one.dog_count() == 18
  more =
    [19, 22, 40].map(dogs => with_toss(one, Toss { ..no_fillers, dogs, breaks_stripes: false }))
  held = [18] + more.map(layout => layout.dog_count())
  expect held == held.sorted() and more.all(layout => layout.dogs().has(first.dogs()[12]))

  ten = with_toss(repacked(one, pin_all(pick_up(one))), Toss { dogs: 10 })
  expect ten.dog_count() == 10 and ten.dogs().all(dog => first.dogs().has(dog))
  expect ten.dogs().has(first.dogs()[12]) and ten.pins.count(pin => pin.fate == :too_many) == 8
  expect with_toss(ten, toss).placements == first.placements
}

fn any_change(dog: Dog, naps: [Nap], edit rng: Rng) -> Dog {
  match rng.below(4) {
    0 => Dog { ..dog, middle: Cell { x: rng.below(256), y: rng.below(256) } }
    1 => Dog { ..dog, turn: Turn { ..dog.turn, degrees: rng.below(360) } }
    2 => Dog { ..dog, turn: Turn { ..dog.turn, is_mirrored: not dog.turn.is_mirrored } }
    else => Dog { ..dog, nap: naps[rng.below(naps.size)] }
  }
}

// Between the drawn outlines, in a dog's units.
fn room_between(order: Order, dogs: [Dog]) -> F64 {
  closest_approach(order, dogs.filter_map(dog => dog.placement(order.poses)))
}

// The model is a plain list of the pinned dogs, and it judges by the drawn outlines. Footprints
// take up to a cell and a bit more on each side, which is under four of these dogs' units in all.
test "whatever is done by hand, pins stay, spacing is kept, and only dogs in the way move" {
  set_time_limit(5m)
  naps = [Nap.roach, :bagel, :shrimp]
  toss = Toss { ..no_fillers, dogs: 6, dog_size: 35, spacing: 3, balls: 2, breaks_stripes: false }
  (least, surely_clear) = (3.0 + edge_width, 3.0 + 2.0 * edge_width + 4.0)
  var rng = random.new(each(1..=8)), pinned = List<Dog>()
  var layout = pack(stock_order(:greyhound, toss, naps: naps))
  for _ in 0..8 {
    (before, order) = (layout.dogs(), layout.order)
    index = rng.below(before.size)
    dog = any_change(before[index], naps, edit rng)
    others = before.filter(other => other != before[index])
    near = others.filter(other => room_between(order, [dog, other]) < surely_clear)
    if changed(layout, index, dog) is some(after) {
      if pinned.find(before[index]) is some(age) { pinned[age] = dog } else { pinned.push(dog) }
      expect others.all(other => near.has(other) or after.dogs().has(other))
      layout = after
    } else {
      expect near.any(other => pinned.has(other))
    }

    match rng.below(4) {
      0 => layout = with_toss(layout, Toss { ..toss, number: 1 + rng.below(3) })
      1 => if pinned.pop() is some(newest) {
        at = layout.dogs().find(newest) else panic("a pinned dog is in the tile")
        layout = repacked(layout, unpin(pick_up(layout), at))
      }
      else => {}
    }

    expect layout.pins.map(pin => pin.dog) == pinned and pinned.all(one => layout.dogs().has(one))
    expect closest_approach(order, layout.placements) >= least
  }
}

test "a press finds the dog or border that's drawn there, in any repeat, and none on bare cloth" {
  set_time_limit(2m)
  toss = Toss { ..no_fillers, dogs: 2, dog_size: 45, spacing: 10, border: each(0, 3) }
  order = stock_order(:greyhound, toss)
  border = tracing.border_of(order, :dog(0))
  dogs = [dog_at(:roach, 250, 10, degrees: 70).flipped(), dog_at(:shrimp, 128, 128, degrees: 200)]
  layout = pack(arranged(order, dogs, []))
  (shapes, arrangement) = (Shapes(order), pick_up(layout))
  for index, placement in layout.placements {
    outlines = tracing.outlines_of(order, placement)
    middle = Point(F64(placement.middle.x), F64(placement.middle.y))
    for spot in 0..40 * 40 {
      at = middle + Point(F64(spot % 40 - 20), F64(spot / 40 - 20)) * 3.5
      is_found = dog_under(shapes, arrangement, at + Point(512.0, -256.0)) == dogs[index]
      apart = tracing.distance_to(outlines, at, border + 5.0)
      is_on_dog = tracing.is_inside(outlines, at) or apart < border
      is_far = apart == border + 5.0 and (at - middle).length() > 5.0
      if is_on_dog { expect is_found } else if is_far { expect not is_found }
    }
  }
}
