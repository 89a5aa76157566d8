import ./helpers { arranged, dog_at, no_fillers, stock_order }
import ./order { Order, Toss }
import ./pack { pack }

fn bagels(dogs: Int, size: Int = 20) -> Order {
  stock_order(:greyhound, Toss { ..no_fillers, dogs, dog_size: size }, naps: [:bagel])
}

test "a tile is kept as it was left, with its stripes, whichever dogs are pinned" {
  dogs = [10, 70, 130, 190].map(x => dog_at(:bagel, x, 40))
  pins: List<Size> = each([], [3], [2, 0])
  layout = pack(arranged(bagels(4), dogs, pins))
  expect layout.dogs() == dogs
    and layout.stripes.any(stripe => stripe.kind is :row(0, row) and row.size == 4)
}

test "a loose dog in the way shuffles just aside, even across an edge, and no other moves" {
  (pinned, far, under) = (dog_at(:bagel, 250, 40), dog_at(:bagel, 128, 128), dog_at(:bagel, 14, 40))
  [first, second, moved] =
    pack(arranged(bagels(3), [under, pinned, far], [1])).dogs() else panic("three dogs fit")
  expect (first, second) == (pinned, far)
  expect 14 < moved.middle.x < 30 and distance(moved.middle.y, 40) < 12
}

test "a loose dog that has nowhere to go is reported" {
  set_time_limit(2m)
  dogs = [(0, 0), (64, 128), (128, 0), (192, 128), (192, 127)].map(((x, y)) => dog_at(:bagel, x, y))
  order = Order { ..bagels(5), toss: Toss { ..no_fillers, dogs: 5, dog_size: 50, spacing: 10 } }
  layout = pack(arranged(order, dogs, [3]))
  expect layout.dogs() == dogs[..4] and layout.dogs_left_out == 1
}

test "fillers leave the loose dogs where they were left, and another toss or size deals them" {
  dogs = [10, 70, 130].map(x => dog_at(:bagel, x, 40))
  order = arranged(bagels(3), dogs, [1])
  (toss, kept) = each(
    (Toss { ..order.toss, balls: 3, filler_size: 150, breaks_stripes: false }, dogs[..]),
    (Toss { ..order.toss, number: 2 }, dogs[1..2]),
    (Toss { ..order.toss, dog_size: 21 }, dogs[1..2]),
  )
  layout = pack(Order { ..order, toss })
  expect dogs.filter(dog => layout.dogs().has(dog)) == kept and layout.dog_count() == 3
}

// A fresh toss would hold five or more, so it mustn't be used for fewer than were asked for.
test "the count never falls along the slider, even if dogs were left so that few fit" {
  set_time_limit(5m)
  dogs = [(0, 0), (64, 128), (128, 0), (192, 128)].map(((x, y)) => dog_at(:bagel, x, y))
  toss = Toss { ..no_fillers, dogs: 6, dog_size: 50, spacing: 10, breaks_stripes: false }
  order = arranged(Order { ..bagels(6), toss }, dogs, [2])
  layouts =
    [1, 3, 4, 5, 6, 7].map(wanted => pack(Order { ..order, toss: Toss { ..toss, dogs: wanted } }))
  held = layouts.map(layout => layout.dog_count())
  expect held[..5] == [1, 3, 4, 4, 4] and held[5] >= 4
  expect layouts.all(layout => layout.dogs().has(dogs[2]))
}
