import ../dog/pose { Nap }
import ./helpers { dog_at, no_fillers, stock_order, with_pins }
import ./layout { Layout }
import ./order { Toss }
import ./pack { pack }

fn packed(toss: Toss, pinned: [Dog], naps: [Nap] = Nap.all) -> Layout {
  pack(with_pins(stock_order(:greyhound, toss, naps: naps), pinned))
}

fn fates(layout: Layout) -> List<Fate> { layout.pins.map(pin => pin.fate) }

fn has(layout: Layout, dog: Dog) -> Bool {
  dog.placement(layout.order.poses) is some(placement) and layout.placements.has(placement)
}

test "no toss, setting or breaking up of stripes moves a pinned dog" {
  set_time_limit(2m)
  pinned = [dog_at(:shrimp, 250, 3, degrees: 41), dog_at(:shrimp, 120, 3)]
  toss = each(no_fillers, Toss { number: 2, dogs: 5, dog_size: 40, breaks_stripes: false })
  layout = packed(toss, pinned)
  expect fates(layout) == [:kept, :kept] and pinned.all(dog => has(layout, dog))
  expect layout.dog_count() == toss.dogs
}

test "the loose dogs take the poses that the pinned ones lack" {
  toss = Toss { ..no_fillers, dogs: 4, breaks_stripes: false }
  pinned = [dog_at(:roach, 0, 0), dog_at(:roach, 128, 128)]
  layout = packed(toss, pinned, naps: [:roach, :bagel, :shrimp])
  expect [Nap.roach, :bagel, :shrimp].map(nap => layout.dogs_in(nap)) == [2, 1, 1]
}

test "pins are honored oldest first, and only those that are kept stand in the way" {
  set_time_limit(2m)

  // The third is too close to the first across an edge, and the fourth only to the third.
  pinned = [
    dog_at(:bagel, 10, 50), dog_at(:roach, 128, 128), dog_at(:bagel, 236, 50),
    dog_at(:bagel, 206, 50), dog_at(:bagel, 128, 128), dog_at(:roach, 60, 200),
  ]
  (dogs, expected) = each(
    (1, [Fate.kept, :unticked, :too_many, :too_many, :too_many, :unticked]),
    (2, [Fate.kept, :unticked, :too_close, :kept, :too_many, :unticked]),
    (5, [Fate.kept, :unticked, :too_close, :kept, :kept, :unticked]),
  )
  layout = packed(Toss { ..no_fillers, dogs, breaks_stripes: false }, pinned, naps: [:bagel])
  expect fates(layout) == expected[..] and layout.dog_count() == dogs
  for pin in layout.pins { expect has(layout, pin.dog) == (pin.fate == :kept) }
}

test "a pin is set aside if its border would be too close to an older one's, across an edge" {
  (border, fate) = each((0, Fate.kept), (3, Fate.too_close))
  toss = Toss { ..no_fillers, dogs: 2, border, breaks_stripes: false }
  layout = packed(toss, [dog_at(:bagel, 10, 50), dog_at(:bagel, 218, 50)])
  expect fates(layout) == [:kept, fate] and layout.dog_count() == 2
}

test "dogs that don't fit around the pins are reported, and the count never falls" {
  set_time_limit(5m)
  pinned = [dog_at(:roach, 0, 0), dog_at(:roach, 128, 128, degrees: 90)]
  toss = Toss { ..no_fillers, dog_size: 50, breaks_stripes: false }
  layouts = [2, 4, 6, 7, 40].map(dogs => packed(Toss { ..toss, dogs }, pinned, naps: [:roach]))
  held = layouts.map(layout => layout.dog_count())
  expect held == held.sorted() and held[1] == 4 and layouts[4].dogs_left_out == 40 - held[4]
  expect layouts.all(layout => pinned.all(dog => has(layout, dog)))
}
