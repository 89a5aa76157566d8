#!/bin/bash
# Holds the corners of the settings to test/effort.sh's limit. Run it from the project's top.
status=0
for naps in '[:chin_on_paws]' '[:bagel, :shrimp]' 'Nap.all'; do
  for breed in greyhound dachshund; do
    for sizes in 'dog_size: 20, spacing: 0' 'dog_size: 25, spacing: 10' 'dog_size: 50'; do
      toss="Toss { dogs: 40, $sizes, bones: 40, socks: 40, balls: 40, filler_size: 60 }"
      test/effort.sh "stock_order(:$breed, $toss, naps: $naps)" || status=1
    done
  done
done

# Gangly dogs fit far fewer than their area suggests, so they're tossed the most times. Asking for
# just as many as fit is the most work that a tile which holds them all can take.
gangly='Build { ..longest, chest: 0, weight: 0 }'
for case in 'roach 25' 'big_stretch 28' 'chin_on_paws 39'; do
  read -r nap fit <<<"$case"
  for dogs in "$fit" 40; do
    toss="Toss { dogs: $dogs, dog_size: 20, spacing: 0, bones: 40, socks: 40, balls: 40, filler_size: 60 }"
    test/effort.sh "Order { build: $gangly, poses: [Nap.$nap.pose()], toss: $toss }" || status=1
  done
done

# Pins in a lattice make more of the tosses fail. Each row ends with about as many dogs as then fit.
for case in 'roach 2 24' 'big_stretch 1 28' 'chin_on_paws 2 38' 'chin_on_paws 3 37'; do
  read -r nap each_way fit <<<"$case"
  for dogs in "$fit" 40; do
    toss="Toss { dogs: $dogs, dog_size: 20, spacing: 0, bones: 40, socks: 40, balls: 40, filler_size: 60 }"
    test/effort.sh "among_pins(Order { build: $gangly, poses: [Nap.$nap.pose()], toss: $toss }, $each_way)" || status=1
  done
done

# The widest border, with the least and the most spacing, and around pins.
for sizes in 'dog_size: 20, spacing: 0' 'dog_size: 20, spacing: 10' 'dog_size: 50, spacing: 10'; do
  toss="Toss { dogs: 40, $sizes, border: 3, bones: 40, socks: 40, balls: 40, filler_size: 60 }"
  order="Order { build: $gangly, poses: [Nap.roach.pose()], toss: $toss }"
  test/effort.sh "stock_order(:greyhound, $toss)" || status=1
  test/effort.sh "$order" || status=1
  test/effort.sh "among_pins($order, 2)" || status=1
done
exit $status
