#!/bin/bash
# Holds the corners of the settings to test/effort.sh's limit. Run it from the project's top.
status=0
for naps in '[:chin_on_paws]' '[:bagel, :shrimp]' 'Nap.all'; do
  for breed in greyhound dachshund; do
    for sizes in 'dog_size: 20, spacing: 0' 'dog_size: 25, spacing: 10' 'dog_size: 50'; do
      toss="Toss { dogs: 40, $sizes, bones: 40, socks: 40, balls: 40, filler_size: 60 }"
      test/effort.sh "stock_order(:$breed, $toss, naps: $naps)" || status=1
    done
  done
done
exit $status
