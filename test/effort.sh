#!/bin/bash
# Packing a tile mustn't keep anyone waiting long. This counts the work, and not the seconds, so that
# it gives the same answer on any machine. The most allowed takes roughly ten seconds in a browser.
set -euo pipefail
most_work=35000000000

# Rows are hardest to count when there are the most dogs, and they all match.
order=${1:-'stock_order(:greyhound, Toss { dogs: 40, dog_size: 20 }, naps: [:bagel])'}

report=$(stet eval site/src/packing/pack.stet --cost --for 20m "pack($order).dogs_left_out") || {
  echo "$report"
  exit 1
}

# A tile that leaves dogs out may take twice as much, since it tries smaller crowds too.
if grep -qE '=> [1-9][0-9]*$' <<<"$report"; then most_work=$((2 * most_work)); fi
work=$(grep -oE '[0-9]+ units of work' <<<"$report" | cut -d' ' -f1)
echo "$work units of work, of $most_work allowed: $order"
[ "$work" -le "$most_work" ]
