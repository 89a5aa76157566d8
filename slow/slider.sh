#!/bin/bash
# Moves How many along the usual design's slider, on six tosses, with Break up stripes on and off.
# The number held mustn't fall. Run it from the project's top.
status=0
for number in 1 2 3 4 5 6; do
  for breaks in true false; do
    order="stock_order(:greyhound, Toss { number: $number, breaks_stripes: $breaks })"

    # Each count has a line to itself, since there's a limit to the work that one line may do.
    mapfile -t held < <(
      for dogs in {15..22} 40; do echo "held_along_slider($order, [$dogs])"; done |
        stet eval site/src/packing/pack.stet --cost --for 20m 2>&1 | sed -nE 's/.* => \[([0-9]+)\]$/\1/p'
    )
    echo "Toss $number, breaking up stripes $breaks: ${held[*]}"
    printf '%s\n' "${held[@]}" | sort -nc || status=1
    ((${#held[@]} == 9 && held[0] == 15 && held[8] >= 17)) || status=1
  done
done
exit $status
