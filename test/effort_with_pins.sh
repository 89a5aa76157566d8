#!/bin/bash
# Holds a toss around pins, and a tile whose dogs all have to shuffle aside, to effort.sh's limit.
set -euo pipefail
test/effort.sh 'among_pins(stock_order(:greyhound, Toss { dogs: 40, dog_size: 20 }, naps: [:bagel]), 2)'
test/effort.sh 'heaped(stock_order(:greyhound, Toss { dogs: 40 }))'
