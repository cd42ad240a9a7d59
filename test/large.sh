#!/bin/sh
# Assesses large products of each shape with the built benchmark.
set -e

stet build bench/main.stet -o tmp/bench > /dev/null

check() {
  found=$(tmp/bench "$1" "$2" ${4:+"$4"})
  if [ "$found" != "$3" ]; then
    echo "$1 $2 $4: expected '$3', but found '$found'"
    exit 1
  fi
}

check wide 10000 "1 earned, 1 ruled_out, 2 uncertain"
check deep 3000 "1 earned, 1 ruled_out, 2 uncertain"
check shared 1000 "1 earned, 1 ruled_out, 2 uncertain"
check tiers 300 "0 earned, 0 ruled_out, 300 uncertain"
check conditions 30 "0 earned, 0 ruled_out, 1 uncertain"
check grades 300 "0 earned, 1 ruled_out, 300 uncertain"
check soap 30 "0 earned, 0 ruled_out, 10 uncertain"
check single 500 "0 earned, 0 ruled_out, 1 uncertain"
check muesli 27 "0 earned, 1 ruled_out, 54 uncertain"
check allergens 100 "1 earned, 0 ruled_out, 1 uncertain"
check contains 200 "0 earned, 1 ruled_out, 201 uncertain"

# The same shapes, with a tenth of the ingredients left out of each total.
check wide 10000 "1 earned, 1 ruled_out, 2 uncertain" figures
check deep 1000 "1 earned, 1 ruled_out, 2 uncertain" figures
check shared 1000 "1 earned, 1 ruled_out, 2 uncertain" figures
check tiers 300 "0 earned, 0 ruled_out, 300 uncertain" figures
check grades 300 "0 earned, 1 ruled_out, 300 uncertain" figures
