#!/bin/sh
# A slow converter to practice on. Each line of a design is a ring of petals: RADIUS PETALS COLOR.
# Each color takes PAUSE seconds, which is 3 by default.
set -eu

while read -r radius petals color; do
  echo "color $color"
  awk -v radius="$radius" -v petals="$petals" 'BEGIN {
    for (degrees = 0; degrees <= 360; degrees += 2) {
      angle = degrees * atan2(0, -1) / 180
      reach = radius * (0.7 + 0.3 * cos(petals * angle))
      printf "%s %d %d\n", degrees ? "stitch" : "jump", reach * cos(angle), reach * sin(angle)
    }
  }'
  sleep "${PAUSE:-3}"
done < "$1"

echo end
