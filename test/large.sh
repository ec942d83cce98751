#!/bin/sh
# Pours a very long title, a very long word and a title with the most lines, and makes the
# widest mask that's allowed.
set -eu
. "$(dirname "$0")/helpers.sh"

repeated() {
  for _ in $(seq "$1"); do printf '%s' "$2"; done
}

ten_words='It was the best of times, it was the worst. '

title=$(repeated 20 "$ten_words")
for option in '--dpi 1200' '--tracking -250' '--tracking 1000'; do
  expect_exit 0 pour "$title" -s "$examples/pear.svg" -o long.png $option
  expect_words "$title" ' '
done

# A search for a layout that can't exist would take minutes here.
title=$(repeated 40 'THE MOON AND THE SEA ')
expect_exit 1 pour "$title FILM" -s "$examples/pear.svg" -o tight.png --tracking -400
expect_text err 'letters of FILM out of order'

title=$(repeated 15 FRANKENSTEIN)
expect_exit 0 pour "$title" -s "$examples/pear.svg" -o word.png --split 1
expect_words "$title" ''

expect_exit 0 pour "$(repeated 48 'A|')" -s "$examples/flame.svg" -o lines.png
grep -q '^  48 .* A$' out

echo '<svg><ellipse rx="200" ry="10"/></svg>' > banner.svg
expect_exit 0 pour THE LONGEST BANNER IN TOWN -s banner.svg -o wide.png --width 25.4 --dpi 65535 --margin 0
grep -q '^Mask: 65535 x 3277 pixels' out

# This banner is too thin and steep for ten words to share it out, so they take a part of it. There
# are then more bands than the 10,584 of a whole silhouette.
echo '<svg viewBox="0 0 100 100"><rect y="47.5" width="100" height="5" transform="rotate(-40 50 50)"/></svg>' \
  > steep.svg
expect_exit 0 pour "$ten_words" -s steep.svg -o part.png --dpi 2400
expect_words "$ten_words" ' '
[ "$(sed -n 's/^Bands: \([0-9]*\) .*/\1/p' out)" -gt 10584 ]
