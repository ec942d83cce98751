#!/bin/sh
# Pours a very long title, a very long word and a title with the most lines, and makes the
# widest mask that's allowed.
set -eu
examples=$(dirname "$0")/../examples

title=$(for _ in $(seq 20); do printf 'It was the best of times, it was the worst. '; done)
"$PROGRAM" "$title" -f "$examples/sample.ttf" -s "$examples/pear.svg" -o long.png --dpi 1200 > report
poured=$(sed -n '/^line /,/^$/p' report | sed '1d; $d; s/^ *[0-9]* *[0-9.]* *//' | tr '\n' ' ')
[ "$poured" = "$title" ]

for tracking in -250 1000; do
  "$PROGRAM" "$title" -f "$examples/sample.ttf" -s "$examples/pear.svg" -o long.png --tracking $tracking > report
  poured=$(sed -n '/^line /,/^$/p' report | sed '1d; $d; s/^ *[0-9]* *[0-9.]* *//' | tr '\n' ' ')
  [ "$poured" = "$title" ]
done

# A search for a layout that can't exist would take minutes here.
title=$(for _ in $(seq 40); do printf 'THE MOON AND THE SEA '; done)
"$PROGRAM" "$title FILM" -f "$examples/sample.ttf" -s "$examples/pear.svg" -o tight.png --tracking -400 \
  2> refusal || [ $? = 1 ]
grep -q 'letters of FILM out of order' refusal

title=$(for _ in $(seq 15); do printf FRANKENSTEIN; done)
"$PROGRAM" "$title" -f "$examples/sample.ttf" -s "$examples/pear.svg" -o word.png --split 1 > report
poured=$(sed -n '/^line /,/^$/p' report | sed '1d; $d; s/^ *[0-9]* *[0-9.]* *//' | tr -d '\n')
[ "$poured" = "$title" ]

title=$(for _ in $(seq 48); do printf 'A|'; done)
"$PROGRAM" "$title" -f "$examples/sample.ttf" -s "$examples/flame.svg" -o lines.png > report
grep -q '^  48 .* A$' report

echo '<svg><ellipse rx="200" ry="10"/></svg>' > banner.svg
"$PROGRAM" THE LONGEST BANNER IN TOWN -f "$examples/sample.ttf" -s banner.svg -o wide.png \
  --width 25.4 --dpi 65535 --margin 0 > report
grep -q '^Mask: 65535 x 3277 pixels' report

# This banner is too thin and steep for ten words to share it out, so they take a part of it. There
# are then more bands than the 10,584 of a whole silhouette.
title='It was the best of times, it was the worst. '
echo '<svg viewBox="0 0 100 100"><rect y="47.5" width="100" height="5" transform="rotate(-40 50 50)"/></svg>' \
  > steep.svg
"$PROGRAM" "$title" -f "$examples/sample.ttf" -s steep.svg -o part.png --dpi 2400 > report
poured=$(sed -n '/^line /,/^$/p' report | sed '1d; $d; s/^ *[0-9]* *[0-9.]* *//' | tr '\n' ' ')
[ "$poured" = "$title" ]
[ "$(sed -n 's/^Bands: \([0-9]*\) .*/\1/p' report)" -gt 10584 ]
