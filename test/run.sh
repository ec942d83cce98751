#!/bin/sh
# Tests the output and exit codes of the built program.
set -eu
. "$(dirname "$0")/helpers.sh"

expect_exit 0 pour A PEAR -s "$examples/pear.svg" -o pear.png
expect_text pear.png IEND

# The pear sharpens a corner of this G, which mustn't be taken for the thinnest stroke.
expect_exit 0 pour THINGS FALL APART -s "$examples/pear.svg" -o pear.png
expect_thinnest '1.90 5.38 22.4 T 3 119.5 192.8'

# The thinnest stroke here is the stub at the top of a g, which is only a few pixels long.
expect_exit 0 pour Wuthering Heights -s "$examples/whale.svg" -o whale.png
expect_thinnest '0.65 1.84 7.7 g 1 95.6 36.4'

# The bowl of this a joins its stem at a wide angle, and is thinner there than any other stroke.
echo '<svg viewBox="0 0 1 1"><rect width="1" height="1"/></svg>' > square.svg
expect_exit 0 pour Treasure Island -s square.svg -o square.png
expect_thinnest '3.14 8.90 37.1 a 1 65.9 49.7'

# An egg takes the same lines whether its halves meet, or are 0.015 mm apart.
for x in 50 50.01; do
  echo "<svg viewBox='0 0 100 100'><path d='M50 5C20 5 5 40 5 60C5 85 30 95 50 95Z'/>
    <path d='M$x 5C80 5 95 40 95 60C95 85 70 95 $x 95Z'/></svg>" > egg.svg
  expect_exit 0 pour THE OLD MAN AND THE SEA -s egg.svg -o egg.png
  line_table > "lines_$x"
done
diff lines_50 lines_50.01

# A long word is split, and forcing the same breaks gives the same mask.
expect_exit 0 pour FRANKENSTEIN --split 3 -s "$examples/pear.svg" -o split.png
expect_text out 'with a distortion of 3.66'
expect_exit 0 pour 'FRA|NKE|NST|EIN' -s "$examples/pear.svg" -o forced.png
cmp split.png forced.png

# These are readable in a part of a banner, so --split changes nothing.
echo '<svg viewBox="0 0 100 100"><rect y="44" width="100" height="12" transform="rotate(-40 50 50)"/></svg>' \
  > banner.svg
for case in 'JANE EYRE:3.35' 'MAN BITES DOG:3.34'; do
  expect_exit 0 pour "${case%:*}" -s banner.svg -o plain.png
  expect_text out "with a distortion of ${case#*:}"
  mv out plain_report
  expect_exit 0 pour "${case%:*}" --split 2 -s banner.svg -o split.png
  diff plain_report out
  cmp plain.png split.png
done

expect_exit 2 pour A PEAR -s missing.svg -o pear.png
expect_text err 'no such file or folder'

expect_exit 3 pour A PEAR -s "$examples/pear.svg" -o missing/pear.png

# An input isn't overwritten under another name either.
cp "$examples/pear.svg" shape.svg
ln -s shape.svg soft.png
ln shape.svg hard.png
ln -s . here
for name in soft.png hard.png here/shape.svg; do
  expect_exit 2 pour A -s shape.svg -o "$name"
  expect_exit 2 pour A -s "$name" -o a.png --preview shape.svg
  expect_text err 'is one of the inputs'
done
cmp shape.svg "$examples/pear.svg"

expect_exit 0 "$PROGRAM" --help
expect_text out usage
expect_text out '--tracking N'
