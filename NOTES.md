# Notes

## Open questions
There are none.

## Rules that must always hold
1. Every letter of my title appears once, in reading order. Lines break at every `|`, and otherwise
   only where a space, a hyphen, a mark or `--split` allows.
2. No ink falls outside my silhouette, as it's stretched, apart from across a gap of less than
   0.1 mm. A gap of less than 0.05 mm is closed. Where there's no gap or notch to close, the
   silhouette is exactly as drawn.
3. Of the layouts that were tried, with all the breaks allowed, I get the one whose worst letter is
   least distorted.
4. A band whose guides cross is rejected before anything is drawn.
5. No line steps too far left. If a band both starts and ends further left than the one before it,
   it's under that one for at least two thirds of the narrower one's width.
6. No line is a speck. Every band has at least a twentieth of its due, which is the whole
   silhouette's area inside the margin, times its line's share of the title's length.
7. In any silhouette, `--split` changes my mask and report only if I'd otherwise have none, or a
   distortion over 5, and then only to a less distorted layout. If that winner has a letter that
   would leave no ink, the run is refused, even where the layout without `--split` could be drawn.
8. Adding a `|` at each of a winner's breaks, and leaving out `--split`, gives the same mask.
9. Bent curves look smooth at the resolution that I asked for.
10. The distortions and strokes in the report are those of the letters in the mask, as they're
    tracked and bent. Real strokes are found, however thin, and no join is thinner than its letter's
    row, whatever the angle of its sides. A tip or a corner of more than 20 degrees in the font is
    never reported, however it's bent.
11. A run that's refused writes no mask, and no run changes my font or my silhouette.

## Other rules

### The title and the font
- Fonts with PostScript outlines (most .otf files) and font collections are refused. So are letters
  of scripts that run from right to left or reorder their letters, such as Arabic, Hebrew and
  Devanagari, since they'd come out in the wrong order.
- A character that the font lacks is refused. A contour whose points, on the curve or off it, all lie
  on one straight line is left out of its glyph, and a character with no other contour is refused too.
- Pairs are kerned, but not with a space or across one, and there are no ligatures. An accent that has
  no composed form is drawn where the font puts it by default.
- A no-break space offers no break, but unlike `_` it doesn't cancel one that a space or a `^` beside
  it offers.
- A word runs from one space to the next, whether that's a plain one, a no-break space or `_`. So
  MOBY-DICK is one word, and a mark that's beside a space isn't inside a word.
- For hyphens and `--split`, letters and digits are Unicode's, in any script, and an accent is any
  visible combining character. An accent, an invisible character, `^` or `|` doesn't part a hyphen from
  the letter beside it.
- A mark before an accent is refused even at the start of the title, or with only invisible characters
  in between.
- A `--split` that's too large for a 64-bit integer is refused.
- Tracking isn't rounded to the font's units. Spaces in a row are tracked as one, and an accent with no
  letter, at the start of the title or after a space, is tracked as a letter.
- Tracking puts a letter out of order if it takes the letter's origin back to that of the one before
  it, or the middle of its ink back to that one's middle, or further. A letter's accents aren't
  counted, and nor is an order that the font's own spacing lacks.

### The silhouette
- Only fills count, and not outlines' strokes. Make a hole with a path, and not by covering it with
  another shape. A fill that's wholly clear doesn't count, but a gradient or a pattern does, however
  clear it is. Filters and animations are ignored.
- An SVG is refused if it isn't UTF-8, shows text, images, `<use>` or a nested `<svg>`, clips or masks
  a shape, transforms its root, or has a style sheet that may change what's filled. So is one whose
  fills depend on a value that isn't understood, such as `var(…)`, an entity or a missing gradient.
- The page is the SVG's viewBox, or the shapes' bounds if it has none. The mask can be up to 65,535
  pixels on each side, and takes 2 to 3 bytes of memory for each pixel.
- `none meet`, `none slice` and `defer none` stretch a page as `none` does, and units may be in
  capitals. A width or a height in the root's `style` outranks its attribute. A size that's blank, 0 or
  negative is refused, and so is a bad one whose other side is missing or a percentage.
- Gaps are closed up to about 0.07 mm, and so is the tip of a notch that's sharper than 87 degrees.
  A slanted gap may leave a small dent at its mouth. Two corners that only point at each other make
  the tips of two notches, and may not be joined. At any resolution, a speck of under a tenth of a
  pixel is filled too if it's beside a closed gap. A path with no area isn't a side of a gap, and nor
  is the page's edge.

### The layout
- Each line has to cover three quarters of its share of the silhouette, and be near the others in
  size, or a small, straight title would always win. That's relaxed in steps, only while the best
  layout is badly distorted or there's none (src/standards.stet).
- A part of the silhouette is what an upright rectangle shows of it. The parts that are tried are the
  largest of each proportion, if they'd hold a band with half the area of the largest of all. Their
  lines meet the same standards, as shares of that largest band, which also sets the gap between them.
  Nothing centers the title, so it may be at either end of a banner.
- Lines run from left to right. Each is under the one before it, or at least lower than its nearest
  end. A layout that isn't like that, as can happen among islands, is rejected like one whose guides
  cross.
- A band whose ends lean starts and ends at its outer corners. Where a band would be in several
  pieces, as across the tips of a flame, only the largest is used.
- A line's ink fills its band from top to bottom, so a line of capitals leaves no room for descenders.
- Letters keep about 1/500 of the silhouette's size from its border, on top of the margin, and a line's
  due leaves that area out.
- A line's share, and the gap between lines, come from the ink of the whole title on one line, as it's
  tracked. A title with any place to break is tried in the same bands, and by the same standards, as
  one of several words.
- If layouts with the same curves tie on their worst letter, the one with the fewest breaks inside
  words wins, counting those after hyphens. Then the one with better other lines does.
- The layout is worked out from the silhouette's pixels, so another `--dpi` can change a close choice.

### The report
- It counts the bands of the search that gave the winner, which for parts is those of every part that
  was tried.
- Distortion is measured over a letter's width and its line's whole height, at 49 or more places
  along the line. So a small letter can score a little worse than its own ink would. Moving or turning
  a letter doesn't distort it.
- It lists the five letters whose strokes are thinnest, with each stroke's place from the top left
  corner. A letter with no stroke has no row, and an empty table keeps its heading.
- A stroke between two sides that face each other is measured straight across from one of them.
- A waist that only the bending makes is a stroke. So a band that pinches or ripples can give even a
  triangle a row, at the waist's real width and away from its corners. Parts of a letter that touch at
  just one point make no waist, but parts that overlap do, however little.
- A place is on a tip if the ink only narrows from there until it ends, and the font draws the sides
  more than 20 degrees from parallel both there and at the end. On a curve, ink that widens by less
  than the outlines' own error, a fifth of a pixel at most, isn't taken to widen.
