# Reviews

## 2027-01-09, at 56e5179
Unless it says otherwise, each case uses `-f examples/sample.ttf` and the default options. A shape
that's written out goes inside `<svg viewBox="0 0 100 100">…</svg>`. Use `--preview` to see it.

### Bugs, worst first
1. **In a rising or two-part silhouette, the words can read in the wrong order.**
   - Input: `MAN BITES DOG` in the banner
     `<rect y="44" width="100" height="12" transform="rotate(-40 50 50)"/>`.
   - Right: it reads MAN BITES DOG, as it does at `rotate(-30 50 50)`, or else it's refused. SPEC.md
     and rule 1 of NOTES.md ask for reading order.
   - Seen: exit 0, and the report lists MAN, BITES, DOG. In the mask the words run up the banner
     almost end to end, with DOG at the left and MAN at the right. It reads DOG BITES MAN.
   - Also: `THE CURIOUS CASE OF THE MISSING PEAR` in the two wings
     `<ellipse cx="25" cy="50" rx="23" ry="45"/><ellipse cx="75" cy="50" rx="23" ry="45"/>`. The left
     one reads THE CASE THE MISSING PEAR, and the right one CURIOUS OF.
   - Each line's middle is lower than the last one's, so the smaller rule in NOTES.md lets these by.
2. **A one-word title is refused by a silhouette that has plenty of room.**
   - Input: `DUNE`, `IT` or `A` in the hourglass `<path d="M20 0H80L53 50L80 100H20L47 50Z"/>`, which
     prints at 90 x 150 mm.
   - Right: a mask. Either half has room for the word, `DU^NE` fits, and README.md said that odd
     silhouettes still take a title.
   - Seen: exit 1, with "the title doesn't fit: every layout has a band whose guides cross". `DUNE` is
     also refused by the banner above, and by the feather
     `<ellipse cx="50" cy="50" rx="60" ry="12" transform="rotate(-55 50 50)"/>`.
3. **With a distressed font, the report takes minutes.**
   - Input: `OOO OOOOOOO OOOO OO OOO OOOOOOO OOOO` in examples/pear.svg at `--dpi 2400`. The font was
     made for this, to be like a worn rubber stamp. Its O is a box of 1100 x 1500 units with a counter,
     and has 400 separate round holes, each of 8 off-curve points and under 40 units across.
   - Right: seconds. README.md gives 0.5 s for a title of this length in the sample font.
   - Seen: the mask was written within 8 s, and the run ended after 167 s. At 600 dpi it took 41 s.
4. **A shape inside another shape's tag gets ink, though a viewer doesn't show it.** That's a faulty
   SVG, so it should be rare.
   - Input: `A PEAR` in `<circle cx="50" cy="50" r="20"><rect width="100" height="100"/></circle>`.
   - Right: ink only in the circle, which is all that librsvg draws, or a refusal (rule 2).
   - Seen: exit 0, and the title fills the whole page.

### For the owner to decide
These follow README.md or NOTES.md, but could hurt a user.
- **Should a very distorted layout win because it fills the shape?** `'ELIZABETH | I'` in
  examples/pear.svg scores 65, and its I is a flat bar. The same bands have a layout that scores 4.28,
  which isn't tried, as its lines are too uneven in size or fill too little.
- **Should a line have a least size?** When nothing fills the shape, any sliver will do.
  `'I | CLAUDIUS'` in the hourglass gives the I the top half, and CLAUDIUS 12 x 6 mm in a corner. In a
  strip 3 mm thick, six words came out as a speck, with strokes of 0.00 mm. Both exit with 0.
- **Should punctuation fill a line by itself?** `'WAR — PEACE'` in the pear draws the dash as a slab
  right across it. The dots of `'WAIT | ...'` in a rectangle become three blocks.
- **Should an accent with no composed form be placed by the font's anchors?** In DejaVu Sans Mono, the
  accent of `моло́ко` stands in a cell of its own after its letter, where HarfBuzz puts it on the о. In
  DejaVu Sans, the tone marks of `Ọ̀YỌ́` cut into the capitals.
- **Should tight tracking refuse a title?** This is the open question in NOTES.md. The ticket allows
  -500, and lighter fonts are refused well before the sample font is: `A Little Life` from about -280
  in DejaVu Sans, and -250 in its Condensed.
- **Is the wait for a tiny forced line bearable?** 120 words and then `| 1` took 51 s in the pear.

### What was tried, and found sound
- 2,500 random titles, silhouettes and options in 23 fonts: no panic, and none took over 10 s. For
  about 700 of the winners, a `|` at each break gave the same mask.
- 1,325 of those masks against librsvg's drawing of the silhouette, and 76 odd ways to write an SVG.
  The masks' differences that I looked at were hairline gaps and seams, closed as README.md says.
  Besides bug 4, the SVGs differed only in what NOTES.md gives, and in oddities such as `display:bogus`.
- Kerning of every ASCII pair against HarfBuzz in 22 DejaVu fonts. Tracking measured in the mask, with
  each kind of space, marks and invisible characters. The ends of its range, and bad numbers.
- The thinnest stroke of some 400 characters in each of 11 fonts, looking for false hairlines.
- 3,000 damaged or cut fonts and SVGs, an output that's a link to an input, a full disk, a mask given
  back as an input, and a mask of 65,535 x 39,321 pixels.

## 2027-01-09, a second look, at d8fd48c
The code is as it was above, so those bugs stand. The cases here have the same defaults. The fonts in
bugs 3 and 4 were made for this from the sample font, and no DejaVu font was seen to have either bug.

### Bugs, worst first
1. **An SVG that stretches its viewBox gets a title in the wrong shape, with no warning.**
   - Input: `A PEAR` in this whole file, which librsvg draws as an ellipse twice as wide as it's tall:
     `<svg xmlns="http://www.w3.org/2000/svg" width="200" height="100" viewBox="0 0 100 100"
     preserveAspectRatio="none"><circle cx="50" cy="50" r="50"/></svg>`.
   - Right: a mask of 150 x 75 mm with the title in that ellipse, or a refusal, as for an SVG that
     transforms its root. Rule 2 keeps ink inside the silhouette.
   - Seen: exit 0, and a mask of 150 x 150 mm whose title fills a circle. At the size that was asked
     for, it runs far outside the ellipse.
2. **A long text takes minutes in some plain silhouettes.**
   - Input: `It was the best of times, it was the worst of times.` 21 times (252 words) or 42 times (504
     words), in the arch `<path d="M0 70A50 50 0 0 1 100 70H78A28 28 0 0 0 22 70Z"/>`.
   - Right: seconds. README.md gives about 2 s for 250 words and 13 s for 500, whatever the shape. In
     the pear, these two take 3 s and 17 s here.
   - Seen: 65 s and 315 s, on four cores. The longer one takes 107 s in the triangle
     `<path d="M50 0L100 100H0Z"/>`. Another text of 500 words took over 40 s in 7 of 11 silhouettes.
3. **A pair is kerned once for each script that the font lists it under.**
   - Input: `THE CAVE` in examples/pear.svg. The font's GPOS table has the scripts DFLT, cyrl and latn.
     Each has its own `kern` feature and its own lookup, and each lookup kerns AV by -200.
   - Right: -200, as HarfBuzz gives, since only the lookups of the text's script apply.
   - Seen: exit 0, with the A and the V merged into one blot. The mask is the same, pixel for pixel, as
     that of a font that kerns AV by -600.
4. **A stray line in a glyph, which has no ink, is reported as a stroke and shrinks the title.**
   - Input: `THE PEAR` in examples/pear.svg. The font's E has one more contour, of just the two on-curve
     points (600, -900) and (900, -700). It has no area, so it fills nothing.
   - Right: the same mask and report as the sample font gives, whose thinnest stroke is 3.65 mm. Rule 6
     says that the strokes are those in the mask, and NOTES.md that a line's ink fills its band.
   - Seen: exit 0. The first two rows are strokes of 0.00 mm, at (108.2, 136.9) and (61.5, 203.1), and
     there's no ink within 1.5 mm of either. Both lines leave the bottom third of their bands empty.
5. **Four more rare SVGs get ink where librsvg draws nothing,** like bug 4 of the first review.
   - Input: `A PEAR` in `<circle cx="50" cy="50" r="30"/>`, with the SVG namespace on the root, and any
     one of these:
     - `<path d="L100 0L100 100Z"/>`, which doesn't start with a move.
     - `<rect xmlns="urn:x" width="100" height="100"/>`, which isn't an SVG element.
     - `<rect width="100" height="100"/>` with `<style>rect{<![CDATA[fill:none]]>}</style>`.
     - That rect, with `<!DOCTYPE svg [<!ATTLIST rect fill CDATA "none">]>` before the root.
   - Right: ink only in the circle, or a refusal (rule 2).
   - Seen: exit 0, with ink outside the circle.

### For the owner to decide
- **Should the report give a thin join between two letters?** README.md says that it doesn't, but tight
  tracking makes such joins. `THE CURIOUS CASE OF THE MISSING PEAR` in the pear, with
  `--tracking -100 --dpi 600`, reports 2.03 mm as its thinnest. The mask has a neck of 0.41 mm at
  (101.3, 205.6).
- **Should a white background count as silhouette?** NOTES.md says so, but README.md doesn't, and
  exports often have one. With `<rect width="100" height="100" fill="white"/>` behind a black circle,
  the title fills the whole page, with exit 0.
- **Should `width` and `height` give the page when there's no viewBox?** In
  `<svg width="100" height="100">`, with the circle of bug 5 and
  `<rect x="150" width="100" height="100"/>`, the whole title goes in the rect, which is off the page.
- **Should a letter be kerned with a space?** NOTES.md just says that pairs are kerned. In a font that
  kerns a space and an A by -200, HarfBuzz applies that, and the mask of `I_AM` is as if it had no pair.
- **Should an SVG in another encoding be read?** A valid one that declares ISO-8859-1 is refused as
  "it isn't UTF-8 text" if it has an é in its `<title>`. NOTES.md doesn't list that refusal.

### What was tried, and found sound
- 3,000 runs with masks of 4 to 64 pixels across, most with no margin: no panic.
- The thinnest stroke of nearly 3,000 random letters, against the necks found in their masks. The only
  neck with no row was a cedilla that meets its letter at a point, as NOTES.md allows. In a sweep of the
  letters, digits and punctuation of 14 fonts, each 0.00 mm row was for a letter that has a point of
  about 20 degrees or less.
- Each line's distortion in 600 runs, against a scratch copy that measures along the bent outlines.
  The true figure was never more than 1.5% over the report's.
- Without `--tracking`, those runs gave the same masks and reports as 656bc70, from before the ticket.
- The margin as measured in 600 masks, from 0 to 10 mm, and that no two lines touched in them.
- Silhouettes of up to 100,000 points or 57,000 squares, and mosaics of triangles with hairline gaps
  at 72 to 1,200 dpi. All were quick, and the mosaics had no seam.
- A sonnet with its 14 forced lines in 11 silhouettes, ornaments at 2,400 dpi, a silhouette from a
  pipe, titles that look like options or aren't UTF-8, and odd numbers for `--width` and `--margin`.
