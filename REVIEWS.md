# Reviews

## 2027-01-09, at 56e5179
Unless it says otherwise, each case uses `-f examples/sample.ttf` and the default options. A shape
that's written out goes inside `<svg viewBox="0 0 100 100">…</svg>`. Use `--preview` to see it.

### Bugs, worst first
1. **In a rising or two-part silhouette, the words can read in the wrong order.**
   - Input: `MAN BITES DOG` in the banner
     `<rect y="44" width="100" height="12" transform="rotate(-40 50 50)"/>`.
   - Right: it reads MAN BITES DOG, as it does at `rotate(-30 50 50)`, or else it's refused. SPEC.md
     and rule 1 of NOTES.md ask for reading order.
   - Seen: exit 0, and the report lists MAN, BITES, DOG. In the mask the words run up the banner
     almost end to end, with DOG at the left and MAN at the right. It reads DOG BITES MAN.
   - Also: `THE CURIOUS CASE OF THE MISSING PEAR` in the two wings
     `<ellipse cx="25" cy="50" rx="23" ry="45"/><ellipse cx="75" cy="50" rx="23" ry="45"/>`. The left
     one reads THE CASE THE MISSING PEAR, and the right one CURIOUS OF.
   - Each line's middle is lower than the last one's, so the smaller rule in NOTES.md lets these by.
2. **A one-word title is refused by a silhouette that has plenty of room.**
   - Input: `DUNE`, `IT` or `A` in the hourglass `<path d="M20 0H80L53 50L80 100H20L47 50Z"/>`, which
     prints at 90 x 150 mm.
   - Right: a mask. Either half has room for the word, `DU^NE` fits, and README.md said that odd
     silhouettes still take a title.
   - Seen: exit 1, with "the title doesn't fit: every layout has a band whose guides cross". `DUNE` is
     also refused by the banner above, and by the feather
     `<ellipse cx="50" cy="50" rx="60" ry="12" transform="rotate(-55 50 50)"/>`.
3. **With a distressed font, the report takes minutes.**
   - Input: `OOO OOOOOOO OOOO OO OOO OOOOOOO OOOO` in examples/pear.svg at `--dpi 2400`. The font was
     made for this, to be like a worn rubber stamp. Its O is a box of 1100 x 1500 units with a counter,
     and has 400 separate round holes, each of 8 off-curve points and under 40 units across.
   - Right: seconds. README.md gives 0.5 s for a title of this length in the sample font.
   - Seen: the mask was written within 8 s, and the run ended after 167 s. At 600 dpi it took 41 s.
4. **A shape inside another shape's tag gets ink, though a viewer doesn't show it.** That's a faulty
   SVG, so it should be rare.
   - Input: `A PEAR` in `<circle cx="50" cy="50" r="20"><rect width="100" height="100"/></circle>`.
   - Right: ink only in the circle, which is all that librsvg draws, or a refusal (rule 2).
   - Seen: exit 0, and the title fills the whole page.

### For the owner to decide
These follow README.md or NOTES.md, but could hurt a user.
- **Should a very distorted layout win because it fills the shape?** `'ELIZABETH | I'` in
  examples/pear.svg scores 65, and its I is a flat bar. The same bands have a layout that scores 4.28,
  which isn't tried, as its lines are too uneven in size or fill too little.
- **Should a line have a least size?** When nothing fills the shape, any sliver will do.
  `'I | CLAUDIUS'` in the hourglass gives the I the top half, and CLAUDIUS 12 x 6 mm in a corner. In a
  strip 3 mm thick, six words came out as a speck, with strokes of 0.00 mm. Both exit with 0.
- **Should punctuation fill a line by itself?** `'WAR — PEACE'` in the pear draws the dash as a slab
  right across it. The dots of `'WAIT | ...'` in a rectangle become three blocks.
- **Should an accent with no composed form be placed by the font's anchors?** In DejaVu Sans Mono, the
  accent of `моло́ко` stands in a cell of its own after its letter, where HarfBuzz puts it on the о. In
  DejaVu Sans, the tone marks of `Ọ̀YỌ́` cut into the capitals.
- **Should tight tracking refuse a title?** This is the open question in NOTES.md. The ticket allows
  -500, and lighter fonts are refused well before the sample font is: `A Little Life` from about -280
  in DejaVu Sans, and -250 in its Condensed.
- **Is the wait for a tiny forced line bearable?** 120 words and then `| 1` took 51 s in the pear.

### What was tried, and found sound
- 2,500 random titles, silhouettes and options in 23 fonts: no panic, and none took over 10 s. For
  about 700 of the winners, a `|` at each break gave the same mask.
- 1,325 of those masks against librsvg's drawing of the silhouette, and 76 odd ways to write an SVG.
  The masks' differences that I looked at were hairline gaps and seams, closed as README.md says.
  Besides bug 4, the SVGs differed only in what NOTES.md gives, and in oddities such as `display:bogus`.
- Kerning of every ASCII pair against HarfBuzz in 22 DejaVu fonts. Tracking measured in the mask, with
  each kind of space, marks and invisible characters. The ends of its range, and bad numbers.
- The thinnest stroke of some 400 characters in each of 11 fonts, looking for false hairlines.
- 3,000 damaged or cut fonts and SVGs, an output that's a link to an input, a full disk, a mask given
  back as an input, and a mask of 65,535 x 39,321 pixels.
