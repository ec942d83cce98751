# pour

`pour` is a command for cover designers who want a title to fill a shape, such as a pear, a flame or a
whale. You give it the words, a font and a silhouette. It bends the letters to fill the silhouette,
with the line breaks that distort them least, and writes the title as a mask at print resolution. It
also reports the thinnest strokes, so that you can tell whether they'll print.

## Pouring a title
Run these two commands in this folder. The first builds the program, and the second pours a title into
the pear that's in examples/.

    stet release -o out/pour
    out/pour THE CURIOUS CASE OF THE MISSING PEAR -f examples/sample.ttf -s examples/pear.svg \
      -o out/mask.png --preview out/preview.png

Open out/preview.png to see the title in its pear. out/mask.png is the mask to use in your design, with
white letters on black. The command also prints this report:

    Mask: 1772 x 2569 pixels, 150.0 x 217.5 mm at 300 dpi
    Worst letter: E on line 1, with a distortion of 3.26
    Bands: 10584 tried, 527 rejected as their guides cross

    line  distortion  words
       1        3.26  THE
       2        3.10  CURIOUS
       3        3.22  CASE
       4        2.46  OF THE
       5        1.71  MISSING
       6        2.92  PEAR

    Thinnest strokes:
      mm  points  pixels  letter  line  x mm  y mm
    1.41    4.01    16.7       E     1  94.2  41.8
    1.46    4.14    17.3       T     1  55.9  41.5
    1.82    5.16    21.5       S     2  98.1  59.6
    1.94    5.49    22.9       C     2  47.8  60.8
    1.99    5.65    23.6       U     2  93.4  52.5

The first table gives each line's words, and how distorted its worst letter is, where 1 means not at
all. A *band* is the curved strip that one line fills, between an upper and a lower *guide*. The second
table says how wide the thinnest strokes are, and where to find them. [The report](#the-report) has more.

You always need `-f`, `-s` and `-o`, and the other options may be left out.

| Option | What it sets |
|-|-|
| `-f`, `--font` | The glyph outlines, as a TrueType (.ttf) font |
| `-s`, `--shape` | The silhouette, as an SVG file. examples/ has a pear, a flame and a whale |
| `-o`, `--out` | The mask: a gray PNG of the SVG's page, with white letters on black |
| `--preview` | A second PNG, with black letters in a gray silhouette |
| `--width` | The printed width of the page, 150 mm by default |
| `--dpi` | The resolution, 300 by default |
| `--margin` | Space to leave inside the silhouette, 1 mm by default |
| `--split` | As a last resort, split words into pieces of this many letters or more |
| `--tracking` | Thousandths of an em to add after each letter and space, from -500 to 1000. It's 0 by default |

## Where lines break
A line may break at a space, or after a hyphen (- or U+2010), an en dash or an em dash that has a
letter or digit on both sides, as in MOBY-DICK. Marks in the title say more:

| Mark | Meaning |
|-|-|
| `^`, or a soft hyphen | A line may break here |
| <code>&#124;</code> | A line must break here |
| `_` | A space where a line mustn't break |

`\^`, `\|`, `\_` and `\\` draw that character, and `\-` draws a hyphen that offers no break. Any other
backslash is refused, and so is a mark just before a combining accent.

Put the title in single quotes, since a shell has its own uses for `|`, `\`, `&` and sometimes `^`.
If it has an apostrophe, write that as `'\''`.

    pour() { out/pour "$@" -f examples/sample.ttf -s examples/pear.svg -o out/mask.png; }

    pour 'FRAN^KEN^STEIN | Mary Shelley'   # FRAN / KEN / STEIN / Mary / Shelley
    pour 'PRIDE &_PREJU^DICE'              # PRIDE / & PREJU / DICE
    pour 'CATCH\-22'                       # CATCH-22
    pour FRANKENSTEIN --split 3            # FRA / NKE / NST / EIN

Marks aren't drawn or shown in the report, and a break adds no hyphen. `^` and `|` take no room, so
pieces that share a line are spaced and kerned like the whole word. Marks and spaces in a row are one
place, with one space at most. There `|` outranks `_`, which outranks the rest. At either end of the
title they're ignored.

**A title can have 48 lines at most,** and a silhouette may have room for fewer. If no layout keeps
the forced breaks, the title doesn't fit.

`--split N` also lets a run of alphabetic letters break anywhere, so long as each of its pieces has
N letters or more. An accent stays with its letter, and isn't counted. A word with `^`, a soft hyphen
or `|` inside it isn't split further. If the winner without `--split` has a distortion of 5 or less,
it stands, whether it has the whole silhouette or a part. Otherwise, or if there's none, there's a
second search with these breaks, whose winner is kept if it's less distorted. If that winner has a
letter that would leave no ink, the run is refused, even where the layout without `--split` could be
drawn. `--split` never breaks a word just to fill the whole silhouette. For that, type `^` or `|`.

To keep a layout that you like, add a `|` at each of its breaks and leave out `--split`. Leave any
spaces in, and the mask will be the same.

## Tighter or looser letters
`--tracking N` adds N thousandths of the font's em after each letter and each space, on top of the
kerning and before the title is bent. A negative N takes that much away. Try `--tracking -60` to show
the silhouette better, or `--tracking 200` for foil or a stencil. The layout is chosen for the tracked
title, so the breaks may change, and so may whether `--split` is needed.

Two letters with a space between them get it twice, whether that's a plain space, a no-break space or
`_`. Hyphens, digits and punctuation count as letters, and a letter and its accents count as one.
`^`, `|` and invisible characters add none, and nothing is added at the ends of a line.

Tight letters may touch or overlap, but **they're never put out of order.** Where the tracking would
pull a letter back as far as the one before it, the line has to break between them. If it can't, the
title doesn't fit. In the sample font, the j of ij is pulled back from -285, and a letter after an I
from about -375.

## Where lines go
Two rules hold for every layout:
- **No line steps too far left.** If a band both starts and ends further left than the band before it,
  it lies under that band for at least two thirds of the narrower one's width.
- **No line is a speck.** Every band has at least a twentieth of its due. That's the whole silhouette's
  area inside the margin, times its line's share of the title's length.

They ask no more than that. A line may step any distance to the right, or hop to another island there,
and a short line may sit over the far end of a long one. A line with a twentieth of its due is still
small. So look at the preview if the silhouette is steep or in pieces.

The lines share out the whole silhouette if any layout of it keeps the rules. Otherwise the title takes
a good part of it, under the same rules, as `DUNE` does in a steep banner. The second search of
`--split` makes that choice afresh. Only if no search finds a layout does the title not fit. An
unbroken word never fits a silhouette that has no place with a twentieth of its area, such as a mosaic
of 36 tiles.

## The report
A letter's *distortion* is the most that it's stretched, anywhere and in any direction, divided by
the least. One that's only resized scores 1, and those at the ends of a curved line often score 3.

A *stroke* is ink between two sides that are within 20 degrees of parallel in the bent letter, or a
*waist* at any angle. That's a place where the ink narrows and then widens again, as where the bowl
of an a joins its stem. Its width is the shortest straight line across the ink there, and its place
is the middle of that line. A letter's row gives its thinnest stroke of either kind.

A bump or a kink in one side isn't a waist. A tip isn't a stroke, however sharp the bending makes
it. The limit is 20 degrees: a point that the font itself draws sharper than that still counts, and
can be reported as a stroke of almost no width.

Each letter is measured by itself, even where it overlaps another. So a thin tail that's buried in
the next letter gets a row, and the join between two letters doesn't.

## Stretched silhouettes
If an SVG has a viewBox and `preserveAspectRatio="none"`, its page and shapes are stretched to the
proportions of its `width` and `height`. Each may be a plain number, or in px, pt, pc, mm, cm or in, at
96 px to the inch. If either is missing, `auto` or a percentage, nothing is stretched. Anything else
there is refused. The printed size still comes from `--width`.

## Gaps in the silhouette
A gap with silhouette on both sides is closed if it's less than 0.05 mm across in print, whether
it's between two shapes or within one. It's then part of the silhouette: ink may cross it, it has no
margin, and the preview doesn't show it. A gap of 0.1 mm or more stays open. One in between may go
either way, and so may the very tip of a notch. Nothing else is added.

## Watch out for these
- **A white background counts as silhouette,** like any other fill, so the title would fill the page.
  Take it out of the SVG.
- **A faulty SVG may be read unlike a viewer,** as when one shape is inside another's tag. Ink can then
  land where the viewer shows nothing. `--preview` shows the silhouette that was read.
- **Distressed fonts, and long texts in some shapes, take minutes.** A font with hundreds of holes in a
  letter is slow to measure. An arch or a mosaic can take over a minute for 250 words.
- **A pair that a font kerns separately for several scripts is kerned too much,** once for each script,
  so its letters may merge.

## Exit codes and speed
The command exits with 0 once it has written the mask and the report. It exits with 1 if the title
doesn't fit, 2 for bad input, and 3 if it can't write its output.

On four cores, the first example's title takes about 0.1 s at 600 dpi, and 0.5 s at 2,400. In the
pear, a title of 250 words takes about 2 s, and one of 500 about 13 s. Each piece of a word counts as
a word, so 500 letters take about 17 s with `--split 1`. It's also slow to force a line that's under
about 1/200 of the title: a lone I after 40 words takes 5 s, and after 100 words 40 s. Very tight
tracking can force such a line too. A few words that have to take a part of the silhouette need about
0.5 s and 300 MB.

## What is proved, and what is only tested
The compiler proves some of the program's rules for every input. The rest are only tested, on chosen
cases and on random ones. The proofs are about runs that finish. Apart from the one about fonts, they
don't rule out a crash, and none shows that a title which could fit is never refused.

### The letters and their order
It's proved that each visible character of the title is set once, in order, and bent into its own
line's band. Marks, and the backslashes that escape them, are left out. It's proved that lines break at
every `|` and wherever tracking pulls a letter back, that they otherwise break only where the title or
`--split` allows, and that none of those places is kept from the search.

Finding those places, how near two splits can be, and how far tracking moves each letter are only
tested, against a separate statement of the rules. It's also only tested that a letter has the right
outline and lands to the right of the one before it, that tracked letters span their band, that marks
take no room and keep the kerning, and that bad marks are refused.

### Where the lines go
It's proved that no line steps too far left and none is a speck, in the whole silhouette or in a part,
and that each line passes a test for being lower than the one before it. It's proved that a band is
rejected, before any letter is bent into it, exactly when its guides fail the test for crossing. Guides
that pass don't meet at their ends, or at evenly spaced points along them.

It's only tested that guides can't cross between those points, and that a line which passes as lower
really is. So is the measuring of bands' ends, areas and lengths, and that the margin is kept.

### Which layout wins
The search has several *standards* for how well the lines have to fill the silhouette. It's proved that
no letter is more distorted than the winner's score, and that no layout that was tried has a better
score while meeting the same standard. A lower standard is only used if no layout was good enough at a
higher one. So a very distorted layout can beat one that fills the shape badly, and the lowest standard
allows any line that isn't a speck.

It's proved that each search takes a part of the silhouette just when it finds no layout of the whole,
and finds one of a part. It's proved that `--split` changes the layout just when there was none without
it, or one worse than 5, and the second search's winner is less distorted. Otherwise the ink is the
same, and so is all that the report is made from. That winner may still be refused, if one of its
letters would leave no ink.

Which bands and parts are tried, the standards themselves, measuring distortion and breaking ties are
only tested. So is the promise that a `|` at each of a winner's breaks gives the same mask. Tests also
show that odd silhouettes take a title of three words, and that a short title fits any silhouette with
a twelfth of its room in one square. The search is skipped or cut short for a title that needs over 48
lines, or that has a letter pulled back where no line can break. Those refusals, and the reason that's
given when a title doesn't fit, are only tested.

### The mask
It's proved that the mask has the ink of every bent letter, and no other ink. Two more rules are checked
on every run, with a proof that no mask gets past the check. The first is that every pixel with any ink
is wholly inside the silhouette, as that's drawn at the mask's resolution with its hairline gaps closed.
Ink is never cut off to achieve that. The second is that every letter leaves some ink, though that may
be just one faint pixel.

Filling a letter and writing the PNG file are only tested. So is the rule that bent curves stay within
a twentieth of a pixel of the true ones, at any size.

### The report's figures
The stroke widths, and the rest of what's printed, are only tested. The tests compare the widths with
known shapes, with the mask's pixels and with a slow search. They try short joins, blunt joins and
waists in random bands, and check that tips aren't taken for strokes.

### Your files
It's proved that no file is written until the whole title has been inked, and none by a run that exits
with 1 or 2. When a run succeeds, the last file that it saved is the PNG of that ink, at `--out`. No file
is written unless the system has said that it's neither the font nor the silhouette, though it's only
tested that the system sees through links.

It's proved that no font, however damaged, can crash the code that reads it, or make it keep more
kerning subtables than the font has bytes. That doesn't cover bending and measuring its letters, and
there's no proved limit on time or on other uses of memory.

That fonts and SVG files are read correctly is only tested. The tests check that a glyph's contour on
one straight line changes nothing, that an SVG's hidden shapes are left out or the file is refused, and
that a page is stretched as a viewer would stretch it. They also check that shapes which share a curve
leave no seam, that gaps under 0.05 mm are closed, and that gaps of 0.1 mm and smooth borders are left
exactly as drawn, from 1 to 10,000 dpi.

## Changing the program
Start reading at src/pouring.stet, which does the whole job. src/layout.stet has the rules of a layout,
and src/searching.stet finds the best one. NOTES.md lists the rules that must always hold, and the
smaller ones that this page leaves out. To check a change, run `stet prove --thorough` and then
`stet test --thorough --scripts`.
