# pour

Pours a title into a silhouette. It tries every way to break the lines, divides the shape into
curved bands, bends each letter's outline between its band's two guides, and fills the result at
print resolution. It writes the title mask, and prints a report with the thinnest strokes.

    stet release -o out/pour
    out/pour THE CURIOUS CASE OF THE MISSING PEAR -f examples/sample.ttf -s examples/pear.svg \
      -o out/mask.png --preview out/preview.png

That prints:

    Mask: 1772 x 2569 pixels, 150.0 x 217.5 mm at 300 dpi
    Worst letter: E on line 1, with a distortion of 3.26
    Bands: 10584 tried, 527 rejected as their guides cross

    line  distortion  words
       1        3.26  THE
       2        3.10  CURIOUS
       3        3.22  CASE
       4        2.46  OF THE
       5        1.71  MISSING
       6        2.92  PEAR

    Thinnest strokes:
      mm  points  pixels  letter  line  x mm  y mm
    1.42    4.02    16.8       E     1  94.1  41.7
    1.46    4.15    17.3       T     1  55.9  41.5
    1.82    5.17    21.5       S     2  98.1  59.5
    1.94    5.49    22.9       C     2  48.0  60.3
    2.00    5.66    23.6       U     2  93.4  52.6

| Option | |
|-|-|
| `-f`, `--font` | The glyph outlines, as a TrueType (.ttf) font |
| `-s`, `--shape` | The silhouette, as an SVG file. examples/ has a pear, a flame and a whale |
| `-o`, `--out` | The mask: a gray PNG of the SVG's page, with white letters on black |
| `--preview` | A second PNG, with black letters in a gray silhouette |
| `--width` | The printed width of the page, 150 mm by default |
| `--dpi` | The resolution, 300 by default |
| `--margin` | Space to leave inside the silhouette, 1 mm by default |

A letter's *distortion* is the most that it's stretched, anywhere and in any direction, divided by
the least. One that's only resized scores 1, and those at the ends of a curved line often score 3.

A *stroke* is ink between two sides that are within 20 degrees of parallel in the bent letter. A
waist counts, as where the arch of an n joins its stem. A tip doesn't, however sharp the bending
makes it. The limit is 20 degrees: a point that the font itself draws sharper than that still counts,
and can be reported as a stroke of almost no width.

It exits with 1 if the title doesn't fit, 2 for bad input, and 3 if it can't write its output.

On four cores, that title takes about 0.1 s at 600 dpi, and 0.5 s at 2,400. A title of 250 words
takes under 2 s, and one of 500 about 10 s.

## How sure it is
**Proved**
- The letters that are set and then bent are the title's visible characters, each once and in order.
  That they land in reading order on the page is only tested.
- No band can be made from guides that fail the test for crossing, and letters are only bent into
  bands. That this test catches every crossing is only tested.
- Of the best layouts for each way of curving the bands, the least distorted is picked. Finding each
  of those, and measuring distortion, are only tested.
- No file is written until the whole title has been inked.
- No font, however damaged, can crash the code that reads it.

**Checked on every run**
- Every pixel that has any ink is wholly inside the silhouette. Ink is never cut off to achieve that.
- Every letter leaves some ink.

**Only tested**
- The winner, against a full list of the layouts tried.
- Bent curves stay within a twentieth of a pixel of the true ones.
- Filling, against a count of points, and stroke widths, against known shapes and the mask's pixels.
- Telling tips from strokes and joins, on drawn shapes and the sample font's letters in random bands.
- Reading SVG files and fonts correctly, writing PNG files, and refusing to overwrite an input.

src/pouring.stet is the place to start reading. NOTES.md has the decisions and the smaller rules.
