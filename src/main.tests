// These tests run the real main on a simulated machine.
import server/scenarios { CommandResult, read_file_bytes, run_command }
import ./helpers { sample_font }
import ./tiny_font { Stray }

const pear: Str = embed "../examples/pear.svg"
const strip = "<svg><path d='M0 0L50 80V100L0 20Z'/></svg>"

// No part of it has a twentieth of the area.
const thread = "<svg><path d='M0 0L50 92V100L0 8Z'/></svg>"

const banner = "<svg viewBox='0 0 100 100'>"
  + "<rect y='44' width='100' height='12' transform='rotate(-40 50 50)'/></svg>"

// A page that's filled from edge to edge.
fn box(across: Int, down: Int, attributes: Str = "") -> Text {
  "<svg viewBox='0 0 {across} {down}' {attributes}><rect width='{across}' height='{down}'/></svg>"
}

const wide_box = box(3, 1)

// How a run ended, and what it left in out.png and preview.png.
data Outcome { ended: CommandResult, mask: List<u8>?, preview: List<u8>? }

// Runs a command line on a new machine that has shape.svg and font.ttf. No run may change those.
fn run_tool(command_line: Str, shape: Str, typeface: [u8] = sample_font) -> Outcome {
  files: List<(Str, [u8])> = [("shape.svg", shape), ("font.ttf", typeface)]
  var outcome: Outcome? = none
  scenarios.run(main, autostart: false, files: files, () => {
    ended = run_command(command_line)
    for (name, contents) in files { expect read_file_bytes(name) == contents }
    outcome = Outcome {
      ended,
      mask: read_file_bytes("out.png"),
      preview: read_file_bytes("preview.png"),
    }
  })

  outcome else panic("the scene has run")
}

fn pour_title(arguments: Str, shape: Str, typeface: [u8] = sample_font) -> Outcome {
  run_tool("{arguments} -f font.ttf -s shape.svg -o out.png", shape, typeface)
}

// Pours a title with no margin.
fn expect_report(arguments: Str, shape: Str, typeface: [u8], report: Str) {
  expect pour_title("{arguments} --margin 0", shape, typeface).ended
    == CommandResult { stdout: report }
}

fn refusal(exit_code: Int, message: Str) -> Outcome {
  ended = CommandResult { exit_code, stderr: "pour: {message}\n" }
  Outcome { ended, mask: none, preview: none }
}

// The line is 22.8 pixels high, and the font's bars are 291 of its 1,493 units: 4.4 pixels.
const hill_report = """
  Mask: 90 x 30 pixels, 25.4 x 8.5 mm at 90 dpi
  Worst letter: L on line 1, with a distortion of 1.13
  Bands: 9 tried, 0 rejected as their guides cross

  line  distortion  words
     1        1.13  HILL

  Thinnest strokes:
    mm  points  pixels  letter  line  x mm  y mm
  1.23    3.50     4.4       H     1   3.0   4.1
  1.23    3.50     4.4       L     1  14.8   6.8
  1.23    3.50     4.4       L     1  21.1   6.8
  1.84    5.22     6.5       I     1  10.2   1.1

  """

test "the mask is written at its printed size, and the report is printed" with scenarios {
  ran = pour_title("HILL --width 25.4 --dpi 90", wide_box)
  expect ran.ended == CommandResult { stdout: hill_report }
  expect (ran.mask?.be32(16), ran.mask?.be32(20)) == (90, 30)
}

test "a run with the wrong files says why, and changes none" with scenarios {
  (files, message) = each(
    ("-f font.ttf -s none.svg -o out.png", "\"none.svg\": no such file or folder"),
    ("-f shape.svg -s shape.svg -o out.png", "shape.svg: it isn't a TrueType font"),
    ("-f font.ttf -s shape.svg -o ./shape.svg", "./shape.svg is one of the inputs"),
    ("-f font.ttf -s shape.svg -o font.ttf", "font.ttf is one of the inputs"),
    ("-f font.ttf -s shape.svg -o out.png --preview shape.svg", "shape.svg is one of the inputs"),
  )

  expect run_tool("A {files} --dpi 20", wide_box) == refusal(2, message)
}

test "a run with a bad title or silhouette says why, and changes no file" with scenarios {
  (typed, shape, message) = each<(Str, Str, Str)>(
    ("A", "<svg>", "shape.svg: line 1: <svg> is never closed"),
    ("AΩ", wide_box, "the font has no outline for Ω (U+03A9)"),
    (
      `'A\B'`,
      wide_box,
      "a backslash in the title has to be followed by ^, |, _, - or another backslash",
    ),
    ("'E^\u{301}'", wide_box, "a mark in the title can't come just before a combining accent"),
    ("", wide_box, "the title has no letters"),
  )

  expect pour_title("{typed} --dpi 20", shape) == refusal(2, message)
}

test "a run whose title doesn't fit says why, and changes no file" with scenarios {
  no_room = "the silhouette has no room inside the margin"
  unkept = "no layout keeps its forced breaks (|)"
  jumbled = "--tracking would put the letters of FILM out of order"
  too_tight = "no layout keeps its letters in order with this --tracking"
  (arguments, shape, reason) = each<(Text, Str, Text)>(
    ("A --margin 30", wide_box, no_room),
    (
      "A",
      thread,
      "every layout has a band whose guides cross, or a line that's too small or out of order",
    ),
    ("'A|A' --margin 30", wide_box, "{unkept}, as {no_room}"),
    ("'{"A|".repeat(49)}'", wide_box, "{unkept}, as they make 49 lines and the most is 48"),
    ("'A|A'", thread, unkept),
    ("THE FILM --tracking -400", wide_box, jumbled),
    ("FILM --tracking -400 --split 3", wide_box, jumbled),
    ("FILM --tracking -400 --margin 30", wide_box, no_room),
    ("I I --tracking -400", thread, too_tight),
    ("{"I ".repeat(49)} --tracking -400", wide_box, too_tight),
  )

  expect pour_title("{arguments} --dpi 20", shape) == refusal(1, "the title doesn't fit: {reason}")
}

test "a triangle has no row however it's stretched, and the table keeps its heading"
    with scenarios {
  expect_report("A --width 20 --dpi 254", box(1, 2), tiny_font.narrow(), """
    Mask: 200 x 400 pixels, 20.0 x 40.0 mm at 254 dpi
    Worst letter: A on line 1, with a distortion of 1.01
    Bands: 9 tried, 0 rejected as their guides cross

    line  distortion  words
       1        1.01  A

    Thinnest strokes:
    mm  points  pixels  letter  line  x mm  y mm

    """)

  expect_report("A --width 10 --dpi 254", box(1, 20), tiny_font.narrow(), """
    Mask: 100 x 2000 pixels, 10.0 x 200.0 mm at 254 dpi
    Worst letter: A on line 1, with a distortion of 11.59
    Bands: 9 tried, 0 rejected as their guides cross

    line  distortion  words
       1       11.59  A

    Thinnest strokes:
    mm  points  pixels  letter  line  x mm  y mm

    """)

  expect_report("A --width 100 --dpi 254", box(10, 1), tiny_font.narrow(), """
    Mask: 1000 x 100 pixels, 100.0 x 10.0 mm at 254 dpi
    Worst letter: A on line 1, with a distortion of 20.78
    Bands: 9 tried, 0 rejected as their guides cross

    line  distortion  words
       1       20.78  A

    Thinnest strokes:
    mm  points  pixels  letter  line  x mm  y mm

    """)

  expect_report("A --width 20 --dpi 254", box(1, 3), tiny_font.narrow(), """
    Mask: 200 x 600 pixels, 20.0 x 60.0 mm at 254 dpi
    Worst letter: A on line 1, with a distortion of 1.53
    Bands: 9 tried, 0 rejected as their guides cross

    line  distortion  words
       1        1.53  A

    Thinnest strokes:
    mm  points  pixels  letter  line  x mm  y mm

    """)
}

test "a bar's row is its waist, and not the corner of its slanted top" with scenarios {
  expect_report("X --width 1.4 --dpi 12700", box(1, 3), tiny_font.narrow(), """
    Mask: 700 x 2100 pixels, 1.4 x 4.2 mm at 12700 dpi
    Worst letter: X on line 1, with a distortion of 1.02
    Bands: 9 tried, 0 rejected as their guides cross

    line  distortion  words
       1        1.02  X

    Thinnest strokes:
      mm  points  pixels  letter  line  x mm  y mm
    0.82    2.33   411.0       X     1   0.7   2.1

    """)

  expect_report("X --width 0.2 --dpi 12700", box(1, 20), tiny_font.narrow(), """
    Mask: 100 x 2000 pixels, 0.2 x 4.0 mm at 12700 dpi
    Worst letter: X on line 1, with a distortion of 7.73
    Bands: 9 tried, 0 rejected as their guides cross

    line  distortion  words
       1        7.73  X

    Thinnest strokes:
      mm  points  pixels  letter  line  x mm  y mm
    0.10    0.29    51.6       X     1   0.1   2.0

    """)

  expect_report("XA --width 0.2 --dpi 12700", box(1, 20), tiny_font.narrow(), """
    Mask: 100 x 2000 pixels, 0.2 x 4.0 mm at 12700 dpi
    Worst letter: A on line 1, with a distortion of 23.95
    Bands: 9 tried, 0 rejected as their guides cross

    line  distortion  words
       1       23.95  XA

    Thinnest strokes:
      mm  points  pixels  letter  line  x mm  y mm
    0.03    0.09    16.6       X     1   0.0   2.0

    """)
}

test "a squeezed hourglass's waist is a stroke, though the font draws its sides at an angle"
    with scenarios {
  expect_report("H --width 0.2 --dpi 1270", box(1, 20), tiny_font.narrow(), """
    Mask: 10 x 200 pixels, 0.2 x 4.0 mm at 1270 dpi
    Worst letter: H on line 1, with a distortion of 7.73
    Bands: 9 tried, 0 rejected as their guides cross

    line  distortion  words
       1        7.73  H

    Thinnest strokes:
      mm  points  pixels  letter  line  x mm  y mm
    0.05    0.15     2.6       H     1   0.1   2.0

    """)
}

test "a short bridge between two blocks is the thinnest stroke" with scenarios {
  report = pour_title("B", box(1, 1), tiny_font.narrow()).ended.stdout
  expect report.lines().last() == "1.23    3.48    14.5       B     1  74.4  74.4"
}

test "a blunt waist is a stroke, from a corner to a side or to another corner" with scenarios {
  expect_report("M --width 68 --dpi 254", box(4, 1), tiny_font.blunt(), """
    Mask: 680 x 170 pixels, 68.0 x 17.0 mm at 254 dpi
    Worst letter: M on line 1, with a distortion of 2.69
    Bands: 9 tried, 0 rejected as their guides cross

    line  distortion  words
       1        2.69  M

    Thinnest strokes:
      mm  points  pixels  letter  line  x mm  y mm
    4.18   11.86    41.8       M     1  34.0  14.8

    """)

  expect_report("X --width 30 --dpi 254", box(1, 1), tiny_font.blunt(), """
    Mask: 300 x 300 pixels, 30.0 x 30.0 mm at 254 dpi
    Worst letter: X on line 1, with a distortion of 1.06
    Bands: 9 tried, 0 rejected as their guides cross

    line  distortion  words
       1        1.06  X

    Thinnest strokes:
      mm  points  pixels  letter  line  x mm  y mm
    4.97   14.09    49.7       X     1  15.0  15.8

    """)

  expect_report("Z --width 27 --dpi 254", box(1, 1), tiny_font.blunt(), """
    Mask: 270 x 270 pixels, 27.0 x 27.0 mm at 254 dpi
    Worst letter: Z on line 1, with a distortion of 1.00
    Bands: 9 tried, 0 rejected as their guides cross

    line  distortion  words
       1        1.00  Z

    Thinnest strokes:
      mm  points  pixels  letter  line  x mm  y mm
    7.01   19.88    70.1       Z     1  12.8  16.6

    """)

  expect_report("MAX --width 117 --dpi 254", box(3, 1), tiny_font.blunt(), """
    Mask: 1170 x 390 pixels, 117.0 x 39.0 mm at 254 dpi
    Worst letter: M on line 1, with a distortion of 1.03
    Bands: 9 tried, 0 rejected as their guides cross

    line  distortion  words
       1        1.03  MAX

    Thinnest strokes:
      mm  points  pixels  letter  line  x mm  y mm
    6.05   17.14    60.5       M     1  19.0  35.6
    6.22   17.63    62.2       X     1  98.0  20.5

    """)
}

fn report_of_a(dpi: Dpi, pixels: Int, distortion: Str) -> Text {
  """
    Mask: {pixels} x {pixels} pixels, 20.0 x 20.0 mm at {dpi} dpi
    Worst letter: A on line 1, with a distortion of {distortion}
    Bands: 9 tried, 0 rejected as their guides cross

    line  distortion  words
       1        {distortion}  A

    Thinnest strokes:
    mm  points  pixels  letter  line  x mm  y mm

    """
}

fn on_small_page(figures: Str) -> Text { "<svg viewBox='0 0 20 20'>{figures}</svg>" }

const plug = "<path fill-rule='evenodd' d='M0 0H20V20H0Z M5 5H15V15H5Z'/>"
  + "<rect x='5.01' y='5.02' width='9.97' height='9.97'/>"

const recut = "<path fill-rule='evenodd' d='M0 0H20V20H0Z M2 16C6 0 18 0 18 16Z'/>"
  + "<path d='M2 16C4 8 8 4 11.5 4C15 4 18 8 18 16Z'/>"

const hair = "<path d='M-1 -1H4L16 21H-1Z'/>" + "<path d='M4.05 -1H21V21H16.05Z'/>"

test "a square with a hairline gap takes a title just as a whole one does" with scenarios {
  (figures, dpi, pixels) = each((plug, 254, 200), (recut, 254, 200), (hair, 2540, 2000))
  arguments = "A --preview preview.png --width 20 --dpi {dpi} --margin 0"
  ran = pour_title(arguments, on_small_page(figures), tiny_font.blunt())
  expect ran.ended == CommandResult { stdout: report_of_a(dpi, pixels, "2.00") }
  expect ran == pour_title(arguments, box(20, 20), tiny_font.blunt())
}

test "a slit of 0.1 mm keeps the title to one side" with scenarios {
  slit = "<rect width='15' height='20'/>" + "<rect x='15.1' width='4.9' height='20'/>"
  report = report_of_a(254, 200, "1.49")
  expect_report("A --width 20 --dpi 254", on_small_page(slit), tiny_font.blunt(), report)
}

test "a line breaks after a hyphen" with scenarios {
  expect_report("VAV-AAAA --width 40 --dpi 254", box(400, 400), tiny_font.triangles(), """
    Mask: 400 x 400 pixels, 40.0 x 40.0 mm at 254 dpi
    Worst letter: A on line 2, with a distortion of 1.22
    Bands: 10170 tried, 0 rejected as their guides cross

    line  distortion  words
       1        1.20  VAV-
       2        1.22  AAAA

    Thinnest strokes:
    mm  points  pixels  letter  line  x mm  y mm

    """)
}

test "an escaped hyphen or bar is drawn, and offers no break" with scenarios {
  expect_report(
    "'VVV AAA\\-A\\|AA' --width 30 --dpi 254",
    box(300, 600),
    tiny_font.triangles(),
    """
      Mask: 300 x 600 pixels, 30.0 x 60.0 mm at 254 dpi
      Worst letter: V on line 1, with a distortion of 2.73
      Bands: 10584 tried, 0 rejected as their guides cross

      line  distortion  words
         1        2.73  VVV
         2        2.68  AAA-A|AA

      Thinnest strokes:
      mm  points  pixels  letter  line  x mm  y mm

      """,
  )
}

test "lines may break at ^ and at a soft hyphen, which aren't shown" with scenarios {
  expect_report(
    "'V^AV^VA\u{ad}AAAAAA' --width 30 --dpi 254",
    box(300, 600),
    tiny_font.triangles(),
    """
      Mask: 300 x 600 pixels, 30.0 x 60.0 mm at 254 dpi
      Worst letter: A on line 3, with a distortion of 1.68
      Bands: 10584 tried, 0 rejected as their guides cross

      line  distortion  words
         1        1.15  VAV
         2        1.10  VA
         3        1.68  AAAAAA

      Thinnest strokes:
      mm  points  pixels  letter  line  x mm  y mm

      """,
  )
}

test "_ keeps two words on a line" with scenarios {
  expect_report("'AV_VV AAAAA' --width 40 --dpi 254", box(400, 500), tiny_font.triangles(), """
    Mask: 400 x 500 pixels, 40.0 x 50.0 mm at 254 dpi
    Worst letter: A on line 2, with a distortion of 1.85
    Bands: 10170 tried, 0 rejected as their guides cross

    line  distortion  words
       1        1.80  AV VV
       2        1.85  AAAAA

    Thinnest strokes:
    mm  points  pixels  letter  line  x mm  y mm

    """)
}

test "a word isn't broken just to improve a line that isn't the worst" with scenarios {
  expect_report(
    "'VV^VV AV AAAAAAAAA' --width 30 --dpi 254",
    box(300, 600),
    tiny_font.triangles(),
    """
      Mask: 300 x 600 pixels, 30.0 x 60.0 mm at 254 dpi
      Worst letter: A on line 3, with a distortion of 2.79
      Bands: 10584 tried, 0 rejected as their guides cross

      line  distortion  words
         1        2.18  VVVV
         2        1.35  AV
         3        2.79  AAAAAAAAA

      Thinnest strokes:
      mm  points  pixels  letter  line  x mm  y mm

      """,
  )
}

test "lines break at every |, but for those at the ends" with scenarios {
  expect_report(
    "'|VVV | | AV|AAA A|' --width 40 --dpi 254",
    box(400, 400),
    tiny_font.triangles(),
    """
      Mask: 400 x 400 pixels, 40.0 x 40.0 mm at 254 dpi
      Worst letter: A on line 3, with a distortion of 1.82
      Bands: 10170 tried, 0 rejected as their guides cross

      line  distortion  words
         1        1.78  VVV
         2        1.78  AV
         3        1.82  AAA A

      Thinnest strokes:
      mm  points  pixels  letter  line  x mm  y mm

      """,
  )
}

test "a winner with a distortion of 5 or less isn't split" with scenarios {
  expect_report("AAAAAAA --width 40 --dpi 254 --split 2", box(400, 440), tiny_font.triangles(), """
    Mask: 400 x 440 pixels, 40.0 x 44.0 mm at 254 dpi
    Worst letter: A on line 1, with a distortion of 4.90
    Bands: 9 tried, 0 rejected as their guides cross

    line  distortion  words
       1        4.90  AAAAAAA

    Thinnest strokes:
    mm  points  pixels  letter  line  x mm  y mm

    """)
}

test "one that's worse is split, into pieces that are long enough" with scenarios {
  expect_report(
    "AV-VVVVAAAAA --width 20 --dpi 254 --split 3",
    box(200, 800),
    tiny_font.triangles(),
    """
      Mask: 200 x 800 pixels, 20.0 x 80.0 mm at 254 dpi
      Worst letter: A on line 4, with a distortion of 1.87
      Bands: 10584 tried, 0 rejected as their guides cross

      line  distortion  words
         1        1.82  AV-
         2        1.82  VVV
         3        1.82  VAA
         4        1.87  AAA

      Thinnest strokes:
      mm  points  pixels  letter  line  x mm  y mm

      """,
  )
}

test "the first search stands if splitting does no better, and its bands are reported"
    with scenarios {
  plain = pour_title("II --dpi 20 --margin 10", wide_box)
  expect plain.ended.stdout.contains("distortion of 5.79")
  expect plain.ended.stdout.contains("Bands: 9 tried")
  expect pour_title("II --dpi 20 --margin 10 --split 1", wide_box) == plain
}

test "a word takes a part of the silhouette, though splitting it would let it take the whole"
    with scenarios {
  plain = pour_title("ABC --dpi 20", strip)
  expect plain.ended.stdout.lines()[5].ends_with(" ABC")
  expect pour_title("ABC --dpi 20 --split 1", strip) == plain
}

test "a word that's readable in a part isn't split to fill the whole" with scenarios {
  expect_report("VVV --split 1 --width 50 --dpi 254", banner, tiny_font.triangles(), """
    Mask: 500 x 500 pixels, 50.0 x 50.0 mm at 254 dpi
    Worst letter: V on line 1, with a distortion of 2.98
    Bands: 81 tried, 0 rejected as their guides cross

    line  distortion  words
       1        2.98  VVV

    Thinnest strokes:
    mm  points  pixels  letter  line  x mm  y mm

    """)
}

test "two words that are readable in a part aren't split" with scenarios {
  set_time_limit(120s)
  expect_report("AAAA AAAA --split 2 --width 50 --dpi 254", banner, tiny_font.triangles(), """
    Mask: 500 x 500 pixels, 50.0 x 50.0 mm at 254 dpi
    Worst letter: A on line 2, with a distortion of 3.24
    Bands: 92582 tried, 4730 rejected as their guides cross

    line  distortion  words
       1        3.19  AAAA
       2        3.24  AAAA

    Thinnest strokes:
    mm  points  pixels  letter  line  x mm  y mm

    """)
}

test "a word with a distortion of just under 5 in a part isn't split" with scenarios {
  expect_report("AAAAAAAA --split 2 --width 50 --dpi 254", strip, tiny_font.triangles(), """
    Mask: 500 x 1000 pixels, 50.0 x 100.0 mm at 254 dpi
    Worst letter: A on line 1, with a distortion of 4.92
    Bands: 81 tried, 0 rejected as their guides cross

    line  distortion  words
       1        4.92  AAAAAAAA

    Thinnest strokes:
    mm  points  pixels  letter  line  x mm  y mm

    """)
}

test "a part with a distortion of over 5 stands if the splits fill the whole and do no better"
    with scenarios {
  expect_report(
    "AAAAAAAAAAAAAAAAAAAA --split 7 --width 50 --dpi 254",
    banner,
    tiny_font.triangles(),
    """
      Mask: 500 x 500 pixels, 50.0 x 50.0 mm at 254 dpi
      Worst letter: A on line 1, with a distortion of 5.20
      Bands: 81 tried, 0 rejected as their guides cross

      line  distortion  words
         1        5.20  AAAAAAAAAAAAAAAAAAAA

      Thinnest strokes:
      mm  points  pixels  letter  line  x mm  y mm

      """,
  )
}

test "a part with a distortion of over 5 loses to splits that fill the whole and do better"
    with scenarios {
  expect_report("AAAAAAAAAA --split 2 --width 50 --dpi 254", strip, tiny_font.triangles(), """
    Mask: 500 x 1000 pixels, 50.0 x 100.0 mm at 254 dpi
    Worst letter: A on line 2, with a distortion of 3.79
    Bands: 10353 tried, 7969 rejected as their guides cross

    line  distortion  words
       1        3.53  AAA
       2        3.79  AAAA
       3        3.53  AAA

    Thinnest strokes:
    mm  points  pixels  letter  line  x mm  y mm

    """)
}

test "the search with splits takes a part if the whole has no layout" with scenarios {
  set_time_limit(120s)
  expect_report("AAAAAAAAAA --split 4 --width 50 --dpi 254", strip, tiny_font.triangles(), """
    Mask: 500 x 1000 pixels, 50.0 x 100.0 mm at 254 dpi
    Worst letter: A on line 1, with a distortion of 3.22
    Bands: 92986 tried, 11519 rejected as their guides cross

    line  distortion  words
       1        3.22  AAAA
       2        3.05  AAAAAA

    Thinnest strokes:
    mm  points  pixels  letter  line  x mm  y mm

    """)
}

test "a word is broken to fill the whole if the title has ^" with scenarios {
  expect_report("'AA^AAAA^AA' --width 50 --dpi 254", strip, tiny_font.triangles(), """
    Mask: 500 x 1000 pixels, 50.0 x 100.0 mm at 254 dpi
    Worst letter: A on line 3, with a distortion of 4.24
    Bands: 10301 tried, 7911 rejected as their guides cross

    line  distortion  words
       1        3.95  AA
       2        3.83  AAAA
       3        4.24  AA

    Thinnest strokes:
    mm  points  pixels  letter  line  x mm  y mm

    """)
}

test "--split takes only a whole number from 1 up" with scenarios {
  (value, message) = each(
    ("0", "must be 1 or more"),
    ("-2", "must be 1 or more"),
    ("2.5", "has to be an integer"),
    ("two", "has to be an integer"),
  )

  ran = pour_title("AA --split {value}", wide_box)
  expect ran.ended.exit_code == 2 and ran.ended.stderr.contains(message) and ran.mask is none
}

test "loose tracking widens a line" with scenarios {
  arguments = "AAAA --width 60 --dpi 254 --tracking 250"
  expect_report(arguments, box(600, 200), tiny_font.triangles(), """
    Mask: 600 x 200 pixels, 60.0 x 20.0 mm at 254 dpi
    Worst letter: A on line 1, with a distortion of 1.13
    Bands: 9 tried, 0 rejected as their guides cross

    line  distortion  words
       1        1.13  AAAA

    Thinnest strokes:
    mm  points  pixels  letter  line  x mm  y mm

    """)
}

test "tight tracking narrows a line" with scenarios {
  arguments = "VVVVVVVV --width 60 --dpi 254 --tracking -125"
  expect_report(arguments, box(600, 200), tiny_font.triangles(), """
    Mask: 600 x 200 pixels, 60.0 x 20.0 mm at 254 dpi
    Worst letter: V on line 1, with a distortion of 1.33
    Bands: 9 tried, 0 rejected as their guides cross

    line  distortion  words
       1        1.33  VVVVVVVV

    Thinnest strokes:
    mm  points  pixels  letter  line  x mm  y mm

    """)
}

test "_ is tracked as a space is" with scenarios {
  arguments = "'AAA_AAA' --width 60 --dpi 254 --tracking 125"
  expect_report(arguments, box(600, 200), tiny_font.triangles(), """
    Mask: 600 x 200 pixels, 60.0 x 20.0 mm at 254 dpi
    Worst letter: A on line 1, with a distortion of 1.65
    Bands: 9 tried, 0 rejected as their guides cross

    line  distortion  words
       1        1.65  AAA AAA

    Thinnest strokes:
    mm  points  pixels  letter  line  x mm  y mm

    """)
}

test "the breaks are chosen for the tracked title" with scenarios {
  arguments = "'VA AV AAAAA' --width 40 --dpi 254 --tracking 1000"
  expect_report(arguments, box(400, 400), tiny_font.triangles(), """
    Mask: 400 x 400 pixels, 40.0 x 40.0 mm at 254 dpi
    Worst letter: A on line 3, with a distortion of 2.59
    Bands: 10584 tried, 0 rejected as their guides cross

    line  distortion  words
       1        1.26  VA
       2        1.29  AV
       3        2.59  AAAAA

    Thinnest strokes:
    mm  points  pixels  letter  line  x mm  y mm

    """)
}

test "^ and | add no tracking" with scenarios {
  arguments = "'AA^AA^A|VVVVVVVV' --width 40 --dpi 254 --tracking 250"
  expect_report(arguments, box(400, 400), tiny_font.triangles(), """
    Mask: 400 x 400 pixels, 40.0 x 40.0 mm at 254 dpi
    Worst letter: A on line 1, with a distortion of 2.01
    Bands: 10584 tried, 0 rejected as their guides cross

    line  distortion  words
       1        2.01  AA
       2        1.07  AAA
       3        1.88  VVVVVVVV

    Thinnest strokes:
    mm  points  pixels  letter  line  x mm  y mm

    """)
}

test "tracking can call for a split" with scenarios {
  arguments = "'V_VVVAAA' --width 40 --dpi 254 --split 3 --tracking 750"
  expect_report(arguments, box(400, 400), tiny_font.triangles(), """
    Mask: 400 x 400 pixels, 40.0 x 40.0 mm at 254 dpi
    Worst letter: A on line 2, with a distortion of 2.34
    Bands: 10170 tried, 0 rejected as their guides cross

    line  distortion  words
       1        2.21  V VVV
       2        2.34  AAA

    Thinnest strokes:
    mm  points  pixels  letter  line  x mm  y mm

    """)
}

test "an accent and its letter are tracked as one" with scenarios {
  arguments = "'V\u{301}V\u{301}V\u{301}|AAAAAAA' --width 40 --dpi 254 --tracking 500"
  expect_report(arguments, box(400, 400), tiny_font.accented(), """
    Mask: 400 x 400 pixels, 40.0 x 40.0 mm at 254 dpi
    Worst letter: A on line 2, with a distortion of 2.59
    Bands: 10170 tried, 0 rejected as their guides cross

    line  distortion  words
       1        1.63  V\u{301}V\u{301}V\u{301}
       2        2.59  AAAAAAA

    Thinnest strokes:
    mm  points  pixels  letter  line  x mm  y mm

    """)
}

test "a tracking of 0 changes nothing" with scenarios {
  plain = pour_title("'AVA TO' --dpi 50", wide_box)
  expect plain.ended.exit_code == 0
  expect pour_title("'AVA TO' --dpi 50 --tracking 0", wide_box) == plain
}

test "--tracking takes only a whole number from -500 to 1000" with scenarios {
  (value, exit_code) = each(
    ("-500", 0),
    ("1000", 0),
    ("-501", 2),
    ("1001", 2),
    ("2.5", 2),
    ("1e2", 2),
    ("wide", 2),
    ("''", 2),
    ("99999999999999999999", 2),
  )

  ran = pour_title("HH --dpi 20 --tracking {value}", wide_box)
  expect ran.ended.exit_code == exit_code
  expect ran.ended.stderr.contains("--tracking") == (exit_code == 2)
  expect (ran.mask is none) == (exit_code == 2)
}

test "letters that tracking would put out of order go on different lines, if they can"
    with scenarios {
  (arguments, first, second) =
    each(("HI HO", "HI", "HO"), ("FI^LM", "FI", "LM"), ("FILM --split 2", "FI", "LM"))
  report = pour_title("{arguments} --dpi 20 --tracking -400", wide_box).ended.stdout
  expect report.lines()[5..8].map(row => row.cut_last(' ').1 else "") == [first, second, ""]
}

// The report of a title on one line, at 254 dpi, whose letters are all the same triangle.
fn report_of_word(word: Str, across: Int, down: Int, distortion: Str) -> Text {
  """
    Mask: {10 * across} x {10 * down} pixels, {across}.0 x {down}.0 mm at 254 dpi
    Worst letter: {word[..1]} on line 1, with a distortion of {distortion}
    Bands: 9 tried, 0 rejected as their guides cross

    line  distortion  words
       1        {distortion}  {word}

    Thinnest strokes:
    mm  points  pixels  letter  line  x mm  y mm

    """
}

const stretched = "preserveAspectRatio='none'"

test "a page is stretched to its width and height, just if the SVG asks for that" with scenarios {
  (attributes, word, across, down, distortion) = each(
    ("width='600' height='200' {stretched}", "AA", 60, 20, "1.71"),
    ("width='144pt' height='10.16cm' {stretched}", "V", 30, 60, "1.73"),
    ("width='100%' height='50%' {stretched}", "AA", 40, 40, "1.77"),
    ("width='600' height='200'", "VVV", 40, 40, "2.69"),
  )

  arguments = "{word} --width {across} --dpi 254"
  report = report_of_word(word, across, down, distortion)
  expect_report(arguments, box(100, 100, attributes), tiny_font.raised(), report)
}

test "a page that's stretched to an unknown size is refused" with scenarios {
  shape = box(100, 100, "width='6em' height='200' {stretched}")
  ran = pour_title("AA --width 60 --dpi 254 --margin 0", shape, tiny_font.raised())
  expect ran.ended.exit_code == 2 and ran.ended.stdout == "" and ran.mask is none
}

test "a stretched circle takes a title just as an ellipse does" with scenarios {
  circle = "<svg width='200' height='100' viewBox='0 0 100 100' {stretched}>{helpers.disk}</svg>"
  ellipse = "<svg viewBox='0 0 200 100'><ellipse cx='100' cy='50' rx='100' ry='50'/></svg>"
  ran = pour_title("A PEAR --dpi 50", circle)
  expect ran.ended.stdout.starts_with("Mask: 295 x 148 pixels, 149.9 x 75.2 mm")
  expect ran == pour_title("A PEAR --dpi 50", ellipse)
}

test "a line in a glyph has no stroke and takes no room" with scenarios {
  (word, distortion) = each(("AAAAA", "1.49"), ("VV", "1.71"))
  report = report_of_word(word, 60, 20, distortion)
  expect_report("{word} --width 60 --dpi 254", box(600, 200), tiny_font.with_strays(), report)
}

test "a line in the E changes nothing in the pear" with scenarios {
  with_line = tiny_font.sample_with(Stray { points: [(600, -900), (900, -700)] })
  plain = pour_title("THE PEAR --dpi 50", pear)
  expect plain.ended.exit_code == 0
  expect pour_title("THE PEAR --dpi 50", pear, with_line) == plain
}
