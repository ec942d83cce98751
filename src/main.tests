// These tests run the real main on a simulated machine.
import server/scenarios { CommandResult, read_file_bytes, run_command }
import ./helpers { sample_font }
import ./tiny_font { Stray }

const pear: Str = embed "../examples/pear.svg"
const banner = "<svg viewBox='0 0 100 100'>{helpers.banner}</svg>"
const strip = "<svg><path d='M0 0L50 80V100L0 20Z'/></svg>"

// No part of it has a twentieth of the area.
const thread = "<svg><path d='M0 0L50 92V100L0 8Z'/></svg>"

// A page that's filled from edge to edge.
fn box(across: Int, down: Int, attributes: Str = "") -> Text {
  "<svg viewBox='0 0 {across} {down}' {attributes}><rect width='{across}' height='{down}'/></svg>"
}

const wide_box = box(3, 1)

// How a run ended, and what it left in out.png and preview.png.
data Outcome { ended: CommandResult, mask: List<u8>?, preview: List<u8>? }

// Runs a command line on a new machine that has shape.svg and font.ttf. No run may change those.
fn run_tool(command_line: Str, shape: Str, typeface: [u8] = sample_font) -> Outcome {
  files: List<(Str, [u8])> = [("shape.svg", shape), ("font.ttf", typeface)]
  var outcome: Outcome? = none
  scenarios.run(main, autostart: false, files: files, () => {
    ended = run_command(command_line)
    for (name, contents) in files { expect read_file_bytes(name) == contents }
    outcome = Outcome {
      ended,
      mask: read_file_bytes("out.png"),
      preview: read_file_bytes("preview.png"),
    }
  })

  outcome else panic("the scene has run")
}

fn pour_title(arguments: Str, shape: Str, typeface: [u8] = sample_font) -> Outcome {
  run_tool("{arguments} -f font.ttf -s shape.svg -o out.png", shape, typeface)
}

fn refusal(exit_code: Int, message: Str) -> Outcome {
  ended = CommandResult { exit_code, stderr: "pour: {message}\n" }
  Outcome { ended, mask: none, preview: none }
}

fn misfit(reason: Str) -> Outcome { refusal(1, "the title doesn't fit: {reason}") }

// What a report says. The defaults are for a title in one piece, whose letters have no strokes.
data Report {
  mm: (F64, F64),
  dpi: Dpi = 254,
  worst: (Char, Int),  // the letter and its line
  bands_tried: Int = 9,
  bands_crossed: Int = 0,
  lines: List<(Text, Text)>,  // each one's distortion and words
  strokes: List<Text> = [],   // the rows of the table
}

fn Report.text(self) -> Text {
  ((width, height), (letter, line)) = (@mm, @worst)
  (across, down) = ((width / 25.4 * F64(@dpi)).round(), (height / 25.4 * F64(@dpi)).round())
  var text = """
    Mask: {across} x {down} pixels, {width.to_fixed(1)} x {height.to_fixed(1)} mm at {@dpi} dpi
    Worst letter: {letter} on line {line}, with a distortion of {@lines[line - 1].0}
    Bands: {@bands_tried} tried, {@bands_crossed} rejected as their guides cross

    line  distortion  words

    """

  for i, (distortion, words) in @lines {
    text.add("   {i + 1}  {distortion.pad_start(10)}  {words}\n")
  }

  first_heading = "mm".pad_start(@strokes.first()?.cut(' ').0.size else 0)
  text.add("\nThinnest strokes:\n{first_heading}  points  pixels  letter  line  x mm  y mm\n")
  for row in @strokes { text.add("{row}\n") }
  text
}

// The report of a word on one line, whose letters are all the same triangle.
fn report_of_word(word: Str, mm: (F64, F64), distortion: Str, dpi: Dpi = 254) -> Report {
  Report { mm, dpi, worst: (Char(word[0]), 1), lines: [(distortion, word)] }
}

// Pours a title at the report's width and resolution, with no margin.
fn expect_report(arguments: Str, shape: Str, typeface: [u8], report: Report) {
  options = "--width {report.mm.0} --dpi {report.dpi} --margin 0"
  expect pour_title("{arguments} {options}", shape, typeface).ended
    == CommandResult { stdout: report.text() }
}

// The mask and the report

// The line is 22.8 pixels high, and the font's bars are 291 of its 1,493 units: 4.4 pixels.
const hill_report = """
  Mask: 90 x 30 pixels, 25.4 x 8.5 mm at 90 dpi
  Worst letter: L on line 1, with a distortion of 1.13
  Bands: 9 tried, 0 rejected as their guides cross

  line  distortion  words
     1        1.13  HILL

  Thinnest strokes:
    mm  points  pixels  letter  line  x mm  y mm
  1.23    3.50     4.4       H     1   3.0   4.1
  1.23    3.50     4.4       L     1  14.8   6.8
  1.23    3.50     4.4       L     1  21.1   6.8
  1.84    5.22     6.5       I     1  10.2   1.1

  """

test "the mask is written at its printed size, and the report is printed" with scenarios {
  ran = pour_title("HILL --width 25.4 --dpi 90", wide_box)
  expect ran.ended == CommandResult { stdout: hill_report }
  expect (ran.mask?.be32(16), ran.mask?.be32(20)) == (90, 30)
}

test "by default, the mask is 150 mm wide at 300 dpi, and has a margin" with scenarios {
  report = Report {
    mm: (150.0, 100.0),
    dpi: 300,
    worst: ('M', 1),
    lines: [("2.51", "M")],
    strokes: ["19.47   55.18   229.9       M     1  75.0  88.9"],
  }

  expect pour_title("M", box(300, 200), tiny_font.mixed()).ended
    == CommandResult { stdout: report.text() }
}

test "a triangle has no row however it's stretched, and the table keeps its heading"
    with scenarios {
  (shape, mm, distortion) = each(
    (box(1, 2), (20.0, 40.0), "1.01"),
    (box(1, 20), (10.0, 200.0), "11.59"),
    (box(10, 1), (100.0, 10.0), "20.78"),
    (box(1, 3), (20.0, 60.0), "1.53"),
  )

  expect_report("A", shape, tiny_font.narrow(), report_of_word("A", mm, distortion))
}

test "a bar's row is its waist, and not the corner of its slanted top" with scenarios {
  expect_report("X", box(1, 3), tiny_font.narrow(), Report {
    mm: (1.4, 4.2),
    dpi: 12_700,
    worst: ('X', 1),
    lines: [("1.02", "X")],
    strokes: ["0.82    2.33   411.0       X     1   0.7   2.1"],
  })

  expect_report("X", box(1, 20), tiny_font.narrow(), Report {
    mm: (0.2, 4.0),
    dpi: 12_700,
    worst: ('X', 1),
    lines: [("7.73", "X")],
    strokes: ["0.10    0.29    51.6       X     1   0.1   2.0"],
  })

  expect_report("XA", box(1, 20), tiny_font.narrow(), Report {
    mm: (0.2, 4.0),
    dpi: 12_700,
    worst: ('A', 1),
    lines: [("23.95", "XA")],
    strokes: ["0.03    0.09    16.6       X     1   0.0   2.0"],
  })
}

test "a squeezed hourglass's waist is a stroke, though the font draws its sides at an angle"
    with scenarios {
  expect_report("H", box(1, 20), tiny_font.narrow(), Report {
    mm: (0.2, 4.0),
    dpi: 1270,
    worst: ('H', 1),
    lines: [("7.73", "H")],
    strokes: ["0.05    0.15     2.6       H     1   0.1   2.0"],
  })
}

test "a short bridge between two blocks is the thinnest stroke" with scenarios {
  report = pour_title("B", box(1, 1), tiny_font.narrow()).ended.stdout
  expect report.lines().last() == "1.23    3.48    14.5       B     1  74.4  74.4"
}

test "a blunt waist is a stroke, from a corner to a side or to another corner" with scenarios {
  expect_report("M", box(4, 1), tiny_font.blunt(), Report {
    mm: (68.0, 17.0),
    worst: ('M', 1),
    lines: [("2.69", "M")],
    strokes: ["4.18   11.86    41.8       M     1  34.0  14.8"],
  })

  expect_report("X", box(1, 1), tiny_font.blunt(), Report {
    mm: (30.0, 30.0),
    worst: ('X', 1),
    lines: [("1.06", "X")],
    strokes: ["4.97   14.09    49.7       X     1  15.0  15.8"],
  })

  expect_report("Z", box(1, 1), tiny_font.blunt(), Report {
    mm: (27.0, 27.0),
    worst: ('Z', 1),
    lines: [("1.00", "Z")],
    strokes: ["7.01   19.88    70.1       Z     1  12.8  16.6"],
  })

  expect_report("MAX", box(3, 1), tiny_font.blunt(), Report {
    mm: (117.0, 39.0),
    worst: ('M', 1),
    lines: [("1.03", "MAX")],
    strokes: [
      "6.05   17.14    60.5       M     1  19.0  35.6",
      "6.22   17.63    62.2       X     1  98.0  20.5",
    ],
  })
}

// Glyphs

test "a line in a glyph has no stroke and takes no room" with scenarios {
  (word, distortion) = each(("AAAAA", "1.49"), ("VV", "1.71"))
  report = report_of_word(word, (60.0, 20.0), distortion)
  expect_report(word, box(600, 200), tiny_font.with_strays(), report)
}

test "a line in the E changes nothing in the pear" with scenarios {
  with_line = tiny_font.sample_with(Stray { points: [(600, -900), (900, -700)] })
  plain = pour_title("THE PEAR --dpi 50", pear)
  expect plain.ended.exit_code == 0
  expect pour_title("THE PEAR --dpi 50", pear, with_line) == plain
}

// Silhouettes

fn on_small_page(figures: Str) -> Text { "<svg viewBox='0 0 20 20'>{figures}</svg>" }

const plug = "<path fill-rule='evenodd' d='M0 0H20V20H0Z M5 5H15V15H5Z'/>"
  + "<rect x='5.01' y='5.02' width='9.97' height='9.97'/>"

const recut = "<path fill-rule='evenodd' d='M0 0H20V20H0Z M2 16C6 0 18 0 18 16Z'/>"
  + "<path d='M2 16C4 8 8 4 11.5 4C15 4 18 8 18 16Z'/>"

const hair = "<path d='M-1 -1H4L16 21H-1Z'/>" + "<path d='M4.05 -1H21V21H16.05Z'/>"

test "a square with a hairline gap takes a title just as a whole one does" with scenarios {
  (figures, dpi) = each<(Str, Dpi)>((plug, 254), (recut, 254), (hair, 2540))
  arguments = "A --preview preview.png --width 20 --dpi {dpi} --margin 0"
  ran = pour_title(arguments, on_small_page(figures), tiny_font.blunt())
  expect ran.ended
    == CommandResult { stdout: report_of_word("A", (20.0, 20.0), "2.00", dpi).text() }
  expect ran == pour_title(arguments, box(20, 20), tiny_font.blunt())
}

test "a slit of 0.1 mm keeps the title to one side" with scenarios {
  slit = "<rect width='15' height='20'/>" + "<rect x='15.1' width='4.9' height='20'/>"
  report = report_of_word("A", (20.0, 20.0), "1.49")
  expect_report("A", on_small_page(slit), tiny_font.blunt(), report)
}

test "a title is laid out in two islands, of which the lower is further left" with scenarios {
  steps = "<svg viewBox='0 0 100 100'>"
    + "<rect x='60' width='40' height='40'/><rect y='50' width='50' height='50'/></svg>"
  expect_report("'VV AAA'", steps, tiny_font.mixed(), Report {
    mm: (50.0, 50.0),
    worst: ('A', 2),
    bands_tried: 10_140,
    bands_crossed: 362,
    lines: [("1.54", "VV"), ("2.56", "AAA")],
  })
}

const stretched = "preserveAspectRatio='none'"

test "a page is stretched to its width and height, just if the SVG asks for that" with scenarios {
  (attributes, word, mm, distortion) = each(
    ("width='600' height='200' {stretched}", "AA", (60.0, 20.0), "1.71"),
    ("width='144pt' height='10.16cm' {stretched}", "V", (30.0, 60.0), "1.73"),
    ("width='100%' height='50%' {stretched}", "AA", (40.0, 40.0), "1.77"),
    ("width='600' height='200'", "VVV", (40.0, 40.0), "2.69"),
  )

  report = report_of_word(word, mm, distortion)
  expect_report(word, box(100, 100, attributes), tiny_font.raised(), report)
}

test "a page that's stretched to an unknown size is refused" with scenarios {
  shape = box(100, 100, "width='6em' height='200' {stretched}")
  ran = pour_title("AA --width 60 --dpi 254 --margin 0", shape, tiny_font.raised())
  expect ran.ended.exit_code == 2 and ran.ended.stdout == "" and ran.mask is none
}

test "a stretched circle takes a title just as an ellipse does" with scenarios {
  circle = "<svg width='200' height='100' viewBox='0 0 100 100' {stretched}>{helpers.disk}</svg>"
  ellipse = "<svg viewBox='0 0 200 100'><ellipse cx='100' cy='50' rx='100' ry='50'/></svg>"
  ran = pour_title("A PEAR --dpi 50", circle)
  expect ran.ended.stdout.starts_with("Mask: 295 x 148 pixels, 149.9 x 75.2 mm")
  expect ran == pour_title("A PEAR --dpi 50", ellipse)
}

// Where lines break

test "a line breaks after a hyphen" with scenarios {
  expect_report("VAV-AAAA", box(400, 400), tiny_font.triangles(), Report {
    mm: (40.0, 40.0),
    worst: ('A', 2),
    bands_tried: 10_170,
    lines: [("1.20", "VAV-"), ("1.22", "AAAA")],
  })
}

test "an escaped hyphen or bar is drawn, and offers no break" with scenarios {
  expect_report("'VVV AAA\\-A\\|AA'", box(300, 600), tiny_font.triangles(), Report {
    mm: (30.0, 60.0),
    worst: ('V', 1),
    bands_tried: 10_584,
    lines: [("2.73", "VVV"), ("2.68", "AAA-A|AA")],
  })
}

test "lines may break at ^ and at a soft hyphen, which aren't shown" with scenarios {
  expect_report("'V^AV^VA\u{ad}AAAAAA'", box(300, 600), tiny_font.triangles(), Report {
    mm: (30.0, 60.0),
    worst: ('A', 3),
    bands_tried: 10_584,
    lines: [("1.15", "VAV"), ("1.10", "VA"), ("1.68", "AAAAAA")],
  })
}

test "_ keeps two words on a line" with scenarios {
  expect_report("'AV_VV AAAAA'", box(400, 500), tiny_font.triangles(), Report {
    mm: (40.0, 50.0),
    worst: ('A', 2),
    bands_tried: 10_170,
    lines: [("1.80", "AV VV"), ("1.85", "AAAAA")],
  })
}

test "a word isn't broken just to improve a line that isn't the worst" with scenarios {
  expect_report("'VV^VV AV AAAAAAAAA'", box(300, 600), tiny_font.triangles(), Report {
    mm: (30.0, 60.0),
    worst: ('A', 3),
    bands_tried: 10_584,
    lines: [("2.18", "VVVV"), ("1.35", "AV"), ("2.79", "AAAAAAAAA")],
  })
}

test "lines break at every |, but for those at the ends" with scenarios {
  expect_report("'|VVV | | AV|AAA A|'", box(400, 400), tiny_font.triangles(), Report {
    mm: (40.0, 40.0),
    worst: ('A', 3),
    bands_tried: 10_170,
    lines: [("1.78", "VVV"), ("1.78", "AV"), ("1.82", "AAA A")],
  })
}

test "a word is broken to fill the whole if the title has ^" with scenarios {
  expect_report("'AA^AAAA^AA'", strip, tiny_font.triangles(), Report {
    mm: (50.0, 100.0),
    worst: ('A', 3),
    bands_tried: 10_301,
    bands_crossed: 7911,
    lines: [("3.95", "AA"), ("3.83", "AAAA"), ("4.24", "AA")],
  })
}

// Splitting words

test "a winner with a distortion of 5 or less isn't split" with scenarios {
  expect_report("AAAAAAA --split 2", box(400, 440), tiny_font.triangles(), Report {
    mm: (40.0, 44.0),
    worst: ('A', 1),
    lines: [("4.90", "AAAAAAA")],
  })
}

test "a winner with a distortion of over 5 is split, into pieces that are long enough"
    with scenarios {
  expect_report("AV-VVVVAAAAA --split 3", box(200, 800), tiny_font.triangles(), Report {
    mm: (20.0, 80.0),
    worst: ('A', 4),
    bands_tried: 10_584,
    lines: [("1.82", "AV-"), ("1.82", "VVV"), ("1.82", "VAA"), ("1.87", "AAA")],
  })
}

test "the first search stands if splitting does no better, and its bands are reported"
    with scenarios {
  plain = pour_title("II --dpi 20 --margin 10", wide_box)
  expect plain.ended.stdout.contains("distortion of 5.79")
  expect plain.ended.stdout.contains("Bands: 9 tried")
  expect pour_title("II --dpi 20 --margin 10 --split 1", wide_box) == plain
}

test "a word takes a part of the silhouette, though splitting it would let it take the whole"
    with scenarios {
  plain = pour_title("ABC --dpi 20", strip)
  expect plain.ended.stdout.lines()[5].ends_with(" ABC")
  expect pour_title("ABC --dpi 20 --split 1", strip) == plain
}

test "a word that's readable in a part isn't split to fill the whole" with scenarios {
  expect_report("VVV --split 1", banner, tiny_font.triangles(), Report {
    mm: (50.0, 50.0),
    worst: ('V', 1),
    bands_tried: 81,
    lines: [("2.98", "VVV")],
  })
}

test "two words that are readable in a part aren't split" with scenarios {
  set_time_limit(120s)
  expect_report("AAAA AAAA --split 2", banner, tiny_font.triangles(), Report {
    mm: (50.0, 50.0),
    worst: ('A', 2),
    bands_tried: 92_582,
    bands_crossed: 4730,
    lines: [("3.19", "AAAA"), ("3.24", "AAAA")],
  })
}

test "a word with a distortion of just under 5 in a part isn't split" with scenarios {
  expect_report("AAAAAAAA --split 2", strip, tiny_font.triangles(), Report {
    mm: (50.0, 100.0),
    worst: ('A', 1),
    bands_tried: 81,
    lines: [("4.92", "AAAAAAAA")],
  })
}

test "a part with a distortion of over 5 stands if the splits fill the whole and do no better"
    with scenarios {
  expect_report("AAAAAAAAAAAAAAAAAAAA --split 7", banner, tiny_font.triangles(), Report {
    mm: (50.0, 50.0),
    worst: ('A', 1),
    bands_tried: 81,
    lines: [("5.20", "AAAAAAAAAAAAAAAAAAAA")],
  })
}

test "a part with a distortion of over 5 loses to splits that fill the whole and do better"
    with scenarios {
  expect_report("AAAAAAAAAA --split 2", strip, tiny_font.triangles(), Report {
    mm: (50.0, 100.0),
    worst: ('A', 2),
    bands_tried: 10_353,
    bands_crossed: 7969,
    lines: [("3.53", "AAA"), ("3.79", "AAAA"), ("3.53", "AAA")],
  })
}

test "the search with splits takes a part if the whole has no layout" with scenarios {
  set_time_limit(120s)
  expect_report("AAAAAAAAAA --split 4", strip, tiny_font.triangles(), Report {
    mm: (50.0, 100.0),
    worst: ('A', 1),
    bands_tried: 92_986,
    bands_crossed: 11_519,
    lines: [("3.22", "AAAA"), ("3.05", "AAAAAA")],
  })
}

// Tracking

test "loose tracking widens a line" with scenarios {
  expect_report("AAAA --tracking 250", box(600, 200), tiny_font.triangles(), Report {
    mm: (60.0, 20.0),
    worst: ('A', 1),
    lines: [("1.13", "AAAA")],
  })
}

test "tight tracking narrows a line" with scenarios {
  expect_report("VVVVVVVV --tracking -125", box(600, 200), tiny_font.triangles(), Report {
    mm: (60.0, 20.0),
    worst: ('V', 1),
    lines: [("1.33", "VVVVVVVV")],
  })
}

test "_ is tracked as a space is" with scenarios {
  expect_report("'AAA_AAA' --tracking 125", box(600, 200), tiny_font.triangles(), Report {
    mm: (60.0, 20.0),
    worst: ('A', 1),
    lines: [("1.65", "AAA AAA")],
  })
}

test "the breaks are chosen for the tracked title" with scenarios {
  expect_report("'VA AV AAAAA' --tracking 1000", box(400, 400), tiny_font.triangles(), Report {
    mm: (40.0, 40.0),
    worst: ('A', 3),
    bands_tried: 10_584,
    lines: [("1.26", "VA"), ("1.29", "AV"), ("2.59", "AAAAA")],
  })
}

test "^ and | add no tracking" with scenarios {
  expect_report("'AA^AA^A|VVVVVVVV' --tracking 250", box(400, 400), tiny_font.triangles(), Report {
    mm: (40.0, 40.0),
    worst: ('A', 1),
    bands_tried: 10_584,
    lines: [("2.01", "AA"), ("1.07", "AAA"), ("1.88", "VVVVVVVV")],
  })
}

test "tracking can call for a split" with scenarios {
  expect_report(
    "'V_VVVAAA' --split 3 --tracking 750",
    box(400, 400),
    tiny_font.triangles(),
    Report {
      mm: (40.0, 40.0),
      worst: ('A', 2),
      bands_tried: 10_170,
      lines: [("2.21", "V VVV"), ("2.34", "AAA")],
    },
  )
}

test "an accent and its letter are tracked as one" with scenarios {
  expect_report(
    "'V\u{301}V\u{301}V\u{301}|AAAAAAA' --tracking 500",
    box(400, 400),
    tiny_font.accented(),
    Report {
      mm: (40.0, 40.0),
      worst: ('A', 2),
      bands_tried: 10_170,
      lines: [("1.63", "V\u{301}V\u{301}V\u{301}"), ("2.59", "AAAAAAA")],
    },
  )
}

test "a tracking of 0 changes nothing" with scenarios {
  plain = pour_title("'AVA TO' --dpi 50", wide_box)
  expect plain.ended.exit_code == 0
  expect pour_title("'AVA TO' --dpi 50 --tracking 0", wide_box) == plain
}

test "letters that tracking would put out of order go on different lines, if they can"
    with scenarios {
  (arguments, first, second) =
    each(("HI HO", "HI", "HO"), ("FI^LM", "FI", "LM"), ("FILM --split 2", "FI", "LM"))
  report = pour_title("{arguments} --dpi 20 --tracking -400", wide_box).ended.stdout
  expect report.lines()[5..8].map(row => row.cut_last(' ').1 else "") == [first, second, ""]
}

test "a line breaks where tracking would pull back the middle of a thin letter" with scenarios {
  arguments = "'AAAAAAAA^IAAAAAAAAAAAAAAA' --tracking -500"
  expect_report(arguments, box(300, 200), tiny_font.mixed(), Report {
    mm: (60.0, 40.0),
    worst: ('A', 1),
    bands_tried: 9351,
    lines: [("3.23", "AAAAAAAA"), ("3.11", "IAAAAAAAAAAAAAAA")],
  })
}

// Refusals

test "a run with the wrong files says why, and changes none" with scenarios {
  (files, message) = each(
    ("-f font.ttf -s none.svg -o out.png", "\"none.svg\": no such file or folder"),
    ("-f shape.svg -s shape.svg -o out.png", "shape.svg: it isn't a TrueType font"),
    ("-f font.ttf -s shape.svg -o shape.svg", "shape.svg is one of the inputs"),
    ("-f font.ttf -s shape.svg -o ./shape.svg", "./shape.svg is one of the inputs"),
    ("-f font.ttf -s shape.svg -o font.ttf", "font.ttf is one of the inputs"),
    ("-f font.ttf -s shape.svg -o out.png --preview shape.svg", "shape.svg is one of the inputs"),
  )

  expect run_tool("A {files} --dpi 20", wide_box) == refusal(2, message)
}

test "a run with a bad title or silhouette says why, and changes no file" with scenarios {
  (typed, shape, message) = each<(Str, Str, Str)>(
    ("A", "<svg>", "shape.svg: line 1: <svg> is never closed"),
    ("AΩ", wide_box, "the font has no outline for Ω (U+03A9)"),
    (
      `'A\B'`,
      wide_box,
      "a backslash in the title has to be followed by ^, |, _, - or another backslash",
    ),
    ("'E^\u{301}'", wide_box, "a mark in the title can't come just before a combining accent"),
    ("", wide_box, "the title has no letters"),
  )

  expect pour_title("{typed} --dpi 20", shape) == refusal(2, message)
}

const says_no_room = "the silhouette has no room inside the margin"
const says_unkept = "no layout keeps its forced breaks (|)"
const says_jumbled = "--tracking would put the letters of FILM out of order"
const says_too_tight = "no layout keeps its letters in order with this --tracking"

test "a run whose title doesn't fit says why, and changes no file" with scenarios {
  (arguments, shape, reason) = each<(Text, Str, Text)>(
    ("A --margin 30", wide_box, says_no_room),
    (
      "A",
      thread,
      "every layout has a band whose guides cross, or a line that's too small or out of order",
    ),
    ("'A|A' --margin 30", wide_box, "{says_unkept}, as {says_no_room}"),
    ("'{"A|".repeat(49)}'", wide_box, "{says_unkept}, as they make 49 lines and the most is 48"),
    ("'A|A'", thread, says_unkept),
    ("THE FILM --tracking -400", wide_box, says_jumbled),
    ("FILM --tracking -400 --split 3", wide_box, says_jumbled),
    ("FILM --tracking -400 --margin 30", wide_box, says_no_room),
    ("I I --tracking -400", thread, says_too_tight),
    ("{"I ".repeat(49)} --tracking -400", wide_box, says_too_tight),
  )

  expect pour_title("{arguments} --dpi 20", shape) == misfit(reason)
}

test "of several reasons why a title doesn't fit, the same one is always given" with scenarios {
  (arguments, shape, reason) = each<(Text, Str, Text)>(
    (
      "'{"I|".repeat(49)}FILM'",
      wide_box,
      "{says_unkept}, as they make 50 lines and the most is 48",
    ),
    ("{"I ".repeat(49)} FILM --margin 30", wide_box, says_too_tight),
    ("'I I|FILM'", thread, says_jumbled),
    ("'A|FILM' --margin 30", wide_box, "{says_unkept}, as {says_no_room}"),
    ("I I --margin 30", wide_box, says_no_room),
    ("'I|I I'", thread, says_too_tight),
    ("'I|I'", thread, says_unkept),
  )

  expect pour_title("{arguments} --tracking -400 --dpi 20", shape) == misfit(reason)
}

test "of two words, the one whose letters tracking puts out of order is named" with scenarios {
  expect pour_title("'VVV AVIA' --tracking -500", box(300, 200), tiny_font.mixed())
    == misfit("--tracking would put the letters of AVIA out of order")
}

test "a margin of half the silhouette's height leaves no room" with scenarios {
  expect pour_title("'A|V' --margin 50", box(300, 200), tiny_font.mixed())
    == misfit("{says_unkept}, as {says_no_room}")
}

test "a run with a letter that would leave no ink says so, and changes no file" with scenarios {
  arguments = "{"A".repeat(600)} --width 0.1 --dpi 254 --margin 0"
  expect pour_title(arguments, box(1, 1), tiny_font.mixed())
    == refusal(1, "the letter A would leave no ink, so raise --width or --dpi")
}

test "--split takes only a whole number from 1 up" with scenarios {
  (value, message) = each(
    ("0", "must be 1 or more"),
    ("-2", "must be 1 or more"),
    ("2.5", "has to be an integer"),
    ("two", "has to be an integer"),
  )

  ran = pour_title("AA --split {value}", wide_box)
  expect ran.ended.exit_code == 2 and ran.ended.stderr.contains(message) and ran.mask is none
}

test "--tracking takes only a whole number from -500 to 1000" with scenarios {
  (value, exit_code) = each(
    ("-500", 0),
    ("1000", 0),
    ("-501", 2),
    ("1001", 2),
    ("2.5", 2),
    ("1e2", 2),
    ("wide", 2),
    ("''", 2),
    ("99999999999999999999", 2),
  )

  ran = pour_title("HH --dpi 20 --tracking {value}", wide_box)
  expect ran.ended.exit_code == exit_code
  expect ran.ended.stderr.contains("--tracking") == (exit_code == 2)
  expect (ran.mask is none) == (exit_code == 2)
}
