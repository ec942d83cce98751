// These tests run the real main on a simulated machine.
import server/scenarios { CommandResult, read_file_bytes, run_command }
import ./helpers { sample_font }

const box = "<svg viewBox='0 0 3 1'><rect width='3' height='1'/></svg>"
const strip = "<svg><path d='M0 0L50 80V100L0 20Z'/></svg>"

fn with_tool(scene: fn()) {
  files: List<(Str, [u8])> = [
    ("font.ttf", sample_font),
    ("box.svg", box),
    ("strip.svg", strip),
    ("bad.svg", "<svg>"),
  ]

  scenarios.run(main, autostart: false, files: files, scene)
}

// The line is 22.8 pixels high, and the font's bars are 291 of its 1,493 units: 4.4 pixels.
const hill_report = """
  Mask: 90 x 30 pixels, 25.4 x 8.5 mm at 90 dpi
  Worst letter: L on line 1, with a distortion of 1.13
  Bands: 9 tried, 0 rejected as their guides cross

  line  distortion  words
     1        1.13  HILL

  Thinnest strokes:
    mm  points  pixels  letter  line  x mm  y mm
  1.23    3.50     4.4       H     1   3.4   4.1
  1.23    3.50     4.4       L     1  14.9   6.8
  1.23    3.50     4.4       L     1  21.1   6.8
  1.84    5.22     6.5       I     1  10.2   1.1

  """

test "the mask is written at its printed size, and the report is printed" with scenarios {
  with_tool(() => {
    expect run_command("HILL -f font.ttf -s box.svg -o out.png --width 25.4 --dpi 90")
      == CommandResult { stdout: hill_report }
    file = read_file_bytes("out.png") else []
    expect (file.be32(16), file.be32(20)) == (90, 30)
  })
}

test "a run that's refused says why, and changes no file" with scenarios {
  (arguments, exit_code, message) = each(
    ("A -f font.ttf -s none.svg -o out.png", 2, "\"none.svg\": no such file or folder"),
    ("A -f font.ttf -s bad.svg -o out.png", 2, "bad.svg: line 1: <svg> is never closed"),
    ("A -f box.svg -s box.svg -o out.png", 2, "box.svg: it isn't a TrueType font"),
    ("A -f font.ttf -s box.svg -o ./box.svg", 2, "./box.svg is one of the inputs"),
    ("A -f font.ttf -s box.svg -o font.ttf", 2, "font.ttf is one of the inputs"),
    ("A -f font.ttf -s box.svg -o out.png --preview box.svg", 2, "box.svg is one of the inputs"),
    ("AΩ -f font.ttf -s box.svg -o out.png", 2, "the font has no outline for Ω (U+03A9)"),
    ("-f font.ttf -s box.svg -o out.png", 2, "the title has no letters"),
    (
      "A -f font.ttf -s box.svg -o out.png --margin 30",
      1,
      "the title doesn't fit: the silhouette has no room inside the margin",
    ),
    (
      "A -f font.ttf -s strip.svg -o out.png",
      1,
      "the title doesn't fit: every layout has a band whose guides cross",
    ),
  )

  with_tool(() => {
    expect run_command("{arguments} --dpi 20")
      == CommandResult { exit_code, stderr: "pour: {message}\n" }
    expect read_file_bytes("out.png") is none
    expect read_file_bytes("box.svg") == box.bytes and read_file_bytes("font.ttf") == sample_font
  })
}
