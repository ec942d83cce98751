// The command: reads the files, pours the title, and writes the mask and the report.
import cli
import io
import system
import unicode
import ./font
import ./font_bytes { BadFont }
import ./inking { Vanished }
import ./marks { BadMark }
import ./mask { Mask }
import ./no_fit { NoFit }
import ./page
import ./png { Dpi }
import ./pouring { Poured }
import ./report
import ./splits { Least, Splits }
import ./svg
import ./title { BadTitle, Title, Tracking }

// Nothing is written until the whole title has been inked and checked, and nothing else is changed.
claim before io.save(_, _, _) { inking.draw returned _ }

// No file is written unless it was found to be neither the font nor the silhouette.
claim before io.save(path, _, _) {
  any cli.read<Options>(_, _, _, _, _) returned options {
    io.is_same_file(path, options.font.path()) returned false
      and io.is_same_file(path, options.shape.path()) returned false
  }
}

claim never uses files except [files.read, io.save]
claim never uses io.save except [save]

type Width = F64 where it > 0.0, "must be more than 0"
type Margin = F64 where it >= 0.0, "can't be negative"

// Pours a title into a silhouette, and writes it as a mask.
data Options {
  words: List<Text>,       // the title
  font: cli.File,          // the glyph outlines, as a TrueType font
  shape: cli.File,         // the silhouette, as an SVG file
  out: cli.File,           // where to write the mask, as a PNG file
  preview: cli.File?,      // where to write a picture of the title in its silhouette
  width: Width = 150.0,    // the printed width of the SVG's page, in millimeters
  dpi: Dpi = 300,          // pixels per inch
  margin: Margin = 1.0,    // space to leave inside the silhouette, in millimeters
  split: Least?,           // as a last resort, split words into pieces of N letters or more
  tracking: Tracking = 0,  // thousandths of an em to add after each letter and each space
}

Options is cli.Cli {
  words as "WORD",
  font as "-f --font TTF",
  shape as "-s --shape SVG",
  out as "-o --out PNG",
  preview as "--preview PNG",
  width as "--width MM",
  margin as "--margin MM",
  split as "--split N",
  tracking as "--tracking N"
}

table Trouble  | exit_code: u8 {
  doesnt_fit   | 1
  bad_input    | 2
  write_failed | 3
}

data Failure { trouble: Trouble, message: Text }

fn bad_input(message: Str) -> Failure { Failure { trouble: :bad_input, message } }

fn doesnt_fit(reason: NoFit) -> Failure {
  Failure { trouble: :doesnt_fit, message: "the title doesn't fit: {reason}" }
}

fn check_output(output: Path, options: Options) {
  is_input = (io.is_same_file(output, options.font.path())
      or io.is_same_file(output, options.shape.path())) catch e {
    fail bad_input("{e}")
  }

  if is_input { fail bad_input("{output} is one of the inputs") }
}

fn read_title(options: Options) -> Title {
  claim if succeeds {
    result.letters.map(letter => letter.character)
      == marks.drawn(unicode.nfc(options.words.join(" ")).char_list())
  }

  file = io.read(options.font.path()) catch e { fail bad_input("{e}") }
  title.set(options.words.join(" "), font.parse(file), options.tracking) catch e {
    fail match e {
      BadFont(reason) => bad_input("{options.font.text()}: {reason.message}")
      BadMark(reason) => bad_input(reason.message)
      BadTitle(reason) => bad_input("{reason}")
    }
  }
}

fn read_silhouette(options: Options) -> Mask {
  drawing = io.read_text(options.shape.path()) catch e { fail bad_input("{e}") }
  silhouette = svg.parse(drawing) catch e { fail bad_input("{options.shape.text()}: {e.message}") }
  page.draw(silhouette, options.width, options.dpi) catch e { fail bad_input(e.message) }
}

fn pour(text: Title, silhouette: Mask, options: Options) -> Poured {
  proved require text.has_each_letter() and text.has_each_break(Splits())
  claim if succeeds { inking.draw returned _ }
  claim if succeeds {
    identical(
      result,
      pouring.pour(
        text,
        silhouette,
        options.margin * page.pixels_per_mm(options.dpi),
        split: options.split,
      ),
    )
  }

  if no_fit.before_search(text) is some(reason) { fail doesnt_fit(reason) }
  pouring.pour(
    text,
    silhouette,
    options.margin * page.pixels_per_mm(options.dpi),
    split: options.split,
  ) catch e {
    fail match e {
      NoFit(reason) => doesnt_fit(reason)
      Vanished(letter) => Failure {
        trouble: :doesnt_fit,
        message: "the letter {letter.character} would leave no ink, so raise --width or --dpi",
      }
    }
  }
}

fn save(path: Path, picture: Mask, dpi: Dpi) {
  claim if succeeds { io.save(path, png.encode(picture, dpi), _) returned _ }

  io.save(path, png.encode(picture, dpi)) catch e {
    fail Failure { trouble: :write_failed, message: "{e}" }
  }
}

fn run(options: Options) {
  // The last file written is the mask, and it's the ink of the title and the silhouette that were
  // read.
  claim if succeeds {
    any pour(text, silhouette, _) returned poured {
      (any read_title(_) returned found { identical(found, text) })
        and read_silhouette(_) returned silhouette
        and last save(options.out.path(), poured.ink, options.dpi) returned _
    }
  }

  check_output(options.out.path(), options)
  if options.preview is some(preview) { check_output(preview.path(), options) }
  text = read_title(options)
  silhouette = read_silhouette(options)
  poured = pour(text, silhouette, options)

  // The mask goes last, so that it's what's left if both options name one file.
  if options.preview is some(preview) {
    save(preview.path(), inking.preview(poured.ink, silhouette), options.dpi)
  }

  save(options.out.path(), poured.ink, options.dpi)
  io.write_stdout(report.describe(poured, options.dpi)) catch e {
    fail Failure { trouble: :write_failed, message: "the report is incomplete: {e}" }
  }
}

fn main() -> u8 {
  // A run that's refused writes nothing, and one that reports success has done the job.
  claim if result == 1 or result == 2 { io.save never called }
  claim if result == 0 {
    after cli.read<Options>(_, _, _, _, _) returned _ { run returned _ }
  }

  options = cli.read<Options>("pour") catch e { return cli.report(e) }
  run(options) catch failure {
    return io.report(failure.trouble.exit_code, "pour: {system.unquoted_line(failure.message)}")
  }

  0
}
