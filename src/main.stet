// The command: reads the files, and writes the mask.
import cli
import io
import system
import ./page
import ./png { Dpi }
import ./svg

type Width = F64 where it > 0.0, "must be more than 0"

// Draws a silhouette as a mask.
data Options {
  shape: cli.File,       // the silhouette, as an SVG file
  out: cli.File,         // where to write the mask, as a PNG file
  width: Width = 150.0,  // the printed width of the SVG's page, in millimeters
  dpi: Dpi = 300,        // pixels per inch
}

Options is cli.Cli {
  shape as "-s --shape SVG", out as "-o --out PNG", width as "--width MM"
}

// The ways that a run can fail. Each one holds the message for the user.
type Failure = bad_input(Text) | write_failed(Text)

fn run(options: Options) {
  is_input = io.is_same_file(options.out.path(), options.shape.path()) catch e {
    fail Failure.bad_input("{e}")
  }

  if is_input {
    fail Failure.bad_input("{options.out.text()} is one of the inputs")
  }

  drawing = io.read_text(options.shape.path()) catch e { fail Failure.bad_input("{e}") }
  silhouette = svg.parse(drawing) catch e {
    fail Failure.bad_input("{options.shape.text()}: {e.message}")
  }

  inside = page.draw(silhouette, options.width, options.dpi) catch e {
    fail Failure.bad_input(e.message)
  }

  io.save(options.out.path(), png.encode(inside, options.dpi)) catch e {
    fail Failure.write_failed("{e}")
  }
}

fn main() -> u8 {
  options = cli.read<Options>("pour") catch e { return cli.report(e) }
  run(options) catch failure {
    (exit_code, message) = match failure {
      :bad_input(message) => (u8(2), message)
      :write_failed(message) => (u8(3), message)
    }

    return io.report(exit_code, "pour: {system.unquoted_line(message)}")
  }

  0
}
