// wallsurvey [OPTIONS] SITE
//
// Reads a site file, and prints the combinations that a survey of it would measure.
import cli
import io
import system
import ./plan
import ./site

// Surveys a simulated row of stakes for buried walls.
data Options {
  site: cli.FileOrDash,         // the stakes and the ground under them, or - for standard input
  array: plan.Array = :wenner,  // how the four stakes of a reading are laid out
  levels: plan.Level = 8,       // how many depths to measure
}

Options is cli.Cli { site as "SITE", array as "--array" }

data BadInput { message: Text }

fn read_site(file: cli.FileOrDash) -> site.Site {
  bytes = io.reader_or_stdin(file.path()).read_all() catch e { fail BadInput { message: "{e}" } }

  // Only a comment can hold anything but ASCII, so its encoding doesn't matter.
  site.parse(bytes.utf8_lossy()) catch e {
    place = if e.line_number is some(number) { "line {number}: " } else { "" }
    fail BadInput { message: place + e.message }
  }
}

fn main() -> u8 {
  options = cli.read<Options>("wallsurvey") catch e { return cli.report(e) }
  field = read_site(options.site) catch e {
    return io.report(2, "wallsurvey: {system.unquoted_line(e.message)}")
  }

  var text = ""
  for planned in plan.combinations(options.array, field.stakes, options.levels) {
    text.add(planned.stakes().map(stake => "{Int(stake) + 1}").join(" ") + "\n")
  }

  io.with_stdout(add => add(text)) catch e {
    return io.report(3, "wallsurvey: the output is incomplete: {e}")
  }

  0
}
