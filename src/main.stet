// wallsurvey [OPTIONS] SITE
//
// Reads a site file, surveys it with a simulated instrument, and prints what was found. With
// --save it also writes the survey to a new file, and with --resume it continues the one in a file.
import cli
import io
import system
import ./input { BadInput }
import ./instrument { Instrument }
import ./measure
import ./plan
import ./report
import ./saving
import ./section
import ./simulator { Simulator }
import ./site
import ./survey
import ./survey_reader { Setup }

// survey.run proves the safety rules, so nothing else may reach the instrument.
claim never uses Instrument except [survey.run]

// Nothing else changes a file.
claim never uses files except [files.read, saving.save]

// Surveys a simulated row of stakes for buried walls.
data Options {
  site: cli.FileOrDash,            // the stakes and the ground under them, or - for standard input
  array: plan.Array = :wenner,     // how the four stakes of a reading are laid out
  levels: plan.Level = 8,          // how many depths to measure
  rest: RestSeconds = 30,          // how long a stake rests between carrying current and measuring
  tolerance: measure.Percent = 2,  // how closely three cycles in a row have to agree
  save: cli.File?,                 // also write the survey to this new CSV file
  resume: cli.File?,               // continue the survey in this CSV file, and update it
}

Options is cli.Cli {
  site as "SITE",
  array as "--array",
  rest as "--rest SECONDS",
  tolerance as "--tolerance PERCENT",
  save as "--save FILE",
  resume as "--resume FILE"
}

// A day is far more than a stake needs, and keeps the longest survey's clock from overflowing.
type RestSeconds = Int where 0 <= it <= 86_400

fn read_site(file: cli.FileOrDash) -> site.Site {
  bytes = io.reader_or_stdin(file.path()).read_all() catch e { fail BadInput { message: "{e}" } }

  // Only a comment can hold anything but ASCII, so its encoding doesn't matter.
  site.parse(bytes.utf8_lossy()) catch e {
    place = if e.line_number is some(number) { "line {number}: " } else { "" }
    fail BadInput { message: place + e.message }
  }
}

fn report_refusal(reason: BadInput) -> u8 {
  io.report(2, "wallsurvey: {system.unquoted_line(reason.message)}")
}

fn report_lost_output(reason: io.Error) -> u8 {
  io.report(3, "wallsurvey: the output is incomplete: {reason}")
}

// Prints with write_stdout, so that a closed pipe can't end the program before it has said why.
fn print_unsaved(printout: Str, reason: io.Error) -> u8 {
  io.write_stdout(printout) catch e { _ = report_lost_output(e) }
  io.report(3, "wallsurvey: the survey couldn't be saved: {reason}")
}

fn main() -> u8 {
  // There's one survey, with the rest and the tolerance that the user asked for.
  claim survey.run.calls.size <= 1
  claim before survey.run(_, _, _, rest, tolerance) {
    any cli.read<Options> returned asked {
      rest == asked.rest * 1000 and tolerance == asked.tolerance
    }
  }

  // Its plan is every position of the user's array on the user's line, down to the user's level.
  claim before survey.run(stakes, planned, _, _, _) {
    any cli.read<Options> returned asked {
      any read_site returned given {
        stakes == given.stakes
          and planned == plan.combinations(asked.array, given.stakes, asked.levels)
      }
    }
  }

  // The simulator has the user's site, and checks the user's rest.
  claim before Simulator.new(simulated, rest) {
    any cli.read<Options> returned asked { rest == asked.rest * 1000 }
      and any read_site returned given { identical(simulated, given) }
  }

  // Unless it exits with 2 or 3, it has printed that survey's report, at the site's spacing.
  claim if result != 2 and result != 3 {
    any read_site returned given {
      any survey.run returned surveyed {
        any cli.read<Options> returned asked {
          any saving.open(_, _, _) returned destination {
            io.printed()
              == [
                report.readings(surveyed, given.spacing),
                section.title(asked.array, given.spacing),
                section.draw(surveyed, given.spacing),
                report.watering(surveyed.contacts),
                report.summary(surveyed, destination.resumed_contents()),
              ].join("\n")
          }
        }
      }
    }
  }

  // It then exits with 0 if that survey has a reading, and otherwise with 1.
  claim if result != 2 and result != 3 {
    any survey.run returned surveyed {
      result
        == if surveyed.entries.any(entry => entry.outcome is :reading(_) | :kept(_)) {
          0
        } else {
          1
        }
    }
  }

  // The file is the one in the options. Which of its rows are passed over goes by the user's array
  // and levels, and the site's stakes.
  claim before saving.open(save, resume, setup) {
    any cli.read<Options> returned asked {
      identical(save, asked.save)
        and identical(resume, asked.resume)
        and setup.array == asked.array
        and setup.levels == asked.levels
    } and any read_site returned given { setup.stakes == given.stakes }
  }

  // The survey and the file start from the same saved readings, which were read for this plan.
  claim before survey.run(_, planned, saved, _, _) {
    any saving.open(_, _, setup) returned destination {
      planned == plan.combinations(setup.array, setup.stakes, setup.levels)
        and identical(saved, destination.contents().saved)
    }
  }

  claim before saving.save(destination, done, spacing) {
    any saving.open(_, _, setup) returned opened {
      identical(destination, opened) and identical(spacing, setup.spacing)
    }
      and any survey.run returned surveyed { done == surveyed }
      and any read_site returned given { identical(spacing, given.spacing) }
  }

  // A refusal comes before anything is surveyed, saved or reported.
  claim if result == 2 {
    survey.run never called and saving.save never called and io.with_stdout never called
  }

  // The file is saved before the report is tried. If it can't be, the exit code is 3.
  claim before io.with_stdout(_) { saving.save returned _ }
  claim if saving.save failed _ { result == 3 }

  // Nothing else stops it.
  claim if result == 2 {
    cli.read<Options> failed _ or read_site failed _ or saving.open failed _
  }

  claim if result == 3 { io.with_stdout failed _ or saving.save failed _ }

  options = cli.read<Options>("wallsurvey") catch e { return cli.report(e) }
  field = read_site(options.site) catch e { return report_refusal(e) }
  planned = plan.combinations(options.array, field.stakes, options.levels)
  setup = Setup {
    array: options.array,
    stakes: field.stakes,
    levels: options.levels,
    spacing: field.spacing,
  }

  destination = saving.open(options.save, options.resume, setup) catch e {
    return report_refusal(e)
  }

  rest = options.rest * 1000
  done = with Instrument = Simulator(field, rest) {
    survey.run(field.stakes, planned, destination.contents().saved, rest, options.tolerance)
  }

  printout = [
    report.readings(done, field.spacing),
    section.title(options.array, field.spacing),
    section.draw(done, field.spacing),
    report.watering(done.contacts),
    report.summary(done, destination.resumed_contents()),
  ].join("\n")

  // The file comes first, since printing to a closed pipe ends the program.
  saving.save(destination, done, field.spacing) catch e { return print_unsaved(printout, e) }
  io.with_stdout(add => add(printout)) catch e { return report_lost_output(e) }

  if done.reading_count() == 0 { return io.report(1, "wallsurvey: no reading could be taken") }
  0
}
