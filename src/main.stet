// wallsurvey [OPTIONS] SITE
//
// Reads a site file, surveys it with a simulated instrument, and prints what was found.
import cli
import file_changes { Snapshot }
import io
import system
import ./instrument { Instrument }
import ./measure
import ./plan
import ./report
import ./section
import ./simulator { Simulator }
import ./site
import ./survey
import ./survey_file
import ./survey_reader
import ./survey_writer

// survey.run proves the safety rules, so nothing else may reach the instrument.
claim never uses Instrument except [survey.run]

// Nothing else changes a file.
claim never uses files except [files.read, save]

// Surveys a simulated row of stakes for buried walls.
data Options {
  site: cli.FileOrDash,            // the stakes and the ground under them, or - for standard input
  array: plan.Array = :wenner,     // how the four stakes of a reading are laid out
  levels: plan.Level = 8,          // how many depths to measure
  rest: RestSeconds = 30,          // how long a stake rests between carrying current and measuring
  tolerance: measure.Percent = 2,  // how closely three cycles in a row have to agree
  save: cli.File?,                 // also write the survey to this new CSV file
  resume: cli.File?,               // continue the survey in this CSV file, and update it
}

Options is cli.Cli {
  site as "SITE",
  array as "--array",
  rest as "--rest SECONDS",
  tolerance as "--tolerance PERCENT",
  save as "--save FILE",
  resume as "--resume FILE"
}

// A day is far more than a stake needs, and keeps the longest survey's clock from overflowing.
type RestSeconds = Int where 0 <= it <= 86_400

data BadInput { message: Text }

fn BadInput.report(self) -> u8 { io.report(2, "wallsurvey: {system.unquoted_line(@message)}") }

fn read_site(file: cli.FileOrDash) -> site.Site {
  bytes = io.reader_or_stdin(file.path()).read_all() catch e { fail BadInput { message: "{e}" } }

  // Only a comment can hold anything but ASCII, so its encoding doesn't matter.
  site.parse(bytes.utf8_lossy()) catch e {
    place = if e.line_number is some(number) { "line {number}: " } else { "" }
    fail BadInput { message: place + e.message }
  }
}

fn refuse_existing(file: cli.File) {
  // If it can't even be looked for, the save will fail and say why. A save never replaces a file.
  is_taken = io.exists(file.path()) catch _ { false }
  if is_taken {
    fail BadInput { message: "{file} already exists, and --save only makes a new file" }
  }
}

// Where a survey is written. A resumed file's snapshot is what it held before the survey.
type Destination = nowhere | new_file(cli.File) | resumed(cli.File, Snapshot)

data Start { destination: Destination, earlier: survey_file.Contents = survey_file.Contents {} }

fn read_saved(file: cli.File, options: Options, stakes: plan.StakeCount, spacing: F64) -> Start {
  snapshot = file_changes.snapshot(file.path()) catch e { fail BadInput { message: "{e}" } }
  bytes = snapshot.bytes else fail BadInput { message: "{io.error(file.path(), :missing)}" }

  // Only the cells that aren't kept can hold anything but ASCII.
  setup = survey_reader.Setup { array: options.array, stakes, levels: options.levels, spacing }
  earlier = survey_reader.parse(bytes.utf8_lossy(), setup) catch e {
    fail BadInput { message: "{file}: line {e.line_number}: {e.message}" }
  }

  Start { destination: :resumed(file, snapshot), earlier }
}

fn prepare(options: Options, stakes: plan.StakeCount, spacing: F64) -> Start {
  claim if options.save is none and options.resume is none {
    succeeds and result.destination is :nowhere
  }

  claim if succeeds and options.resume is none { result.earlier == survey_file.Contents {} }
  claim if succeeds and options.save is not none { result.destination is :new_file(_) }
  claim if succeeds and options.resume is not none {
    result.destination is :resumed(_, _) and any survey_reader.parse(_, setup) returned earlier {
      setup.array == options.array
        and setup.stakes == stakes
        and setup.levels == options.levels
        and identical(result.earlier, earlier)
    }
  }

  match (options.save, options.resume) {
    (none, none) => Start { destination: :nowhere }
    (some(file), none) => {
      refuse_existing(file)
      Start { destination: :new_file(file) }
    }
    (none, some(file)) => read_saved(file, options, stakes, spacing)
    (some(new), some(resumed)) => fail BadInput {
      message: "--save {new} and --resume {resumed} can't be used together",
    }
  }
}

// Each of these writes is all or nothing, and fails if something else has written the file since
// the survey began, since that may have added readings.
fn save(start: Start, done: survey.Survey, spacing: F64) {
  claim never uses files except [io.save_new, Snapshot.replace_if_unchanged]
  claim if succeeds {
    match start.destination {
      :nowhere => io.save_new never called and Snapshot.replace_if_unchanged never called
      :new_file(_) => any io.save_new(_, written, _) returned _ {
        written == survey_writer.text(done, start.earlier, spacing)
      }
      :resumed(_, _) => any Snapshot.replace_if_unchanged(_, _, written, _) returned _ {
        written == survey_writer.text(done, start.earlier, spacing)
      }
    }
  }

  match start.destination {
    :nowhere => {}
    :new_file(file) => io.save_new(file.path(), survey_writer.text(done, start.earlier, spacing))
    :resumed(file, snapshot) =>
      snapshot.replace_if_unchanged(file.path(), survey_writer.text(done, start.earlier, spacing))
  }
}

fn report_lost_output(reason: io.Error) -> u8 {
  io.report(3, "wallsurvey: the output is incomplete: {reason}")
}

// Prints with write_stdout, so that a closed pipe can't end the program before it has said why.
fn print_unsaved(printout: Str, reason: io.Error) -> u8 {
  io.write_stdout(printout) catch e { _ = report_lost_output(e) }
  io.report(3, "wallsurvey: the survey couldn't be saved: {reason}")
}

fn main() -> u8 {
  // There's one survey, with the rest and the tolerance that the user asked for.
  claim survey.run.calls.size <= 1
  claim before survey.run(_, _, _, rest, tolerance) {
    any cli.read<Options> returned asked {
      rest == asked.rest * 1000 and tolerance == asked.tolerance
    }
  }

  // Its plan is every position of the user's array on the user's line, down to the user's level.
  claim before survey.run(stakes, planned, _, _, _) {
    any cli.read<Options> returned asked {
      any read_site returned given {
        stakes == given.stakes
          and planned == plan.combinations(asked.array, given.stakes, asked.levels)
      }
    }
  }

  // The simulator has the user's site, and checks the user's rest.
  claim before Simulator.new(simulated, rest) {
    any cli.read<Options> returned asked { rest == asked.rest * 1000 }
      and any read_site returned given { identical(simulated, given) }
  }

  // Unless it exits with 2 or 3, it has printed that survey's report, at the site's spacing.
  claim if result != 2 and result != 3 {
    any read_site returned given {
      any survey.run returned surveyed {
        any cli.read<Options> returned asked {
          any prepare(_, _, _) returned start {
            io.printed()
              == [
                report.readings(surveyed, given.spacing),
                section.title(asked.array, given.spacing),
                section.draw(surveyed, given.spacing),
                report.watering(surveyed.contacts),
                report.summary(
                  surveyed,
                  asked.resume is not none,
                  start.earlier.passed_over.row_count,
                ),
              ].join("\n")
          }
        }
      }
    }
  }

  // It then exits with 0 if that survey has a reading, and otherwise with 1.
  claim if result != 2 and result != 3 {
    any survey.run returned surveyed {
      result
        == if surveyed.entries.any(entry => entry.outcome is :reading(_) | :kept(_)) {
          0
        } else {
          1
        }
    }
  }

  // Which rows are passed over goes by the user's array and levels, and the site's stakes.
  claim before prepare(its_options, stakes, _) {
    any cli.read<Options> returned asked { identical(its_options, asked) }
      and any read_site returned given { stakes == given.stakes }
  }

  // The survey and the file start from the same saved readings, which were read for this plan.
  claim before survey.run(_, planned, saved, _, _) {
    any prepare(asked, stakes, _) returned start {
      planned == plan.combinations(asked.array, stakes, asked.levels)
        and identical(saved, start.earlier.saved)
    }
  }

  claim before save(start, done, spacing) {
    any prepare(_, _, its_spacing) returned prepared {
      identical(start, prepared) and identical(spacing, its_spacing)
    }
      and any survey.run returned surveyed { done == surveyed }
      and any read_site returned given { identical(spacing, given.spacing) }
  }

  // A refusal comes before anything is surveyed, saved or reported.
  claim if result == 2 {
    survey.run never called and save never called and io.with_stdout never called
  }

  // The file is saved before the report is tried. If it can't be, the exit code is 3.
  claim before io.with_stdout(_) { save returned _ }
  claim if save failed _ { result == 3 }

  // Nothing else stops it.
  claim if result == 2 {
    cli.read<Options> failed _ or read_site failed _ or prepare failed _
  }

  claim if result == 3 { io.with_stdout failed _ or save failed _ }

  options = cli.read<Options>("wallsurvey") catch e { return cli.report(e) }
  field = read_site(options.site) catch e { return e.report() }
  planned = plan.combinations(options.array, field.stakes, options.levels)
  start = prepare(options, field.stakes, field.spacing) catch e { return e.report() }

  rest = options.rest * 1000
  done = with Instrument = Simulator(field, rest) {
    survey.run(field.stakes, planned, start.earlier.saved, rest, options.tolerance)
  }

  printout = [
    report.readings(done, field.spacing),
    section.title(options.array, field.spacing),
    section.draw(done, field.spacing),
    report.watering(done.contacts),
    report.summary(done, options.resume is not none, start.earlier.passed_over.row_count),
  ].join("\n")

  // The file comes first, since printing to a closed pipe ends the program.
  save(start, done, field.spacing) catch e { return print_unsaved(printout, e) }
  io.with_stdout(add => add(printout)) catch e { return report_lost_output(e) }

  if done.reading_count() == 0 { return io.report(1, "wallsurvey: no reading could be taken") }
  0
}
