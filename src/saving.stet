// Handles the file that --save or --resume names: checks or reads it before the survey, and writes
// it afterward.
import cli
import file_changes { Snapshot }
import io
import ./input { BadInput }
import ./survey { Survey }
import ./survey_file { Contents }
import ./survey_reader { Setup }
import ./survey_writer

// Where a survey is written. A resumed file has the bytes that it held before the survey, and what
// was read from them.
pub type Destination = nowhere | new_file(cli.File) | resumed(cli.File, Snapshot, Contents)

// Returns none unless the survey is a resume.
pub fn Destination.resumed_contents(self) -> read Contents? {
  match self {
    :resumed(_, _, contents) => contents
    :nowhere | :new_file(_) => none
  }
}

const empty = Contents {}

// What the survey starts from, which is nothing unless it's a resume.
pub fn Destination.contents(self) -> read Contents { @resumed_contents() else empty }

fn open_new(file: cli.File) -> Destination {
  // If it can't even be looked for, the save will fail and say why. A save never replaces a file.
  is_taken = io.exists(file.path()) catch _ { false }
  if is_taken {
    fail BadInput { message: "{file} already exists, and --save only makes a new file" }
  }

  :new_file(file)
}

fn open_resumed(file: cli.File, setup: Setup) -> Destination {
  snapshot = file_changes.snapshot(file.path()) catch e { fail BadInput { message: "{e}" } }
  bytes = snapshot.bytes else fail BadInput { message: "{io.error(file.path(), :missing)}" }

  // Only the cells that aren't kept can hold anything but ASCII.
  contents = survey_reader.parse(bytes.utf8_lossy(), setup) catch e {
    fail BadInput { message: "{file}: line {e.line_number}: {e.message}" }
  }

  :resumed(file, snapshot, contents)
}

// Takes the files that --save and --resume name, and changes neither.
pub fn open(save: cli.File?, resume: cli.File?, setup: Setup) -> Destination {
  claim if save is none and resume is none { succeeds and result is :nowhere }
  claim if succeeds { (result.resumed_contents() is none) == (resume is none) }
  claim if succeeds and resume is none { result.contents() == Contents {} }
  claim if succeeds and save is not none { result is :new_file(_) }
  claim if succeeds and resume is not none {
    result is :resumed(_, _, _) and any survey_reader.parse(_, its_setup) returned parsed {
      identical(its_setup, setup) and identical(result.contents(), parsed)
    }
  }

  match (save, resume) {
    (none, none) => :nowhere
    (some(file), none) => open_new(file)
    (none, some(file)) => open_resumed(file, setup)
    (some(new), some(resumed)) => fail BadInput {
      message: "--save {new} and --resume {resumed} can't be used together",
    }
  }
}

// Each of these writes is all or nothing, and fails if something else has written the file since
// the survey began, since that may have added readings.
pub fn save(destination: Destination, done: Survey, spacing: F64) {
  claim never uses files except [io.save_new, Snapshot.replace_if_unchanged]
  claim if succeeds {
    match destination {
      :nowhere => io.save_new never called and Snapshot.replace_if_unchanged never called
      :new_file(_) => any io.save_new(_, written, _) returned _ {
        written == survey_writer.text(done, destination.contents(), spacing)
      }
      :resumed(_, _, _) => any Snapshot.replace_if_unchanged(_, _, written, _) returned _ {
        written == survey_writer.text(done, destination.contents(), spacing)
      }
    }
  }

  match destination {
    :nowhere => {}
    :new_file(file) => io.save_new(file.path(), survey_writer.text(done, empty, spacing))
    :resumed(file, snapshot, contents) =>
      snapshot.replace_if_unchanged(file.path(), survey_writer.text(done, contents, spacing))
  }
}
