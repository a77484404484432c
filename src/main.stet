// onepicture: combines partial surveys of a shared tree. This module has the commands and their
// files.
import cli
import error
import io
import system
import ./bulletin
import ./collection { Collection }
import ./comparison { Comparison }
import ./inventory
import ./picture { Picture }
import ./report
import ./survey
import ./walker
import ./when { When }

// Builds one inventory of a shared drive from surveys by people who can each read only part of it.
type Command =
  | survey(folder: cli.File, Surveying)  // record what you can see, from this folder down
  | combine(files: Files, Combining)  // gather survey files into one
  | list(files: Files)  // print the inventory, with the age and source of every entry
  | report(files: Files, Reporting)  // print totals, contradictions, gaps and who should look next
  | changes(files: Files, Comparing)  // print what has changed since a given time

data Surveying {
  by: Name,                // your name, as the others know it
  out: cli.File,           // the survey file to create or add to
  skips: List<EntryName>,  // leave out every entry with this name, and all that's in it
}

data Combining {
  out: cli.File,  // the survey file to create or add to
}

data Reporting {
  people: People = 3,  // the most people to ask
  max_age: Age?,       // count a listing older than this, such as 48h, as a blind spot
}

data Comparing {
  since: When,  // an age such as 24h, or a UTC time as the report prints it
}

type People = Int where it >= 1
type Age = Duration where it >= 0s, "can't be negative"
type Files = List<cli.File> where it.size > 0
type Name = Text where not it.is_blank(), "can't be blank"
type EntryName = Text where survey.is_name(it), "can't be empty, . or .., or have a / in it"

Command is cli.Cli
Surveying is cli.Cli { by as "--by NAME", out as "-o --out", skips as "--skip NAME" }
Combining is cli.Cli { out as "-o --out" }
Reporting is cli.Cli
Comparing is cli.Cli { since as "--since WHEN" }

// Only `add_to` finishes a write, so no command can lose a survey that was saved.
claim never uses files except [files.read, add_to, check_output]

fn decode(path: Path, contents: [u8]) -> Collection {
  collection.decode(contents) catch e { fail error.other("{path.display()}: {e}") }
}

fn load(files: Files) -> Collection {
  var all = Collection.empty()
  for file in files {
    all = collection.union(all, decode(file.path(), io.read(file.path())))
  }

  all
}

fn picture_of(files: Files) -> Picture { Picture.of(load(files).surveys()) }

// Returns how many surveys the file now has. A file that isn't a survey file is left as it is.
fn add_to(path: Path, added: Collection) -> Size {
  var total: Size = 0
  io.update(path, contents => {
    had = if contents is some(saved) { decode(path, saved) } else { Collection.empty() }
    all = collection.union(had, added)
    total = all.size()
    all.encode()
  })

  total
}

fn print(text: Str) { io.with_stdout(add => add(text)) }

fn print_saved(out: cli.File, total: Size) {
  Console.print("{out.text()} now holds {total.with_noun("survey", "surveys")}.")
}

data Rehearsal {}

// A walk may take hours, so this finds out first if it could be saved. A save that fails leaves the
// file as it was. It comes first because it turns down a pipe, where a read would wait forever.
fn check_output(path: Path) {
  io.save_with(path, _ => fail Rehearsal {}) catch Rehearsal(_) {}
  if io.exists(path) { _ = decode(path, io.read(path)) }
}

fn run_survey(folder: cli.File, options: Surveying) {
  check_output(options.out.path())
  taken = walker.take_survey(options.by, folder.path(), options.skips)
  total = add_to(options.out.path(), Collection.of(taken))
  Console.print("{taken.summary()}.")
  print_saved(options.out, total)
}

fn run(command: Command) {
  match command {
    :survey(folder, options) => run_survey(folder, options)
    :combine(files, options) => print_saved(options.out, add_to(options.out.path(), load(files)))
    :list(files) => print(inventory.render(picture_of(files), Clock.now()))
    :report(files, options) => {
      print(report.render(picture_of(files), Clock.now(), options.people, options.max_age))
    }
    :changes(files, options) => {
      now = Clock.now()
      print(bulletin.render(Comparison.of(load(files).surveys(), options.since.moment(now)), now))
    }
  }
}

fn main() -> u8 {
  command = cli.read<Command>("onepicture") catch e { return cli.report(e) }
  run(command) catch e {
    return io.report(1, "onepicture: {system.unquoted_line("{e}")}")
  }

  0
}
