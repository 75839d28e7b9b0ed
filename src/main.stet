// The command: it reads a show, plans it, prints the report and saves the files.
import cli
import io
import system
import ./animation
import ./cards
import ./drill { Drill }
import ./printable
import ./report
import ./script

// Plans a marching band's show, and lists any collisions and overlong strides that remain.
data Options {
  show: cli.File,  // the band and its formations
  out: cli.File?,  // the folder to save the files in; without it, only the report is printed
}

Options is cli.Cli { show as "SHOW", out as "-o --out FOLDER" }

// The ways that a run can fail. Each one holds the message for the user.
type Failure = bad_input(Text) | write_failed(Text)

table Output | file: Str {
  report     | "report.txt"
  cards      | "cards.txt"
  printable  | "cards.html"
  animation  | "drill.svg"
}

fn Output.contents(self, planned: Drill) -> Text {
  match self {
    :report => report.write(planned)
    :cards => cards.write(planned)
    :printable => printable.write(planned)
    :animation => animation.write(planned)
  }
}

fn save(planned: Drill, folder: Path, show: Path) {
  io.make_folders(folder)
  if Output.all.any(output => io.is_same_file(show, "{folder}/{output.file}")) {
    fail Failure.bad_input("saving in that folder would overwrite the show")
  }

  for output in Output.all { io.save("{folder}/{output.file}", output.contents(planned)) }
}

// Returns whether the drill is free of collisions and overlong strides.
fn run(options: Options) -> Bool {
  text = io.read_text(options.show.path()) catch e { fail Failure.bad_input("{e.unquoted()}") }
  planned = drill.plan(script.read(text)) catch mistake {
    fail Failure.bad_input("{options.show.text()}:{mistake.line}: {mistake.message}")
  }

  if options.out is some(folder) {
    save(planned, folder.path(), options.show.path()) catch io.Error(e) {
      fail Failure.write_failed("{e.unquoted()}")
    }
  }

  io.with_stdout(add => add(report.write(planned))) catch e {
    fail Failure.write_failed("the report is incomplete: {e.text()}")
  }

  planned.is_clean()
}

fn report_error(exit_code: u8, message: Str) -> u8 {
  io.report(exit_code, "drill: {system.unquoted_line(message)}")
}

fn main() -> u8 {
  options = cli.read<Options>("drill") catch e { return cli.report(e) }
  is_clean = run(options) catch failure {
    return match failure {
      :bad_input(message) => report_error(2, message)
      :write_failed(message) => report_error(3, message)
    }
  }

  if is_clean { 0 } else { 1 }
}
