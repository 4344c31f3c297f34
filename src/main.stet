// dimensions CATALOG
//
// Fills in a catalog's missing diameters, lengths and materials from its descriptions.
import cli
import io
import screen_io { ScreenIo }
import system
import terminal
import extra/term_ui as ui
import ./answer_file { AnswerFile }
import ./app { App }
import ./catalog { Catalog, Headings }
import ./view
import ./workbook { Workbook }

type Decimals = Int where 1 <= it <= 6

// Learns patterns from the parts that you confirm, and uses them to fill in a CSV catalog's missing
// diameters, lengths and materials.
data Options {
  catalog: cli.File,
  answers: cli.File?,  // where your answers are kept (default: answers.json)
  out: cli.File?,  // where the export goes (default: filled.csv)
  export: Bool,  // export what the saved answers give, without asking anything
  decimals: Decimals?,  // pad the sizes that are filled in to N decimals, never rounding
  description_column: Text = "description",  // the heading of the descriptions
  group_column: Text?,  // the heading of the product groups (default: group)
}

Options is cli.Cli {
  catalog as "CATALOG"
  decimals as "--decimals N"
  description_column as "--description-column NAME"
  group_column as "--group-column NAME"
}

// How long the program has to finish after a signal such as SIGTERM.
const time_to_stop = 5s

type Failure { message: LogLine }

// The export replaces its file, so that mustn't be one that can't be made again.
fn check_paths(catalog_path: Path, answers_path: Path, export_path: Path) {
  is_clash = (io.is_same_file(export_path, catalog_path)
      or is_same_place(export_path, answers_path)) catch e {
    fail Failure { message: "can't export there: {e}" }
  }

  if is_clash {
    fail Failure {
      message: "the export would overwrite the catalog or the answers, so choose another --out",
    }
  }
}

// Unlike `io.is_same_file`, this works before the file is there.
fn is_same_place(a: Path, b: Path) -> Bool { io.is_within(a, b) and io.is_within(b, a) }

fn load(options: Options) -> App {
  catalog_path = options.catalog.path()
  answers_path: Path = options.answers?.path() else "answers.json"
  export_path: Path = options.out?.path() else "filled.csv"
  check_paths(catalog_path, answers_path, export_path)
  headings = Headings { description: options.description_column, group: options.group_column }
  catalog = Catalog.read(io.read_text(catalog_path), headings) catch e {
    fail Failure { message: "can't read the catalog: {e}" }
  }

  (answer_file, saved) = AnswerFile.open(answers_path) catch e {
    fail Failure { message: "can't read the answers: {e}" }
  }

  App(
    Workbook(catalog, saved.answers, saved.splits),
    answer_file,
    export_path,
    options.decimals else 0,
  )
}

// Takes over the terminal, runs the view until it ends, and then puts the terminal back. Each
// answer is saved as it's given, so there's no need to copy the state in case of a panic.
fn run_on_screen(edit app: App) -> ui.Ending {
  (ending, received) = terminal.full_screen(time_to_stop, screen => with ScreenIo = screen.io() {
    ui.run_without_undo(
      ui.Options { uses_mouse: false },
      (edit provider) => with ui.View = edit provider { view.show(edit app) },
    )
  }) catch e {
    fail Failure { message: "can't use the terminal: {e}" }
  }

  // If a signal stopped the program, it exits by that signal once main has returned.
  if received is some(signal) { Signals.exit_with_signal(signal) }
  ending
}

fn run(options: Options) -> u8 {
  var app = load(options)
  if options.export {
    app.export()
    if app.notice.is_problem {
      fail Failure { message: "{system.unquoted_line(app.notice.text)}" }
    }

    Console.print(app.notice.text)
    return 0
  }

  ending = run_on_screen(edit app)
  if app.has_unexported_changes {
    Console.print(
      "Your answers are saved, but the latest aren't exported. Run this again with --export."
    )
  }

  match ending {
    :quit => 0
    :interrupted => 130  // as a shell reports Ctrl-C
  }
}

fn main() -> u8 {
  options = cli.read<Options>("dimensions") catch e { return cli.report(e) }
  run(options) catch failure { io.report(1, "dimensions: {failure.message}") }
}
