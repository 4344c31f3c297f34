// dimensions CATALOG
//
// Fills in a catalog's missing diameters, lengths and materials from its descriptions.
import cli
import io
import screen_io { ScreenIo }
import terminal
import extra/term_ui as ui
import ./answer_file { AnswerFile }
import ./app { App }
import ./catalog { Catalog, Headings }
import ./view
import ./workbook { Workbook }

// Learns patterns from the parts that you confirm, and uses them to fill in a CSV catalog's missing
// diameters, lengths and materials.
data Options {
  catalog: cli.File,
  answers: cli.File?,                        // where your answers are kept (default: answers.json)
  out: cli.File?,                            // where the export goes (default: filled.csv)
  description_column: Text = "description",  // the heading of the descriptions
  group_column: Text?,                       // the heading of the product groups (default: group)
}

Options is cli.Cli {
  catalog as "CATALOG"
  description_column as "--description-column NAME"
  group_column as "--group-column NAME"
}

// How long the program has to finish after a signal such as SIGTERM.
const time_to_stop = 5s

type Failure { message: LogLine }

fn load(options: Options) -> App {
  catalog_path = options.catalog.path()
  answers_path: Path = options.answers?.path() else "answers.json"
  export_path: Path = options.out?.path() else "filled.csv"
  headings = Headings { description: options.description_column, group: options.group_column }
  catalog = Catalog.read(io.read_text(catalog_path), headings) catch e {
    fail Failure { message: "can't read the catalog: {e}" }
  }

  (answer_file, answers) = AnswerFile.open(answers_path) catch e {
    fail Failure { message: "can't read the answers: {e}" }
  }

  App(Workbook(catalog, answers), answer_file, export_path)
}

// Takes over the terminal, runs the view until it ends, and then puts the terminal back. Each
// answer is saved as it's given, so there's no need to copy the state in case of a panic.
fn run_on_screen(edit app: App) -> ui.Ending {
  (ending, received) = terminal.full_screen(time_to_stop, screen => with ScreenIo = screen.io() {
    ui.run_without_undo(
      ui.Options { uses_mouse: false },
      (edit provider) => with ui.View = edit provider { view.show(edit app) },
    )
  }) catch e {
    fail Failure { message: "can't use the terminal: {e}" }
  }

  // If a signal stopped the program, it exits by that signal once main has returned.
  if received is some(signal) { Signals.exit_with_signal(signal) }
  ending
}

fn run(options: Options) -> u8 {
  var app = load(options)
  match run_on_screen(edit app) {
    :quit => 0
    :interrupted => 130  // as a shell reports Ctrl-C
  }
}

fn main() -> u8 {
  options = cli.read<Options>("dimensions") catch e { return cli.report(e) }
  run(options) catch failure { io.report(1, "dimensions: {failure.message}") }
}
