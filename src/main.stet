// treemap PATH [--skip NAME]... [--since FILE [--report] | --save FILE]
//
// Shows a folder, or a saved listing of one, as nested rectangles that are sized by bytes.
import cli
import io
import screen_io { ScreenIo }
import terminal
import extra/term_ui as ui
import ./app { App }
import ./failure { Failure }
import ./opening
import ./rehearsal
import ./report
import ./saving
import ./skip
import ./view

// Maps the disk space in a folder, or in a saved listing of one.
// For example, a nightly job that leaves out the drive's own copies:
//   treemap /drive --skip .snapshot --save tue.json
//   treemap tue.json --since mon.json --report
data Options {
  path: cli.File,
  since: cli.File?,            // color the growth since this older listing
  save: cli.File?,             // scan the folder, write its listing to FILE and exit
  report: Bool,                // print the list of changes since the older listing and exit
  skip: List<skip.TypedName>,  // leave out every folder with this name
}
  where since is none or save is none, "--save shows no map, so it can't be used with --since",
    since is not none or not report, "--report needs --since"

Options is cli.Cli {
  path as "PATH",
  since as "--since FILE",
  save as "--save FILE",
  report as "--report",
  skip as "--skip NAME"
}

// Nothing is written but the listing that the user asks for.
claim never uses files except [files.read, saving.save_listing, rehearsal.rehearse_save]
claim never uses saving.save_listing except [run]
claim never uses rehearsal.rehearse_save except [saving.scan_and_save]
claim never uses saving.scan_and_save except [run]

// How long the program has to finish after a signal such as SIGTERM.
const time_to_stop = 5s

// Takes over the terminal, runs the view until it ends, and then puts the terminal back.
fn run_on_screen(edit app: App) -> ui.Ending {
  (ending, received) = terminal.full_screen(time_to_stop, screen => with ScreenIo = screen.io() {
    ui.run(
      edit app,
      ui.Options { uses_mouse: false, uses_alt: false },
      (edit draft, edit provider) => with ui.View = edit provider { view.show(edit draft) },
    )
  })

  // If a signal stopped the program, it exits by that signal once main has returned.
  if received is some(signal) { Signals.exit_with_signal(signal) }
  ending
}

fn load(path: Path, names_to_skip: Set<Text>, since: Path?) -> App {
  older_file = since else return App.new(opening.snapshot_of(opening.open(path, names_to_skip)).top)
  App.comparing(opening.compare(path, names_to_skip, older_file))
}

fn print_report(path: Path, names_to_skip: Set<Text>, older_file: Path) {
  claim never uses files except [files.read]

  comparison = opening.compare(path, names_to_skip, older_file)
  for warning in comparison.warnings { io.print_error("treemap: {report.escape(warning)}") }
  io.write_stdout(report.text(comparison.changes.value)) catch e {
    fail Failure { message: "can't print the report: {e}" }
  }
}

fn run(options: Options) -> u8 {
  // It only saves with --save, and then to that file, once, and what a finished scan found.
  claim before saving.save_listing(scanned, file) {
    options.save is some(asked)
      and file == asked.path()
      and last opening.scan_folder returned found
      and identical(found, scanned)
  }

  claim before saving.scan_and_save(_, _, file) {
    options.save is some(asked) and file == asked.path()
  }

  claim saving.save_listing.calls.size <= 1
  claim if succeeds and options.save is not none { saving.save_listing returned _ }

  // Nobody waits for a scan whose map can't be shown, or can't be given keys.
  claim before load(_, _, _) {
    Terminal.is_terminal(:input) returned true and Terminal.is_terminal(:output) returned true
  }

  names_to_skip = skip.names_of(options.skip)
  if options.save is some(file) {
    saving.scan_and_save(options.path.path(), names_to_skip, file.path())
    return 0
  }

  if options.report and options.since is some(older_file) {
    print_report(options.path.path(), names_to_skip, older_file.path())
    return 0
  }

  if not Terminal.is_terminal(:input) or not Terminal.is_terminal(:output) {
    fail Failure { message: "can't use the terminal: the map needs one, though --save doesn't" }
  }

  var app = load(options.path.path(), names_to_skip, options.since?.path())
  ending = run_on_screen(edit app) catch e {
    fail Failure { message: "can't use the terminal: {e}" }
  }

  match ending {
    :quit => 0
    :interrupted => 130  // as a shell reports Ctrl-C
  }
}

fn main() -> u8 {
  options = cli.read<Options>("treemap") catch e { return cli.report(e) }
  run(options) catch e { io.report(1, "treemap: {e.message}") }
}
