// lightplot FOLDER
//
// Runs the screens on the terminal, and keeps the plot saved in FOLDER.
import cli
import io
import json
import screen_io { ScreenIo }
import terminal
import extra/term_ui as ui
import ./app { App }
import ./dialogs { Backdrop }
import ./plot { Plot }
import ./printout
import ./sample { sample }
import ./view
import ./widgets { is_typed }

// Plans the lighting for a small stage. The show is kept in FOLDER, which is made if it's new.
data Options {
  folder: cli.File,
  sample: Bool,  // start a new show from a sample, and not an empty stage
}

Options is cli.Cli { folder as "FOLDER" }

// How long the program has to finish after a signal such as SIGTERM.
const time_to_stop = 5s
const save_delay = 500ms

type Failure { message: LogLine }

// `saved` is the plot that was last read from the file, or saved in it.
type State { app: App, backdrop: Backdrop, saved: Plot? }

// Nothing is written until the folder has been locked, and its plot has been read or found missing.
// A file is only ever replaced whole, by `save`. The folder is held open and never looked up again,
// since its name could by then be another show's.
claim before io.Folder.save(_, _, _, _, _) { io.Folder.lock returned _ and load returned _ }
claim before load(_) { io.Folder.lock returned _ }
claim before io.Folder.open_or_create(_) { io.Folder.open_or_create never called }

claim never uses files except [
  io.Folder.open_or_create,
  io.Folder.lock,
  io.Folder.read,
  io.Folder.save,
]

fn load(folder: io.Folder) -> Plot? {
  // A plot that can't be read is never taken for a new show, which would be saved over it.
  claim if succeeds and result is none { io.Folder.read failed io.Error { reason: :missing, .. } }

  bytes = folder.read("plot.json") catch io.Error { reason: :missing, .. } { return none }
  Plot.from_json(bytes)
}

fn save_changes(folder: io.Folder, edit state: State) {
  if state.saved == state.app.plot() { return }

  // A save that fails may or may not have replaced the file.
  state.saved = none
  folder.save("plot.json", state.app.plot().to_json())
  state.saved = state.app.plot()
}

// The file may have been deleted or damaged since it was saved. If it can't be read, this fails and
// leaves it alone, since it may be a sound plot that someone else put there.
fn save_at_end(folder: io.Folder, edit state: State) {
  if state.saved == state.app.plot() {
    found = load(folder) catch json.Error(_) { none }
    if found is none { state.saved = none }
  }

  save_changes(folder, edit state)
}

fn keep_show(folder: io.Folder, edit state: State) {
  // The show is saved or printed, unless a sound plot is found in its place.
  claim io.Folder.save returned _ or Console.print called or load returned some(_)

  save_at_end(folder, edit state) catch e {
    Console.print(state.app.plot().to_json())
    fail Failure { message: "can't save the plot, so it's printed above: {e}" }
  }
}

// After a failure, the work goes on and the save is tried again.
fn try_to_save(folder: io.Folder, edit state: State) {
  state.app.save_problem.clear()
  save_changes(folder, edit state) catch e { state.app.save_problem = "Not saved: {e}" }
}

fn autosave(folder: io.Folder, edit state: State) {
  if state.saved != state.app.plot() and ui.every("save", save_delay) {
    try_to_save(folder, edit state)
  }

  // Ctrl-Z goes on to suspend the program, and the timer with it.
  ui.intercept_keys(event => {
    if event is :key(:char('z'), :ctrl) { try_to_save(folder, edit state) }
    false
  })
}

fn print_paperwork(folder: io.Folder, edit app: App) {
  name = "paperwork.html"
  app.notice = "Open {folder.name_of(name)} in a browser to print the three sheets."
  folder.save(name, printout.page(app.design)) catch e { app.notice = "Not printed: {e}" }
}

// Takes over the terminal, runs the view until it ends, and then puts the terminal back.
fn run_on_screen(folder: io.Folder, edit state: State) -> ui.Ending {
  (ending, received) = terminal.full_screen(time_to_stop, screen => with ScreenIo = screen.io() {
    state.app.has_color = ScreenIo.palette() is :ansi256 | :true_color
    ui.run(
      edit state,
      ui.Options { uses_alt: false },
      (edit draft, edit provider) => with ui.View = edit provider {
        view.show(edit draft.app, edit draft.backdrop)
        if is_typed('p') { print_paperwork(folder, edit draft.app) }
        autosave(folder, edit draft)
      },
    )
  })

  // If a signal stopped the program, it exits by that signal once main has returned.
  if received is some(signal) { Signals.exit_with_signal(signal) }
  ending
}

fn run(path: Path, wants_sample: Bool) -> ui.Ending {
  // However the screen ends, the show is then kept.
  claim after run_on_screen(_, _) returned _ { keep_show called }
  claim after run_on_screen(_, _) failed _ { keep_show called }

  (folder, _lock) = {
    opened = io.Folder.open_or_create(path)
    lock = opened.lock(0s)
    (opened, lock)
  } catch e {
    if e.reason is :busy { fail Failure { message: "that show is already open" } }
    fail Failure { message: "can't use the folder: {e}" }
  }

  saved = load(folder) catch e {
    fail match e {
      io.Error(cause) => Failure { message: "can't read the plot: {cause}" }
      json.Error(cause) => Failure { message: "plot.json isn't a valid plot: {cause}" }
    }
  }

  plot = saved else if wants_sample { sample() } else { Plot.new() }
  var state = State { app: App.new(plot), backdrop: Backdrop.new(), saved }
  var ending = ui.Ending.interrupted, terminal_failure: Failure? = none
  {
    ending = run_on_screen(folder, edit state)
  } catch e {
    terminal_failure = Failure { message: "can't use the terminal: {e}" }
  }

  keep_show(folder, edit state)
  if terminal_failure is some(failure) { fail failure }
  ending
}

fn main() -> u8 {
  options = cli.read<Options>("lightplot") catch e { return cli.report(e) }
  ending = run(options.folder.path(), options.sample) catch failure {
    return io.report(1, "lightplot: {failure.message}")
  }

  match ending {
    :quit => 0
    :interrupted => 130  // as a shell reports Ctrl-C
  }
}
