// realwriting FOLDER [--history]
//
// Watches the chapter files in FOLDER, and shows what kind of work the day's saves have been.
import cli
import io
import screen_io { ScreenIo }
import system
import terminal
import zone
import extra/term_ui as ui
import ./desk { Desk }
import ./folder
import ./spreadsheet { Spreadsheet }
import ./view

// Watches a manuscript being saved, and tells new prose from reworking, cuts and moves.
data Options {
  manuscript: cli.File,  // the folder that holds the chapters, as .txt or .md files
  history: Bool,         // print a row for each day, for a spreadsheet
}

Options is cli.Cli { manuscript as "FOLDER" }

// How long the program has to finish after a signal such as SIGTERM.
const time_to_stop = 5s

// Takes over the terminal, runs the view until it ends, and then puts the terminal back.
fn run_on_screen(edit desk: Desk) -> ui.Ending {
  var page = view.Page.bars
  (ending, received) = terminal.full_screen(time_to_stop, screen => with ScreenIo = screen.io() {
    ui.run_without_undo((edit provider) => with ui.View = edit provider {
      if ui.every("poll", folder.poll_interval) { desk.tick() }
      view.show(desk, edit page)
    })
  })

  // If a signal stopped the program, it exits by that signal once main has returned.
  if received is some(signal) { Signals.exit_with_signal(signal) }
  ending
}

fn print_history(manuscript: Path) -> u8 {
  sheet = Spreadsheet.of(manuscript) catch e {
    return io.report(1, "realwriting: can't read the manuscript: {e}")
  }

  Console.print(sheet.text)
  for problem in sheet.problems { io.print_error("realwriting: {problem}") }
  if sheet.problems.is_empty() { 0 } else { 1 }
}

fn main() -> u8 {
  options = cli.read<Options>("realwriting") catch e { return cli.report(e) }
  if options.history { return print_history(options.manuscript.path()) }
  local = zone.local(system.time_zone()) catch e { return io.report(1, "realwriting: {e}") }
  var desk = Desk.open(options.manuscript.path(), local) catch e {
    return io.report(1, "realwriting: can't read the manuscript: {e}")
  }

  ending = run_on_screen(edit desk) catch e {
    return io.report(1, "realwriting: can't use the terminal: {e}")
  }

  Console.print(desk.close())
  for problem in desk.problems() { io.print_error("realwriting: {problem}") }
  match ending {
    :quit => if desk.is_behind() { 1 } else { 0 }
    :interrupted => 130  // as a shell reports Ctrl-C
  }
}
