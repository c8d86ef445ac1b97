// These tests run the real main on a simulated machine, where waiting takes no time.
import extra/tui
import server/scenarios { HostProcess, becomes_true, run_command, start_command }
import ./samples { boat, lamp, rain }

// Runs a story on a machine that has a manuscript of 22 words in the folder "book".
fn with_book(story: fn()) {
  scenarios.run(
    main,
    autostart: false,
    files: [("book/1.md", "{rain}\n\n{lamp}\n"), ("book/2.md", "{boat}\n")],
    story,
  )
}

// Returns the text on the screen, with each run of spaces as one.
fn screen(app: HostProcess) -> Text {
  var pane = tui.Pane.new(80, 24, 0)
  _ = pane.push(app.terminal_output().bytes)
  pane.frame(0).text().words().list().join(" ")
}

fn shows(app: HostProcess, expected: Str) -> Bool {
  becomes_true(2s, () => screen(app).contains(expected))
}

fn open_book() -> HostProcess {
  app = start_command("book", has_terminal: true)
  expect shows(app, "The Day's Real Writing")
  app
}

fn quit(app: HostProcess) {
  app.type_text("q")
  expect app.wait_for_exit(2s) == 0
}

test "it shows the manuscript's length, and q quits" with scenarios {
  with_book(() => {
    app = open_book()
    expect shows(app, "22 words")
    quit(app)
  })
}

test "Ctrl-C isn't a success" with scenarios {
  with_book(() => {
    app = open_book()
    app.type_text("\x03")
    expect app.wait_for_exit(2s) == 130
  })
}

test "it says so if there's no such folder, or no terminal" with scenarios {
  with_book(() => {
    missing = run_command("novel")
    expect missing.exit_code == 1 and missing.stderr.contains("can't read the manuscript")
    piped = run_command("book")
    expect piped.exit_code == 1 and piped.stderr.contains("can't use the terminal")
  })
}
