// Helpers that run the real main on a simulated machine, where waiting takes no time.
import time
import extra/tui
import server/scenarios {
  CommandResult, HostProcess, becomes_true, run_command, start_command, write_file,
}
import ./main
import ./samples { boat, lamp, rain }

pub fn save(name: Str, paragraphs: [Str]) { write_file("book/{name}", paragraphs.join("\n\n")) }

// A second is long enough for an open screen to count the save.
pub fn save_and_wait(name: Str, paragraphs: [Str]) {
  save(name, paragraphs)
  scenarios.wait(1s)
}

pub fn save_both(first: [Str], second: [Str]) {
  save("1.md", first)
  save_and_wait("2.md", second)
}

pub fn rename(from: Str, to: Str) {
  write_file("book/{to}", scenarios.read_file("book/{from}") else panic("it isn't there"))
  scenarios.remove_file("book/{from}")
}

// Runs a story on a machine that has a manuscript of 22 words in the folder "book".
pub fn with_book(story: fn()) {
  scenarios.run(
    main.main,
    autostart: false,
    files: [("book/1.md", "{rain}\n\n{lamp}\n"), ("book/2.md", "{boat}\n")],
    story,
  )
}

// Runs a story that begins at noon on Friday 8 January 2027, with these two chapters.
pub fn on_friday(first: [Str], second: [Str], story: fn()) {
  with_book(() => {
    noon = time.parse("2027-01-08T12:00:00Z") else panic("that's a valid time")
    scenarios.move_clock(noon - Moment.from_ms(scenarios.checkpoint().at))
    save_both(first, second)
    story()
  })
}

pub fn days_pass(count: Int) {
  scenarios.move_clock(24h * count)
  scenarios.wait(1s)
}

// Returns the text on the screen, with each run of spaces as one.
pub fn screen(app: HostProcess) -> Text {
  var pane = tui.Pane.new(80, 24, 0)
  _ = pane.push(app.terminal_output().bytes)
  pane.frame(0).text().words().list().join(" ")
}

pub fn shows(app: HostProcess, expected: Str) -> Bool {
  becomes_true(2s, () => screen(app).contains(expected))
}

// Returns the titles and figures of the bars.
pub fn bars_on(app: HostProcess) -> Text {
  text = screen(app)
  start = text.find_bytes("Fresh writing") else panic("the bars aren't on the screen")
  end = text.find_bytes(" gained") else panic("nor are the totals")
  text[start..end].cut_last(' ').0
    .words()
    .filter(word => word.bytes.any(byte => byte.is_letter() or byte.is_digit()))
    .join(" ")
}

pub const empty_bars = "Fresh writing 0 Reworking 0 Cuts 0 Moves 0"

pub fn open_book() -> HostProcess {
  app = start_command("book", has_terminal: true)
  expect shows(app, "The Day's Real Writing")
  app
}

pub fn quit(app: HostProcess) {
  app.type_text("q")
  expect app.wait_for_exit(2s) == 0
}

pub fn history() -> CommandResult { run_command("book --history") }

pub fn printed(rows: [Str]) -> CommandResult {
  heading = "date,kind,fresh,reworked_in,reworked_out,cuts,moves,copies,start,end\n"
  CommandResult { stdout: heading + rows.map(row => "{row}\n").join("") }
}

// That Friday's row, if `apron` is typed in a book of 16 words.
pub const friday_row = "2027-01-08,day,22,0,0,0,0,0,16,38"
