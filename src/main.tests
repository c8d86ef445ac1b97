// These tests run the real main on a simulated machine, where waiting takes no time.
import time
import extra/tui
import server/scenarios {
  CommandResult, HostProcess, becomes_true, run_command, start_command, write_file,
}
import ./samples {
  apron, boat, ferry, gulls, home, lamp, no, not_back, out_late, rain, shawl, slate, slept, storm,
  stove, unlit,
}

// Runs a story on a machine that has a manuscript of 22 words in the folder "book".
fn with_book(story: fn()) {
  scenarios.run(
    main,
    autostart: false,
    files: [("book/1.md", "{rain}\n\n{lamp}\n"), ("book/2.md", "{boat}\n")],
    story,
  )
}

// Returns the text on the screen, with each run of spaces as one.
fn screen(app: HostProcess) -> Text {
  var pane = tui.Pane.new(80, 24, 0)
  _ = pane.push(app.terminal_output().bytes)
  pane.frame(0).text().words().list().join(" ")
}

fn shows(app: HostProcess, expected: Str) -> Bool {
  becomes_true(2s, () => screen(app).contains(expected))
}

fn open_book() -> HostProcess {
  app = start_command("book", has_terminal: true)
  expect shows(app, "The Day's Real Writing")
  app
}

fn quit(app: HostProcess) {
  app.type_text("q")
  expect app.wait_for_exit(2s) == 0
}

test "it shows the manuscript's length, and q quits" with scenarios {
  with_book(() => {
    app = open_book()
    expect shows(app, "22 words")
    quit(app)
  })
}

fn save(name: Str, paragraphs: [Str]) { write_file("book/{name}", paragraphs.join("\n\n")) }

test "each kind of work has its bar" with scenarios {
  with_book(() => {
    app = open_book()
    save("2.md", [boat, gulls])
    expect shows(app, "Fresh writing +4 █")
    save("1.md", [slate, lamp])
    expect shows(app, "Reworking +1 −1 ▋")
    save("1.md", [slate])
    expect shows(app, "Cuts −6 █") and shows(app, "5 gained − 7 lost = −2 22 → 20 words")
    save("2.md", [boat, lamp, gulls])
    expect shows(app, "Cuts 0 ·") and shows(app, "Moves 6 █") and shows(app, "Fresh writing +4")
    quit(app)
  })
}

test "a paragraph that's pasted first is a copy, and then a move" with scenarios {
  with_book(() => {
    app = open_book()
    save("2.md", [boat, rain])
    expect shows(app, "Copies +10") and shows(app, "Fresh writing 0")
    save("1.md", [lamp])
    expect shows(app, "Moves 10") and shows(app, "0 gained − 0 lost = 0")
    expect not screen(app).contains("Copies")
    quit(app)
  })
}

test "the strip and the list below it say where the last save was" with scenarios {
  with_book(() => {
    app = open_book()
    save("2.md", [boat, gulls])
    expect shows(app, "▲ 2 █ 2 {gulls}")
    quit(app)
  })
}

test "s shows the summary, and quitting prints it with the very last save" with scenarios {
  with_book(() => {
    app = open_book()
    for wording in [slate, rain, slate] {
      save("1.md", [wording, lamp])
      scenarios.wait(1s)
    }

    app.type_text("s")
    expect shows(app, "Paragraphs you kept changing back 1, paragraph 1: 2 times")
    app.type_text("s")
    expect shows(app, "Where you've been")
    save("2.md", [boat, gulls])
    quit(app)
    expect screen(app).contains("You wrote 4 words of new prose.")
  })
}

test "a cut can be restored after the screen was closed, however that happened" with scenarios {
  with_book(() => {
    first = open_book()
    save("2.md", [boat, gulls])
    expect shows(first, "Fresh writing +4")
    save("1.md", [lamp])
    expect shows(first, "Cuts −10")
    match each("q", "hangup", "kill", "power") {
      "q" => quit(first)
      "hangup" => first.signal(:hup)
      "kill" => {
        scenarios.wait(6s)
        first.signal(:kill)
      }
      else => {
        scenarios.wait(6s)
        scenarios.power_loss()
      }
    }

    scenarios.wait(10s)
    second = open_book()
    expect shows(second, "Cuts −10")
    save("1.md", [rain, lamp])
    expect shows(second, "Cuts 0") and shows(second, "4 gained − 0 lost = +4")
    quit(second)
    expect scenarios.read_file("book/1.md") == "{rain}\n\n{lamp}"
  })
}

test "either wording of a cut paragraph is restored after the screen was closed" with scenarios {
  with_book(() => {
    save("1.md", [rain, out_late, lamp])
    first = open_book()
    save("1.md", [rain, not_back, lamp])
    expect shows(first, "Reworking +14 −15")
    quit(first)

    save("1.md", [rain, lamp])
    second = open_book()
    expect shows(second, "Cuts −27")
    quit(second)

    third = open_book()
    (wording, balance) = each((out_late, " 0 gained − 0 lost"), (not_back, "14 gained − 15 lost"))
    save("1.md", [rain, wording, lamp])
    expect shows(third, balance) and shows(third, "Cuts 0") and shows(third, "Moves 0")
    quit(third)
  })
}

test "what was saved while the screen was closed is counted" with scenarios {
  with_book(() => {
    quit(open_book())
    save("2.md", [boat, gulls])
    expect shows(open_book(), "Fresh writing +4")
  })
}

test "a chapter that's being saved as the day begins isn't fresh writing" with scenarios {
  with_book(() => {
    save("1.md", [])
    app = start_command("book", has_terminal: true)
    scenarios.wait(1s)
    save("1.md", [rain, lamp])
    expect shows(app, "22 → 22 words")
    quit(app)
  })
}

test "it says so if the book can't be read at the end because it keeps changing" with scenarios {
  with_book(() => {
    app = open_book()
    save("2.md", [boat, gulls])
    app.type_text("q")
    for count in 1..60 {
      save("3.md", ["word ".repeat(count)])
      scenarios.wait(100ms)
    }

    expect app.wait_for_exit(2s) == 1 and screen(app).contains("Can't read book")
  })
}

test "two screens on one manuscript agree" with scenarios {
  with_book(() => {
    screens = [open_book(), open_book()]
    save("1.md", [lamp, gulls])
    for app in screens { expect shows(app, "4 gained − 10 lost") }
    for app in screens { app.type_text("q") }
    for app in screens { expect app.wait_for_exit(2s) == 0 }
    expect shows(open_book(), "4 gained − 10 lost")
  })
}

test "a damaged day is reported, and the count begins again" with scenarios {
  with_book(() => {
    write_file("book/.realwriting/day", "shopping list")
    app = open_book()
    expect shows(app, "The saved day was damaged") and shows(app, "22 → 22 words")
    quit(app)
  })
}

test "the counting goes on when the day can't be saved" with scenarios {
  with_book(() => {
    app = open_book()
    scenarios.wait(1s)
    save("2.md", [boat, gulls])
    scenarios.set_disk_fault(:full)
    scenarios.wait(6s)
    expect shows(app, "counts aren't saved") and shows(app, "Fresh writing +4")
    app.type_text("q")
    expect app.wait_for_exit(2s) == 1
    scenarios.set_disk_fault(:ok)
  })
}

test "a new day starts from the book as it was left" with scenarios {
  with_book(() => {
    app = open_book()
    save("2.md", [boat, gulls])
    expect shows(app, "22 → 26 words")
    scenarios.move_clock(24h)
    expect shows(app, "26 → 26 words") and shows(app, "Fresh writing 0")
    save("1.md", [lamp])
    quit(app)
    expect app.terminal_output().contains("You wrote 4 words") and screen(app).contains("26 → 16")

    scenarios.move_clock(24h)
    expect shows(open_book(), "16 → 16 words")
  })
}

test "yesterday's cut is a copy when it's pasted, however the day turned" with scenarios {
  with_book(() => {
    save("1.md", [boat, apron])
    save("2.md", [gulls])
    var app = open_book()
    save("1.md", [boat])
    expect shows(app, "Cuts −22")

    way = each("open", "closed", "reopened")
    if way == "closed" { quit(app) }
    scenarios.move_clock(24h)
    if way == "closed" { app = open_book() }
    expect shows(app, "10 → 10 words")
    if way == "reopened" {
      quit(app)
      app = open_book()
    }

    save("2.md", [gulls, apron])
    expect shows(app, "Copies +22") and shows(app, "Fresh writing 0")
    expect shows(app, "22 gained − 0 lost = +22 10 → 32 words")
    quit(app)
    if way == "open" {
      expect app.terminal_output().contains("0 gained − 22 lost = −22")
    }
  })
}

test "Ctrl-C isn't a success" with scenarios {
  with_book(() => {
    app = open_book()
    app.type_text("\x03")
    expect app.wait_for_exit(2s) == 130
  })
}

test "it says so if there's no such folder, or no terminal" with scenarios {
  with_book(() => {
    missing = run_command("novel")
    expect missing.exit_code == 1 and missing.stderr.contains("can't read the manuscript")
    piped = run_command("book")
    expect piped.exit_code == 1 and piped.stderr.contains("can't use the terminal")
  })
}

fn save_both(first: [Str], second: [Str]) {
  save("1.md", first)
  save("2.md", second)
  scenarios.wait(1s)
}

// Runs a story that begins at noon on Friday 8 January 2027, with these two chapters.
fn on_friday(first: [Str], second: [Str], story: fn()) {
  with_book(() => {
    noon = time.parse("2027-01-08T12:00:00Z") else panic("that's a valid time")
    scenarios.move_clock(noon - Moment.from_ms(scenarios.checkpoint().at))
    save_both(first, second)
    story()
  })
}

fn days_pass(count: Int) {
  scenarios.move_clock(24h * count)
  scenarios.wait(1s)
}

fn history() -> CommandResult { run_command("book --history") }

fn printed(rows: [Str]) -> CommandResult {
  heading = "date,kind,fresh,reworked_in,reworked_out,cuts,moves,copies,start,end\n"
  CommandResult { stdout: heading + rows.map(row => "{row}\n").join("") }
}

fn change_a_byte(name: Str) -> List<u8> {
  var saved = scenarios.read_file_bytes("book/.realwriting/{name}") else panic("it isn't there")
  saved[saved.size / 2] ^= 1
  write_file("book/.realwriting/{name}", saved)
  saved
}

const friday_row = "2027-01-08,day,22,0,0,0,0,0,16,38"
const saturday_row = "2027-01-09,day,0,1,1,0,22,0,38,38"

fn after_two_days(stays_open: Bool, story: fn()) {
  on_friday([storm, unlit], [slept], () => {
    var app = open_book()
    save_both([storm, unlit, apron], [slept])
    if not stays_open { quit(app) }
    days_pass(1)
    if not stays_open { app = open_book() }
    save_both([storm, stove, apron], [slept])
    save_both([storm, stove], [slept, apron])
    quit(app)
    story()
  })
}

test "--history has a row for each day, and none of the text is in the record" with scenarios {
  after_two_days(each(true, false), () => {
    expect history() == printed([friday_row, saturday_row])
    expect scenarios.read_file_bytes("book/.realwriting/record")?.contains("Mara") == false
  })
}

test "unwatched work is one row, whenever the opening is killed" with scenarios {
  on_friday([storm, unlit], [slept], () => {
    friday = open_book()
    save_both([storm], [slept])
    quit(friday)
    save_both([storm, apron], [unlit, slept])
    days_pass(3)

    if each(none, 100ms, 400ms, 600ms) is some(delay) {
      killed = start_command("book", has_terminal: true)
      scenarios.wait(delay)
      killed.signal(:kill)
    }

    monday = open_book()
    expect shows(monday, " 0 gained − 0 lost = 0 38 → 38 words")
    save_both([storm, apron], [unlit])
    quit(monday)
    expect history() == printed([
      "2027-01-08,day,0,0,0,6,0,0,16,10",
      "2027-01-11,unwatched,22,0,0,0,0,6,10,38",
      "2027-01-11,day,0,0,0,4,0,0,38,34",
    ])
  })
}

test "a move with the screen closed is just a move, on that day or the next" with scenarios {
  on_friday([storm, apron], [slept], () => {
    quit(open_book())
    save_both([storm], [slept, apron])
    (days, start) = each((1, "2027-01-09,unwatched"), (0, "2027-01-08,day"))
    days_pass(days)
    quit(open_book())
    expect history() == printed(["{start},0,0,0,0,22,0,32,32"])
  })
}

test "the record survives a day that's started over or damaged" with scenarios {
  on_friday([storm], [slept], () => {
    first = open_book()
    save_both([storm, apron], [slept])
    days_pass(1)
    save_both([storm, unlit, apron], [slept])
    quit(first)

    friday = "2027-01-08,day,22,0,0,0,0,0,10,32"
    if each(true, false) {
      scenarios.remove_file("book/.realwriting/day")
      expect history() == printed([friday])
    } else {
      _ = change_a_byte("day")
      stderr = "realwriting: the saved day is damaged, so rows may be missing\n"
      expect history() == CommandResult { ..printed([friday]), exit_code: 1, stderr }
    }

    second = open_book()
    expect shows(second, " 0 gained − 0 lost = 0 38 → 38 words")
    quit(second)
    expect history() == printed([friday, "2027-01-09,lost,,,,,,,32,38"])
  })
}

test "a damaged record is set aside, and today's count goes on" with scenarios {
  after_two_days(true, () => {
    damaged = change_a_byte("record")
    stderr = "realwriting: the record is damaged, so rows may be missing\n"
    expect history() == CommandResult { ..printed([saturday_row]), exit_code: 1, stderr }

    app = open_book()
    expect shows(app, "The record is damaged")
    expect shows(app, "Reworking +1 −1") and shows(app, "Moves 22")
    quit(app)
    expect scenarios.read_file_bytes("book/.realwriting/damaged-record-1") == damaged
    expect history() == printed([saturday_row])
  })
}

test "--history has just the heading if nothing is kept, and needs a folder" with scenarios {
  on_friday([storm], [slept], () => {
    changes = scenarios.main_host().edit_disk((edit disk) => disk.changes_tried)
    expect history() == printed([])
    expect scenarios.main_host().edit_disk((edit disk) => disk.changes_tried) == changes

    missing = run_command("{each("novel", "book/1.md")} --history")
    expect missing.exit_code == 1 and missing.stdout == ""
    expect missing.stderr.contains("can't read the manuscript")
  })
}

test "--history ends with the day as an open screen saved it, and reads no chapter" with scenarios {
  on_friday([storm, unlit], [slept], () => {
    _ = open_book()
    save_both([storm, unlit, apron], [slept])
    scenarios.wait(5s)
    scenarios.main_host().edit_disk((edit disk) => disk.denied = ["book/1.md", "book/2.md"])
    expect history() == printed([friday_row])
  })
}

test "rows stay in the order in which they were counted when the clock goes back" with scenarios {
  after_two_days(true, () => {
    app = open_book()
    days_pass(-1)
    save_both([storm, stove], [apron])
    quit(app)
    expect history() == printed([friday_row, saturday_row, "2027-01-08,day,0,0,0,4,0,0,38,34"])
  })
}

test "two screens and --history can all run as the day turns" with scenarios {
  on_friday([storm, unlit], [slept], () => {
    screens = [open_book(), open_book()]
    save_both([storm, unlit, apron], [slept])
    scenarios.wait(6s)
    simulate(only: [:slow], () => {
      scenarios.move_clock(24h)
      for _ in 0..3 {
        expect history() == printed([friday_row])
        scenarios.wait(folder.poll_interval)
      }
    })

    scenarios.wait(30s)
    save_both([storm, stove], [slept, apron])
    for app in screens { quit(app) }
    expect history() == printed([friday_row, saturday_row])
  })
}

test "h opens the history from either page, and h or Escape returns to the bars" with scenarios {
  on_friday([storm], [slept], () => {
    app = open_book()
    app.type_text(each("h", "sh"))
    expect shows(app, "There are no days yet.")
    app.type_text(each("h", "\x1b"))
    expect shows(app, "Where you've been")
  })
}

test "the history has the totals, the weeks and the streak, and keeps up with today"
    with scenarios {
  on_friday([storm], [slept], () => {
    days_pass(1)
    weekend = open_book()
    save_both([storm, apron], [slept])
    days_pass(1)
    save_both([storm, unlit, apron], [slept])
    quit(weekend)
    save_both([storm, unlit, apron], [slept, home])
    days_pass(1)

    app = open_book()
    app.type_text("h")
    expect shows(app, "Total fresh writing: 32 words Streak: 2 days")
    expect shows(app, "Week of 11 January +4 0 0 0 0 +4 2027-01-11 unwatched +4 0 0 0 0 +4")
    expect shows(app, "Week of 4 January +28 0 0 0 0 +28 2027-01-10 day +6")
    if each(true, false) {
      save_both([storm, unlit, apron], [home])
      expect shows(app, "January +4 0 −4 0 0 0 2027-01-11 day 0 0 −4 0 0 −4 2027-01-11 unwatched")
      expect shows(app, "Streak: 3 days")
    } else {
      days_pass(1)
      expect shows(app, "Streak: 0 days")
    }
  })
}

const age = "Mara is nineteen in the first chapter."            // 7 words
const plan = "End part one with the wreck and the green door."  // 10 words

fn save_and_wait(name: Str, paragraphs: [Str]) {
  save(name, paragraphs)
  scenarios.wait(1s)
}

// Runs a story on that Friday, with 16 words in two chapters, and some notes.
fn with_notes(story: fn()) {
  on_friday([storm, unlit], [slept], () => {
    save("notes.md", [age])
    story()
  })
}

const empty_bars = "Fresh writing 0 Reworking 0 Cuts 0 Moves 0"

// Returns the titles and figures of the bars.
fn bars(app: HostProcess) -> Text {
  text = screen(app)
  start = text.find_bytes("Fresh writing") else panic("the bars aren't on the screen")
  end = text.find_bytes(" gained") else panic("nor are the totals")
  text[start..end].cut_last(' ').0
    .words()
    .filter(word => word.bytes.any(byte => byte.is_letter() or byte.is_digit()))
    .join(" ")
}

test "typing in the notes counts for nothing, and they aren't on the strip" with scenarios {
  with_notes(() => {
    app = open_book()
    save_and_wait("notes.md", [age, plan])
    expect bars(app) == empty_bars and shows(app, "16 → 16 words")
    save("2.md", [slept, apron])
    expect shows(app, "Fresh writing +22") and shows(app, "16 → 38 words")
    expect screen(app).words().filter(word => word.starts_with("╷")) == ["╷1", "╷2"]
    quit(app)
    expect not app.terminal_output().contains("notes")
    expect scenarios.read_file("book/notes.md") == "{age}\n\n{plan}"
  })
}

test "only the names below the book's folder say what's notes" with scenarios {
  with_book(() => {
    (names, text, length) = each(
      ("Notes.txt|notes/mara.md|part 2/NOTES/old/plan.md", age, 6),
      ("footnotes.md|notes on mara.md|12 notes.md|notes-2/a.md", slept, 22),
    )
    top = each("novel", "notes", "notes/novel")
    write_file("{top}/1.md", storm)
    for name in names.split('|') { write_file("{top}/{name}", text) }
    expect shows(start_command(top, has_terminal: true), " {length} → {length} words")
  })
}

test "a chapter that's saved with the notes is counted, and deleting them isn't" with scenarios {
  with_notes(() => {
    app = open_book()
    save("notes.md", [age.replace("nineteen", "twenty")])
    save_and_wait("1.md", [storm, stove])
    scenarios.remove_file("book/notes.md")
    scenarios.wait(3s)
    expect bars(app) == "Fresh writing 0 Reworking +1 −1 Cuts 0 Moves 0"
    expect shows(app, "16 → 16 words")
  })
}

test "work on the notes makes no row and keeps up no streak" with scenarios {
  with_notes(() => {
    friday = open_book()
    save("2.md", [slept, apron])
    quit(friday)
    save("notes.md", [age, plan])
    days_pass(1)

    saturday = open_book()
    save_and_wait("notes.md", [plan])
    saturday.type_text("h")
    expect shows(saturday, "Total fresh writing: 22 words Streak: 1 day")
    quit(saturday)
    expect history() == printed([friday_row])
  })
}

test "notes that can't be read change neither the count nor the exit code" with scenarios {
  with_notes(() => {
    scenarios.main_host().edit_disk((edit disk) => disk.denied = ["book/notes.md"])
    app = open_book()
    save("2.md", [slept, apron])
    quit(app)
    expect history() == printed([friday_row]) and not app.terminal_output().contains("notes")
  })
}

test "a folder that has only notes shows as an empty one does" with scenarios {
  with_notes(() => {
    for name in ["1.md", "2.md"] { scenarios.remove_file("book/{name}") }
    app = open_book()
    save_and_wait("notes.md", [age, plan])
    expect shows(app, "No words yet") and bars(app) == empty_bars and shows(app, " 0 → 0 words")
    quit(app)
    expect history() == printed([])
  })
}

test "a long sentence that two typed paragraphs share is a copy" with scenarios {
  with_notes(() => {
    app = open_book()
    save_and_wait("1.md", [storm, unlit, apron])
    save_and_wait("2.md", [slept, shawl])
    expect bars(app) == "Fresh writing +36 Reworking 0 Cuts 0 Moves 0 Copies +8"
    expect shows(app, "16 → 60 words")
  })
}

// The version that took notes for a chapter saved this on Friday, after `apron` was typed in 2.md.
const day_with_notes: [u8] = embed "day_with_notes.bin"

test "notes leave the book of an earlier version's day once, as a deleted file would"
    with scenarios {
  with_notes(() => {
    save("2.md", [slept, apron])
    write_file("book/.realwriting/day", day_with_notes)
    is_same_day = each(false, true)
    if not is_same_day { days_pass(1) }
    for _ in 0..2 {
      quit(open_book())
      expect history()
        == if is_same_day {
          printed(["2027-01-08,day,22,0,0,7,0,0,23,38"])
        } else {
          printed(["2027-01-08,day,22,0,0,0,0,0,23,45", "2027-01-09,unwatched,0,0,0,7,0,0,45,38"])
        }

      days_pass(1)
    }
  })
}

type Pause = brief | closed | killed | day_turns | closed_overnight

// Returns the screen that's open after the pause.
fn after_pause(app: HostProcess, pause: Pause) -> HostProcess {
  scenarios.wait(6s)
  if pause is :closed | :closed_overnight { quit(app) }
  if pause is :killed { app.signal(:kill) }
  if pause is :day_turns | :closed_overnight { days_pass(1) }
  if pause is :brief | :day_turns { app } else { open_book() }
}

test "a move from the notes is a copy, whichever file is saved first and whatever comes between"
    with scenarios {
  with_notes(() => {
    var app = open_book()
    (is_paste_first, pause) = (each(true, false), each(Pause.all))
    if is_paste_first { save("2.md", [slept, age]) } else { save("notes.md", []) }
    app = after_pause(app, pause)
    if is_paste_first { save("notes.md", []) } else { save("2.md", [slept, age]) }
    quit(app)
    is_saturday = not is_paste_first and pause is :day_turns | :closed_overnight
    expect history()
      == printed(["2027-01-0{if is_saturday { 9 } else { 8 }},day,0,0,0,0,0,7,16,23"])
  })
}

test "so is one with the screen closed, of what was jotted just before quitting" with scenarios {
  with_notes(() => {
    app = open_book()
    save("notes.md", [age, plan])
    quit(app)
    save("notes.md", [age])
    save("2.md", [slept, plan])
    (days, start) = each((0, "2027-01-08,day"), (3, "2027-01-11,unwatched"))
    days_pass(days)
    quit(open_book())
    expect history() == printed(["{start},0,0,0,0,0,10,16,26"])
    expect scenarios.read_file_bytes("book/.realwriting/day")?.contains("nineteen") == false
  })
}

test "a paragraph that's put by in the notes is cut, and isn't new when it's back days later"
    with scenarios {
  with_notes(() => {
    var app = open_book()
    save("notes.md", [age, unlit])
    save_and_wait("1.md", [storm])
    pause = each(Pause.day_turns, Pause.closed_overnight)
    for typed in [gulls, boat] {
      app = after_pause(app, pause)
      save("{typed.first_bytes(2)}.md", [typed])
    }

    app = after_pause(app, pause)
    save("notes.md", [age])
    save("1.md", [storm, unlit])
    quit(app)
    expect history() == printed([
      "2027-01-08,day,0,0,0,6,0,0,16,10",
      "2027-01-09,day,4,0,0,0,0,0,10,14",
      "2027-01-10,day,6,0,0,0,0,0,14,20",
      "2027-01-11,day,0,0,0,0,0,6,20,26",
    ])
  })
}

test "what's typed in a chapter while the screen is closed is fresh, though the notes have it too"
    with scenarios {
  with_notes(() => {
    quit(open_book())
    save("notes.md", [age, apron])
    save("2.md", [slept, apron])
    quit(open_book())
    expect history() == printed([friday_row])
  })
}

fn rename(from: Str, to: Str) {
  write_file("book/{to}", scenarios.read_file("book/{from}") else panic("it isn't there"))
  scenarios.remove_file("book/{from}")
}

// The opening waits two seconds for a chapter that's gone.
fn reopen_after_renaming() {
  app = start_command("book", has_terminal: true)
  scenarios.wait(3s)
  quit(app)
}

test "renumbering chapters that share a line moves nothing" with scenarios {
  on_friday([storm, no, unlit], [apron, no, slept], () => {
    quit(open_book())
    rename("2.md", "3.md")
    rename("1.md", "2.md")
    (days, has_new_chapter) = each((0, false), (1, false), (0, true))
    if has_new_chapter { save("1.md", [ferry]) }
    days_pass(days)
    reopen_after_renaming()
    expect history()
      == printed(if has_new_chapter { ["2027-01-08,day,23,0,0,0,0,0,44,67"] } else { [] })
  })
}

test "a renamed file is the same chapter, though a paragraph has moved out of it" with scenarios {
  on_friday([storm, apron, slept], [unlit], () => {
    quit(open_book())
    save_both([storm, apron], [unlit, slept])
    rename("1.md", "1 storm.md")
    reopen_after_renaming()
    expect history() == printed(["2027-01-08,day,0,0,0,0,4,0,38,38"])
  })
}
