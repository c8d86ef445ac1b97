// These tests run the real main on a simulated machine, where waiting takes no time.
import extra/tui
import server/scenarios { HostProcess, becomes_true, run_command, start_command, write_file }
import ./samples { apron, boat, gulls, lamp, not_back, out_late, rain, slate }

// Runs a story on a machine that has a manuscript of 22 words in the folder "book".
fn with_book(story: fn()) {
  scenarios.run(
    main,
    autostart: false,
    files: [("book/1.md", "{rain}\n\n{lamp}\n"), ("book/2.md", "{boat}\n")],
    story,
  )
}

// Returns the text on the screen, with each run of spaces as one.
fn screen(app: HostProcess) -> Text {
  var pane = tui.Pane.new(80, 24, 0)
  _ = pane.push(app.terminal_output().bytes)
  pane.frame(0).text().words().list().join(" ")
}

fn shows(app: HostProcess, expected: Str) -> Bool {
  becomes_true(2s, () => screen(app).contains(expected))
}

fn open_book() -> HostProcess {
  app = start_command("book", has_terminal: true)
  expect shows(app, "The Day's Real Writing")
  app
}

fn quit(app: HostProcess) {
  app.type_text("q")
  expect app.wait_for_exit(2s) == 0
}

test "it shows the manuscript's length, and q quits" with scenarios {
  with_book(() => {
    app = open_book()
    expect shows(app, "22 words")
    quit(app)
  })
}

fn save(name: Str, paragraphs: [Str]) { write_file("book/{name}", paragraphs.join("\n\n")) }

test "each kind of work has its bar" with scenarios {
  with_book(() => {
    app = open_book()
    save("2.md", [boat, gulls])
    expect shows(app, "Fresh writing +4 █")
    save("1.md", [slate, lamp])
    expect shows(app, "Reworking +1 −1 ▋")
    save("1.md", [slate])
    expect shows(app, "Cuts −6 █") and shows(app, "5 gained − 7 lost = −2 22 → 20 words")
    save("2.md", [boat, lamp, gulls])
    expect shows(app, "Cuts 0 ·") and shows(app, "Moves 6 █") and shows(app, "Fresh writing +4")
    quit(app)
  })
}

test "a paragraph that's pasted first is a copy, and then a move" with scenarios {
  with_book(() => {
    app = open_book()
    save("2.md", [boat, rain])
    expect shows(app, "Copies +10") and shows(app, "Fresh writing 0")
    save("1.md", [lamp])
    expect shows(app, "Moves 10") and shows(app, "0 gained − 0 lost = 0")
    expect not screen(app).contains("Copies")
    quit(app)
  })
}

test "the strip and the list below it say where the last save was" with scenarios {
  with_book(() => {
    app = open_book()
    save("2.md", [boat, gulls])
    expect shows(app, "▲ 2 █ 2 {gulls}")
    quit(app)
  })
}

test "s shows the summary, and quitting prints it with the very last save" with scenarios {
  with_book(() => {
    app = open_book()
    for wording in [slate, rain, slate] {
      save("1.md", [wording, lamp])
      scenarios.wait(1s)
    }

    app.type_text("s")
    expect shows(app, "Paragraphs you kept changing back 1, paragraph 1: 2 times")
    app.type_text("s")
    expect shows(app, "Where you've been")
    save("2.md", [boat, gulls])
    quit(app)
    expect screen(app).contains("You wrote 4 words of new prose.")
  })
}

test "a cut can be restored after the screen was closed, however that happened" with scenarios {
  with_book(() => {
    first = open_book()
    save("2.md", [boat, gulls])
    expect shows(first, "Fresh writing +4")
    save("1.md", [lamp])
    expect shows(first, "Cuts −10")
    match each("q", "hangup", "kill", "power") {
      "q" => quit(first)
      "hangup" => first.signal(:hup)
      "kill" => {
        scenarios.wait(6s)
        first.signal(:kill)
      }
      else => {
        scenarios.wait(6s)
        scenarios.power_loss()
      }
    }

    scenarios.wait(10s)
    second = open_book()
    expect shows(second, "Cuts −10")
    save("1.md", [rain, lamp])
    expect shows(second, "Cuts 0") and shows(second, "4 gained − 0 lost = +4")
    quit(second)
    expect scenarios.read_file("book/1.md") == "{rain}\n\n{lamp}"
  })
}

test "either wording of a cut paragraph is restored after the screen was closed" with scenarios {
  with_book(() => {
    save("1.md", [rain, out_late, lamp])
    first = open_book()
    save("1.md", [rain, not_back, lamp])
    expect shows(first, "Reworking +14 −15")
    quit(first)

    save("1.md", [rain, lamp])
    second = open_book()
    expect shows(second, "Cuts −27")
    quit(second)

    third = open_book()
    (wording, balance) = each((out_late, " 0 gained − 0 lost"), (not_back, "14 gained − 15 lost"))
    save("1.md", [rain, wording, lamp])
    expect shows(third, balance) and shows(third, "Cuts 0") and shows(third, "Moves 0")
    quit(third)
  })
}

test "what was saved while the screen was closed is counted" with scenarios {
  with_book(() => {
    quit(open_book())
    save("2.md", [boat, gulls])
    expect shows(open_book(), "Fresh writing +4")
  })
}

test "a chapter that's being saved as the day begins isn't fresh writing" with scenarios {
  with_book(() => {
    save("1.md", [])
    app = start_command("book", has_terminal: true)
    scenarios.wait(1s)
    save("1.md", [rain, lamp])
    expect shows(app, "22 → 22 words")
    quit(app)
  })
}

test "it says so if the book can't be read at the end because it keeps changing" with scenarios {
  with_book(() => {
    app = open_book()
    save("2.md", [boat, gulls])
    app.type_text("q")
    for count in 1..60 {
      save("3.md", ["word ".repeat(count)])
      scenarios.wait(100ms)
    }

    expect app.wait_for_exit(2s) == 1 and screen(app).contains("Can't read book")
  })
}

test "two screens on one manuscript agree" with scenarios {
  with_book(() => {
    screens = [open_book(), open_book()]
    save("1.md", [lamp, gulls])
    for app in screens { expect shows(app, "4 gained − 10 lost") }
    for app in screens { app.type_text("q") }
    for app in screens { expect app.wait_for_exit(2s) == 0 }
    expect shows(open_book(), "4 gained − 10 lost")
  })
}

test "a damaged day is reported, and the count begins again" with scenarios {
  with_book(() => {
    write_file("book/.realwriting/day", "shopping list")
    app = open_book()
    expect shows(app, "The saved day was damaged") and shows(app, "22 → 22 words")
    quit(app)
  })
}

test "the counting goes on when the day can't be saved" with scenarios {
  with_book(() => {
    app = open_book()
    scenarios.wait(1s)
    save("2.md", [boat, gulls])
    scenarios.set_disk_fault(:full)
    scenarios.wait(6s)
    expect shows(app, "counts aren't saved") and shows(app, "Fresh writing +4")
    app.type_text("q")
    expect app.wait_for_exit(2s) == 1
    scenarios.set_disk_fault(:ok)
  })
}

test "a new day starts from the book as it was left" with scenarios {
  with_book(() => {
    app = open_book()
    save("2.md", [boat, gulls])
    expect shows(app, "22 → 26 words")
    scenarios.move_clock(24h)
    expect shows(app, "26 → 26 words") and shows(app, "Fresh writing 0")
    save("1.md", [lamp])
    quit(app)
    expect app.terminal_output().contains("You wrote 4 words") and screen(app).contains("26 → 16")

    scenarios.move_clock(24h)
    expect shows(open_book(), "16 → 16 words")
  })
}

test "yesterday's cut is a copy when it's pasted, however the day turned" with scenarios {
  with_book(() => {
    save("1.md", [boat, apron])
    save("2.md", [gulls])
    var app = open_book()
    save("1.md", [boat])
    expect shows(app, "Cuts −22")

    way = each("open", "closed", "reopened")
    if way == "closed" { quit(app) }
    scenarios.move_clock(24h)
    if way == "closed" { app = open_book() }
    expect shows(app, "10 → 10 words")
    if way == "reopened" {
      quit(app)
      app = open_book()
    }

    save("2.md", [gulls, apron])
    expect shows(app, "Copies +22") and shows(app, "Fresh writing 0")
    expect shows(app, "22 gained − 0 lost = +22 10 → 32 words")
    quit(app)
    if way == "open" {
      expect app.terminal_output().contains("0 gained − 22 lost = −22")
    }
  })
}

test "Ctrl-C isn't a success" with scenarios {
  with_book(() => {
    app = open_book()
    app.type_text("\x03")
    expect app.wait_for_exit(2s) == 130
  })
}

test "it says so if there's no such folder, or no terminal" with scenarios {
  with_book(() => {
    missing = run_command("novel")
    expect missing.exit_code == 1 and missing.stderr.contains("can't read the manuscript")
    piped = run_command("book")
    expect piped.exit_code == 1 and piped.stderr.contains("can't use the terminal")
  })
}
