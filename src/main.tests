// Tests of the whole program within one day. The main_*.tests files have its other subjects.
import server/scenarios { run_command, write_file }
import ./samples { boat, gulls, lamp, not_back, out_late, rain, slate, storm, stove, unlit }
import ./sittings {
  bars_on, on_friday, open_book, quit, save, save_and_wait, screen, shows, with_book,
}

test "it shows the manuscript's length, and q quits" with scenarios {
  with_book(() => {
    app = open_book()
    expect shows(app, "22 words")
    quit(app)
  })
}

test "each kind of work has its bar" with scenarios {
  with_book(() => {
    app = open_book()
    save("2.md", [boat, gulls])
    expect shows(app, "Fresh writing +4 █")
    save("1.md", [slate, lamp])
    expect shows(app, "Reworking +1 −1 ▋")
    save("1.md", [slate])
    expect shows(app, "Cuts −6 █") and shows(app, "5 gained − 7 lost = −2 22 → 20 words")
    save("2.md", [boat, lamp, gulls])
    expect shows(app, "Cuts 0 ·") and shows(app, "Moves 6 █") and shows(app, "Fresh writing +4")
    quit(app)
  })
}

test "a paragraph that's pasted first is a copy, and then a move" with scenarios {
  with_book(() => {
    app = open_book()
    save("2.md", [boat, rain])
    expect shows(app, "Copies +10") and shows(app, "Fresh writing 0")
    save("1.md", [lamp])
    expect shows(app, "Moves 10") and shows(app, "0 gained − 0 lost = 0")
    expect not screen(app).contains("Copies")
    quit(app)
  })
}

test "the strip and the list below it say where the last save was" with scenarios {
  with_book(() => {
    app = open_book()
    save("2.md", [boat, gulls])
    expect shows(app, "▲ 2 █ 2 {gulls}")
    quit(app)
  })
}

test "s shows the summary, and quitting prints it with the very last save" with scenarios {
  with_book(() => {
    app = open_book()
    for wording in [slate, rain, slate] {
      save("1.md", [wording, lamp])
      scenarios.wait(1s)
    }

    app.type_text("s")
    expect shows(app, "Paragraphs you kept changing back 1, paragraph 1: 2 times")
    app.type_text("s")
    expect shows(app, "Where you've been")
    save("2.md", [boat, gulls])
    quit(app)
    expect screen(app).contains("You wrote 4 words of new prose.")
  })
}

test "the summary counts the changes back from before the screen was closed" with scenarios {
  on_friday([storm, unlit], [], () => {
    first = open_book()
    for wording in [stove, unlit] { save_and_wait("1.md", [storm, wording]) }
    quit(first)

    second = open_book()
    save_and_wait("1.md", [storm, stove])
    expect bars_on(second) == "Fresh writing 0 Reworking +1 −1 Cuts 0 Moves 0"
    quit(second)
    expect screen(second).ends_with(
      "Paragraphs you kept changing back 1, paragraph 2: 2 times “{stove}” "
        + "It has “stove.” for now, and not “lamp.”"
    )
  })
}

test "a cut can be restored after the screen was closed, however that happened" with scenarios {
  with_book(() => {
    first = open_book()
    save("2.md", [boat, gulls])
    expect shows(first, "Fresh writing +4")
    save("1.md", [lamp])
    expect shows(first, "Cuts −10")
    match each("q", "hangup", "kill", "power") {
      "q" => quit(first)
      "hangup" => first.signal(:hup)
      "kill" => {
        scenarios.wait(6s)
        first.signal(:kill)
      }
      else => {
        scenarios.wait(6s)
        scenarios.power_loss()
      }
    }

    scenarios.wait(10s)
    second = open_book()
    expect shows(second, "Cuts −10")
    save("1.md", [rain, lamp])
    expect shows(second, "Cuts 0") and shows(second, "4 gained − 0 lost = +4")
    quit(second)
    expect scenarios.read_file("book/1.md") == "{rain}\n\n{lamp}"
  })
}

test "either wording of a cut paragraph is restored after the screen was closed" with scenarios {
  with_book(() => {
    save("1.md", [rain, out_late, lamp])
    first = open_book()
    save("1.md", [rain, not_back, lamp])
    expect shows(first, "Reworking +14 −15")
    quit(first)

    save("1.md", [rain, lamp])
    second = open_book()
    expect shows(second, "Cuts −27")
    quit(second)

    third = open_book()
    (wording, balance) = each((out_late, " 0 gained − 0 lost"), (not_back, "14 gained − 15 lost"))
    save("1.md", [rain, wording, lamp])
    expect shows(third, balance) and shows(third, "Cuts 0") and shows(third, "Moves 0")
    quit(third)
  })
}

test "what was saved while the screen was closed is counted" with scenarios {
  with_book(() => {
    quit(open_book())
    save("2.md", [boat, gulls])
    expect shows(open_book(), "Fresh writing +4")
  })
}

test "two screens on one manuscript agree" with scenarios {
  with_book(() => {
    screens = [open_book(), open_book()]
    save("1.md", [lamp, gulls])
    for app in screens { expect shows(app, "4 gained − 10 lost") }
    for app in screens { app.type_text("q") }
    for app in screens { expect app.wait_for_exit(2s) == 0 }
    expect shows(open_book(), "4 gained − 10 lost")
  })
}

test "a damaged day is reported, and the count begins again" with scenarios {
  with_book(() => {
    write_file("book/.realwriting/day", "shopping list")
    app = open_book()
    expect shows(app, "The saved day was damaged") and shows(app, "22 → 22 words")
    quit(app)
  })
}

test "the counting goes on when the day can't be saved" with scenarios {
  with_book(() => {
    app = open_book()
    scenarios.wait(1s)
    save("2.md", [boat, gulls])
    scenarios.set_disk_fault(:full)
    scenarios.wait(6s)
    expect shows(app, "counts aren't saved") and shows(app, "Fresh writing +4")
    app.type_text("q")
    expect app.wait_for_exit(2s) == 1
    scenarios.set_disk_fault(:ok)
  })
}

test "Ctrl-C isn't a success" with scenarios {
  with_book(() => {
    app = open_book()
    app.type_text("\x03")
    expect app.wait_for_exit(2s) == 130
  })
}

test "it says so if there's no such folder, or no terminal" with scenarios {
  with_book(() => {
    missing = run_command("novel")
    expect missing.exit_code == 1 and missing.stderr.contains("can't read the manuscript")
    piped = run_command("book")
    expect piped.exit_code == 1 and piped.stderr.contains("can't use the terminal")
  })
}
