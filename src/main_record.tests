// Tests of the whole program from one day to the next: the record, the history and --history.
import server/scenarios { CommandResult, run_command, start_command, write_file }
import ./folder
import ./samples { apron, boat, gulls, home, lamp, slept, storm, stove, unlit }
import ./sittings {
  days_pass, friday_row, history, on_friday, open_book, printed, quit, save, save_both, screen,
  shows, with_book,
}

const saturday_row = "2027-01-09,day,0,1,1,0,22,0,38,38"

fn after_two_days(stays_open: Bool, story: fn()) {
  on_friday([storm, unlit], [slept], () => {
    var app = open_book()
    save_both([storm, unlit, apron], [slept])
    if not stays_open { quit(app) }
    days_pass(1)
    if not stays_open { app = open_book() }
    save_both([storm, stove, apron], [slept])
    save_both([storm, stove], [slept, apron])
    quit(app)
    story()
  })
}

fn change_a_byte(name: Str) -> List<u8> {
  var saved = scenarios.read_file_bytes("book/.realwriting/{name}") else panic("it isn't there")
  saved[saved.size / 2] ^= 1
  write_file("book/.realwriting/{name}", saved)
  saved
}

test "a new day starts from the book as it was left" with scenarios {
  with_book(() => {
    app = open_book()
    save("2.md", [boat, gulls])
    expect shows(app, "22 → 26 words")
    scenarios.move_clock(24h)
    expect shows(app, "26 → 26 words") and shows(app, "Fresh writing 0")
    save("1.md", [lamp])
    quit(app)
    expect app.terminal_output().contains("You wrote 4 words") and screen(app).contains("26 → 16")

    scenarios.move_clock(24h)
    expect shows(open_book(), "16 → 16 words")
  })
}

test "yesterday's cut is a copy when it's pasted, however the day turned" with scenarios {
  with_book(() => {
    save("1.md", [boat, apron])
    save("2.md", [gulls])
    var app = open_book()
    save("1.md", [boat])
    expect shows(app, "Cuts −22")

    way = each("open", "closed", "reopened")
    if way == "closed" { quit(app) }
    scenarios.move_clock(24h)
    if way == "closed" { app = open_book() }
    expect shows(app, "10 → 10 words")
    if way == "reopened" {
      quit(app)
      app = open_book()
    }

    save("2.md", [gulls, apron])
    expect shows(app, "Copies +22") and shows(app, "Fresh writing 0")
    expect shows(app, "22 gained − 0 lost = +22 10 → 32 words")
    quit(app)
    if way == "open" {
      expect app.terminal_output().contains("0 gained − 22 lost = −22")
    }
  })
}

test "--history has a row for each day, and none of the text is in the record" with scenarios {
  after_two_days(each(true, false), () => {
    expect history() == printed([friday_row, saturday_row])
    expect scenarios.read_file_bytes("book/.realwriting/record")?.contains("Mara") == false
  })
}

test "--history has just the heading if nothing is kept, and needs a folder" with scenarios {
  on_friday([storm], [slept], () => {
    changes = scenarios.main_host().edit_disk((edit disk) => disk.changes_tried)
    expect history() == printed([])
    expect scenarios.main_host().edit_disk((edit disk) => disk.changes_tried) == changes

    missing = run_command("{each("novel", "book/1.md")} --history")
    expect missing.exit_code == 1 and missing.stdout == ""
    expect missing.stderr.contains("can't read the manuscript")
  })
}

test "--history ends with the day as an open screen saved it, and reads no chapter" with scenarios {
  on_friday([storm, unlit], [slept], () => {
    _ = open_book()
    save_both([storm, unlit, apron], [slept])
    scenarios.wait(5s)
    scenarios.main_host().edit_disk((edit disk) => disk.denied = ["book/1.md", "book/2.md"])
    expect history() == printed([friday_row])
  })
}

test "unwatched work is one row, whenever the opening is killed" with scenarios {
  on_friday([storm, unlit], [slept], () => {
    friday = open_book()
    save_both([storm], [slept])
    quit(friday)
    save_both([storm, apron], [unlit, slept])
    days_pass(3)

    if each(none, 100ms, 400ms, 600ms) is some(delay) {
      killed = start_command("book", has_terminal: true)
      scenarios.wait(delay)
      killed.signal(:kill)
    }

    monday = open_book()
    expect shows(monday, " 0 gained − 0 lost = 0 38 → 38 words")
    save_both([storm, apron], [unlit])
    quit(monday)
    expect history() == printed([
      "2027-01-08,day,0,0,0,6,0,0,16,10",
      "2027-01-11,unwatched,22,0,0,0,0,6,10,38",
      "2027-01-11,day,0,0,0,4,0,0,38,34",
    ])
  })
}

test "a move with the screen closed is just a move, on that day or the next" with scenarios {
  on_friday([storm, apron], [slept], () => {
    quit(open_book())
    save_both([storm], [slept, apron])
    (days, start) = each((1, "2027-01-09,unwatched"), (0, "2027-01-08,day"))
    days_pass(days)
    quit(open_book())
    expect history() == printed(["{start},0,0,0,0,22,0,32,32"])
  })
}

test "rows stay in the order in which they were counted when the clock goes back" with scenarios {
  after_two_days(true, () => {
    app = open_book()
    days_pass(-1)
    save_both([storm, stove], [apron])
    quit(app)
    expect history() == printed([friday_row, saturday_row, "2027-01-08,day,0,0,0,4,0,0,38,34"])
  })
}

test "two screens and --history can all run as the day turns" with scenarios {
  on_friday([storm, unlit], [slept], () => {
    screens = [open_book(), open_book()]
    save_both([storm, unlit, apron], [slept])
    scenarios.wait(6s)
    simulate(only: [:slow], () => {
      scenarios.move_clock(24h)
      for _ in 0..3 {
        expect history() == printed([friday_row])
        scenarios.wait(folder.poll_interval)
      }
    })

    scenarios.wait(30s)
    save_both([storm, stove], [slept, apron])
    for app in screens { quit(app) }
    expect history() == printed([friday_row, saturday_row])
  })
}

test "the record survives a day that's started over or damaged" with scenarios {
  on_friday([storm], [slept], () => {
    first = open_book()
    save_both([storm, apron], [slept])
    days_pass(1)
    save_both([storm, unlit, apron], [slept])
    quit(first)

    friday = "2027-01-08,day,22,0,0,0,0,0,10,32"
    if each(true, false) {
      scenarios.remove_file("book/.realwriting/day")
      expect history() == printed([friday])
    } else {
      _ = change_a_byte("day")
      stderr = "realwriting: the saved day is damaged, so rows may be missing\n"
      expect history() == CommandResult { ..printed([friday]), exit_code: 1, stderr }
    }

    second = open_book()
    expect shows(second, " 0 gained − 0 lost = 0 38 → 38 words")
    quit(second)
    expect history() == printed([friday, "2027-01-09,lost,,,,,,,32,38"])
  })
}

test "a damaged record is set aside, and today's count goes on" with scenarios {
  after_two_days(true, () => {
    damaged = change_a_byte("record")
    stderr = "realwriting: the record is damaged, so rows may be missing\n"
    expect history() == CommandResult { ..printed([saturday_row]), exit_code: 1, stderr }

    app = open_book()
    expect shows(app, "The record is damaged")
    expect shows(app, "Reworking +1 −1") and shows(app, "Moves 22")
    quit(app)
    expect scenarios.read_file_bytes("book/.realwriting/damaged-record-1") == damaged
    expect history() == printed([saturday_row])
  })
}

test "h opens the history from either page, and h or Escape returns to the bars" with scenarios {
  on_friday([storm], [slept], () => {
    app = open_book()
    app.type_text(each("h", "sh"))
    expect shows(app, "There are no days yet.")
    app.type_text(each("h", "\x1b"))
    expect shows(app, "Where you've been")
  })
}

test "the history has the totals, the weeks and the streak, and keeps up with today"
    with scenarios {
  on_friday([storm], [slept], () => {
    days_pass(1)
    weekend = open_book()
    save_both([storm, apron], [slept])
    days_pass(1)
    save_both([storm, unlit, apron], [slept])
    quit(weekend)
    save_both([storm, unlit, apron], [slept, home])
    days_pass(1)

    app = open_book()
    app.type_text("h")
    expect shows(app, "Total fresh writing: 32 words Streak: 2 days")
    expect shows(app, "Week of 11 January +4 0 0 0 0 +4 2027-01-11 unwatched +4 0 0 0 0 +4")
    expect shows(app, "Week of 4 January +28 0 0 0 0 +28 2027-01-10 day +6")
    if each(true, false) {
      save_both([storm, unlit, apron], [home])
      expect shows(app, "January +4 0 −4 0 0 0 2027-01-11 day 0 0 −4 0 0 −4 2027-01-11 unwatched")
      expect shows(app, "Streak: 3 days")
    } else {
      days_pass(1)
      expect shows(app, "Streak: 0 days")
    }
  })
}
