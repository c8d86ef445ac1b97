// Tests of the whole program as the chapters' files are written and renamed.
import server/scenarios {
  CommandResult, HostProcess, becomes_true, run_command, start_command, write_file,
}
import ./samples {
  apron, boat, ferry, gulls, home, lamp, no, not_back, out_late, rain, shawl, slate, slept, storm,
  stove, unlit,
}
import ./sittings {
  days_pass, history, on_friday, open_book, printed, quit, rename, save, save_both, screen, shows,
  with_book,
}

// The opening waits two seconds for a chapter that's gone.
fn reopen_after_renaming() {
  app = start_command("book", has_terminal: true)
  scenarios.wait(3s)
  quit(app)
}

test "a chapter that's being saved as the day begins isn't fresh writing" with scenarios {
  with_book(() => {
    save("1.md", [])
    app = start_command("book", has_terminal: true)
    scenarios.wait(1s)
    save("1.md", [rain, lamp])
    expect shows(app, "22 → 22 words")
    quit(app)
  })
}

test "it says so if the book can't be read at the end because it keeps changing" with scenarios {
  with_book(() => {
    app = open_book()
    save("2.md", [boat, gulls])
    app.type_text("q")
    for count in 1..60 {
      save("3.md", ["word ".repeat(count)])
      scenarios.wait(100ms)
    }

    expect app.wait_for_exit(2s) == 1 and screen(app).contains("Can't read book")
  })
}

test "renumbering chapters that share a line moves nothing" with scenarios {
  on_friday([storm, no, unlit], [apron, no, slept], () => {
    quit(open_book())
    rename("2.md", "3.md")
    rename("1.md", "2.md")
    (days, has_new_chapter) = each((0, false), (1, false), (0, true))
    if has_new_chapter { save("1.md", [ferry]) }
    days_pass(days)
    reopen_after_renaming()
    expect history()
      == printed(if has_new_chapter { ["2027-01-08,day,23,0,0,0,0,0,44,67"] } else { [] })
  })
}

test "a renamed file is the same chapter, though a paragraph has moved out of it" with scenarios {
  on_friday([storm, apron, slept], [unlit], () => {
    quit(open_book())
    save_both([storm, apron], [unlit, slept])
    rename("1.md", "1 storm.md")
    reopen_after_renaming()
    expect history() == printed(["2027-01-08,day,0,0,0,0,4,0,38,38"])
  })
}
