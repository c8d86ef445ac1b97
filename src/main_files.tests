// Tests of the whole program as the chapters' files are written and renamed.
import server/scenarios { start_command, write_file }
import ./samples { apron, boat, ferry, gulls, lamp, no, rain, slept, storm, unlit }
import ./sittings {
  bars_on, days_pass, empty_bars, history, on_friday, open_book, printed, quit, rename, save,
  save_both, screen, shows, with_book,
}

// None of the samples' characters needs more than one unit.
fn save_as_utf16(name: Str, paragraphs: [Str]) {
  var contents = List<u8>()
  for c in "\u{feff}{paragraphs.join("\r\n\r\n")}".chars { contents.put_le16(u16(Int(c))) }
  write_file("book/{name}", contents)
  scenarios.wait(1s)
}

// The opening waits two seconds for a chapter that's gone.
fn reopen_after_renaming() {
  app = start_command("book", has_terminal: true)
  scenarios.wait(3s)
  quit(app)
}

test "a chapter that's being saved as the day begins isn't fresh writing" with scenarios {
  with_book(() => {
    save("1.md", [])
    app = start_command("book", has_terminal: true)
    scenarios.wait(1s)
    save("1.md", [rain, lamp])
    expect shows(app, "22 → 22 words")
    quit(app)
  })
}

test "it says so if the book can't be read at the end because it keeps changing" with scenarios {
  with_book(() => {
    app = open_book()
    save("2.md", [boat, gulls])
    app.type_text("q")
    for count in 1..60 {
      save("3.md", ["word ".repeat(count)])
      scenarios.wait(100ms)
    }

    expect app.wait_for_exit(2s) == 1 and screen(app).contains("Can't read book")
  })
}

test "renumbering chapters that share a line moves nothing" with scenarios {
  on_friday([storm, no, unlit], [apron, no, slept], () => {
    quit(open_book())
    rename("2.md", "3.md")
    rename("1.md", "2.md")
    (days, has_new_chapter) = each((0, false), (1, false), (0, true))
    if has_new_chapter { save("1.md", [ferry]) }
    days_pass(days)
    reopen_after_renaming()
    expect history()
      == printed(if has_new_chapter { ["2027-01-08,day,23,0,0,0,0,0,44,67"] } else { [] })
  })
}

test "a renamed file is the same chapter, though a paragraph has moved out of it" with scenarios {
  on_friday([storm, apron, slept], [unlit], () => {
    quit(open_book())
    save_both([storm, apron], [unlit, slept])
    rename("1.md", "1 storm.md")
    reopen_after_renaming()
    expect history() == printed(["2027-01-08,day,0,0,0,0,4,0,38,38"])
  })
}

test "chapters that exchange names have moved, until they exchange them again" with scenarios {
  on_friday([storm, no, slept], [ferry, no, unlit], () => {
    app = open_book()
    save_both([ferry, no, unlit], [storm, no, slept])
    expect bars_on(app) == "Fresh writing 0 Reworking 0 Cuts 0 Moves 13"
    expect shows(app, "45 → 45 words")
    save_both([storm, no, slept], [ferry, no, unlit])
    expect bars_on(app) == empty_bars
    quit(app)
    expect history() == printed([])
  })
}

test "saving a chapter as UTF-16 changes nothing, and typing in it is fresh" with scenarios {
  on_friday([storm, no], [], () => {
    app = open_book()
    save_as_utf16("1.md", [storm, no])
    expect bars_on(app) == empty_bars and shows(app, " 9 → 9 words")
    save_as_utf16("1.md", [storm, no, slept])
    expect bars_on(app) == "Fresh writing +4 Reworking 0 Cuts 0 Moves 0"
    expect shows(app, " 9 → 13 words")
  })
}
