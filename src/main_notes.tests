// Tests of the whole program on a book that has notes.
import server/scenarios { HostProcess, start_command, write_file }
import ./samples { apron, boat, ferry, gulls, shawl, slept, storm, stove, trimmed, unlit }
import ./sittings {
  bars_on, days_pass, empty_bars, friday_row, history, on_friday, open_book, printed, quit, save,
  save_and_wait, screen, shows, with_book,
}

const age = "Mara is nineteen in the first chapter."            // 7 words
const plan = "End part one with the wreck and the green door."  // 10 words

// Runs a story on that Friday, with 16 words in two chapters, and some notes.
fn with_notes(story: fn()) {
  on_friday([storm, unlit], [slept], () => {
    save("notes.md", [age])
    story()
  })
}

type Pause = brief | closed | killed | day_turns | closed_overnight

// Returns the screen that's open after the pause.
fn after_pause(app: HostProcess, pause: Pause) -> HostProcess {
  scenarios.wait(6s)
  if pause is :closed | :closed_overnight { quit(app) }
  if pause is :killed { app.signal(:kill) }
  if pause is :day_turns | :closed_overnight { days_pass(1) }
  if pause is :brief | :day_turns { app } else { open_book() }
}

test "typing in the notes counts for nothing, and they aren't on the strip" with scenarios {
  with_notes(() => {
    app = open_book()
    save_and_wait("notes.md", [age, plan])
    expect bars_on(app) == empty_bars and shows(app, "16 → 16 words")
    save("2.md", [slept, apron])
    expect shows(app, "Fresh writing +22") and shows(app, "16 → 38 words")
    expect screen(app).words().filter(word => word.starts_with("╷")) == ["╷1", "╷2"]
    quit(app)
    expect not app.terminal_output().contains("notes")
    expect scenarios.read_file("book/notes.md") == "{age}\n\n{plan}"
  })
}

test "only the names below the book's folder say what's notes" with scenarios {
  with_book(() => {
    (names, text, length) = each(
      ("Notes.txt|notes/mara.md|part 2/NOTES/old/plan.md", age, 6),
      ("footnotes.md|notes on mara.md|12 notes.md|notes-2/a.md", slept, 22),
    )
    top = each("novel", "notes", "notes/novel")
    write_file("{top}/1.md", storm)
    for name in names.split('|') { write_file("{top}/{name}", text) }
    expect shows(start_command(top, has_terminal: true), " {length} → {length} words")
  })
}

test "a chapter that's saved with the notes is counted, and deleting them isn't" with scenarios {
  with_notes(() => {
    app = open_book()
    save("notes.md", [age.replace("nineteen", "twenty")])
    save_and_wait("1.md", [storm, stove])
    scenarios.remove_file("book/notes.md")
    scenarios.wait(3s)
    expect bars_on(app) == "Fresh writing 0 Reworking +1 −1 Cuts 0 Moves 0"
    expect shows(app, "16 → 16 words")
  })
}

test "work on the notes makes no row and keeps up no streak" with scenarios {
  with_notes(() => {
    friday = open_book()
    save("2.md", [slept, apron])
    quit(friday)
    save("notes.md", [age, plan])
    days_pass(1)

    saturday = open_book()
    save_and_wait("notes.md", [plan])
    saturday.type_text("h")
    expect shows(saturday, "Total fresh writing: 22 words Streak: 1 day")
    quit(saturday)
    expect history() == printed([friday_row])
  })
}

test "notes that can't be read change neither the count nor the exit code" with scenarios {
  with_notes(() => {
    scenarios.main_host().edit_disk((edit disk) => disk.denied = ["book/notes.md"])
    app = open_book()
    save("2.md", [slept, apron])
    quit(app)
    expect history() == printed([friday_row]) and not app.terminal_output().contains("notes")
  })
}

test "a folder that has only notes shows as an empty one does" with scenarios {
  with_notes(() => {
    for name in ["1.md", "2.md"] { scenarios.remove_file("book/{name}") }
    app = open_book()
    save_and_wait("notes.md", [age, plan])
    expect shows(app, "No words yet") and bars_on(app) == empty_bars and shows(app, " 0 → 0 words")
    quit(app)
    expect history() == printed([])
  })
}

test "a long sentence that two typed paragraphs share is a copy" with scenarios {
  with_notes(() => {
    app = open_book()
    save_and_wait("1.md", [storm, unlit, apron])
    save_and_wait("2.md", [slept, shawl])
    expect bars_on(app) == "Fresh writing +36 Reworking 0 Cuts 0 Moves 0 Copies +8"
    expect shows(app, "16 → 60 words")
  })
}

test "a move from the notes is a copy, whichever file is saved first and whatever comes between"
    with scenarios {
  with_notes(() => {
    var app = open_book()
    (is_paste_first, pause) = (each(true, false), each(Pause.all))
    if is_paste_first { save("2.md", [slept, age]) } else { save("notes.md", []) }
    app = after_pause(app, pause)
    if is_paste_first { save("notes.md", []) } else { save("2.md", [slept, age]) }
    quit(app)
    is_saturday = not is_paste_first and pause is :day_turns | :closed_overnight
    expect history()
      == printed(["2027-01-0{if is_saturday { 9 } else { 8 }},day,0,0,0,0,0,7,16,23"])
  })
}

test "so is one with the screen closed, of what was jotted just before quitting" with scenarios {
  with_notes(() => {
    app = open_book()
    save("notes.md", [age, plan])
    quit(app)
    save("notes.md", [age])
    save("2.md", [slept, plan])
    (days, start) = each((0, "2027-01-08,day"), (3, "2027-01-11,unwatched"))
    days_pass(days)
    quit(open_book())
    expect history() == printed(["{start},0,0,0,0,0,10,16,26"])
    expect scenarios.read_file_bytes("book/.realwriting/day")?.contains("nineteen") == false
  })
}

test "a paragraph that's put by in the notes is cut, and isn't new when it's back days later"
    with scenarios {
  with_notes(() => {
    var app = open_book()
    save("notes.md", [age, unlit])
    save_and_wait("1.md", [storm])
    pause = each(Pause.day_turns, Pause.closed_overnight)
    for typed in [gulls, boat] {
      app = after_pause(app, pause)
      save("{typed.first_bytes(2)}.md", [typed])
    }

    app = after_pause(app, pause)
    save("notes.md", [age])
    save("1.md", [storm, unlit])
    quit(app)
    expect history() == printed([
      "2027-01-08,day,0,0,0,6,0,0,16,10",
      "2027-01-09,day,4,0,0,0,0,0,10,14",
      "2027-01-10,day,6,0,0,0,0,0,14,20",
      "2027-01-11,day,0,0,0,0,0,6,20,26",
    ])
  })
}

test "what's typed in a chapter while the screen is closed is fresh, though the notes have it too"
    with scenarios {
  with_notes(() => {
    quit(open_book())
    save("notes.md", [age, apron])
    save("2.md", [slept, apron])
    quit(open_book())
    expect history() == printed([friday_row])
  })
}

// The version that took notes for a chapter saved this on Friday, after `apron` was typed in 2.md.
const day_with_notes: [u8] = embed "day_with_notes.bin"

test "notes leave the book of an earlier version's day once, as a deleted file would"
    with scenarios {
  with_notes(() => {
    save("2.md", [slept, apron])
    write_file("book/.realwriting/day", day_with_notes)
    is_same_day = each(false, true)
    if not is_same_day { days_pass(1) }
    for _ in 0..2 {
      quit(open_book())
      expect history()
        == if is_same_day {
          printed(["2027-01-08,day,22,0,0,7,0,0,23,38"])
        } else {
          printed(["2027-01-08,day,22,0,0,0,0,0,23,45", "2027-01-09,unwatched,0,0,0,7,0,0,45,38"])
        }

      days_pass(1)
    }
  })
}

// An earlier version saved this on Friday. 1.md had been backed up and reworded, and `ferry` had
// been pasted into it from the notes and trimmed.
const day_with_copies: [u8] = embed "day_with_copies.bin"

test "an earlier version's day still knows its backup and its trimmed paste" with scenarios {
  on_friday([storm, stove, trimmed], [], () => {
    scenarios.remove_file("book/2.md")
    save("old.md", [storm, unlit])
    save("notes.md", [ferry])
    write_file("book/.realwriting/day", day_with_copies)
    app = open_book()
    expect bars_on(app) == "Fresh writing 0 Reworking +1 −1 Cuts −13 Moves 0 Copies +35"
    expect shows(app, "12 → 34 words")

    save_and_wait("1.md", [storm, stove, ferry])
    scenarios.remove_file("book/old.md")
    scenarios.wait(3s)
    expect bars_on(app) == "Fresh writing 0 Reworking +1 −1 Cuts 0 Moves 0 Copies +23"
    expect shows(app, "12 → 35 words")
  })
}

test "trimming a paste that was joined to its neighbor yesterday is a cut" with scenarios {
  on_friday([storm], [], () => {
    save_and_wait("notes.md", [ferry])
    friday = open_book()
    save_and_wait("1.md", [storm, ferry])
    save("1.md", ["{storm} {ferry}"])
    saturday = after_pause(friday, :closed_overnight)
    save("1.md", ["{storm} {trimmed}"])
    quit(saturday)
    expect history()
      == printed(["2027-01-08,day,0,0,0,0,0,23,6,29", "2027-01-09,day,0,0,0,13,0,0,29,16"])
  })
}
