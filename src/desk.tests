import file_details
import system { FakeDisk }
import tasks
import ./ledger { Tally }
import ./samples { apron, boat, gulls, no, rain, slept, storm, unlit }
import ./spreadsheet { Spreadsheet }

with Fs, Disk, FileInfo, FileControl = FakeDisk.new()

fn run_for(edit desk: Desk, polls: Int) {
  for _ in 0..polls {
    _ = tasks.sleep(folder.poll_interval)
    desk.tick()
  }
}

// Returns a desk that has counted four fresh words, and hasn't saved them yet.
fn busy_desk() -> Desk {
  io.make_folders("book")
  io.save("book/1.md", rain)
  io.save("book/2.md", boat)
  var desk = Desk.open("book", Zone.new_utc())
  run_for(edit desk, 1)
  io.save("book/2.md", "{boat} {gulls}")
  run_for(edit desk, 2)
  expect desk.report.figures.tally.fresh == 4 and desk.is_behind()
  desk
}

type Absence = emptied | removed | emptied_on_a_new_day

test "a chapter that's away for under two seconds at the opening changes nothing" (
  absence: Absence,
  polls: u8,
) {
  var desk = busy_desk()
  _ = desk.close()
  if absence is :emptied_on_a_new_day { io.remove_tree("book/.realwriting") }
  expected = Desk.open("book", Zone.new_utc()).report

  if absence is :removed { io.remove("book/1.md") } else { io.save("book/1.md", "") }
  (opened, _) = tasks.all(
    () => Desk.open("book", Zone.new_utc()),
    () => {
      _ = tasks.sleep(folder.poll_interval * (polls % 8))
      io.save("book/1.md", rain)
    },
  )

  expect opened.report == expected
}

test "a manuscript's folder that goes away for a while isn't a cut" {
  var desk = busy_desk()
  before = desk.report
  io.rename("book", "elsewhere")
  run_for(edit desk, 60)
  expect desk.report == before and desk.problems().size == 2 and not io.exists("book")

  io.rename("elsewhere", "book")
  run_for(edit desk, 60)
  expect desk.report == before and desk.problems().is_empty() and not desk.is_behind()
}

test "a chapter that can't be read isn't a cut" {
  var desk = busy_desk()
  before = desk.report
  io.save("book/1.md", "{rain} It stopped.")
  Fs.read.answer_next(:failed(:denied))
  run_for(edit desk, 2)
  expect desk.report == before and desk.problems()[0].starts_with("Can't read book/1.md:")

  // This keeps the folder from being listed at all.
  Fs.denied = ["book/1.md"]
  run_for(edit desk, 60)
  expect desk.report == before and desk.problems()[0].starts_with("Can't read book:")

  Fs.denied = []
  run_for(edit desk, 2)
  expect desk.report.figures.tally.fresh == 6 and desk.problems().is_empty()
}

test "links, other endings and names that begin with # are left out" {
  io.make_folders("book")
  io.save("book/1.markdown", storm)
  io.save("book/2.text", unlit)
  for name in ["#3.md", "4.rtf"] { io.save("book/{name}", slept) }
  file_details.make_symlink("1.markdown", "book/5.md")

  var desk = Desk.open("book", Zone.new_utc())
  io.save("book/#3.md", "{slept}\n\n{gulls}")
  run_for(edit desk, 2)
  io.save("book/2.text", "{unlit}\n\n{no}")
  run_for(edit desk, 2)
  expect desk.report.figures
    == Figures { tally: Tally { fresh: 3 }, moved: 0, morning_length: 12, length: 15 }
}

fn sleep_a_day() { _ = tasks.sleep(24h) }

// Returns the kind, the fresh writing and the lengths of each row that's in the record's file.
fn filed() -> List<Text> {
  :intact(record) = Journal.of("book").load_record() else panic("there's no record")
  record.rows.map(row => "{row.kind} {row.figures.tally.fresh} {row.start()}-{row.end()}")
}

fn sit_down() {
  var desk = Desk.open("book", Zone.new_utc())
  _ = desk.close()
  expect not desk.is_behind()
}

test "a day is in the record as soon as it ends, even with a change that wasn't saved yet" {
  var desk = busy_desk()
  sleep_a_day()
  desk.tick()
  expect filed() == ["day 4 16-20"] and not desk.is_behind()
  expect Journal.of("book").load() is :intact(saved) and saved.finished.is_empty()
}

test "a row is kept once, wherever the power or the disk fails as the day turns" {
  var desk = busy_desk()
  _ = desk.close()
  is_open = each(true, false)
  if not is_open { io.save("book/1.md", "{rain} It stopped.") }
  sleep_a_day()
  if not is_open { desk = Desk.open("book", Zone.new_utc()) }

  (is_power, changes) = (each(true, false), each(0..24))
  if is_power { Disk.power_loss_after = changes } else { Fs.failing_changes = [changes] }
  desk.tick()
  if changes == 23 { expect not desk.is_behind() }  // So every earlier change has been tried.
  if is_power { Disk.restart(each(0..3)) } else { Fs.failing_changes = [] }

  if each(true, false) { sleep_a_day() }
  sit_down()
  expect filed() == if is_open { ["day 4 16-20"] } else { ["day 4 16-20", "unwatched 2 20-22"] }
}

test "finished days wait with the saved one while the record can't be written" {
  var desk = busy_desk()
  Fs.denied = ["book/.realwriting/record"]
  sleep_a_day()
  io.save("book/1.md", "{rain} It stopped.")
  run_for(edit desk, 60)
  expect desk.problems()[0].starts_with("The record isn't saved") and desk.is_behind()

  sleep_a_day()
  if each(true, false) { desk = Desk.open("book", Zone.new_utc()) }
  run_for(edit desk, 1)
  expect desk.problems().size == 1
  Fs.denied = []
  run_for(edit desk, 60)
  expect filed() == ["day 4 16-20", "day 2 20-22"] and desk.problems().is_empty()
}

test "each damaged record is set aside, and an open screen keeps the rows that it had read" {
  var desk = busy_desk()
  for damage in ["one", "two"] {
    sleep_a_day()
    io.save("book/.realwriting/record", damage)
    desk.tick()
    expect filed() == ["day 4 16-20"] and desk.problems()[0].starts_with("The record is damaged")
  }

  expect io.read_text("book/.realwriting/damaged-record-1") == "one"
  expect io.read_text("book/.realwriting/damaged-record-2") == "two"
}

test "a saved day that's put back from a backup isn't counted again" {
  var desk = busy_desk()
  _ = desk.close()
  backup = io.read("book/.realwriting/day")
  sleep_a_day()
  sit_down()
  io.save("book/1.md", "{rain} It stopped.")
  io.save("book/.realwriting/day", backup)
  sit_down()
  expect filed() == ["day 4 16-20", "lost 0 20-22"]
}

test "a screen that slept through the days of another carries on from those" {
  var sleeper = busy_desk()
  run_for(edit sleeper, 30)
  if each(false, true) { Fs.denied = ["book/.realwriting/record"] }
  sleep_a_day()
  var other = Desk.open("book", Zone.new_utc())
  io.save("book/1.md", "{rain} It stopped.")
  _ = other.close()
  Fs.denied = []

  if each(true, false) { sleep_a_day() }
  run_for(edit sleeper, 30)
  sleep_a_day()
  sleeper.tick()
  expect filed() == ["day 4 16-20", "day 2 20-22"] and sleeper.problems().is_empty()
}

test "two screens that saw different saves agree once the day turns, and count each save once" {
  var ahead = busy_desk()
  run_for(edit ahead, 30)
  var behind = Desk.open("book", Zone.new_utc())
  io.save("book/1.md", "{rain} It stopped.")
  run_for(edit ahead, 2)
  sleep_a_day()

  is_ahead_first = each(true, false)
  if is_ahead_first { run_for(edit ahead, 30) }
  run_for(edit behind, 30)
  run_for(edit ahead, 30)
  expect ahead.report.figures == behind.report.figures
  sleep_a_day()
  sit_down()
  expect filed() == if is_ahead_first { ["day 6 16-22"] } else { ["day 4 16-20", "day 2 20-22"] }
}

// Returns the rows that --history would print.
fn printed_rows() -> List<Text> {
  Spreadsheet.of("book").text.lines()[1..].map(row => copy row)
}

fn today() -> Text { "{writing_date(Clock.now(), Zone.new_utc())}" }

fn save_small_book() {
  io.make_folders("book")
  io.save("book/1.md", "{storm}\n\n{unlit}")
  io.save("book/2.md", slept)
}

// A screen that's suspended doesn't tick.
test "a screen that's resumed carries on from what another saved" {
  save_small_book()
  friday = today()
  var first = Desk.open("book", Zone.new_utc())
  run_for(edit first, 1)

  var second = Desk.open("book", Zone.new_utc())
  io.save("book/2.md", "{slept}\n\n{apron}")
  run_for(edit second, 2)
  is_cut = each(false, true)
  if is_cut { io.save("book/2.md", slept) }
  _ = second.close()

  if each(true, false) { sleep_a_day() }
  run_for(edit first, each(0, 1, 30))
  summary = first.close()
  figures = if is_cut { "22,0,0,22,0,0,16,16" } else { "22,0,0,0,0,0,16,38" }
  expect printed_rows() == ["{friday},day,{figures}"]
  expect summary.contains("You wrote 22 words") and not first.is_behind()
}

test "catching up with another screen loads the saved day once" {
  save_small_book()
  var first = Desk.open("book", Zone.new_utc())
  run_for(edit first, 1)
  io.save("book/2.md", "{slept}\n\n{apron}")
  sit_down()
  sleep_a_day()

  reads = Fs.read.calls.size
  first.catch_up()
  expect first.report.figures.length == 38
  expect Fs.read.calls.size - reads == 4  // the record, the day and two chapters
}

type Screen = closed | running(Desk) | suspended(Desk)

fn run_all(edit screens: [Screen], polls: Int) {
  for _ in 0..polls {
    _ = tasks.sleep(folder.poll_interval)
    for edit screen in screens {
      if edit screen is :running(desk) { desk.tick() }
    }
  }
}

// The last two start a screen that's closed or suspended, and stop one that's running.
type Happening = write | cut | next_day | quit(screen: u8) | suspend(screen: u8)

data Work { date: Text, start: Int, fresh: Int = 0, cut: Int = 0 }

fn Work.end(self) -> Int { @start + @fresh - @cut }

test "the rows have all the work that any screen saved, however screens come and go" (
  happenings: [Happening; 12],
) {
  save_small_book()
  var screens: List<Screen> = [:suspended(Desk.open("book", Zone.new_utc())), :closed, :closed]
  screens[1] = :running(Desk.open("book", Zone.new_utc()))
  var days: List<Work> = [Work { date: today(), start: 16 }], written = List<Text>()
  for step, happening in happenings {
    edit work = days[days.size - 1]
    match happening {
      :write | :cut => if screens.any(screen => screen is :running(_)) {
        if happening is :write {
          written.push("New{step} words{step} here{step}.")
          work.fresh += 3
        } else if written.pop() is not none {
          work.cut += 3
        }

        io.save("book/2.md", "{slept}\n\n{written.join("\n\n")}")
        run_all(edit screens, 3)
      }
      :next_day => {
        // A screen that's running has had time to save.
        run_all(edit screens, 24)
        sleep_a_day()
        days.push(Work { date: today(), start: work.end() })
      }
      :quit(which) | :suspend(which) => {
        // What a screen hasn't saved yet gives way to another's save.
        if happening is :suspend(_) or screens[which % 3] is not :running(_) {
          run_all(edit screens, 24)
        }

        screens[which % 3] = match take replace(edit screens[which % 3], :closed) {
          :closed => :running(Desk.open("book", Zone.new_utc()))
          :suspended(desk) => :running(desk)
          :running(desk) if happening is :suspend(_) => :suspended(desk)
          :running(desk) => {
            var closing = desk
            _ = closing.close()
            :closed
          }
        }

        run_all(edit screens, 1)
      }
    }
  }

  run_all(edit screens, 24)
  for edit screen in screens {
    if edit screen is :running(desk) { _ = desk.close() }
    if edit screen is :suspended(desk) { _ = desk.close() }
  }

  expect printed_rows() == days.filter(work => work.fresh + work.cut > 0).map(work => {
    "{work.date},day,{work.fresh},0,0,{work.cut},0,0,{work.start},{work.end()}"
  })
}

test "two screens don't go on saving in answer to each other" {
  var screens: List<Screen> = [:running(busy_desk()), :running(Desk.open("book", Zone.new_utc()))]
  io.save("book/notes.md", apron)
  io.save("book/1.md", "{rain} It stopped.")
  run_all(edit screens, 60)
  changes = Fs.changes_tried
  run_all(edit screens, 60)
  expect Fs.changes_tried == changes
}

test "the day is still saved on a disk that has no locks" {
  Fs.has_flock = false
  var desk = busy_desk()
  sleep_a_day()
  desk.tick()
  expect desk.problems() == [] and filed() == ["day 4 16-20"]
}

test "what's saved in the notes and a chapter within a poll of each other is the chapter's work" {
  var desk = busy_desk()
  names: [Str] = each(["notes.md", "3.md"], ["3.md", "notes.md"])
  io.save("book/{names[0]}", apron)
  run_for(edit desk, each(0, 1))
  io.save("book/{names[1]}", apron)
  run_for(edit desk, 4)
  expect desk.report.figures.tally == Tally { fresh: 26 }
}

type Jotting = write(text: u8) | remove | wait | reopen | next_day

test "nothing that's done to the notes changes the report or the record" (steps: List<Jotting>) {
  var desk = busy_desk(), has_turned = false
  texts: [Str] = [rain, boat, gulls, "{boat} {gulls}", apron, ""]
  io.make_folders("book/notes")
  for step in steps.first_items(8) {
    before = desk.report
    match step {
      :write(text) => io.save("book/notes/a.md", texts[text % 6])
      :remove => io.remove("book/notes/a.md")
      :wait => run_for(edit desk, 12)
      :reopen => {
        _ = desk.close()
        desk = Desk.open("book", Zone.new_utc())
      }
      :next_day => {
        sleep_a_day()
        has_turned = true
      }
    }

    desk.tick()
    expect desk.problems() == [] and (step is :next_day or desk.report == before)
  }

  _ = desk.close()
  expect filed() == if has_turned { ["day 4 16-20"] } else { [] }
}
