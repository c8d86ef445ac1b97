// Keeps the day up to date with the manuscript's folder, and saves it.
import io
import zone { Zone }
import extra/tui
import ./day { Day, Figures, writing_date }
import ./book_map { BookMap }
import ./folder { Poll, Watch }
import ./journal { Journal }
import ./summary
import ./track

// All that the screen shows of a day. It takes a pass over the whole book, so it's made once for
// each save and not for each frame.
pub data Report { date: Text, figures: Figures, map: BookMap, summary: List<tui.Run> }

fn Report.of(today: Day) -> Report {
  Report {
    date: summary.date_of(today),
    figures: today.figures(),
    map: BookMap.of(today),
    summary: summary.lines_of(today),
  }
}

// An editor may save every second, and the day is several times the size of the book.
const save_interval = 5s

pub type Desk {
  watch: Watch,
  journal: Journal,
  local: Zone,
  day: Day,
  pub readonly report: Report,
  earlier_summaries: List<Text> = [],  // of the days that ended while the screen was open
  is_saved: Bool = false,
  last_save: MonotonicTime? = none,
  was_damaged: Bool,
  read_problem: Text? = none,
  save_problem: Text? = none,
}
  // The figures on the screen are never stale.
  claim @report.figures == @day.figures()

// Carries on with today if it was saved, and counts what has changed since as one save.
pub fn Desk.open(manuscript: Path, local: Zone) -> Desk {
  journal = Journal.of(manuscript)
  found = journal.load()
  last_seen: List<track.Spot> = if found is :day(earlier) { earlier.trail.spots() } else { [] }
  var watch = Watch.new(manuscript, Set.of(last_seen.map(spot => spot.chapter)))
  :saved(chapters) = watch.settle() else panic("a new watch has read nothing yet")
  was_damaged = found is :damaged
  date = writing_date(Clock.now(), local)
  var today = match take found {
    :day(saved) => if saved.date == date { saved } else { saved.next_after_break(date, chapters).1 }
    :nothing | :damaged => Day.new(date, chapters)
  }

  today.record(chapters)
  Desk { watch, journal, local, report: Report.of(today), day: today, was_damaged }
}

pub fn Desk.problems(self) -> List<Text> {
  damage: Text? = if @was_damaged {
    "The saved day was damaged, so the count began again."
  } else {
    none
  }

  [damage, @read_problem, @save_problem].filter_map(problem => problem)
}

// Says that the summary or the saved day may be missing something.
pub fn Desk.is_behind(self) -> Bool { @read_problem is not none or not @is_saved }

// Nothing is counted while any file can't be read, since its paragraphs would look cut.
fn Desk.read(edit self, poll: fn(edit Watch) -> Poll fails io.Error) {
  claim if @read_problem is not none { @day == old @day }

  found = poll(edit @watch) catch e {
    @read_problem = "Can't read {e.unquoted()}"
    return
  }

  @read_problem = none
  if found is :saved(chapters) {
    @day.record(chapters)
    (@report, @is_saved) = (Report.of(@day), false)
  }
}

// The counting goes on after a failure, and the save is tried again.
fn Desk.save(edit self) {
  if @is_saved { return }
  @last_save = Clock.monotonic()
  @journal.save(@day) catch e {
    @save_problem = "The day's counts aren't saved: {e.unquoted()}"
    return
  }

  (@is_saved, @save_problem) = (true, none)
}

fn Desk.turn_the_day(edit self) {
  date = writing_date(Clock.now(), @local)
  if date == @day.date { return }
  if not @report.map.visits.is_empty() { @earlier_summaries.push(summary.text_of(@report.summary)) }
  today = @day.next(date)
  (@report, @day, @is_saved, @was_damaged) = (Report.of(today), today, false, false)
}

// Call this every `folder.poll_interval`.
pub fn Desk.tick(edit self) {
  @turn_the_day()
  @read((edit watch) => watch.poll())
  is_too_soon = @last_save is some(last) and Clock.monotonic() - last < save_interval
  if not is_too_soon { @save() }
}

// Takes in a save that was made just before the user quit, and returns the closing summary.
pub fn Desk.close(edit self) -> Text {
  @read((edit watch) => watch.settle())
  @save()
  (@earlier_summaries + [summary.text_of(@report.summary)]).join("\n\n")
}
