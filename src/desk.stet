// Keeps the day up to date with the manuscript's folder, and saves it and the record.
import io
import time
import zone { Zone }
import extra/tui
import ./day { Figures, writing_date }
import ./book_map { BookMap }
import ./diary { Diary }
import ./folder { Watch }
import ./history { Sheet }
import ./journal { Journal }
import ./kept { Kept }
import ./older_days
import ./overview { Overview }
import ./prose { Chapter, Passage }
import ./record { Record }
import ./summary
import ./track

// All that the screen shows of a day. It takes a pass over the whole book, so it's made once for
// each save and not for each frame.
pub data Report {
  date: Text,
  figures: Figures,
  map: BookMap,
  summary: List<tui.Run>,
  history: Sheet,
}

fn Report.of(diary: Diary, record: Record) -> Report {
  today = diary.today
  Report {
    date: summary.date_of(today),
    figures: today.figures(),
    map: BookMap.of(today),
    summary: summary.lines_of(today),
    history: Sheet.of(Overview.of(record.including(diary.rows()).rows, today.date)),
  }
}

// An editor may save every second, and the day is several times the size of the book.
const save_interval = 5s

pub type Desk {
  watch: Watch,
  journal: Journal,
  local: Zone,
  diary: Diary,
  record: Record,  // as it was last read or written
  checksum: u64?,  // the saved day's, likewise
  pub readonly report: Report,
  earlier_summaries: List<Text> = [],  // of the days that ended while the screen was open
  is_saved: Bool = false,
  last_save: MonotonicTime? = none,
  was_damaged: Bool,
  was_record_damaged: Bool,
  read_problem: Text? = none,
  save_problem: Text? = none,
  record_problem: Text? = none,
}
  // The figures on the screen are never stale.
  claim @report.figures == @diary.today.figures()

// The manuscript as a screen first finds it, and the watch that goes on from there.
data Opening { watch: Watch, chapters: List<Chapter>, notes: List<Passage>, date: time.Date }

fn Opening.of(manuscript: Path, local: Zone, kept: Kept) -> Opening {
  no_rows = Record.new()
  saved = kept.day_to_carry_on(no_rows)

  // A saved day can wait for the record, but a new one takes its number from it.
  if saved is none and kept.record_error is some(e) { fail e }

  last_seen: List<track.Spot> = saved?.today.trail.spots() else []
  written = Set.of(last_seen.map(spot => spot.chapter))
  var watch = Watch.new(manuscript, older_days.without_notes(written))
  :saved(chapters) = watch.settle() else panic("a new watch has read nothing yet")
  notes = watch.read_notes(at_once: true)
  Opening { watch, chapters, notes, date: writing_date(Clock.now(), local) }
}

// Carries on from the saved day, and counts what has changed since as one save.
fn Desk.resume(journal: Journal, local: Zone, take kept: Kept, take opening: Opening) -> Desk {
  Opening { watch, chapters, notes, date } = take opening
  (record, checksum) = (kept.record_or(Record.new()), kept.checksum)
  can_carry_on = kept.day_to_carry_on(record) is not none
  was_damaged = kept.day is not :nothing and not can_carry_on
  was_record_damaged = kept.record is :damaged
  var diary = match take kept.day {
    :intact(saved) if can_carry_on => saved
    else => Diary.new(date, chapters, record)
  }

  diary.finished.retain(row => row.number >= record.next)
  diary.reopen(date, chapters)
  _ = diary.today.see_notes(notes)
  report = Report.of(diary, record)
  Desk { watch, journal, local, diary, record, checksum, report, was_damaged, was_record_damaged }
}

pub fn Desk.open(manuscript: Path, local: Zone) -> Desk {
  journal = Journal.of(manuscript)
  kept = Kept.load(journal)
  opening = Opening.of(manuscript, local, kept)
  Desk.resume(journal, local, kept, opening)
}

pub fn Desk.problems(self) -> List<Text> {
  var damage = List<Text>()
  if @was_damaged {
    damage.push("The saved day was damaged, so the count began again.")
  }

  if @was_record_damaged {
    damage.push("The record is damaged, so it's set aside in .realwriting and another begins.")
  }

  damage + [@read_problem, @save_problem, @record_problem].filter_map(problem => problem)
}

// Says that the summary, the saved day or the record may be missing something.
pub fn Desk.is_behind(self) -> Bool { @read_problem is not none or not @is_saved }

// Nothing is counted while any chapter can't be read, since its paragraphs would look cut.
fn Desk.read(edit self, is_closing: Bool) {
  claim if @read_problem is not none { @diary == old @diary }

  found = (if is_closing { @watch.settle() } else { @watch.poll() }) catch e {
    @read_problem = "Can't read {e.unquoted()}"
    return
  }

  @read_problem = none
  if found is :being_saved { return }
  notes = @watch.read_notes(at_once: is_closing)
  if found is :saved(chapters) {
    @diary.today.record(chapters)
    (@report, @is_saved) = (Report.of(@diary, @record), false)
  }

  // The notes come second, since what's saved in both at once is the chapter's work.
  if @diary.today.see_notes(notes) { @is_saved = false }
}

// Says that another screen has saved since this one last did, and not just what this one has. A
// saved day that's missing, damaged or from before the record's last row is no reason to give way.
fn Desk.is_overtaken_by(self, kept: Kept) -> Bool {
  @diary.overlaps(kept.record_or(@record))
    or (kept.day_to_carry_on(@record) is some(saved) and saved != @diary)
}

fn Desk.keep_summary(edit self, report: Report) {
  if not report.map.visits.is_empty() { @earlier_summaries.push(summary.text_of(report.summary)) }
}

// If it has been overtaken, goes on from what's saved, as if the screen had just been opened.
fn Desk.catch_up(edit self) {
  if @journal.checksum() == @checksum { return }
  kept = Kept.load(@journal)
  if not @is_overtaken_by(kept) {
    @checksum = kept.checksum
    return
  }

  opening = Opening.of(@journal.manuscript, @local, kept)
  if opening.date != @diary.today.date {
    // The other screen may have seen more of the day that has ended.
    if kept.day is :intact(saved) and saved.number == @diary.number {
      @keep_summary(Report.of(saved, @record))
    } else {
      @keep_summary(@report)
    }
  }

  latest = Desk.resume(@journal, @local, kept, opening)
  self = Desk {
    ..latest,
    earlier_summaries: @earlier_summaries,
    last_save: if latest.diary.finished.is_empty() { @last_save } else { none },
    was_record_damaged: @was_record_damaged or latest.was_record_damaged,
  }
}

// Adds the finished days to the record.
fn Desk.save_record(edit self) {
  found = @journal.load_record()
  if found is :intact(record) and record != @record {
    (@report, @record) = (Report.of(@diary, record), record)
  }

  if found is :damaged {
    @was_record_damaged = true
    @journal.set_record_aside()
  }

  longer = @record.including(@diary.finished)
  if found != :intact(longer) { @journal.save_record(longer) }
  @record = longer
}

// The finished days are saved with today first, and leave its file only once the record has them.
fn Desk.save_both(edit self) {
  claim before Journal.save(_, _) { Journal.lock returned _ and Desk.catch_up returned _ }
  claim before Desk.save_record(_) { Journal.lock returned _ and Journal.save returned _ }

  _lock = @journal.lock()
  @catch_up()
  (@checksum, @save_problem) = (@journal.save(@diary), none)
  @save_record() catch e {
    @record_problem = "The record isn't saved: {e.unquoted()}"
    return
  }

  @record_problem = none
  if not replace(edit @diary.finished, []).is_empty() { @checksum = @journal.save(@diary) }
  @is_saved = true
}

// The counting goes on after a failure, and the save is tried again.
fn Desk.save(edit self) {
  if @is_saved { return }
  @last_save = Clock.monotonic()
  @save_both() catch e {
    waiting = if @diary.finished.is_empty() { "" } else { " and the record" }
    @save_problem = "The day's counts{waiting} aren't saved: {e.unquoted()}"
  }
}

fn Desk.turn_the_day(edit self) {
  date = writing_date(Clock.now(), @local)
  if date == @diary.today.date { return }
  @keep_summary(@report)
  @diary.turn(date)
  @watch.forget_notes()
  (@report, @is_saved, @last_save, @was_damaged) = (Report.of(@diary, @record), false, none, false)
}

// Call this every `folder.poll_interval`.
pub fn Desk.tick(edit self) {
  // Waiting for its own next save would throw away all that it counted meanwhile. That save checks
  // again, and reports a failure.
  @catch_up() catch _ {}
  @turn_the_day()
  @read(is_closing: false)
  is_too_soon = @last_save is some(last) and Clock.monotonic() - last < save_interval
  if not is_too_soon { @save() }
}

// Takes in a save that was made just before the user quit, and returns the closing summary.
pub fn Desk.close(edit self) -> Text {
  @read(is_closing: true)
  @save()
  (@earlier_summaries + [summary.text_of(@report.summary)]).join("\n\n")
}
