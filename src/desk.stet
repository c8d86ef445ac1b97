// Keeps the day up to date with the manuscript's folder.
import io
import zone { Zone }
import extra/tui
import ./day { Day, Figures }
import ./book_map { BookMap }
import ./folder { Poll, Watch }
import ./summary

// All that the screen shows of a day. It takes a pass over the whole book, so it's made once for
// each save and not for each frame.
pub data Report { figures: Figures, map: BookMap, summary: List<tui.Run> }

fn Report.of(today: Day) -> Report {
  Report { figures: today.figures(), map: BookMap.of(today), summary: summary.lines_of(today) }
}

pub type Desk {
  watch: Watch,
  pub readonly day: Day,
  pub readonly report: Report,
  pub readonly read_problem: Text? = none,
}

pub type KeepsChanging {}

KeepsChanging is Shown {
  fn text(self) -> LogLine { "its files never stop changing" }
}

pub fn Desk.open(manuscript: Path, local: Zone) -> Desk {
  var watch = Watch.new(manuscript)
  :saved(chapters) = watch.settle() else fail KeepsChanging {}
  today = Day.new(local.to_local(Clock.now()).date, chapters)
  Desk { watch, report: Report.of(today), day: today }
}

// Nothing is counted while any file can't be read, since its paragraphs would look cut.
fn Desk.read(edit self, poll: fn(edit Watch) -> Poll fails io.Error) {
  found = poll(edit @watch) catch e {
    @read_problem = "Waiting to read {e.unquoted()}"
    return
  }

  @read_problem = none
  if found is :saved(chapters) {
    @day.record(chapters)
    @report = Report.of(@day)
  }
}

// Call this every `folder.poll_interval`.
pub fn Desk.tick(edit self) { @read((edit watch) => watch.poll()) }

// Takes in a save that was made just before the user quit.
pub fn Desk.close(edit self) { @read((edit watch) => watch.settle()) }
