// Keeps the day up to date with the manuscript's folder.
import io
import zone { Zone }
import ./day { Day, Figures }
import ./book_map { BookMap }
import ./folder { Poll, Watch }

// `figures` and `map` are kept because they take a pass over the whole book, and the screen is
// drawn often.
pub type Desk {
  watch: Watch,
  pub readonly day: Day,
  pub readonly figures: Figures,
  pub readonly map: BookMap,
  pub readonly read_problem: Text? = none,
}

pub type KeepsChanging {}

KeepsChanging is Shown {
  fn text(self) -> LogLine { "its files never stop changing" }
}

pub fn Desk.open(manuscript: Path, local: Zone) -> Desk {
  var watch = Watch.new(manuscript)
  :saved(chapters) = watch.settle() else fail KeepsChanging {}
  today = Day.new(local.to_local(Clock.now()).date, chapters)
  Desk { watch, figures: today.figures(), map: BookMap.of(today), day: today }
}

// Nothing is counted while any file can't be read, since its paragraphs would look cut.
fn Desk.read(edit self, poll: fn(edit Watch) -> Poll fails io.Error) {
  found = poll(edit @watch) catch e {
    @read_problem = "Waiting to read {e.unquoted()}"
    return
  }

  @read_problem = none
  if found is :saved(chapters) {
    @day.record(chapters)
    (@figures, @map) = (@day.figures(), BookMap.of(@day))
  }
}

// Call this every `folder.poll_interval`.
pub fn Desk.tick(edit self) { @read((edit watch) => watch.poll()) }
