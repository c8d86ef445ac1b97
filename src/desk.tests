import system { FakeDisk }
import tasks
import ./samples { boat, gulls, rain }

with Fs, Disk, FileInfo, FileControl = FakeDisk.new()

fn run_for(edit desk: Desk, polls: Int) {
  for _ in 0..polls {
    _ = tasks.sleep(folder.poll_interval)
    desk.tick()
  }
}

// Returns a desk that has counted four fresh words, and hasn't saved them yet.
fn busy_desk() -> Desk {
  io.make_folders("book")
  io.save("book/1.md", rain)
  io.save("book/2.md", boat)
  var desk = Desk.open("book", Zone.new_utc())
  run_for(edit desk, 1)
  io.save("book/2.md", "{boat} {gulls}")
  run_for(edit desk, 2)
  expect desk.report.figures.tally.fresh == 4 and desk.is_behind()
  desk
}

type Absence = emptied | removed | emptied_on_a_new_day

test "a chapter that's away for under two seconds at the opening changes nothing" (
  absence: Absence,
  polls: u8,
) {
  var desk = busy_desk()
  _ = desk.close()
  if absence is :emptied_on_a_new_day { io.remove_tree("book/.realwriting") }
  expected = Desk.open("book", Zone.new_utc()).report

  if absence is :removed { io.remove("book/1.md") } else { io.save("book/1.md", "") }
  (opened, _) = tasks.all(
    () => Desk.open("book", Zone.new_utc()),
    () => {
      _ = tasks.sleep(folder.poll_interval * (polls % 8))
      io.save("book/1.md", rain)
    },
  )

  expect opened.report == expected
}

test "a manuscript's folder that goes away for a while isn't a cut" {
  var desk = busy_desk()
  before = desk.report
  io.rename("book", "elsewhere")
  run_for(edit desk, 60)
  expect desk.report == before and desk.problems().size == 2 and not io.exists("book")

  io.rename("elsewhere", "book")
  run_for(edit desk, 60)
  expect desk.report == before and desk.problems().is_empty() and not desk.is_behind()
}

test "a chapter that can't be read isn't a cut" {
  var desk = busy_desk()
  before = desk.report
  io.save("book/1.md", "{rain} It stopped.")
  Fs.read.answer_next(:failed(:denied))
  run_for(edit desk, 2)
  expect desk.report == before and desk.problems()[0].starts_with("Can't read book/1.md:")

  // This keeps the folder from being listed at all.
  Fs.denied = ["book/1.md"]
  run_for(edit desk, 60)
  expect desk.report == before and desk.problems()[0].starts_with("Can't read book:")

  Fs.denied = []
  run_for(edit desk, 2)
  expect desk.report.figures.tally.fresh == 6 and desk.problems().is_empty()
}
