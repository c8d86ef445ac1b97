import ./ledger { Tally }
import ./record { Record }
import ./samples { apron, boat, gulls, january, lamp, rain, row_on, slate }

fn render(sheet: Sheet, edit session: ui.Session) -> List<Text> {
  frame = session.render((edit provider) => with ui.View = edit provider { sheet.show() })
  frame.text().lines().map(line => copy line.trim_end())
}

fn page(sheet: Sheet, columns: Int) -> Text {
  var session = ui.Session.new((columns, 12))
  render(sheet, edit session).join("\n").trim_end()
}

fn sheet_of(days: [Row]) -> Sheet {
  Sheet.of(Overview.of(Record.new().including(days).rows, january(11)))
}

fn two_weeks() -> Sheet {
  sheet_of([
    row_on(8, :day, ["1:{rain}|{lamp}/2:{boat}", "1:{slate}|{apron}/2:{boat}|{lamp}"]),
    row_on(10, :day, ["1:{rain}|{boat}", "1:{rain}|{rain}"]),
    row_on(11, :unwatched, ["1:{rain}|{rain}", "1:{rain}|{rain}|{gulls}"]),
  ])
}

test "each row has its date, kind, figures, change and bar, under its week's totals" {
  expect page(two_weeks(), 80) == """
    History
    Total fresh writing: 26 words
    Streak: 1 day
                         Fresh Reworking Cuts Moves Copies Change
    Week of 11 January      +4         0    0     0      0     +4
    2027-01-11 unwatched    +4         0    0     0      0     +4 ▊
    Week of 4 January      +22     +1 −1   −6     6    +10     −2
    2027-01-10 day           0         0   −6     0    +10     +4
    2027-01-10 lost                                           −28
    2027-01-08 day         +22     +1 −1    0     6      0    +22 ███▊
    """
}

test "a narrow window keeps the date and the fresh writing, and cuts no figure short" {
  text = page(two_weeks(), each(17..80))
  expect not text.contains("…")
  for (date, fresh) in [("2027-01-11", "+4"), ("2027-01-08", "+22")] {
    expect text.lines().any(line => line.starts_with(date) and line.words().has(fresh))
  }
}

test "every figure fits in the page's 78 columns, even if each is the length of a long novel" {
  (words, week, bar) = each(
    (1_200, "+1,200 +1,200 −1,200 −1,200 1,200 +1,200 −1,200", " █▉"),
    (600_000, "+600000 +600000 −600000 −600000 600000 +600000 −600000", " ▎"),
  )

  tally = Tally { fresh: words, reworked_in: words, reworked_out: words, cut: words, copied: words }
  totals = Figures { tally, moved: words, morning_length: words, length: 0 }
  weeks = [Week { monday: january(4), totals, rows: [row_on(8, :day, ["1:", "1:{apron}"])] }]
  text = page(Sheet.of(Overview { fresh: words, streak: 0, weeks }), 78)
  expect text.words().list().join(" ").contains(week) and not text.contains("…")
  expect text.ends_with(bar)
}

test "the arrow keys scroll through the rows" {
  sheet = sheet_of(List.filled_by(20, at => row_on(at + 1, :day, ["1:{lamp}", "1:{boat}"])))
  var session = ui.Session.new((80, 12))
  top = render(sheet, edit session)
  expect top[5].starts_with("2027-01-20") and not top.any(line => line.contains("…"))
  session.send_keys("\x1b[B".repeat(30))
  expect render(sheet, edit session)[11].starts_with("2027-01-01")
  session.send_keys("\x1b[A".repeat(30))
  expect render(sheet, edit session) == top
}

test "with no rows, it says so" { expect page(sheet_of([]), 80).contains("no days yet") }
