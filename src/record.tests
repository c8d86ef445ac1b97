import ./samples { boat, day_after, gulls, lamp }

fn row(number: Size, saves: [Str]) -> Row { Row.of(day_after(saves), number, :day) }

fn lengths(record: Record) -> List<(RowKind, Size, Size)> {
  record.rows.map(next => (next.kind, next.start(), next.end()))
}

const short = "1:{boat}"
const long = "1:{boat}|{gulls}"

test "a day is kept unless it has nothing on its bars and equal lengths" {
  moved = "1:{gulls}|{boat}"
  days = [row(0, [short, long]), row(1, [long, short, long]), row(2, [long, moved])]
  expect Record.new().including(days) == Record { rows: [days[0], days[2]], next: 3 }
}

test "a day that's offered again isn't added, though another with its date and figures is" {
  days = [row(0, [long, "1:{gulls}|{boat}"]), row(1, [long, "1:{gulls}|{boat}"])]
  expect Record.new().including(days[..each(0..=2)]).including(days).rows == days
}

test "a gap in the lengths is a lost row, but never the first" {
  expect Record.new().including([row(0, [short]), row(1, [long])]).rows.is_empty()
  expect lengths(Record.new().including([row(0, [short, long]), row(1, ["1:{lamp}"])]))
    == [(:day, 6, 10), (:lost, 10, 6)]
}
