import ./lines { Cause, Change }

fn moment(text: Str) -> Moment { time.parse(text) else panic("that's a moment") }

fn line(at: Str, cause: Cause, change: Change) -> Line {
  Line { grower_id: "asha", cause, change, at: moment(at), written_by: "juma" }
}

fn some_lines() -> List<Line> {
  [line("2027-03-01T20:59:00Z", :delivery, 100), line("2027-03-01T21:00:00Z", :loss(1), -4)]
}

test "a day ends at midnight in Zanzibar, and a quiet day keeps its weight" {
  days = by_day(some_lines(), moment("2027-03-03T09:00:00Z"))
  expect days.map(day => "{day.date} {day.weight} {day.lost}")
    == ["2027-03-01 100.00 0.00", "2027-03-02 96.00 4.00", "2027-03-03 96.00 0.00"]
}

test "lines from before the chart's first day, or after today, still count" {
  later = by_day(some_lines(), moment("2031-01-01T09:00:00Z"))
  expect later.size == 180 and later.all(day => day.weight == 96 and day.lost == 0)
  earlier = by_day(some_lines(), moment("2020-01-01T09:00:00Z"))
  expect earlier.size == 1 and earlier[0].weight == 96
  expect by_day([], moment("2020-01-01T09:00:00Z")).is_empty()
}
