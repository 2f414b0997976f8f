// A weight at the end of each recent day, for a chart.
import time
import ../share/kilograms { Kg }
import ./lines { Line }

pub data Day { date: time.Date, weight: Kg, lost: Kg }

const most_days = 180

// Zanzibar is three hours ahead of UTC all year.
pub fn local_date(at: Moment) -> time.Date { time.date(at + 3h) }

// Gives every day from the first line's to today, or else the last 180 of them.
pub fn by_day(lines: [Line], now: Moment) -> List<Day> {
  first = lines.first() else return []
  today = local_date(now)
  count = (time.days_between(local_date(first.at), today) + 1).clamp(1, most_days)
  start = today.plus_days(1 - count) else panic("today is far from the calendar's start")
  var days = start.through(today).map(date => Day { date, weight: 0, lost: 0 })

  // An older line counts from the first day. One from a clock that was fast counts from the last.
  for line in lines {
    offset = time.days_between(start, local_date(line.at))
    edit day = days[offset.clamp(0, count - 1)]
    day.weight += line.change
    if line.cause is :loss(_) and offset >= 0 { day.lost -= line.change }
  }

  for i in 1..count { days[i].weight += days[i - 1].weight }
  days
}
