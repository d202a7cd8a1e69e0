test "times read as they would be said" {
  expect [0, 545, 720, 1439].map(minute => time_text(minute))
    == ["12:00 AM", "9:05 AM", "12:00 PM", "11:59 PM"]
  expect Span { start: 480, end: 630 }.text() == "8:00–10:30 AM"
  expect Span { start: 660, end: 720 }.text() == "11:00 AM–12:00 PM"
}

test "long lengths are in hours" {
  expect [0, 59, 60, 135].map(minutes => length_text(minutes))
    == ["0 min", "59 min", "1 h", "2 h 15 min"]
}

test "a run of weekdays is a range" {
  expect weekdays_text([:wednesday, :monday, :tuesday]) == "Mon–Wed"
  expect weekdays_text([:monday, :tuesday, :saturday]) == "Mon, Tue, Sat"
}

test "a date has its weekday" {
  expect weekday_of(Date { year: 2027, month: 3, day: 1 }) is :monday
  expect weekday_of(Date { year: 2027, month: 3, day: 7 }) is :sunday
}

test "a span has begun once its first minute has gone by, and is over once its last has" {
  (day, minute, has_begun, is_over) = each(
    (1, 1439, false, false),
    (2, 630, false, false),
    (2, 631, true, false),
    (2, 644, true, false),
    (2, 645, true, true),
    (3, 0, true, true),
  )
  now = Reading { date: Date { year: 2027, month: 3, day }, minute }
  (date, lift) = (Date { year: 2027, month: 3, day: 2 }, Span { start: 630, end: 645 })
  expect now.has_begun(date, lift) == has_begun and now.is_over(date, lift) == is_over
}
