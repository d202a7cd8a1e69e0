// Times of day on the firm's clock. They're kept as minutes since midnight.
import time { Date, TimeOfDay }

pub const minutes_per_day = 1440

pub type Minute = Int where 0 <= it < minutes_per_day

// A span includes its start and not its end, so one can begin just as another ends.
pub data Span { start: Minute, end: Minute } where start < end

pub fn Span.minutes(self) -> Int { @end - @start }
pub fn Span.overlaps(self, other: Span) -> Bool { @start < other.end and other.start < @end }
pub fn Span.covers(self, other: Span) -> Bool { @start <= other.start and other.end <= @end }

// Returns none unless the span ends after it starts, and on the same day.
pub fn span(start: Int, end: Int) -> Span? {
  if 0 <= start < end < minutes_per_day { Span { start, end } } else { none }
}

pub fn minute_of(of_day: TimeOfDay) -> Minute { of_day.hour * 60 + of_day.minute }

pub fn time_of(minute: Minute) -> TimeOfDay {
  TimeOfDay { hour: minute / 60, minute: minute % 60, second: 0, ms: 0 }
}

// What the firm's clock and calendar show.
pub data Reading { date: Date, minute: Minute }

// How many minutes of that date have already gone by.
pub fn Reading.minutes_gone(self, date: Date) -> Int {
  if date < @date { minutes_per_day } else if date == @date { @minute } else { 0 }
}

// A job or a lift has begun once its first minute has gone by, and is over once its last has.
pub fn Reading.has_begun(self, date: Date, span: Span) -> Bool { span.start < @minutes_gone(date) }
pub fn Reading.is_over(self, date: Date, span: Span) -> Bool { span.end <= @minutes_gone(date) }

pub table Weekday | label: Str {
  monday          | "Mon"
  tuesday         | "Tue"
  wednesday       | "Wed"
  thursday        | "Thu"
  friday          | "Fri"
  saturday        | "Sat"
  sunday          | "Sun"
}

pub fn weekday_of(date: Date) -> Weekday { Weekday.all[date.weekday() - 1] }

// ## In words

pub fn time_text(minute: Int) -> Text { "{digits(minute)} {half_of_day(minute)}" }

pub fn length_text(minutes: Int) -> Text {
  match (minutes / 60, minutes % 60) {
    (0, rest) => "{rest} min"
    (hours, 0) => "{hours} h"
    (hours, rest) => "{hours} h {rest} min"
  }
}

pub fn date_text(date: Date) -> Text { "{time.month_names[date.month - 1]} {date.day}" }

pub fn hour_text(hour: Int) -> Text { "{(hour + 11) % 12 + 1} {half_of_day(hour * 60)}" }

pub fn Span.text(self) -> Text {
  is_in_one_half = half_of_day(@start) == half_of_day(@end)
  "{if is_in_one_half { digits(@start) } else { time_text(@start) }}–{time_text(@end)}"
}

fn digits(minute: Int) -> Text { "{(minute / 60 + 11) % 12 + 1}:{(minute % 60).zero_pad(2)}" }

fn half_of_day(minute: Int) -> Str {
  if minute < 720 { "AM" } else { "PM" }
}

// Three or more days in a row are given as a range.
pub fn weekdays_text(days: [Weekday]) -> Text {
  in_order = Weekday.all.filter(day => days.has(day))
  if in_order.size >= 3 {
    (first, last) = (in_order[0], in_order[in_order.size - 1])
    if Int(last) - Int(first) + 1 == in_order.size { return "{first.label}–{last.label}" }
  }

  in_order.map(day => day.label).join(", ")
}
