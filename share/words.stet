// How lengths of time, times and dates are written, on the page and in the server's refusals.
import time

const weekdays = ["Mon", "Tue", "Wed", "Thu", "Fri", "Sat", "Sun"]

pub fn length(minutes: Int) -> Text {
  match (minutes / 60, minutes % 60) {
    (0, rest) => "{rest} min"
    (hours, 0) => "{hours} h"
    (hours, rest) => "{hours} h {rest.abs()} min"
  }
}

expect [0, 45, 120, 135, -135].map(length)
  == ["0 min", "45 min", "2 h", "2 h 15 min", "-2 h 15 min"]

pub fn clock_time(of_day: time.TimeOfDay) -> Text {
  "{of_day.hour.zero_pad(2)}:{of_day.minute.zero_pad(2)}"
}

pub fn weekday(date: time.Date) -> Text { weekdays[date.weekday() - 1] }

pub fn day(date: time.Date) -> Text {
  "{weekday(date)} {date.day} {time.month_names[date.month - 1].first_bytes(3)}"
}

pub fn day_and_year(date: time.Date) -> Text { "{day(date)} {date.year}" }

expect day_and_year(time.Date { year: 2027, month: 2, day: 28 }) == "Sun 28 Feb 2027"
