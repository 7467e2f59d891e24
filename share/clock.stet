// Times on the hearing room's clock. Everything is counted in whole minutes from midnight.
import time

pub const minutes_per_day = 1440

pub type Minute = Int where 0 <= it <= minutes_per_day

// The minutes from `from` up to `to`, which is left out. So 09:00–09:30 is thirty minutes, and it
// shares none with 09:30–10:00.
pub data Span { from: Minute, to: Minute } where from < to

pub fn Span.has(self, minute: Int) -> Bool { @from <= minute < @to }

pub fn Span.minutes(self) -> Int { @to - @from }

pub fn Span.overlaps(self, other: Span) -> Bool {
  claim every minute: Int {
    if @has(minute) and other.has(minute) { result }
  }

  claim if result {
    @has(max(@from, other.from)) and other.has(max(@from, other.from))
  }

  @from < other.to and other.from < @to
}

pub fn Span.label(self) -> Text { "{clock_text(@from)}–{clock_text(@to)}" }

pub fn covers(spans: [Span], minute: Int) -> Bool {
  claim result == any span in spans { span.from <= minute and minute < span.to }

  spans.any(span => span.has(minute))
}

// What a time field holds.
pub type ClockTime = time.TimeOfDay
  where it.second == 0 and it.ms == 0, "Enter a time in whole minutes."

pub fn minute_of(of_day: time.TimeOfDay) -> Minute { of_day.hour * 60 + of_day.minute }

pub fn clock_time(minute: Int) -> ClockTime {
  found = time.TimeOfDay.of(minute / 60, minute % 60, 0) else panic("no field can hold 24:00")
  ClockTime.of(found) else panic("it has no seconds")
}

// Returns none unless `to` is later than `from`.
pub fn span_between(from: time.TimeOfDay, to: time.TimeOfDay) -> Span? {
  (start, end) = (minute_of(from), minute_of(to))
  if start < end { Span { from: start, to: end } } else { none }
}

pub fn clock_text(minute: Int) -> Text { "{(minute / 60).zero_pad(2)}:{(minute % 60).zero_pad(2)}" }

pub fn length_text(minutes: Int) -> Text {
  match (minutes / 60, minutes % 60) {
    (0, rest) => "{rest} min"
    (hours, 0) => "{hours} h"
    (hours, rest) => "{hours} h {rest} min"
  }
}
