// Reads a time such as "09:30".
pub fn at(text: Str) -> ClockTime {
  ClockTime.of(time.TimeOfDay.read(text) else panic("that's no time")) else panic("it has seconds")
}

// Reads a span such as "09:00-10:30".
pub fn span(text: Str) -> Span {
  span_between(at(text[..5]), at(text[6..])) else panic("that ends before it begins")
}

expect span("09:05-10:30").minutes() == 85
expect span("09:05-10:30").label() == "09:05–10:30"
expect span_between(at("10:00"), at(each("10:00", "09:59"))) is none
expect not span("09:00-09:30").overlaps(span("09:30-10:00"))
expect span("09:00-09:31").overlaps(span("09:30-10:00"))
expect [0, 59, 60, 125].map(length_text) == ["0 min", "59 min", "1 h", "2 h 5 min"]
