import ./clock { span }

fn marked(
  heard: [Str],
  attended: [Str],
  taken: [Str] = [],
  wait_limit: WaitLimit = 15,
) -> List<Text> {
  day = Entitlement { heard: heard.map(text => span(text)), wait_limit }
  day.stretches(attended.map(text => span(text)), taken.map(text => span(text)))
    .map(stretch => "{stretch.span.label()} {stretch.mark.name}")
}

test "a wait of just the limit counts, and none of a longer one does" {
  expect marked(["09:00-10:00", "10:15-11:00", "11:16-12:00"], ["08:50-12:10"]) == [
    "08:50–09:00 outside",
    "09:00–10:00 heard",
    "10:00–10:15 wait",
    "10:15–11:00 heard",
    "11:00–11:16 long_wait",
    "11:16–12:00 heard",
    "12:00–12:10 outside",
  ]
}

test "arriving late doesn't make a long wait short" {
  expect marked(["09:00-10:00", "11:00-12:00"], ["10:55-11:05"])
    == ["10:55–11:00 long_wait", "11:00–11:05 heard"]
}

test "only the attended part of a short wait counts" {
  expect marked(["09:00-10:00", "10:10-11:00"], ["09:50-10:04"])
    == ["09:50–10:00 heard", "10:00–10:04 wait"]
}

test "a wait runs from the last topic to end, whatever order they're given in" {
  expect marked(["11:10-12:00", "09:00-11:00", "09:30-10:00"], ["10:50-11:20"])
    == ["10:50–11:00 heard", "11:00–11:10 wait", "11:10–11:20 heard"]
}

test "with a limit of 0, no wait counts" {
  expect marked(["09:00-10:00", "10:01-11:00"], ["10:00-10:01"], wait_limit: 0)
    == ["10:00–10:01 long_wait"]
}

test "nothing counts on a day when none of the group's topics was heard" {
  expect marked([], ["00:00-23:59"]) == ["00:00–23:59 outside"]
  expect marked(["09:00-10:00"], []).is_empty()
}

test "a minute counts once, though it's entered twice or is on another claim" {
  expect marked(["09:00-12:00"], ["09:00-10:30", "10:00-11:00"], taken: ["09:30-09:45"])
    == ["09:00–09:30 heard", "09:30–09:45 already_counted", "09:45–11:00 heard"]
}

// Generated spans lie close together, so that they often touch, nest and overlap.
type Small = Int where 0 <= it <= 25

fn near(pairs: [(Small, Small)]) -> List<Span> {
  pairs.map(((start, length)) => Span { from: start * 4, to: start * 4 + length + 1 })
}

// Works the total out another way, by painting the sittings and filling the short gaps.
fn painted_total(heard: [Span], wait_limit: Int, attended: [Span], taken: [Span]) -> Int {
  var painted = List.filled(200, false)
  for sitting in heard {
    for minute in sitting.from..sitting.to { painted[minute] = true }
  }

  var last_heard: Int? = none
  for minute in 0..200 {
    if not painted[minute] { continue }
    if last_heard is some(last) and minute - last - 1 <= wait_limit {
      for waited in last..minute { painted[waited] = true }
    }

    last_heard = minute
  }

  for other in taken {
    for minute in other.from..other.to { painted[minute] = false }
  }

  var total = 0
  for visit in attended {
    for minute in visit.from..visit.to {
      if painted[minute] { total += 1 }
      painted[minute] = false
    }
  }

  total
}

test "the total matches a plain model" (
  heard: List<(Small, Small)>,
  attended: List<(Small, Small)>,
  taken: List<(Small, Small)>,
  wait_limit: Small,
) {
  day = Entitlement { heard: near(heard), wait_limit }
  expect counted_minutes(day.stretches(near(attended), near(taken)))
    == painted_total(near(heard), wait_limit, near(attended), near(taken))
}
