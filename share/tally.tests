import ./clock { span }

// Reads lines such as "09:00-10:00 rosa".
fn present(lines: [Str]) -> List<Presence> {
  lines.map(line => Presence { representative_id: line[12..], span: span(line[..11]) })
}

test "taking minutes out leaves the rest, and leaves other people alone" {
  morning = present(["09:00-11:00 rosa", "09:00-10:00 tom"])
  expect without(morning, present(["09:30-10:00 rosa", "10:45-12:00 rosa", "10:00-11:00 tom"]))
    == present(["09:00-09:30 rosa", "10:00-10:45 rosa", "09:00-10:00 tom"])
  expect without(morning, morning).is_empty() and without(morning, []) == morning
}

test "merged minutes are each there once" {
  twice = present(["09:30-10:30 rosa", "09:00-09:10 tom", "09:00-10:00 rosa"])
  expect merged(twice) == present(["09:00-10:30 rosa", "09:00-09:10 tom"])
  expect minutes_in(merged(twice)) == 100
}
