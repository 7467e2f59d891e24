// A whole claim's minutes, for each representative on it.
import ./clock { Span, covers, minutes_per_day }
import ./eligibility {
  Entitlement, Mark, Stretch, are_in_order, counted_minutes, due_before, is_counted, is_eligible,
  is_repeat,
}

// Some of one representative's minutes on one day.
pub data Presence { representative_id: Text, span: Span }

pub data Tally { key representative_id: Text, stretches: List<Stretch> }

// The claims about whole tallies ask these three things of one representative's minute.
pub spec fn is_present(presences: [Presence], id: Str, minute: Int) -> Bool {
  any it in presences { it.representative_id == id and it.span.has(minute) }
}

pub spec fn counts(tallies: [Tally], id: Str, minute: Int) -> Bool {
  opaque

  any tally in tallies {
    tally.representative_id == id and is_counted(tally.stretches, minute)
  }
}

pub spec fn repeats(tallies: [Tally], id: Str, minute: Int) -> Bool {
  opaque

  any tally in tallies {
    tally.representative_id == id and is_repeat(tally.stretches, minute)
  }
}

// Each minute that's attended and eligible either counts, or is taken and marked as such. No other
// minute has either mark.
pub spec fn are_exact(
  tallies: [Tally],
  day: Entitlement,
  attended: [Presence],
  taken: [Presence],
) -> Bool {
  opaque

  every id: Text {
    every minute: Int {
      is_claimable = is_present(attended, id, minute) and is_eligible(day, minute)
      counts(tallies, id, minute) == (is_claimable and not is_present(taken, id, minute))
        and repeats(tallies, id, minute) == (is_claimable and is_present(taken, id, minute))
    }
  }
}

// Gives one tally for each representative, however many lines they're on. `taken` is what other
// claims have counted that day.
pub fn tallies_for(day: Entitlement, attended: [Presence], taken: [Presence]) -> List<Tally> {
  claim every i in 0..result.size {
    every j in 0..i { result[i].representative_id != result[j].representative_id }
  }

  claim every presence in attended {
    any tally in result { tally.representative_id == presence.representative_id }
  }

  claim every tally in result {
    tally.stretches == day.stretches(
      spans_of(attended, tally.representative_id),
      spans_of(taken, tally.representative_id),
    )
  }

  claim are_exact(result, day, attended, taken)
  claim not repeats_a_minute(result)

  // The total is the number of minutes that are due, over all of the representatives.
  claim total_minutes(result) == result.sum(tally => {
    id = tally.representative_id
    due_before(day, spans_of(attended, id), spans_of(taken, id), minutes_per_day)
  })

  var tallies = List<Tally>()
  for presence in attended {
    id = presence.representative_id
    if tallies.any(tally => tally.representative_id == id) { continue }
    stretches = day.stretches(spans_of(attended, id), spans_of(taken, id))
    tallies.push(Tally { representative_id: id, stretches })
  }

  tallies
}

pub fn spans_of(presences: [Presence], representative_id: Str) -> List<Span> {
  claim every span: Span {
    result.has(span) == presences.has(Presence { representative_id, span })
  }

  claim every minute: Int {
    covers(result, minute) == is_present(presences, representative_id, minute)
  }

  presences.filter(it => it.representative_id == representative_id).map(it => it.span)
}

pub fn total_minutes(tallies: [Tally]) -> Int {
  tallies.sum(tally => counted_minutes(tally.stretches))
}

// The minutes that have one of these marks.
pub fn marked(tallies: [Tally], is_wanted: fn(Mark) -> Bool) -> List<Presence> {
  claim every tally in tallies {
    every stretch in tally.stretches {
      if is_wanted(stretch.mark) {
        any it in result {
          it.representative_id == tally.representative_id and it.span == stretch.span
        }
      }
    }
  }

  claim every it in result {
    any tally in tallies {
      tally.representative_id == it.representative_id
        and any stretch in tally.stretches { is_wanted(stretch.mark) and stretch.span == it.span }
    }
  }

  var found = List<Presence>()
  for tally in tallies {
    for stretch in tally.stretches {
      if is_wanted(stretch.mark) {
        found.push(Presence { representative_id: tally.representative_id, span: stretch.span })
      }
    }
  }

  found
}

// The minutes of `presences` that `others` doesn't have for the same representative.
pub fn without(presences: [Presence], others: [Presence]) -> List<Presence> {
  claim every id: Text {
    every minute: Int {
      is_present(result, id, minute)
        == (is_present(presences, id, minute) and not is_present(others, id, minute))
    }
  }

  var left: List<Presence> = presences
  for done, other in others {
    invariant every id: Text {
      every minute: Int {
        is_present(left, id, minute)
          == (is_present(presences, id, minute) and not is_present(others[..done], id, minute))
      }
    }

    if left.any(it => it.overlaps(other)) { left = left.flat_map(it => it.less(other)) }
  }

  left
}

fn Presence.overlaps(self, other: Presence) -> Bool {
  @representative_id == other.representative_id and @span.overlaps(other.span)
}

fn Presence.less(self, other: Presence) -> List<Presence> {
  claim every id: Text {
    every minute: Int {
      is_present(result, id, minute)
        == (id == @representative_id
          and @span.has(minute)
          and not (id == other.representative_id and other.span.has(minute)))
    }
  }

  if not @overlaps(other) { return [copy self] }
  var parts = List<Presence>()
  for (from, to) in [(@span.from, other.span.from), (other.span.to, @span.to)] {
    if from < to { parts.push(Presence { ..self, span: Span { from, to } }) }
  }

  parts
}

// The same minutes, with none of them twice.
pub fn merged(presences: [Presence]) -> List<Presence> {
  claim every id: Text {
    every minute: Int {
      is_present(result, id, minute) == is_present(presences, id, minute)
    }
  }

  all_day = Entitlement { heard: [Span { from: 0, to: minutes_per_day }], wait_limit: 0 }
  marked(tallies_for(all_day, presences, []), mark => mark.counts)
}

pub fn minutes_in(presences: [Presence]) -> Int { presences.sum(it => it.span.minutes()) }

pub fn share_a_minute(these: [Presence], those: [Presence]) -> Bool {
  claim result == any id: Text {
    any minute: Int {
      is_present(these, id, minute) and is_present(those, id, minute)
    }
  }

  // If two spans overlap, the later start is a minute of both.
  prove every one in these {
    every other in those {
      (id, minute) = (one.representative_id, max(one.span.from, other.span.from))
      if one.overlaps(other) {
        is_present(these, id, minute) and is_present(those, id, minute)
      }
    }
  }

  these.any(one => those.any(other => one.overlaps(other)))
}

// Whether one claim has someone twice, or has stretches that overlap or are out of order.
pub fn repeats_a_minute(tallies: [Tally]) -> Bool {
  claim result != every i, tally in tallies {
    are_in_order(tally.stretches)
      and every j in 0..i { tallies[j].representative_id != tally.representative_id }
  }

  for i, tally in tallies {
    if tallies[..i].any(other => other.representative_id == tally.representative_id) { return true }
    if not are_in_order(tally.stretches) { return true }
  }

  false
}
