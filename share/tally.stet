// A whole claim's minutes, for each representative on it.
import ./clock { Span }
import ./eligibility { Entitlement, Mark, Stretch, counted_minutes }

// Some of one representative's minutes on one day.
pub data Presence { representative_id: Text, span: Span }

pub data Tally { key representative_id: Text, stretches: List<Stretch> }

// Gives one tally for each representative, however many lines they're on. `taken` is what other
// claims have counted that day.
pub fn tallies_for(day: Entitlement, attended: [Presence], taken: [Presence]) -> List<Tally> {
  claim every i in 0..result.size {
    every j in 0..i { result[i].representative_id != result[j].representative_id }
  }

  claim every presence in attended {
    any tally in result { tally.representative_id == presence.representative_id }
  }

  claim every tally in result {
    tally.stretches == day.stretches(
      spans_of(attended, tally.representative_id),
      spans_of(taken, tally.representative_id),
    )
  }

  var tallies = List<Tally>()
  for presence in attended {
    id = presence.representative_id
    if tallies.any(tally => tally.representative_id == id) { continue }
    stretches = day.stretches(spans_of(attended, id), spans_of(taken, id))
    tallies.push(Tally { representative_id: id, stretches })
  }

  tallies
}

pub fn spans_of(presences: [Presence], representative_id: Str) -> List<Span> {
  presences.filter(it => it.representative_id == representative_id).map(it => it.span)
}

pub fn total_minutes(tallies: [Tally]) -> Int {
  tallies.sum(tally => counted_minutes(tally.stretches))
}

// The minutes that have one of these marks.
pub fn marked(tallies: [Tally], is_wanted: fn(Mark) -> Bool) -> List<Presence> {
  var found = List<Presence>()
  for tally in tallies {
    for stretch in tally.stretches {
      if is_wanted(stretch.mark) {
        found.push(Presence { representative_id: tally.representative_id, span: stretch.span })
      }
    }
  }

  found
}

pub fn share_a_minute(these: [Presence], those: [Presence]) -> Bool {
  these.any(one => those.any(other => {
    one.representative_id == other.representative_id and one.span.overlaps(other.span)
  }))
}
