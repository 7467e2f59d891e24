// Which minutes accepted claims have counted more than once for a person who had several entries.
import time { Date }
import ../share/clock { Span }
import ../share/tally { Presence, is_present, merged, without }
import ./claim_row { Claim, ClaimKey, Filed, doubled_minutes, is_flagged }

// Minutes of one claim that count twice, and haven't been flagged.
pub data Finding { key: ClaimKey, minutes: List<Presence> }

// Of two counts of one minute, the one with the lesser place keeps it. That's the claim that was
// accepted first, and the key and the entry's id only settle ties. No place ever changes, so a
// later join can't give back a minute that an earlier one has flagged.
pub type Place = (Int, Moment, ClaimKey, Text)

pub spec fn place_at(key: ClaimKey, saved: Claim, id: Str) -> Place {
  (saved.turn, saved.history.last()?.at else Moment.epoch(), key, id)
}

fn place_of(key: ClaimKey, saved: Claim, id: Str) -> Place {
  claim result == place_at(key, saved, id)

  (saved.turn, saved.history.last()?.at else panic("accepting it was a step"), key, id)
}

// Some minutes that still count on an accepted claim, for one entry.
data Count { date: Date, place: Place, presence: Presence }

// Whether any of these claims counts this minute for one of `ids`, ahead of `place`.
pub spec fn is_counted_before(
  claims: [Filed],
  ids: [Text],
  date: Date,
  place: Place,
  minute: Int,
) -> Bool {
  opaque

  any other in claims {
    any id in ids {
      other.saved.date == date
        and other.counts(id, minute)
        and place_at(other.key, other.saved, id) < place
    }
  }
}

pub spec fn needs_flag(claims: [Filed], ids: [Text], own: Filed, id: Str, minute: Int) -> Bool {
  opaque

  ids.has(id)
    and own.counts(id, minute)
    and is_counted_before(claims, ids, own.saved.date, place_at(own.key, own.saved, id), minute)
    and not is_flagged(own.doublings, id, minute)
}

pub spec fn is_found(found: [Finding], key: ClaimKey, id: Str, minute: Int) -> Bool {
  any it in found { it.key == key and is_present(it.minutes, id, minute) }
}

// `ids` is all of one person's entries.
pub fn findings(claims: [Filed], ids: [Text]) -> List<Finding> {
  claim every it in result { not it.minutes.is_empty() }
  claim every key: ClaimKey {
    every id: Text {
      every minute: Int {
        is_found(result, key, id, minute)
          == any own in claims { own.key == key and needs_flag(claims, ids, own, id, minute) }
      }
    }
  }

  counts = all_counts(claims, ids)
  var found = List<Finding>()
  for done, own in claims {
    invariant every key: ClaimKey {
      every id: Text {
        every minute: Int {
          is_found(found, key, id, minute) == any i in 0..done {
            claims[i].key == key and needs_flag(claims, ids, claims[i], id, minute)
          }
        }
      }
    }

    if own.saved.award is none { continue }
    that_day = counts_for_day(counts, own.saved.date)
    minutes =
      without(merged(repeated(counts_on(own, ids), that_day)), doubled_minutes(own.doublings))
    if not minutes.is_empty() { found.push(Finding { key: own.key, minutes }) }
  }

  found
}

spec fn has_earlier(counts: [Count], date: Date, place: Place, minute: Int) -> Bool {
  opaque

  any it in counts {
    it.date == date and it.place < place and it.presence.span.has(minute)
  }
}

fn all_counts(claims: [Filed], ids: [Text]) -> List<Count> {
  claim every date: Date {
    every place: Place {
      every minute: Int {
        has_earlier(result, date, place, minute)
          == is_counted_before(claims, ids, date, place, minute)
      }
    }
  }

  claims.flat_map(it => counts_on(it, ids))
}

// Without this, each count would be compared with those of every day.
fn counts_for_day(counts: [Count], date: Date) -> List<Count> {
  claim every place: Place {
    every minute: Int {
      has_earlier(result, date, place, minute) == has_earlier(counts, date, place, minute)
    }
  }

  counts.filter(it => it.date == date)
}

fn counts_on(filed: Filed, ids: [Text]) -> List<Count> {
  claim every it in result {
    it.date == filed.saved.date
      and it.place == place_at(filed.key, filed.saved, it.presence.representative_id)
  }

  claim every id: Text {
    every minute: Int {
      (any it in result {
        it.presence.representative_id == id and it.presence.span.has(minute)
      }) == (ids.has(id) and filed.counts(id, minute))
    }
  }

  filed.counted().filter(it => ids.has(it.representative_id)).map(presence => Count {
    date: filed.saved.date,
    place: place_of(filed.key, filed.saved, presence.representative_id),
    presence,
  })
}

// The minutes of `later` that an earlier count has too. They may overlap each other.
fn repeated(later: [Count], counts: [Count]) -> List<Presence> {
  claim every id: Text {
    every minute: Int {
      is_present(result, id, minute) == any own in later {
        own.presence.representative_id == id
          and own.presence.span.has(minute)
          and has_earlier(counts, own.date, own.place, minute)
      }
    }
  }

  later.flat_map(own => shared_with_earlier(own, counts))
}

fn shared_with_earlier(own: Count, counts: [Count]) -> List<Presence> {
  claim every id: Text {
    every minute: Int {
      is_present(result, id, minute)
        == (own.presence.representative_id == id
          and own.presence.span.has(minute)
          and has_earlier(counts, own.date, own.place, minute))
    }
  }

  span = own.presence.span
  counts
    .filter(it => it.date == own.date and it.presence.span.overlaps(span) and it.place < own.place)
    .map(it => Presence { ..own.presence, span: common(span, it.presence.span) })
}

fn common(a: Span, b: Span) -> Span { Span { from: max(a.from, b.from), to: min(a.to, b.to) } }
