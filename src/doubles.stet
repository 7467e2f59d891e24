// Which minutes accepted claims have counted more than once for a person who had several entries.
import time { Date }
import ../share/clock { Span }
import ../share/tally { Presence, is_present, without }
import ./claim_row { Claim, ClaimKey, Doubling, doubled_minutes }

// A claim, with what earlier joins have found on it.
pub data Filed { key: ClaimKey, saved: Claim, doublings: List<Doubling> }

// Minutes of one claim that count twice, and haven't been flagged.
pub data Finding { key: ClaimKey, minutes: List<Presence> }

// Of two counts of one minute, the one with the lesser place keeps it. That's the claim that was
// accepted first, and the key and the entry's id only settle ties. No place ever changes, so a
// later join can't give back a minute that an earlier one has flagged.
type Place = (Int, Moment, ClaimKey, Text)

fn place_of(key: ClaimKey, saved: Claim, id: Str) -> Place {
  (saved.turn, saved.history.last()?.at else panic("accepting it was a step"), key, id)
}

// Some minutes that an accepted claim has counted for one entry.
data Count { date: Date, place: Place, presence: Presence }

// `ids` is all of one person's entries.
pub fn findings(claims: [Filed], ids: [Text]) -> List<Finding> {
  counts = claims.flat_map(it => counts_on(it, ids))
  claims
    .map(it => Finding { key: it.key, minutes: unflagged_on(it, ids, counts) })
    .filter(it => not it.minutes.is_empty())
}

fn unflagged_on(filed: Filed, ids: [Text], counts: [Count]) -> List<Presence> {
  without(repeated(counts_on(filed, ids), counts), doubled_minutes(filed.doublings))
}

fn counts_on(filed: Filed, ids: [Text]) -> List<Count> {
  award = filed.saved.award else return []
  award.counted().filter(it => ids.has(it.representative_id)).map(presence => Count {
    date: filed.saved.date,
    place: place_of(filed.key, filed.saved, presence.representative_id),
    presence,
  })
}

// The minutes of `later` that an earlier count has too. They may overlap each other.
fn repeated(later: [Count], counts: [Count]) -> List<Presence> {
  var found = List<Presence>()
  for own in later {
    for other in counts {
      (a, b) = (own.presence.span, other.presence.span)
      if other.date == own.date and a.overlaps(b) and other.place < own.place {
        span = Span { from: max(a.from, b.from), to: min(a.to, b.to) }
        found.push(Presence { ..own.presence, span })
      }
    }
  }

  found
}
