// Which minutes accepted claims have counted more than once for a person who had several entries.
import time { Date }
import ../share/clock { Span }
import ../share/tally { Presence }
import ./claim_row { Claim, ClaimKey }

// Of two counts of one minute, the one with the lesser place keeps it. That's the claim that was
// accepted first, and the key and the entry's id only settle ties. No place ever changes, so a
// later join can't give back a minute that an earlier one has flagged.
type Place = (Int, Moment, ClaimKey, Text)

fn place_of(key: ClaimKey, saved: Claim, id: Str) -> Place {
  (saved.turn, saved.history.last()?.at else panic("accepting it was a step"), key, id)
}

// Some minutes that an accepted claim has counted for one entry.
pub data Count { key: ClaimKey, date: Date, place: Place, presence: Presence }

// `ids` is all of one person's entries.
pub fn counts_for(claims: [(ClaimKey, Claim)], ids: [Text]) -> List<Count> {
  var found = List<Count>()
  for (key, saved) in claims {
    award = saved.award else continue
    for presence in award.counted() {
      if not ids.has(presence.representative_id) { continue }
      place = place_of(key, saved, presence.representative_id)
      found.push(Count { key, date: saved.date, place, presence })
    }
  }

  found
}

// The minutes of this claim's that an earlier count has too. They may overlap each other.
pub fn doubled_on(key: ClaimKey, counts: [Count]) -> List<Presence> {
  var found = List<Presence>()
  for own in counts {
    if own.key != key { continue }
    for other in counts {
      (a, b) = (own.presence.span, other.presence.span)
      if other.date == own.date and a.overlaps(b) and other.place < own.place {
        span = Span { from: max(a.from, b.from), to: min(a.to, b.to) }
        found.push(Presence { ..own.presence, span })
      }
    }
  }

  found
}
