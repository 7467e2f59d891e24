// The registrar's answer to a claim that has been handed in.
import calls { Seen }
import time { Date }
import server/backend { Tx, User }
import server/private_rows { Private }
import ../share/money { Currency, Money }
import ../share/tally { Tally, total_minutes }
import ../share/words { Reason }
import ./acceptance
import ./access
import ./assessment
import ./claim_row { Assessment, Claim, ClaimKey, Step }
import ./claims { Version, may_go_ahead, version_of }
import ./state { State }

// All that an acceptance rests on. If a correction, new terms or another acceptance has changed any
// of it since the registrar looked, they're asked to look again.
pub data Offer { version: Version, tallies: List<Tally>, amount: Money, currency: Currency }

pub fn offer_of(version: Version, assessed: Assessment, currency: Currency) -> Offer {
  Offer { version, tallies: assessed.tallies, amount: assessed.amount, currency }
}

export mutation accept(user: User, edit db: State, edit tx: Tx, seen: Seen<Offer>) {
  spec key = seen.value.version.id.key()

  // It goes through just when the registrar may decide it, saw it as it is, and it has a minute.
  claim succeeds
    == (may_go_ahead(old db, user, seen.value.version, :accept)
      and (old db).claim_at(key) is some(was)
      and seen.value.tallies == assessment.assess(old db, user, key.0, was).tallies
      and seen.value.amount == assessment.assess(old db, user, key.0, was).amount
      and seen.value.currency == (old db).terms.currency
      and total_minutes(seen.value.tallies) != 0)

  // What's saved is the minutes and the amount that they were looking at.
  claim if succeeds {
    db.claim_at(key)?.award is some(award)
      and award.tallies == seen.value.tallies
      and award.amount == seen.value.amount
  }

  // It's accepted fairly, and nothing else changes. The proof of `State.rules` goes by these.
  claim if succeeds { acceptance.is_fair(old db, db, key, user, tx.now) }
  claim identical(tx, old tx) and identical(db, State { ..old db, claims: db.claims })
  claim db.claims.differs_only_at(old db.claims, key)

  id = seen.value.version.id
  saved = access.claim_for(db, user, id.key(), :accept)
  award = assessment.assess(db, user, id.group_id, saved)
  seen.check_unchanged(
    offer_of(version_of(db, id.key(), saved), award, db.terms.currency),
    "This claim's minutes or amount have changed since you saw it. Check them, and press again.",
  )
  if award.minutes == 0 {
    fail calls.invalid("None of this claim's minutes are eligible, so return it instead.")
  }

  decided = as_accepted(saved, award, next_turn(db, saved.date), user.id, tx.now)
  spec now = decided
  db.claims.put(id.key(), Private(id.group_id, decided))
  proof saves_alone(old db, db, key, now, award)
}

// A day's claims take turns from 1 as they're accepted, so this is how many have been.
pub fn last_turn(db: State, date: Date) -> Int { db.claims.count_by(it => it.accepted, date) }

pub fn next_turn(db: State, date: Date) -> Int { last_turn(db, date) + 1 }

// Whether `now` is `was`, with this award and the step that says who accepted it.
pub spec fn is_accepted_as(was: Claim, now: Claim, award: Assessment, by: Str, at: Moment) -> Bool {
  now.status is :accepted
    and identical(now.award, some(award))
    and (now.date, now.visits, now.note, now.author_ids)
      == (was.date, was.visits, was.note, was.author_ids)
    and now.history.size == was.history.size + 1
    and now.history[..was.history.size] == was.history
    and now.history.last() is some(step)
    and step.status is :accepted
    and step.by == by
    and step.at == at
}

pub fn as_accepted(take saved: Claim, award: Assessment, turn: Int, by: Str, at: Moment) -> Claim {
  claim is_accepted_as(old saved, result, award, by, at) and result.turn == turn

  saved.history.push(Step { status: :accepted, by, at })
  Claim { ..saved, status: :accepted, award, turn }
}

export mutation send_back(
  user: User,
  edit db: State,
  edit tx: Tx,
  seen: Seen<Version>,
  reason: Reason,
) {
  claim succeeds == may_go_ahead(old db, user, seen.value, :send_back)
  claim if succeeds {
    db.claim_at(seen.value.id.key()) is some(now)
      and now.status is :returned
      and now.history.last()?.comment == reason
  }

  id = seen.value.id
  var saved = access.claim_for(db, user, id.key(), :send_back)
  seen.check_unchanged(version_of(db, id.key(), saved))
  saved.status = :returned
  saved.history.push(Step { status: :returned, by: user.id, at: tx.now, comment: reason })
  db.claims.put(id.key(), Private(id.group_id, saved))
}

// If no other claim changes, none is ahead of this one, and none has a minute that it has.
proof fn saves_alone(before: State, after: State, key: ClaimKey, now: Claim, award: Assessment) {
  require identical(after, State { ..before, claims: after.claims })
  require after.claims.differs_only_at(before.claims, key)
  require identical(after.claim_at(key), some(now)) and identical(now.award, some(award))
  require acceptance.is_assessed(before, key.0, now.date, now.visits, award)
  require every id: Text {
    every minute: Int {
      award.allows_for(before.counts_for_person(now.date, id, minute), id, minute)
    }
  }

  claim acceptance.is_in_turn(before, after, now, award)
  claim not acceptance.shares_a_minute(after, key, now.date)

  prove every other: ClaimKey {
    every id: Text {
      every minute: Int {
        not state.counts_ahead(before, after, other, now, id, minute)
          and (other == key
            or after.counts_at(other, id, minute) == before.counts_at(other, id, minute))
      }
    }
  }

  prove every id: Text {
    every minute: Int {
      if after.counts_at(key, id, minute) { not before.counts_for_entry(now.date, id, minute) }
    }
  }
}
