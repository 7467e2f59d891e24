// Accepting all of a day's claims together.
import calls { Seen }
import time { Date }
import server/backend { Tx, User }
import server/private_rows { Private }
import ../share/list_limit { max_stretches, too_long }
import ../share/money { Currency, Money }
import ../share/tally { Presence, counts, is_present }
import ./acceptance
import ./access
import ./assessment
import ./claim_row { Assessment, Claim, ClaimKey }
import ./claims { ClaimId, version_of }
import ./decisions { Offer, as_accepted, next_turn, offer_of }
import ./ledger { names_on }
import ./state { State }
import ./statements

// A claim that will be accepted, for the minutes and the amount in its `offer`. `unlisted` is
// those of its `names` who are no longer among the group's representatives.
pub data Line { offer: Offer, group_name: Text, names: List<Text>, unlisted: List<Text> }

// A claim that will stay handed in.
pub data LeftOut { id: ClaimId, group_name: Text, names: List<Text>, reason: Text }

pub data Batch { lines: List<Line>, left_out: List<LeftOut>, total: Money, currency: Currency }

export query list(user: User, db: State, date: Date) -> Batch {
  // Only a registrar gets it, and they're only refused one that's too long.
  claim if succeeds { user.role >= 1 }
  claim if fails e {
    user.role < 1 or (e is calls.CallError(it) and it.message == too_long)
  }

  // It has each of the day's claims that's handed in, and no others.
  claim if succeeds {
    every key: ClaimKey {
      is_waiting(db, date, key)
        == ((any it in result.lines { it.key() == key })
          or any it in result.left_out { it.id.key() == key })
    }
  }

  claim if succeeds {
    result.total.units == result.lines.sum(it => it.offer.amount.units)
  }

  access.check_is_registrar(user)
  plan = plan_for(db, user, handed_in_on(db, user, date), assessment.taken_on(db, user, date))
  lines = plan.due.map(it => Line {
    offer: offer_for(db, it),
    group_name: db.group(it.key.0).name,
    names: names_on(db, it.award.tallies),
    unlisted: unlisted_on(db, it),
  })

  prove every i, it in plan.due { lines[i].key() == it.key }
  total = Money.units(lines.sum(it => it.offer.amount.units))
  Batch { lines, left_out: plan.left_out, total, currency: db.terms.currency }
}

fn unlisted_on(db: State, due: Due) -> List<Text> {
  people = statements.attendees(db, due.key.0, due.award.tallies)
  people.filter(it => not it.is_listed).map(it => it.name)
}

spec fn Line.key(self) -> ClaimKey { @offer.version.id.key() }

spec fn is_waiting(db: State, date: Date, key: ClaimKey) -> Bool {
  db.claim_at(key) is some(saved) and saved.status is :handed_in and saved.date == date
}

// `waiting` is how many of the day's claims are still handed in.
pub data Receipt { accepted: Int, total: Money, currency: Currency, waiting: Int }

export mutation accept(
  user: User,
  edit db: State,
  edit tx: Tx,
  date: Date,
  seen: Seen<List<Offer>>,
) -> Receipt {
  spec offers = seen.value

  // It accepts each of them, in order, for just what the registrar saw, or else it changes nothing.
  claim if fails { identical(db, old db) }
  claim if succeeds {
    offers.size > 0 and every i, offer in offers {
      key = offer.version.id.key()
      is_waiting(old db, date, key)
        and (old db).claim_at(key) is some(was)
        and offer.version == version_of(old db, key, was)
        and db.claim_at(key) is some(now)
        and now.turn == next_turn(old db, date) + i
        and now.award is some(award)
        and award.minutes != 0
        and award.tallies == offer.tallies
        and award.amount == offer.amount
        and db.terms.currency == offer.currency
    }
  }

  // It changes no other claim, and nothing else.
  claim identical(tx, old tx) and identical(db, State { ..old db, claims: db.claims })
  claim every key: ClaimKey {
    identical(db.claims.row(key), (old db).claims.row(key))
      or any offer in offers { offer.version.id.key() == key }
  }

  claim if succeeds {
    result.accepted == offers.size and result.total.units == offers.sum(it => it.amount.units)
  }

  // Each is accepted fairly. The proof of `State.rules` goes by this, and doesn't look inside.
  claim if succeeds {
    every offer in offers {
      acceptance.is_fair(old db, db, offer.version.id.key(), user, tx.now)
    }
  }

  access.check_is_registrar(user)
  waiting = handed_in_on(db, user, date)

  // A claim that was listed apart, or has been handed in since, has no say in this.
  keys = Set.of(seen.value.map(it => it.version.id.key()))
  listed = waiting.filter(((key, _)) => keys.has(key))
  counted = assessment.taken_on(db, user, date)
  due = plan_for(db, user, listed, counted).due
  seen.check_unchanged(
    due.map(it => offer_for(db, it)),
    "A claim or its figures changed after you saw the list, so none was accepted. Look again.",
  )
  if due.is_empty() {
    fail calls.invalid("None of this day's claims can be accepted.")
  }

  prove offers.size == due.size and every i, it in due {
    offers[i] == offer_for(db, it) and offers[i].version.id.key() == it.key
  }

  prove offers.map(it => it.amount.units) == due.map(it => it.award.amount.units)
  prove every it in due {
    identical(db.claim_at(it.key), some(it.saved))
      and it.saved.date == date
      and it.saved.award is none
  }

  first_turn = next_turn(db, date)
  save(edit db, due, first_turn, user.id, tx.now)
  prove every i in 0..due.size { acceptance.is_fair(old db, db, due[i].key, user, tx.now) } by {
    saves_in_turn(old db, db, user.id, tx.now, date, counted, due, first_turn, i)
  }

  total = Money.units(due.sum(it => it.award.amount.units))
  Receipt {
    accepted: due.size,
    total,
    currency: db.terms.currency,
    waiting: waiting.size - due.size,
  }
}

spec fn has_saved(
  before: State,
  after: State,
  due: [Due],
  first_turn: Int,
  by: Str,
  at: Moment,
) -> Bool {
  are_saved = every i, it in due {
    after.claims.row(it.key)?.owner == it.key.0
      and after.claim_at(it.key) is some(now)
      and decisions.is_accepted_as(it.saved, now, it.award, by, at)
      and now.turn == first_turn + i
  }

  are_saved and identical(after, State { ..before, claims: after.claims }) and every key: ClaimKey {
    identical(after.claims.row(key), before.claims.row(key)) or any it in due { it.key == key }
  }
}

fn save(edit db: State, due: [Due], first_turn: Int, by: Str, at: Moment) {
  proved require every i, it in due {
    every j in 0..i { due[j].key != it.key }
  }

  claim has_saved(old db, db, due, first_turn, by, at)

  for i, it in due {
    invariant has_saved(old db, db, due[..i], first_turn, by, at)

    db.claims.put(
      it.key,
      Private(it.key.0, as_accepted(it.saved, it.award, first_turn + i, by, at)),
    )
  }
}

// Gives them in the order that they were last handed in.
fn handed_in_on(db: State, user: User, date: Date) -> List<(ClaimKey, Claim)> {
  claim every (key, saved) in result {
    identical(db.claim_at(key), some(saved)) and is_waiting(db, date, key)
  }

  claim every key: ClaimKey {
    if user.role >= 1 and is_waiting(db, date, key) {
      any it in result { it.0 == key }
    }
  }

  claim every i, it in result {
    every j in 0..i { result[j].0 != it.0 }
  }

  access.claims_on(db, user, date)
    .filter(((_, saved)) => saved.status is :handed_in)
    .sorted_by(((_, saved)) => place_of(saved))
}

// Those that an earlier build handed in have no id, so they come first, and go by the clock.
fn place_of(saved: Claim) -> (Text, Moment) {
  (saved.hand_in_id, saved.history.last()?.at else panic("handing it in was a step"))
}

// A claim that's handed in, and what it's due once those ahead of it have been accepted.
data Due { key: ClaimKey, saved: Claim, award: Assessment }

data Plan { due: List<Due> = [], left_out: List<LeftOut> = [] }

// Whether any of the first `count` is due this minute.
spec fn is_given(due: [Due], count: Int, id: Str, minute: Int) -> Bool {
  any j in 0..count { counts(due[j].award.tallies, id, minute) }
}

spec fn may_accept(db: State, user: User, due: Due) -> Bool {
  access.may(user, due.saved, :accept)
    and due.award.minutes != 0
    and acceptance.is_assessed(db, due.key.0, due.saved.date, due.saved.visits, due.award)
}

// Whether each of these comes once, and allows for `counted` and for those before it.
spec fn are_in_turn(due: [Due], counted: [Presence]) -> Bool {
  every i, it in due {
    (every j in 0..i { due[j].key != it.key }) and every id: Text {
      every minute: Int {
        is_taken = is_present(counted, id, minute) or is_given(due, i, id, minute)
        it.award.allows_for(is_taken, id, minute)
      }
    }
  }
}

// Whether it has each of these claims, and no others.
spec fn Plan.covers(self, waiting: [(ClaimKey, Claim)]) -> Bool {
  (every it in @due {
    any other in waiting { other.0 == it.key and identical(other.1, it.saved) }
  })
    and (every it in @left_out {
      any other in waiting { other.0 == it.id.key() }
    })
    and every (key, _) in waiting {
      (any it in @due { it.key == key }) or any it in @left_out { it.id.key() == key }
    }
}

// `counted` is what the day's accepted claims already count.
fn plan_for(db: State, user: User, waiting: [(ClaimKey, Claim)], counted: [Presence]) -> Plan {
  proved require every i, it in waiting {
    every j in 0..i { waiting[j].0 != it.0 }
  }

  claim if succeeds { result.covers(waiting) and are_in_turn(result.due, counted) }

  claim if succeeds {
    every it in result.due { may_accept(db, user, it) }
  }

  claim if fails e { e.message == too_long }

  var plan = Plan {}, taken: List<Presence> = counted, stretch_count = 0
  for done, (key, saved) in waiting {
    invariant plan.covers(waiting[..done])
    invariant are_in_turn(plan.due, counted)
    invariant every it in plan.due { may_accept(db, user, it) }
    invariant every id: Text {
      every minute: Int {
        is_present(taken, id, minute)
          == (is_present(counted, id, minute) or is_given(plan.due, plan.due.size, id, minute))
      }
    }

    award = assessment.assess_given(db, key.0, saved, taken)
    if why_left_out(user, saved, award) is some(reason) {
      (group_name, names) = (db.group(key.0).name, names_on(db, award.tallies))
      plan.left_out.push(LeftOut { id: ClaimId.at(key), group_name, names, reason })
    } else {
      // Finishing such a list could take so long that the registrar would get no answer at all.
      stretch_count += award.tallies.sum(it => it.stretches.size)
      if stretch_count > max_stretches { fail calls.invalid(too_long) }
      taken.append(award.counted())
      plan.due.push(Due { key, saved, award })
    }
  }

  plan
}

fn why_left_out(user: User, saved: Claim, award: Assessment) -> Text? {
  if access.refusal(user, saved, :accept) is some(reason) { return reason }
  if award.minutes != 0 { return none }
  if award.repeated().is_empty() { return "It has no eligible minutes." }
  "It has no eligible minutes left, since other claims count them first."
}

fn offer_for(db: State, due: Due) -> Offer {
  offer_of(version_of(db, due.key, due.saved), due.award, db.terms.currency)
}

// Claims that are saved as they were planned keep the store's rules on minutes.
proof fn saves_in_turn(
  before: State,
  after: State,
  by: Str,
  at: Moment,
  date: Date,
  counted: [Presence],
  due: [Due],
  first_turn: Int,
  i: Int,
) {
  require 0 <= i < due.size and are_in_turn(due, counted)
  require acceptance.is_assessed(before, due[i].key.0, date, due[i].saved.visits, due[i].award)
  require has_saved(before, after, due, first_turn, by, at)
  require every it in due {
    identical(before.claim_at(it.key), some(it.saved))
      and it.saved.date == date
      and it.saved.award is none
  }

  require every id: Text {
    every minute: Int {
      is_present(counted, id, minute) == before.counts_for_person(date, id, minute)
    }
  }

  claim after.claim_at(due[i].key) is some(now)
    and acceptance.is_in_turn(before, after, now, due[i].award)
  claim not acceptance.shares_a_minute(after, due[i].key, date)

  own = due[i]
  now = after.claim_at(own.key) else return
  prove every j, it in due {
    every id: Text {
      every minute: Int {
        state.counts_ahead(before, after, it.key, now, id, minute)
          == (j < i and counts(it.award.tallies, id, minute))
      }
    }
  }

  prove every id: Text {
    every minute: Int {
      is_given(due, i, id, minute)
        == any key: ClaimKey { state.counts_ahead(before, after, key, now, id, minute) }
    }
  }

  prove every j, it in due {
    every id: Text {
      every minute: Int {
        if after.counts_at(it.key, id, minute) {
          counts(it.award.tallies, id, minute) and is_given(due, j + 1, id, minute)
        }
      }
    }
  }

  prove every j, it in due {
    every id: Text {
      every minute: Int {
        j == i
          or not counts(own.award.tallies, id, minute)
          or not counts(it.award.tallies, id, minute)
      }
    }
  }

  prove every id: Text {
    every minute: Int {
      if counts(own.award.tallies, id, minute) { not before.counts_for_entry(date, id, minute) }
    }
  }
}
