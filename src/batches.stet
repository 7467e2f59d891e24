// Accepting all of a day's claims together.
import calls { Seen }
import time { Date }
import server/backend { Tx, User }
import server/private_rows { Private }
import ../share/money { Currency, Money }
import ../share/tally { Presence }
import ./access
import ./assessment
import ./claim_row { Assessment, Claim, ClaimKey }
import ./claims { ClaimId, version_of }
import ./decisions { Offer, as_accepted, next_turn, offer_of }
import ./ledger { names_on }
import ./state { State }

// A claim that will be accepted, for the minutes and the amount in its `offer`.
pub data Line { offer: Offer, group_name: Text, names: List<Text> }

// A claim that will stay handed in.
pub data LeftOut { id: ClaimId, group_name: Text, names: List<Text>, reason: Text }

pub data Batch { lines: List<Line>, left_out: List<LeftOut>, total: Money, currency: Currency }

export query list(user: User, db: State, date: Date) -> Batch {
  access.check_is_registrar(user)
  plan = plan_for(db, user, handed_in_on(db, user, date), assessment.taken_on(db, user, date))
  lines = plan.due.map(it => Line {
    offer: offer_for(db, it),
    group_name: db.group(it.key.0).name,
    names: names_on(db, it.award.tallies),
  })

  total = Money.units(lines.sum(it => it.offer.amount.units))
  Batch { lines, left_out: plan.left_out, total, currency: db.terms.currency }
}

// `waiting` is how many of the day's claims are still handed in.
pub data Receipt { accepted: Int, total: Money, currency: Currency, waiting: Int }

export mutation accept(
  user: User,
  edit db: State,
  edit tx: Tx,
  date: Date,
  seen: Seen<List<Offer>>,
) -> Receipt {
  access.check_is_registrar(user)
  waiting = handed_in_on(db, user, date)

  // A claim that was listed apart, or has been handed in since, has no say in this.
  keys = Set.of(seen.value.map(it => it.version.id.key()))
  listed = waiting.filter(((key, _)) => keys.has(key))
  due = plan_for(db, user, listed, assessment.taken_on(db, user, date)).due
  seen.check_unchanged(
    due.map(it => offer_for(db, it)),
    "A claim or its figures changed after you saw the list, so none was accepted. Look again.",
  )
  if due.is_empty() {
    fail calls.invalid("None of this day's claims can be accepted.")
  }

  save(edit db, due, next_turn(db, date), user.id, tx.now)
  total = Money.units(due.sum(it => it.award.amount.units))
  Receipt {
    accepted: due.size,
    total,
    currency: db.terms.currency,
    waiting: waiting.size - due.size,
  }
}

fn save(edit db: State, due: [Due], first_turn: Int, by: Str, at: Moment) {
  for i, it in due {
    db.claims.put(
      it.key,
      Private(it.key.0, as_accepted(it.saved, it.award, first_turn + i, by, at)),
    )
  }
}

// Gives them in the order that they were last handed in.
fn handed_in_on(db: State, user: User, date: Date) -> List<(ClaimKey, Claim)> {
  access.claims_on(db, user, date)
    .filter(((_, saved)) => saved.status is :handed_in)
    .sorted_by(((_, saved)) => place_of(saved))
}

// Those that an earlier build handed in have no id, so they come first, and go by the clock.
fn place_of(saved: Claim) -> (Text, Moment) {
  (saved.hand_in_id, saved.history.last()?.at else panic("handing it in was a step"))
}

// A claim that's handed in, and what it's due once those ahead of it have been accepted.
data Due { key: ClaimKey, saved: Claim, award: Assessment }

data Plan { due: List<Due> = [], left_out: List<LeftOut> = [] }

// `counted` is what the day's accepted claims already count.
fn plan_for(db: State, user: User, waiting: [(ClaimKey, Claim)], counted: [Presence]) -> Plan {
  var plan = Plan {}, taken: List<Presence> = counted
  for (key, saved) in waiting {
    award = assessment.assess_given(db, key.0, saved, taken)
    if why_left_out(user, saved, award) is some(reason) {
      (group_name, names) = (db.group(key.0).name, names_on(db, award.tallies))
      plan.left_out.push(LeftOut { id: ClaimId.at(key), group_name, names, reason })
    } else {
      taken.append(award.counted())
      plan.due.push(Due { key, saved, award })
    }
  }

  plan
}

fn why_left_out(user: User, saved: Claim, award: Assessment) -> Text? {
  if access.refusal(user, saved, :accept) is some(reason) { return reason }
  if award.minutes != 0 { return none }
  if award.repeated().is_empty() { return "It has no eligible minutes." }
  "It has no eligible minutes left, since other claims count them first."
}

fn offer_for(db: State, due: Due) -> Offer {
  offer_of(version_of(db, due.key, due.saved), due.award, db.terms.currency)
}
