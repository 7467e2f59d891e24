// One claim in full, as its screen shows it.
import calls { Seen }
import time { Date }
import server/backend { Tx, User }
import ../share/money { Currency, Money }
import ../share/status { Action, Status }
import ../share/tally { Tally, share_a_minute }
import ./access
import ./account
import ./assessment
import ./balances { Progress }
import ./claim_row { Assessment, Claim, ClaimKey, Review, Step }
import ./claims { ClaimId, version_of }
import ./decisions { Offer, offer_of }
import ./flags { Flag }
import ./state { State }
import ./timetable { Heard }

// `is_listed` says whether they're still one of the group's representatives.
pub data Attendee { key id: Text, name: Text, is_listed: Bool }

pub data Figures {
  heard: List<Heard>,
  funded_ids: List<Text>,
  wait_limit: Int,
  tallies: List<Tally>,
  minutes: Int,
  hourly_rate: Money,
  amount: Money,
}

pub data HistoryLine { event: Text, by: Text, at: Moment, comment: Text }

// Another claim that has one of the same people at the same time.
pub data Overlap { id: ClaimId, group_name: Text, status: Status, names: List<Text> }

pub data Statement {
  offer: Offer,
  group_name: Text,
  date: Date,
  status: Status,
  attendees: List<Attendee>,
  figures: Figures,
  currency: Currency,
  flag: Flag?,
  progress: Progress?,
  heard_now: List<Heard>,
  funded_ids_now: List<Text>,
  overlaps: List<Overlap>,
  history: List<HistoryLine>,
  last_return: HistoryLine?,
  actions: List<Action>,  // what this user may do to it now
}

export query one(user: User, db: State, id: ClaimId) -> Statement {
  // It's sent just when the claim is this user's to see, with the flag that's due. An accepted
  // claim has the figures that it was accepted with.
  claim succeeds
    == (access.visible_at(db, user, id.key()) is not none
      and db.claims.row(id.key())?.owner == id.group_id)
  claim if succeeds {
    db.claim_at(id.key()) is some(it)
      and result.status == it.status
      and result.flag?.stage == flags.stage_due(db, user, id.key(), it)
      and (it.award is not some(award) or shows(result.figures, award))
  }

  claim if succeeds and result.status is :accepted {
    result.progress == balances.progress_at(db, user, id.group_id, :accepted(id.number))
  }

  // It has the newest reason that a registrar gave for returning it, and their name.
  claim if succeeds {
    db.claim_at(id.key()) is some(it) and gives_reason(db, result.last_return, it.history)
  }

  // What the registrar sends back to accept is what their screen shows.
  claim if succeeds {
    result.offer.version.id == id
      and result.offer.tallies == result.figures.tallies
      and result.offer.amount == result.figures.amount
      and result.offer.currency == result.currency
  }

  saved = access.one_claim(db, user, id.key())
  assessed = assessment.current(db, user, id.group_id, saved)
  flag = flags.flag_on(db, user, id.key(), saved)
  Statement {
    offer: offer_of(version_of(db, id.key(), saved), assessed, db.terms.currency),
    group_name: db.group(id.group_id).name,
    date: saved.date,
    status: saved.status,
    attendees: attendees(db, id.group_id, assessed.tallies),
    figures: figures_of(db, assessed),
    currency: db.terms.currency,
    flag,
    progress: balances.claims_progress(db, user, id.key(), saved, flag?.stage),
    heard_now: timetable.heard_on(db, saved.date),
    funded_ids_now: db.group(id.group_id).topic_ids,
    overlaps: overlaps(db, id.key(), saved, access.claims_on(db, user, saved.date)),
    history: history(db, saved, access.reviews(db, user, id.key())),
    last_return: last_return(db, saved),
    actions: Action.all.filter(action => access.refusal(user, saved, action) is none),
  }
}

spec fn shows(figures: Figures, award: Assessment) -> Bool {
  figures.funded_ids == award.basis.topic_ids
    and figures.wait_limit == award.basis.wait_limit
    and figures.tallies == award.tallies
    and figures.minutes == award.minutes
    and figures.hourly_rate == award.hourly_rate
    and figures.amount == award.amount
}

spec fn gives_reason(db: State, shown: HistoryLine?, steps: [Step]) -> Bool {
  opaque

  (shown is none) == (every step in steps { step.status is not :returned or step.comment == "" })
    and every i, step in steps {
      is_newest = step.status is :returned and step.comment != "" and every j in i + 1..steps.size {
        steps[j].status is not :returned or steps[j].comment == ""
      }

      if is_newest {
        shown?.comment == step.comment and shown?.by == account.name_of(db, step.by)
      }
    }
}

// Whatever has happened since `earlier`, when the registrar's screen was sent, the claim is only
// accepted for the minutes and the money that were on it. Nothing calls this.
pub fn is_accepted_as_shown(
  earlier: State,
  edit db: State,
  edit tx: Tx,
  user: User,
  id: ClaimId,
) -> ProofOnly<Bool> {
  claim if succeeds { result }

  shown = one(user, earlier, id)
  decisions.accept(user, edit db, edit tx, Seen.of(shown.offer))
  proof_only(
    db.claim_at(id.key())?.award is some(award)
      and award.tallies == shown.figures.tallies
      and award.amount == shown.figures.amount
      and db.terms.currency == shown.currency
  )
}

// An accepted claim's tallies have the ids that it was accepted with, and its flag's have today's.
pub fn attendees(db: State, group_id: Str, tallies: [Tally]) -> List<Attendee> {
  ids = tallies.map(tally => tally.representative_id)
  roster = db.group(group_id).representative_ids
  Set.of(ids + ids.map(id => db.person(id))).keys().map(id => Attendee {
    id,
    name: db.representative_name(id),
    is_listed: roster.has(db.person(id)),
  })
}

fn figures_of(db: State, assessed: Assessment) -> Figures {
  Assessment { basis, tallies, minutes, hourly_rate, amount } = assessed
  Figures {
    heard: basis.sittings.map(sitting => timetable.describe(db, sitting)),
    funded_ids: basis.topic_ids,
    wait_limit: basis.wait_limit,
    tallies,
    minutes,
    hourly_rate,
    amount,
  }
}

fn last_return(db: State, saved: Claim) -> HistoryLine? {
  claim gives_reason(db, result, saved.history)

  at = try saved.history.find_last_where(step => step.is_registrars_return())
  line_for(db, saved.history[at])
}

fn line_for(db: State, step: Step) -> HistoryLine {
  is_take_back = step.status is :draft | :returned and not step.is_registrars_return()
  HistoryLine {
    event: if is_take_back { "Taken back" } else { step.status.label },
    by: account.name_of(db, step.by),
    at: step.at,
    comment: step.comment,
  }
}

fn history(db: State, saved: Claim, reviews: [(Text, Review)]) -> List<HistoryLine> {
  steps = saved.history.map(step => line_for(db, step))
  notes = reviews.map(((_, review)) => HistoryLine {
    event: "Flag reviewed",
    by: account.name_of(db, review.by),
    at: review.at,
    comment: review.note,
  })

  steps + notes
}

fn overlaps(
  db: State,
  key: ClaimKey,
  saved: Claim,
  that_day: [(ClaimKey, Claim)],
) -> List<Overlap> {
  var found = List<Overlap>()
  for (other_key, other) in that_day {
    if other_key == key or other.status is not (:handed_in | :accepted) { continue }
    names = shared_names(db, saved, other)
    if names.is_empty() { continue }
    group_name = db.group(other_key.0).name
    found.push(Overlap { id: ClaimId.at(other_key), group_name, status: other.status, names })
  }

  found
}

fn shared_names(db: State, saved: Claim, other: Claim) -> List<Text> {
  theirs = db.by_person(other.attended())
  var names = List<Text>()
  for presence in db.by_person(saved.attended()) {
    name = db.representative_name(presence.representative_id)
    if share_a_minute([copy presence], theirs) and not names.has(name) { names.push(name) }
  }

  names
}
