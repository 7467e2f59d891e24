// Accepted claims that a later change to the record affects. A flag is worked out each time that
// it's asked for, and isn't saved, so no kind of correction can forget to raise one. Only what a
// join finds is saved, since a group couldn't be shown that without reading another's claims. A
// registrar answers a flag with a review, or with a deduction, which counts as one.
import calls { Seen }
import server/backend { Tx, User }
import server/private_rows { Private }
import ../share/eligibility { differs_at, is_eligible }
import ../share/money { Money }
import ../share/tally { Presence, Tally, minutes_in, tallies_for, total_minutes, without }
import ../share/words { Reason, is_blank }
import ./access
import ./account
import ./assessment
import ./claim_row { Basis, Claim, ClaimKey, Deduction, Review, cost_of }
import ./claim_rules
import ./claims { ClaimId }
import ./decisions { last_turn }
import ./state { State }

// A flag is `open` until a registrar notes what was done about it, and opens again if the claim is
// affected after that.
pub type Stage = open | reviewed

// NOTES.md's rule for the flag that this user is to be shown on `saved`, the claim under `key`.
pub spec fn stage_due(db: State, user: User, key: ClaimKey, saved: Claim) -> Stage? {
  opaque

  (accepted, today) = (try saved.award?.basis, db.basis(key.0, saved.date))
  (review, doubling_count) =
    (access.last_review(db, user, key), access.doublings_at(db, user, key).size)
  if is_affected(saved, review?.basis else accepted, today) { return :open }
  if doubling_count > (review?.doubling_count else 0) { return :open }
  is_lasting = doubling_count > 0 or access.deductions_at(db, user, key).size > 0
  if is_affected(saved, accepted, today) or is_lasting { :reviewed } else { none }
}

spec fn is_affected(saved: Claim, earlier: Basis, later: Basis) -> Bool {
  any visit in saved.visits {
    any minute in visit.span.from..visit.span.to {
      differs_at(earlier.entitlement(), later.entitlement(), minute)
    }
  }
}

// All that an accepted claim can be flagged for.
pub data Grounds { drift: Drift, has_unreviewed_join: Bool, has_join_or_deduction: Bool }

// Whether today's record marks any of its minutes differently, and if a registrar has seen that.
pub type Drift = unchanged | seen | unseen

// Gives none unless it's accepted.
pub fn grounds_for(db: State, user: User, key: ClaimKey, saved: Claim) -> Grounds? {
  award = try saved.award
  (review, doublings) = (access.last_review(db, user, key), access.doublings(db, user, key))
  Grounds {
    drift: drift_of(saved, award.basis, review?.basis, db.basis(key.0, saved.date)),
    has_unreviewed_join: doublings.size > (review?.doubling_count else 0),
    has_join_or_deduction: not doublings.is_empty()
      or not access.deductions(db, user, key).is_empty(),
  }
}

fn drift_of(saved: Claim, accepted: Basis, reviewed: Basis?, now: Basis) -> Drift {
  if affects(saved, reviewed else accepted, now) { return :unseen }
  if reviewed is not none and affects(saved, accepted, now) { :seen } else { :unchanged }
}

fn Grounds.stage(self) -> Stage? {
  if @drift is :unseen or @has_unreviewed_join { return :open }
  if @drift is :seen or @has_join_or_deduction { :reviewed } else { none }
}

pub fn stage_of(db: State, user: User, key: ClaimKey, saved: Claim) -> Stage? {
  spec review = access.last_review(db, user, key)
  claim result == stage_due(db, user, key, saved)

  // If any attended minute has become eligible, or has stopped being so, the claim is flagged. The
  // flag is open unless the newest reviewer saw that minute as it is now.
  claim if saved.award is some(award) {
    every visit in saved.visits {
      every minute in visit.span.from..visit.span.to {
        is_now = is_eligible(db.basis(key.0, saved.date).entitlement(), minute)
        (result is not none or is_eligible(award.basis.entitlement(), minute) == is_now)
          and (result == :open
            or is_eligible((review?.basis else award.basis).entitlement(), minute) == is_now)
      }
    }
  }

  // One that nobody has answered isn't shown as reviewed, and isn't flagged if nothing has changed.
  claim if review is none and access.deductions_at(db, user, key).is_empty() {
    is_unchanged = saved.award?.basis == db.basis(key.0, saved.date)
      and access.doublings_at(db, user, key).is_empty()
    result != :reviewed and (result is none or not is_unchanged)
  }

  (try grounds_for(db, user, key, saved)).stage()
}

fn affects(saved: Claim, earlier: Basis, later: Basis) -> Bool {
  claim result == is_affected(saved, earlier, later)

  if earlier == later { return false }
  (was, is_now) = (earlier.entitlement(), later.entitlement())
  saved.visits.any(visit => was.differs_during(is_now, visit.span))
}

pub type Cause = timetable | funding | wait_limit

// What the record has to do with a flag. It's `unrelated` if the claim is only flagged for a join
// or a deduction, and `put_back` if a change has been undone since it was reviewed.
pub type RecordChange = unrelated | changed(List<Cause>) | put_back

// A join that found these minutes of the claim to be counted twice. `by` is a registrar's name.
pub data Join { by: Text, at: Moment, minutes: List<Presence> }

// A deduction as it's shown. `by` is a registrar's name.
pub data Deducted { minutes: Int, amount: Money, note: Text, by: Text, at: Moment }

// `lost` is the minutes that still count on the claim, but count twice or are no longer eligible,
// and `lost_amount` is what deducting them would take. `gained` is those that now are eligible, and
// that no claim counts. `tallies` is how the claim would be marked today.
pub data Flag {
  id: ClaimId,
  stage: Stage,
  record: RecordChange,
  joins: List<Join>,
  deductions: List<Deducted> = [],
  lost: Int,
  lost_amount: Money,
  gained: Int,
  tallies: List<Tally>,
}

pub fn flag_on(db: State, user: User, key: ClaimKey, saved: Claim) -> Flag? {
  claim result?.stage == stage_due(db, user, key, saved)
  claim if result is some(flag) { flag.joins.size == access.doublings_at(db, user, key).size }

  // Its figures are those of the deduction that would be made now.
  claim if result is some(flag) {
    filed = access.filed(db, user, key, saved)
    minutes = filed.lost(db.basis(key.0, saved.date).entitlement())
    saved.award is some(award)
      and flag.lost == minutes_in(minutes)
      and flag.lost_amount == cost_of(minutes, filed.deductions, award.hourly_rate)
  }

  grounds = try grounds_for(db, user, key, saved)
  (stage, award) = (try grounds.stage(), try saved.award)
  now = db.basis(key.0, saved.date)
  (day, attended) = (now.entitlement(), db.by_person(saved.attended()))
  taken = assessment.taken_on(db, user, saved.date)
  filed = access.filed(db, user, key, saved)
  (kept, lost) = (db.by_person(filed.kept()), filed.lost(day))
  Flag {
    id: ClaimId.at(key),
    stage,
    record: record_change(grounds.drift, award.basis, now),
    joins: filed.doublings.map(it => {
      Join { by: account.name_of(db, it.by), at: it.at, minutes: db.by_person(it.minutes) }
    }),
    deductions: filed.deductions.map(it => shown(db, it)),
    lost: minutes_in(lost),
    lost_amount: cost_of(lost, filed.deductions, award.hourly_rate),
    gained: total_minutes(tallies_for(day, attended, taken)),
    tallies: tallies_for(day, attended, without(taken, kept)),
  }
}

fn shown(db: State, deduction: Deduction) -> Deducted {
  Deduction { minutes, amount, note, by, at, .. } = deduction
  Deducted { minutes: minutes_in(minutes), amount, note, by: account.name_of(db, by), at }
}

fn record_change(drift: Drift, accepted: Basis, now: Basis) -> RecordChange {
  if drift is :unchanged { return :unrelated }
  causes = Cause.all.filter(cause => has_changed(cause, accepted, now))
  if causes.is_empty() { :put_back } else { :changed(causes) }
}

fn has_changed(cause: Cause, earlier: Basis, later: Basis) -> Bool {
  match cause {
    :timetable => earlier.sittings != later.sittings
    :funding => earlier.topic_ids.sorted() != later.topic_ids.sorted()
    :wait_limit => earlier.wait_limit != later.wait_limit
  }
}

// Saves the registrar's note beside the claim, which stays as it was.
export mutation review(user: User, edit db: State, edit tx: Tx, seen: Seen<Flag>, note: Reason) {
  spec seen_key = seen.value.id.key()

  // It goes through just when the registrar may review it, and saw the flag as it is, still open.
  claim succeeds
    == (access.allowed_at(old db, user, seen_key, :review) is some(it)
      and flag_on(old db, user, seen_key, it) == seen.value
      and seen.value.stage is :open)

  // It deducts nothing.
  claim identical(db, State { ..old db, reviews: db.reviews })
  claim if succeeds { adds_review(old db, db, seen_key, user.id) }

  key = seen.value.id.key()
  (saved, flag) = flag_to_answer(db, user, key)
  if flag.stage is :reviewed { fail calls.invalid("This flag has already been reviewed.") }
  seen.check_unchanged(flag)
  add_review(edit db, edit tx, user, key, saved, note)
}

// Gives the claim too, if this user may review it.
fn flag_to_answer(db: State, user: User, key: ClaimKey) -> (Claim, Flag) {
  saved = access.claim_for(db, user, key, :review)
  flag = flag_on(db, user, key, saved) else fail calls.invalid("This claim is no longer flagged.")
  (saved, flag)
}

fn add_review(edit db: State, edit tx: Tx, user: User, key: ClaimKey, saved: Claim, note: Reason) {
  proved require identical(access.allowed_at(db, user, key, :review), some(saved))
  claim identical(db, State { ..old db, reviews: db.reviews })
  claim adds_review(old db, db, key, user.id)

  (basis, doubling_count) = (db.basis(key.0, saved.date), access.doublings(db, user, key).size)
  made = Review { basis, doubling_count, note, by: user.id, at: tx.now }
  db.reviews.insert((key.0, key.1, tx.new_id()), Private(key.0, made))
}

// Whether this user has reviewed the claim under `key`, by today's record, and no other review has
// changed.
spec fn adds_review(before: State, after: State, key: ClaimKey, user_id: Str) -> Bool {
  saved = before.claim_at(key) else return false
  saved.status is :accepted and not saved.author_ids.has(user_id) and any id: Text {
    after.reviews.differs_only_at(before.reviews, (key.0, key.1, id))
      and before.reviews.row((key.0, key.1, id)) is none
      and after.reviews.row((key.0, key.1, id)) is some(stored)
      and stored.owner == key.0
      and stored.read(private_rows.read_as(stored.owner)) is some(made)
      and made.by == user_id
      and not is_blank(made.note)
      and made.basis == before.basis(key.0, saved.date)
      and made.doubling_count == before.doublings_at(key).size
  }
}

// Takes all of the flag's lost minutes off the claim, which stays as it was too.
export mutation deduct(user: User, edit db: State, edit tx: Tx, seen: Seen<Flag>, note: Reason) {
  spec seen_key = seen.value.id.key()

  // It goes through just when the registrar may review it, and saw the flag as it is, with a loss.
  claim succeeds
    == (access.allowed_at(old db, user, seen_key, :review) is some(it)
      and flag_on(old db, user, seen_key, it) == seen.value
      and seen.value.lost != 0)

  // What's saved is the figure that they were looking at.
  claim if succeeds {
    db.deductions_at(seen_key).last() is some(made)
      and minutes_in(made.minutes) == seen.value.lost
      and made.amount == seen.value.lost_amount
      and made.note == note
  }

  // It counts as a review.
  claim if succeeds { adds_review(old db, db, seen_key, user.id) }

  // The proof of `State.rules` goes by these.
  claim identical(db, State { ..old db, reviews: db.reviews, deductions: db.deductions })
  claim db.deductions.differs_only_at(old db.deductions, seen_key)
  claim if succeeds {
    earlier = (old db).deductions_at(seen_key)
    db.deductions.row(seen_key)?.owner == seen_key.0
      and db.deductions_at(seen_key).last() is some(made)
      and identical(db.deductions_at(seen_key), earlier + [made])
      and (old db).claim_at(seen_key) is some(was)
      and claim_rules.is_deduction(
        access.filed(old db, user, seen_key, was),
        (old db).basis(seen_key.0, was.date),
        made,
        user.id,
        tx.now,
      )
  }

  key = seen.value.id.key()
  (saved, flag) = flag_to_answer(db, user, key)
  seen.check_unchanged(flag, "This flag has changed since you saw it. Check it, and press again.")
  if flag.lost == 0 {
    fail calls.invalid("This claim has no lost minutes to deduct.")
  }

  (filed, basis) = (access.filed(db, user, key, saved), db.basis(key.0, saved.date))
  minutes = filed.lost(basis.entitlement())
  turn = last_turn(db, saved.date)
  made = Deduction { minutes, amount: flag.lost_amount, note, by: user.id, at: tx.now, turn }
  prove claim_rules.is_deduction(filed, basis, made, user.id, tx.now)
  add_review(edit db, edit tx, user, key, saved, note)
  db.deductions.put(key, Private(key.0, filed.deductions + [made]))
}
