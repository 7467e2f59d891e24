// Proves that no query's reply or refusal depends on a claim that its reader may not see: another
// group's, or for a registrar, a draft. Nothing calls this code. Add each new query to it.
part privacy_lemmas

import time { Date }
import server/backend { Now, Staff, User }
import server/private_rows { Private }
import ../share/words { SavedName }
import ./access { deductions_at, doublings_at, repayments_at, review_at, run_at, visible_at }
import ./account
import ./assessment
import ./batches
import ./claim_row { Claim, ClaimKey, Deduction, Doubling, Filed, Review }
import ./claims { ClaimId }
import ./flags
import ./groups
import ./joins
import ./ledger
import ./balances
import ./payment_rows { ItemKey, Paid, Repayment, Run }
import ./payments
import ./representatives
import ./seats
import ./state { State }
import ./statements
import ./terms
import ./timetable
import ./topics
import ./worksheets

// Whether two states differ only in what's hidden from this user: claims, what has been saved about
// them since, repayments and runs.
spec fn look_alike(a: State, b: State, user: User) -> Bool {
  has_same_claims = every key: ClaimKey {
    identical(visible_at(a, user, key), visible_at(b, user, key))
      and (visible_at(a, user, key) is none or a.claims.row(key)?.owner == b.claims.row(key)?.owner)
  }

  has_same_reviews = every key: ClaimKey {
    every id: Text {
      identical(review_at(a, user, key, id), review_at(b, user, key, id))
    }
  }

  has_same_doublings = every key: ClaimKey {
    identical(doublings_at(a, user, key), doublings_at(b, user, key))
  }

  have_same_record(a, b)
    and has_same_claims
    and has_same_reviews
    and has_same_doublings
    and have_same_money(a, b, user)
}

spec fn have_same_money(a: State, b: State, user: User) -> Bool {
  has_same_deductions = every key: ClaimKey {
    identical(deductions_at(a, user, key), deductions_at(b, user, key))
  }

  has_same_repayments = every group_id: Text {
    identical(repayments_at(a, user, group_id), repayments_at(b, user, group_id))
  }

  has_same_deductions
    and has_same_repayments
    and every key: ItemKey { identical(run_at(a, user, key), run_at(b, user, key)) }
}

spec fn have_same_record(a: State, b: State) -> Bool {
  identical(b, State {
    ..a,
    claims: b.claims,
    reviews: b.reviews,
    doublings: b.doublings,
    deductions: b.deductions,
    repayments: b.repayments,
    runs: b.runs,
    paid: b.paid,
  })
}

// ## What's hidden

// Whatever is saved for another group, the state looks the same to a participant.
pub fn other_groups_are_hidden(
  edit db: State,
  user: User,
  key: ClaimKey,
  saved: Claim,
  review_id: Text,
  review: Review,
  doublings: List<Doubling>,
) -> ProofOnly<Bool> fails nothing {
  proved require user.role < 1 and db.seats.row(user.id) != key.0
  proved require db.claims.row(key) is none or db.claims.row(key)?.owner == key.0
  proved require db.reviews.row((key.0, key.1, review_id)) is none
  proved require db.doublings.row(key) is none or db.doublings.row(key)?.owner == key.0
  claim result

  db.claims.put(key, Private(key.0, saved))
  db.reviews.put((key.0, key.1, review_id), Private(key.0, review))
  db.doublings.put(key, Private(key.0, doublings))
  proof_only(look_alike(old db, db, user))
}

// So it does whatever is deducted from another group, repaid by it or paid to it.
pub fn other_groups_money_is_hidden(
  edit db: State,
  user: User,
  key: ClaimKey,
  deductions: List<Deduction>,
  repayments: List<Repayment>,
  paid: Paid,
) -> ProofOnly<Bool> fails nothing {
  proved require user.role < 1 and db.seats.row(user.id) != key.0
  proved require db.deductions.row(key) is none or db.deductions.row(key)?.owner == key.0
  proved require db.repayments.row(key.0) is none or db.repayments.row(key.0)?.owner == key.0
  proved require db.paid.row(paid.item.key(key.0)) is none
  claim result

  db.deductions.put(key, Private(key.0, deductions))
  db.repayments.put(key.0, Private(key.0, repayments))
  db.paid.put(paid.item.key(key.0), Private(key.0, paid))
  proof_only(look_alike(old db, db, user))
}

// Nor can they tell of a run that none of their items is in.
pub fn other_runs_are_hidden(edit db: State, user: User, number: Int, run: Run) -> ProofOnly<Bool>
    fails nothing {
  proved require user.role < 1 and every key: ItemKey {
    if db.paid.row(key) is some(stored) and db.seats.row(user.id) == stored.owner {
      stored.read(private_rows.read_as(stored.owner))?.run != number
    }
  }

  claim result

  db.runs.put(number, run)
  proof_only(look_alike(old db, db, user))
}

// If a draft is begun, edited or discarded, the state looks the same to a registrar.
pub fn drafts_are_hidden(edit db: State, user: User, key: ClaimKey, saved: Claim) -> ProofOnly<Bool>
    fails nothing {
  proved require user.role >= 1 and saved.status is :draft | :discarded
  proved require db.claim_at(key) is none or db.claim_at(key)?.status == :draft
  claim result

  db.claims.put(key, Private(key.0, saved))
  proof_only(look_alike(old db, db, user))
}

// ## The queries

type Outcome<T, E> = replied(T) | refused(E)

// Asks both states. A refusal can give something away too, so it's compared as a reply is.
fn agree<T, E>(a: State, b: State, ask: fn(State) -> T fails E) -> ProofOnly<Bool> {
  (one, other) = (outcome(() => ask(a)), outcome(() => ask(b)))
  proof_only(identical(one, other))
}

fn outcome<T, E>(call: fn() -> T fails E) -> Outcome<T, E> {
  :replied(call() catch refusal { return :refused(refusal) })
}

pub fn statement_is_alike(a: State, b: State, user: User, id: ClaimId) -> ProofOnly<Bool>
    fails nothing {
  proved require look_alike(a, b, user)
  claim result

  proof {
    same_statement(a, b, user, id)
    unfold statements.one
    unfold access.one_claim
  }

  agree(a, b, db => statements.one(user, db, id))
}

// The spreadsheet is made from this list alone.
pub fn list_is_alike(a: State, b: State, user: User) -> ProofOnly<Bool> fails nothing {
  proved require look_alike(a, b, user)
  claim result

  proof {
    same_claims(a, b, user)
    same_lines(a, b, user, access.claims(a, user))
    unfold ledger.list
  }

  agree(a, b, db => ledger.list(user, db))
}

pub fn days_list_is_alike(a: State, b: State, user: User, date: Date) -> ProofOnly<Bool>
    fails nothing {
  proved require look_alike(a, b, user)
  claim result

  proof {
    same_claims_on(a, b, user, date)
    same_lines(a, b, user, access.claims_on(a, user, date))
    unfold ledger.on_day
  }

  agree(a, b, db => ledger.on_day(user, db, date))
}

pub fn batch_is_alike(a: State, b: State, user: User, date: Date) -> ProofOnly<Bool> fails nothing {
  proved require look_alike(a, b, user)
  claim result

  proof {
    same_claims_on(a, b, user, date)
    same_taken(a, b, user, date)
    unfold batches.list
  }

  agree(a, b, db => batches.list(user, db, date))
}

pub fn worksheet_is_alike(a: State, b: State, user: User, date: Date) -> ProofOnly<Bool>
    fails nothing {
  proved require look_alike(a, b, user)
  claim result

  proof same_taken(a, b, user, date)
  agree(a, b, db => worksheets.for_day(user, db, date))
}

pub fn proposal_is_alike(
  a: State,
  b: State,
  user: User,
  id: Text,
  name: SavedName,
) -> ProofOnly<Bool> fails nothing {
  proved require look_alike(a, b, user)
  claim result

  proof {
    same_filed(a, b, user)
    same_entries(a, b, id)
    if representatives.id_named(a, name) is some(kept_id) { same_entries(a, b, kept_id) }
  }

  agree(a, b, db => joins.proposal(user, db, id, name))
}

pub fn payments_are_alike(a: State, b: State, user: User) -> ProofOnly<Bool> fails nothing {
  proved require look_alike(a, b, user)
  claim result

  proof same_payments(a, b, user)
  agree(a, b, db => payments.list(user, db))
}

// A run's spreadsheet is made from this alone.
pub fn past_run_is_alike(a: State, b: State, user: User, number: Int) -> ProofOnly<Bool>
    fails nothing {
  proved require look_alike(a, b, user)
  claim result

  proof {
    same_payments(a, b, user)
    unfold payments.run
  }

  agree(a, b, db => payments.run(user, db, number))
}

// These don't depend on anyone's claims.
pub fn the_rest_are_alike(
  a: State,
  b: State,
  user: User,
  staff: Staff,
  now: Now,
  id: Text,
  date: Date,
) -> ProofOnly<Bool> fails nothing {
  proved require have_same_record(a, b)
  claim result

  answers = [
    agree(a, b, db => account.me(user, db)),
    agree(a, b, db => groups.list(staff, db)),
    agree(a, b, db => groups.mine(user, db)),
    agree(a, b, db => groups.one(user, db, id)),
    agree(a, b, db => representatives.all_names(staff, db)),
    agree(a, b, db => representatives.list(user, db, id)),
    agree(a, b, db => representatives.unnamed(staff, db)),
    agree(a, b, db => seats.list(user, db, id)),
    agree(a, b, db => terms.current(user, db)),
    agree(a, b, db => terms.today(user, now, db)),
    agree(a, b, db => timetable.day(user, db, date)),
    agree(a, b, db => timetable.days(user, db)),
    agree(a, b, db => topics.list(user, db)),
    agree(a, b, db => worksheets.claimable_days(user, db)),
  ]

  proof_only(every it in answers { it })
}
