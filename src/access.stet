// Who may see and do what. An export that's only for registrars takes `Staff`, and the others get
// their rows from here.
import calls
import time { Date }
import server/backend { User }
import server/private_rows { Private }
import ../share/status { Action, Status, status_after }
import ./claim_row { Claim, ClaimKey, Deduction, Doubling, Filed, Review }
import ./payment_rows { ItemKey, Repayment, Run }
import ./roles { Role }
import ./state { Group, State }

pub fn is_registrar(user: User) -> Bool { user.role >= Role.registrar.rank() }

pub fn check_is_registrar(user: User) {
  if not is_registrar(user) { fail calls.forbidden("Only a registrar can do that.") }
}

// The group that this user acts for. A registrar acts for none, even if they once did.
pub fn own_group_id(db: State, user: User) -> Text? {
  if is_registrar(user) { none } else { db.seats.get(user.id) }
}

pub fn group(db: State, user: User, id: Str) -> Group {
  if db.groups.get(id) is some(found) and (is_registrar(user) or own_group_id(db, user) == id) {
    return found
  }

  fail calls.not_found("There's no such group, or it isn't yours.")
}

// The groups that this user may see, in order of name.
pub fn group_ids(db: State, user: User) -> List<Text> {
  claim every id: Text {
    result.has(id)
      == (db.groups.row(id) is not none and (user.role >= 1 or db.seats.row(user.id) == id))
  }

  ids = db.groups.all_by(it => it.name).keys()
  ids.filter(id => is_registrar(user) or own_group_id(db, user) == id)
}

// ## Claims

// This is the only way for an export to look inside a private row, whose owner is a group.
fn open<T>(db: State, user: User, stored: Private<T>) -> read T? {
  from stored

  // A registrar may look inside any row, and anyone else only inside their own group's. The claims
  // here spell out a registrar's rank, so that they don't share a slip with `is_registrar`.
  claim (result is not none) == (user.role >= 1 or db.seats.row(user.id) == stored.owner)

  if not is_registrar(user) and own_group_id(db, user) != stored.owner { return none }
  stored.read(private_rows.read_as(stored.owner))
}

fn open_claim(db: State, user: User, stored: Private<Claim>) -> Claim? {
  // A registrar never sees a draft.
  claim if user.role >= 1 and result is some(seen) { seen.status is not (:draft | :discarded) }

  found = try open(db, user, stored)
  if is_registrar(user) and not found.status.is_on_record { none } else { found }
}

// For proofs only: the claim under this key, if it's one that this user is meant to see.
pub spec fn visible_at(db: State, user: User, key: ClaimKey) -> Claim? {
  saved = try db.claim_at(key)
  is_visible = if user.role >= 1 {
    saved.status is not (:draft | :discarded)
  } else {
    db.seats.row(user.id) == db.claims.row(key)?.owner
  }

  if is_visible { saved } else { none }
}

// The answer is the same whether the claim is missing or hidden.
pub fn one_claim(db: State, user: User, key: ClaimKey) -> Claim {
  claim succeeds == (visible_at(db, user, key) is not none and db.claims.row(key)?.owner == key.0)
  claim if succeeds { identical(visible_at(db, user, key), some(result)) }

  if db.claims.get(key) is some(stored)
      and stored.owner == key.0
      and open_claim(db, user, stored) is some(found) {
    return found
  }

  fail calls.not_found(
    if is_registrar(user) {
      "That claim isn't with the registrar. The group may have taken it back."
    } else {
      "Your group has no such claim."
    }
  )
}

// Every claim that this user may see.
pub fn claims(db: State, user: User) -> List<(ClaimKey, Claim)> {
  claim result.strictly_sorted((x, y) => x.0 < y.0)
  claim every (key, saved) in result {
    identical(visible_at(db, user, key), some(saved))
      and (user.role >= 1 or db.seats.row(user.id) == key.0)
  }

  claim every key: ClaimKey {
    if visible_at(db, user, key) is some(saved)
        and (user.role >= 1 or db.seats.row(user.id) == key.0) {
      result.has((key, saved))
    }
  }

  if is_registrar(user) { return open_each(db, user, db.claims.all().keys()) }
  group_id = own_group_id(db, user) else return []
  open_each(db, user, db.claims.all().under(group_id).keys())
}

pub fn claims_of(db: State, user: User, group_id: Str) -> List<(ClaimKey, Claim)> {
  claim result.strictly_sorted((x, y) => x.0 < y.0)
  claim every (key, saved) in result {
    identical(visible_at(db, user, key), some(saved)) and key.0 == group_id
  }

  claim every key: ClaimKey {
    if visible_at(db, user, key) is some(saved) and key.0 == group_id { result.has((key, saved)) }
  }

  open_each(db, user, db.claims.all().under(group_id).keys())
}

pub fn claims_on(db: State, user: User, date: Date) -> List<(ClaimKey, Claim)> {
  claim result.strictly_sorted((x, y) => x.0 < y.0)
  claim every (key, saved) in result {
    identical(visible_at(db, user, key), some(saved)) and saved.date == date
  }

  claim every key: ClaimKey {
    if visible_at(db, user, key) is some(saved) and saved.date == date { result.has((key, saved)) }
  }

  keys = db.claims.all_with_key(it => it.date, date).keys()
  prove every key in keys { db.claim_at(key) is some(saved) and saved.date == date }
  prove every key: ClaimKey {
    if db.claim_at(key) is some(saved) and saved.date == date { keys.has(key) }
  }

  open_each(db, user, keys)
}

// Only a registrar can add to these, so a group can't make this slow.
pub fn accepted_on(db: State, user: User, date: Date) -> List<(ClaimKey, Claim)> {
  claim result.strictly_sorted((x, y) => x.0 < y.0)
  claim every (key, saved) in result {
    identical(visible_at(db, user, key), some(saved)) and is_accepted_for(saved, date)
  }

  claim every key: ClaimKey {
    if visible_at(db, user, key) is some(saved) and is_accepted_for(saved, date) {
      result.has((key, saved))
    }
  }

  keys = db.claims.all_with_key(it => it.accepted, date).keys()
  prove every key in keys {
    db.claim_at(key) is some(saved) and is_accepted_for(saved, date)
  }

  prove every key: ClaimKey {
    if db.claim_at(key) is some(saved) and is_accepted_for(saved, date) { keys.has(key) }
  }

  open_each(db, user, keys)
}

spec fn is_accepted_for(saved: Claim, date: Date) -> Bool {
  saved.status is :accepted and saved.date == date
}

fn open_each(db: State, user: User, keys: [ClaimKey]) -> List<(ClaimKey, Claim)> {
  claim if keys.strictly_sorted((x, y) => x < y) { result.strictly_sorted((x, y) => x.0 < y.0) }
  claim every (key, saved) in result {
    keys.has(key) and identical(visible_at(db, user, key), some(saved))
  }

  claim every key in keys {
    if visible_at(db, user, key) is some(saved) { result.has((key, saved)) }
  }

  var found = List<(ClaimKey, Claim)>()
  for key in keys {
    stored = db.claims.get(key) else continue
    if open_claim(db, user, stored) is some(saved) { found.push((key, saved)) }
  }

  found
}

// The notes on one claim's flags, with their ids. A later note has a greater id, and comes later.
pub fn reviews(db: State, user: User, key: ClaimKey) -> List<(Text, Review)> {
  claim result.strictly_sorted((x, y) => x.0 < y.0)
  claim every (id, review) in result { identical(review_at(db, user, key, id), some(review)) }
  claim every id: Text {
    if review_at(db, user, key, id) is some(review) { result.has((id, review)) }
  }

  keys = db.reviews.all().under(key).keys()
  prove every it in keys { it == (key.0, key.1, it.2) }
  prove keys.strictly_sorted((x, y) => x.2 < y.2)

  var found = List<(Text, Review)>()
  for done, review_key in keys {
    invariant every i in 0..done {
      if review_at(db, user, key, keys[i].2) is some(earlier) { found.has((keys[i].2, earlier)) }
    }

    stored = db.reviews.get(review_key) else continue
    if open(db, user, stored) is some(review) { found.push((review_key.2, review)) }
  }

  found
}

pub fn last_review(db: State, user: User, key: ClaimKey) -> Review? {
  claim (result is none) == every id: Text { review_at(db, user, key, id) is none }
  claim if result is some(review) {
    any id: Text {
      review_at(db, user, key, id) == review
        and every other: Text { review_at(db, user, key, other) is none or other <= id }
    }
  }

  (_, newest) = try reviews(db, user, key).last()
  newest
}

pub spec fn review_at(db: State, user: User, key: ClaimKey, id: Text) -> Review? {
  stored = try db.reviews.row((key.0, key.1, id))
  if user.role < 1 and db.seats.row(user.id) != stored.owner { return none }
  try stored.read(private_rows.read_as(stored.owner))
}

// What joins have found on one claim, oldest first.
pub fn doublings(db: State, user: User, key: ClaimKey) -> List<Doubling> {
  claim identical(result, doublings_at(db, user, key))

  stored = db.doublings.get(key) else return []
  open(db, user, stored) else []
}

pub spec fn doublings_at(db: State, user: User, key: ClaimKey) -> List<Doubling> {
  stored = db.doublings.row(key) else return []
  if user.role < 1 and db.seats.row(user.id) != stored.owner { return [] }
  stored.read(private_rows.read_as(stored.owner)) else []
}

// What has been deducted from one claim, oldest first.
pub fn deductions(db: State, user: User, key: ClaimKey) -> List<Deduction> {
  claim identical(result, deductions_at(db, user, key))

  stored = db.deductions.get(key) else return []
  open(db, user, stored) else []
}

pub spec fn deductions_at(db: State, user: User, key: ClaimKey) -> List<Deduction> {
  stored = db.deductions.row(key) else return []
  if user.role < 1 and db.seats.row(user.id) != stored.owner { return [] }
  stored.read(private_rows.read_as(stored.owner)) else []
}

pub fn filed(db: State, user: User, key: ClaimKey, take saved: Claim) -> Filed {
  Filed { key, saved, doublings: doublings(db, user, key), deductions: deductions(db, user, key) }
}

pub fn claiming_group_id(db: State, user: User) -> Text {
  own_group_id(db, user) else fail calls.forbidden("Only someone who acts for a group can claim.")
}

// NOTES.md's rules on who may do what to a claim that they can see. This shares no table with
// `refusal`, so that a slip in one isn't in both.
pub spec fn may(user: User, saved: Claim, action: Action) -> Bool {
  is_impartial = user.role >= 1 and not saved.author_ids.has(user.id)
  match action {
    :revise | :hand_in | :give_up => user.role < 1 and saved.status is :draft | :returned
    :take_back => user.role < 1 and saved.status is :handed_in
    :accept | :send_back => is_impartial and saved.status is :handed_in
    :review => is_impartial and saved.status is :accepted
  }
}

// Returns why `user` may not do `action` to a claim that they can see, or none if they may. The
// page asks this too, so it offers only what the server would allow.
pub fn refusal(user: User, saved: Claim, action: Action) -> Str? {
  claim (result is none) == may(user, saved, action)

  if action.is_decision() {
    if not is_registrar(user) { return "Only a registrar can decide a claim." }
    if saved.author_ids.has(user.id) {
      return "You worked on this claim, so another registrar has to decide it."
    }
  } else if is_registrar(user) {
    return "Only the group can change its claim."
  }

  next = status_after(saved.status, action, saved.was_returned())
  if next is none { where_it_stands(saved.status) } else { none }
}

table where_it_stands(status: Status) -> Str {
  :draft     => "This claim is a draft, and isn't with the registrar."
  :discarded => "This draft has been discarded."
  :handed_in => "This claim has been handed in. To change it, take it back first."
  :returned  => "This claim has been returned to the group."
  :accepted  => "This claim has been accepted, and can't be changed."
  :withdrawn => "This claim has been withdrawn."
}

// For proofs only: the claim under this key, if this user may do `action` to it.
pub spec fn allowed_at(db: State, user: User, key: ClaimKey, action: Action) -> Claim? {
  saved = try visible_at(db, user, key)
  if db.claims.row(key)?.owner == key.0 and may(user, saved, action) { saved } else { none }
}

pub fn claim_for(db: State, user: User, key: ClaimKey, action: Action) -> Claim {
  claim succeeds == (allowed_at(db, user, key, action) is not none)
  claim if succeeds { identical(allowed_at(db, user, key, action), some(result)) }

  saved = one_claim(db, user, key)
  if refusal(user, saved, action) is some(reason) { fail calls.forbidden(reason) }
  saved
}

// ## Payments

// The run that this item was in, with its number. A group learns of a run only in this way.
pub fn run_of(db: State, user: User, key: ItemKey) -> (Int, Run)? {
  claim identical(result, run_at(db, user, key))

  stored = try db.paid.get(key)
  number = try open(db, user, stored)?.run
  (number, db.runs.get(number) else panic("a run is never removed"))
}

pub spec fn run_at(db: State, user: User, key: ItemKey) -> (Int, Run)? {
  stored = try db.paid.row(key)
  if user.role < 1 and db.seats.row(user.id) != stored.owner { return none }
  number = try stored.read(private_rows.read_as(stored.owner))?.run
  (number, try db.runs.row(number))
}

// What one group has paid back, oldest first.
pub fn repayments(db: State, user: User, group_id: Str) -> List<Repayment> {
  claim identical(result, repayments_at(db, user, group_id))

  stored = db.repayments.get(group_id) else return []
  open(db, user, stored) else []
}

pub spec fn repayments_at(db: State, user: User, group_id: Str) -> List<Repayment> {
  stored = db.repayments.row(group_id) else return []
  if user.role < 1 and db.seats.row(user.id) != stored.owner { return [] }
  stored.read(private_rows.read_as(stored.owner)) else []
}
