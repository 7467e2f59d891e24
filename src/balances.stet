// Where each group's money stands. Only the items and their runs are saved, so every total is
// worked out from the same list, and none can drift from it.
part balance_spec

import time { Date }
import server/backend { User }
import ../share/money { Money }
import ./access
import ./account
import ./claim_row { Claim, ClaimKey, Deduction }
import ./flags { Stage }
import ./payment_rows { ItemId, Repayment }
import ./state { State }

// `by` is a registrar's name.
pub data Run { key number: Int, date: Date, by: Text, at: Moment }

pub type Progress = unpaid | held | paid(Run)

// A claim's hearing day, or who entered a deduction or a repayment, when and why.
pub type About = day(Date) | entered(by: Text, at: Moment, note: Text)

// A deduction's `amount` is below zero.
pub data Item { id: ItemId, amount: Money, about: About }

// One group's part of a run.
pub data Payment { run: Run, items: List<Item>, total: Money }

// `waiting` is the group's next payment, and `total` is what that comes to. If it's below zero, the
// group owes that much. `payments` has the oldest first.
pub data Balance {
  key group_id: Text,
  group_name: Text,
  waiting: List<Item>,
  total: Money,
  held: List<Item>,
  payments: List<Payment>,
}

pub fn Balance.is_settled(self) -> Bool { @waiting.is_empty() and @held.is_empty() }

// Those of the groups that this user may see and that have any items, in order of name.
pub fn all(db: State, user: User) -> List<Balance> {
  claim every it in result { is_true(db, user, it) and may_see(db, user, it.group_id) }
  claim every group_id: Text {
    every id: ItemId {
      if may_see(db, user, group_id) and cents_at(db, user, group_id, id) is not none {
        any it in result { it.group_id == group_id }
      }
    }
  }

  access.group_ids(db, user)
    .map(id => of_group(db, user, id))
    .filter(it => not it.is_settled() or not it.payments.is_empty())
}

pub fn of_group(db: State, user: User, group_id: Str) -> Balance {
  claim result.group_id == group_id and is_true(db, user, result)

  balance_of(group_id, db.group(group_id).name, entries_of(db, user, group_id))
}

pub data Entry { item: Item, progress: Progress }

fn balance_of(group_id: Str, group_name: Str, entries: [Entry]) -> Balance {
  claim result.group_id == group_id
  claim identical(result.waiting, items_with(entries, :unpaid))
  claim identical(result.held, items_with(entries, :held))
  claim result.total.units == cents_in(result.waiting)
  claim every it in result.payments {
    identical(it.items, items_with(entries, :paid(it.run)))
      and not it.items.is_empty()
      and it.total.units == cents_in(it.items)
  }

  claim every entry in entries {
    if entry.progress is :paid(run) {
      any it in result.payments { it.run == run }
    }
  }

  claim accounted_for(result) == entries.sum(it => it.item.amount.units)

  (waiting, runs) = (items_with(entries, :unpaid), runs_in(entries))
  proof adds_up(entries, runs)
  Balance {
    group_id,
    group_name,
    waiting,
    total: total_of(waiting),
    held: items_with(entries, :held),
    payments: runs.map(run => {
      items = items_with(entries, :paid(run))
      Payment { run, items, total: total_of(items) }
    }),
  }
}

fn total_of(items: [Item]) -> Money { Money.units(items.sum(it => it.amount.units)) }

fn items_with(entries: [Entry], progress: Progress) -> List<Item> {
  claim every item: Item { result.has(item) == entries.has(Entry { item, progress }) }
  claim cents_in(result) == cents_with(entries, progress)

  entries.filter(it => it.progress == progress).map(it => copy it.item)
}

fn runs_in(entries: [Entry]) -> List<Run> {
  claim every run: Run {
    result.has(run) == any it in entries { it.progress == :paid(run) }
  }

  claim every i in 0..result.size {
    every j in 0..i { result[i] != result[j] }
  }

  var runs = List<Run>()
  for entry in entries {
    if entry.progress is :paid(run) and not runs.has(run) { runs.push(run) }
  }

  runs.sorted_by(run => run.number)
}

pub fn entries_of(db: State, user: User, group_id: Str) -> List<Entry> {
  claim every it in result { is_true_entry(db, user, group_id, it) }
  claim every id: ItemId {
    if cents_at(db, user, group_id, id) is not none {
      any it in result { it.item.id == id }
    }
  }

  claim result.sum(it => it.item.amount.units) == net_cents(db, user, group_id)

  claims = access.claims_of(db, user, group_id)
  (claimed, repaid) = (claimed_entries(db, user, claims), repaid_entries(db, user, group_id))
  prove every number: Int {
    if access.visible_at(db, user, (group_id, number)) is some(saved) {
      has_entries(db, user, (group_id, number), saved, claimed)
    }
  }

  prove every id: ItemId {
    if cents_at(db, user, group_id, id) is not none {
      match id {
        :accepted(_) | :deduction(_, _) => any it in claimed { it.item.id == id }
        :repayment(index) => repaid.get(index)?.item.id == id
      }
    }
  } by {
    cases id
    unfold cents_at(db, user, group_id, id)
  }

  joined(claimed, repaid)
}

pub fn claimed_entries(db: State, user: User, claims: [(ClaimKey, Claim)]) -> List<Entry> {
  claim every it in result {
    any (key, saved) in claims {
      not identical(access.visible_at(db, user, key), some(saved))
        or is_true_entry(db, user, key.0, it)
    }
  }

  claim every (key, saved) in claims { has_entries(db, user, key, saved, result) }
  claim result.sum(it => it.item.amount.units)
    == claims.sum(((key, saved)) => cents_left_on(db, user, key, saved))

  claims.map(((key, saved)) => entries_on(db, user, key, saved)).flatten()
}

pub fn repaid_entries(db: State, user: User, group_id: Str) -> List<Entry> {
  spec repayments = access.repayments_at(db, user, group_id)
  claim result.size == repayments.size and every index, it in result {
    it.item.id == :repayment(index) and is_true_entry(db, user, group_id, it)
  }

  claim result.sum(it => it.item.amount.units) == repayments.sum(it => it.amount.units)

  made = access.repayments(db, user, group_id)
  List.filled_by(made.size, index => {
    Repayment { amount, note, by, at } = made[index]
    item = Item {
      id: :repayment(index),
      amount,
      about: :entered(account.name_of(db, by), at, note),
    }

    Entry { item, progress: progress_of(db, user, group_id, item.id) }
  })
}

// An accepted claim, and then its deductions.
pub fn entries_on(db: State, user: User, key: ClaimKey, saved: Claim) -> List<Entry> {
  claim if identical(access.visible_at(db, user, key), some(saved)) {
    every it in result { is_true_entry(db, user, key.0, it) }
  }

  claim has_entries(db, user, key, saved, result)
  claim result.sum(it => it.item.amount.units) == cents_left_on(db, user, key, saved)

  award = saved.award else return []
  progress = claims_progress(db, user, key, saved, flags.stage_of(db, user, key, saved))
    else panic("it's accepted")
  item = Item { id: :accepted(key.1), amount: award.amount, about: :day(saved.date) }
  joined([Entry { item, progress }], deducted_entries(db, user, key, progress is :held))
}

pub fn deducted_entries(db: State, user: User, key: ClaimKey, is_held: Bool) -> List<Entry> {
  made = access.deductions(db, user, key)
  List.filled_by(made.size, index => {
    Deduction { amount, note, by, at, .. } = made[index]
    about = About.entered(account.name_of(db, by), at, note)
    item = Item { id: :deduction(key.1, index), amount: -amount, about }
    Entry { item, progress: progress_of(db, user, key.0, item.id, is_held) }
  })
}

// With a plain `+` in its place, privacy.stet couldn't prove that two states give the same list.
fn joined(first: [Entry], rest: [Entry]) -> List<Entry> {
  claim identical(result, first + rest)

  first + rest
}

// Gives none unless it's accepted. `stage` is that of its flag.
pub fn claims_progress(
  db: State,
  user: User,
  key: ClaimKey,
  saved: Claim,
  stage: Stage?,
) -> Progress? {
  claim (result is none) == (saved.award is none)
  claim if result is some(progress)
      and identical(access.visible_at(db, user, key), some(saved))
      and stage == flags.stage_due(db, user, key, saved) {
    progress == progress_at(db, user, key.0, :accepted(key.1))
  }

  if saved.award is none { return none }
  progress_of(db, user, key.0, :accepted(key.1), is_held: stage == :open)
}

fn progress_of(
  db: State,
  user: User,
  group_id: Str,
  id: ItemId,
  is_held: Bool = false,
) -> Progress {
  (number, run) = access.run_of(db, user, id.key(group_id)) else {
    return if is_held { :held } else { :unpaid }
  }

  :paid(Run { number, date: run.date, by: account.name_of(db, run.by), at: run.at })
}
