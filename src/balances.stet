// Where each group's money stands. Only the items and their runs are saved, so every total is
// worked out from the same list, and none can drift from it.
import time { Date }
import server/backend { User }
import ../share/money { Money }
import ./access
import ./account
import ./claim_row { Claim, ClaimKey }
import ./flags { Stage }
import ./payment_rows { ItemId }
import ./state { State }

// `by` is a registrar's name.
pub data Run { key number: Int, date: Date, by: Text, at: Moment }

pub type Progress = unpaid | held | paid(Run)

// A claim's hearing day, or who entered a deduction or a repayment, when and why.
pub type About = day(Date) | entered(by: Text, at: Moment, note: Text)

// A deduction's `amount` is below zero.
pub data Item { id: ItemId, amount: Money, about: About }

// One group's part of a run.
pub data Payment { run: Run, items: List<Item>, total: Money }

// `waiting` is the group's next payment, and `total` is what that comes to. If it's below zero, the
// group owes that much. `payments` has the oldest first.
pub data Balance {
  key group_id: Text,
  group_name: Text,
  waiting: List<Item>,
  total: Money,
  held: List<Item>,
  payments: List<Payment>,
}

pub fn Balance.is_settled(self) -> Bool { @waiting.is_empty() and @held.is_empty() }

// Those of the groups that this user may see and that have any items, in order of name.
pub fn all(db: State, user: User) -> List<Balance> {
  access.group_ids(db, user)
    .map(id => of_group(db, user, id))
    .filter(it => not it.is_settled() or not it.payments.is_empty())
}

pub fn of_group(db: State, user: User, group_id: Str) -> Balance {
  balance_of(group_id, db.group(group_id).name, entries_of(db, user, group_id))
}

data Entry { item: Item, progress: Progress }

fn balance_of(group_id: Str, group_name: Str, entries: [Entry]) -> Balance {
  waiting = items_with(entries, :unpaid)
  Balance {
    group_id,
    group_name,
    waiting,
    total: total_of(waiting),
    held: items_with(entries, :held),
    payments: runs_in(entries).map(run => {
      items = items_with(entries, :paid(run))
      Payment { run, items, total: total_of(items) }
    }),
  }
}

fn total_of(items: [Item]) -> Money { Money.units(items.sum(it => it.amount.units)) }

fn items_with(entries: [Entry], progress: Progress) -> List<Item> {
  entries.filter(it => it.progress == progress).map(it => copy it.item)
}

fn runs_in(entries: [Entry]) -> List<Run> {
  var runs = List<Run>()
  for entry in entries {
    if entry.progress is :paid(run) and not runs.has(run) { runs.push(run) }
  }

  runs.sorted_by(run => run.number)
}

fn entries_of(db: State, user: User, group_id: Str) -> List<Entry> {
  claims = access.claims_of(db, user, group_id)
  var entries = claims.flat_map(((key, saved)) => entries_on(db, user, key, saved))
  for index, it in access.repayments(db, user, group_id) {
    (id, by) = (ItemId.repayment(index), account.name_of(db, it.by))
    entries.push(Entry {
      item: Item { id, amount: it.amount, about: :entered(by, it.at, it.note) },
      progress: progress_of(db, user, group_id, id),
    })
  }

  entries
}

// An accepted claim, and then its deductions.
fn entries_on(db: State, user: User, key: ClaimKey, saved: Claim) -> List<Entry> {
  award = saved.award else return []
  progress = claims_progress(db, user, key, saved, flags.stage_of(db, user, key, saved))
    else panic("it's accepted")
  item = Item { id: :accepted(key.1), amount: award.amount, about: :day(saved.date) }
  var entries: List<Entry> = [Entry { item, progress }]
  for index, it in access.deductions(db, user, key) {
    (id, by) = (ItemId.deduction(key.1, index), account.name_of(db, it.by))
    entries.push(Entry {
      item: Item { id, amount: -it.amount, about: :entered(by, it.at, it.note) },
      progress: progress_of(db, user, key.0, id, is_held: progress is :held),
    })
  }

  entries
}

// Gives none unless it's accepted. `stage` is that of its flag.
pub fn claims_progress(
  db: State,
  user: User,
  key: ClaimKey,
  saved: Claim,
  stage: Stage?,
) -> Progress? {
  if saved.award is none { return none }
  progress_of(db, user, key.0, :accepted(key.1), is_held: stage == :open)
}

fn progress_of(
  db: State,
  user: User,
  group_id: Str,
  id: ItemId,
  is_held: Bool = false,
) -> Progress {
  (number, run) = access.run_of(db, user, id.key(group_id)) else {
    return if is_held { :held } else { :unpaid }
  }

  :paid(Run { number, date: run.date, by: account.name_of(db, run.by), at: run.at })
}
