// For proofs only: NOTES.md's rules on what a balance has to say, going by the saved rows.
part of balances

// What an item adds to its group's balance, or none if this user can see no such item.
pub spec fn cents_at(db: State, user: User, group_id: Str, id: ItemId) -> Int? {
  opaque

  match id {
    :accepted(number) => access.visible_at(db, user, (group_id, number))?.award?.amount.units
    :deduction(number, index) => {
      if access.visible_at(db, user, (group_id, number))?.award is none { return none }
      deduction = try access.deductions_at(db, user, (group_id, number)).get(index)
      -deduction.amount.units
    }
    :repayment(index) => access.repayments_at(db, user, group_id).get(index)?.amount.units
  }
}

pub spec fn progress_at(db: State, user: User, group_id: Str, id: ItemId) -> Progress {
  opaque

  if access.run_at(db, user, id.key(group_id)) is some((number, run)) {
    return :paid(Run { number, date: run.date, by: account.name_of(db, run.by), at: run.at })
  }

  is_held = id is :accepted(number) | :deduction(number, _)
    and access.visible_at(db, user, (group_id, number)) is some(saved)
    and access.run_at(db, user, ItemId.accepted(number).key(group_id)) is none
    and flags.stage_due(db, user, (group_id, number), saved) == :open
  if is_held { :held } else { :unpaid }
}

// The group's accepted claims, less its deductions, plus its repayments.
pub spec fn net_cents(db: State, user: User, group_id: Str) -> Int {
  access.claims_of(db, user, group_id).sum(((key, saved)) => cents_left_on(db, user, key, saved))
    + access.repayments_at(db, user, group_id).sum(it => it.amount.units)
}

spec fn cents_left_on(db: State, user: User, key: ClaimKey, saved: Claim) -> Int {
  award = saved.award else return 0
  award.amount.units - access.deductions_at(db, user, key).sum(it => it.amount.units)
}

// What its runs have paid, plus the items that haven't been in one.
pub spec fn accounted_for(balance: Balance) -> Int {
  balance.payments.sum(it => it.total.units) + balance.total.units + cents_in(balance.held)
}

pub spec fn cents_in(items: [Item]) -> Int { items.sum(it => it.amount.units) }

// Every item is in the one list where it belongs, and every cent is accounted for once.
pub spec fn is_true(db: State, user: User, balance: Balance) -> Bool {
  opaque

  Balance { group_id, waiting, total, held, payments, .. } = balance
  has_true_payments = every it in payments {
    lists(db, user, group_id, it.items, :paid(it.run))
      and not it.items.is_empty()
      and it.total.units == cents_in(it.items)
  }

  has_every_run = every id: ItemId {
    if cents_at(db, user, group_id, id) is not none
        and progress_at(db, user, group_id, id) is :paid(run) {
      any it in payments { it.run == run }
    }
  }

  lists(db, user, group_id, waiting, :unpaid)
    and total.units == cents_in(waiting)
    and lists(db, user, group_id, held, :held)
    and has_true_payments
    and has_every_run
    and accounted_for(balance) == net_cents(db, user, group_id)
}

// Whether these are just the group's items that have this progress, with their amounts.
pub spec fn lists(db: State, user: User, group_id: Str, items: [Item], progress: Progress) -> Bool {
  opaque

  (every item in items { is_true_entry(db, user, group_id, Entry { item, progress }) })
    and every id: ItemId {
      if cents_at(db, user, group_id, id) is not none
          and progress_at(db, user, group_id, id) == progress {
        any item in items { item.id == id }
      }
    }
}

spec fn is_true_entry(db: State, user: User, group_id: Str, entry: Entry) -> Bool {
  cents_at(db, user, group_id, entry.item.id) == entry.item.amount.units
    and progress_at(db, user, group_id, entry.item.id) == entry.progress
}

pub spec fn may_see(db: State, user: User, group_id: Str) -> Bool {
  db.groups.row(group_id) is not none and (user.role >= 1 or db.seats.row(user.id) == group_id)
}

spec fn cents_with(entries: [Entry], progress: Progress) -> Int {
  entries.sum(it => if it.progress == progress { it.item.amount.units } else { 0 })
}

spec fn has_entries(db: State, user: User, key: ClaimKey, saved: Claim, entries: [Entry]) -> Bool {
  if saved.award is none { return true }
  (any it in entries { it.item.id == :accepted(key.1) })
    and every index in 0..access.deductions_at(db, user, key).size {
      any it in entries { it.item.id == :deduction(key.1, index) }
    }
}

// Each entry is unpaid, held or in just one of the runs, so nothing is left out or added twice.
proof fn adds_up(entries: [Entry], runs: [Run]) {
  require every i in 0..runs.size {
    every j in 0..i { runs[i] != runs[j] }
  }

  require every it in entries {
    if it.progress is :paid(run) { runs.has(run) }
  }

  claim runs.sum(run => cents_with(entries, :paid(run)))
      + cents_with(entries, :unpaid)
      + cents_with(entries, :held)
    == entries.sum(it => it.item.amount.units)

  runs_add_up(entries, runs)
}

proof fn runs_add_up(entries: [Entry], runs: [Run]) {
  require every i in 0..runs.size {
    every j in 0..i { runs[i] != runs[j] }
  }

  claim runs.sum(run => cents_with(entries, :paid(run))) == entries.sum(it => {
    if it.progress is :paid(run) and runs.has(run) { it.item.amount.units } else { 0 }
  })

  if runs.size > 0 { runs_add_up(entries, runs[..runs.size - 1]) }
}
