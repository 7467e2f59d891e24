// The tests behind the rules on money in `State.rules`.
part of state

fn are_deductions_kept(before: State, after: State) -> Bool {
  after.deductions.all_changes(before.deductions, (key, _, now) => {
    now?.owner == key.0 and adds_one(deductions_on(before, key), deductions_on(after, key))
  })
}

fn adds_one<T: Equal>(was: [T], now: [T]) -> Bool {
  now.size == was.size + 1 and now[..was.size] == was
}

fn are_deductions_fair(before: State, after: State, user_id: Str, at: Moment) -> Bool {
  after.deductions.all_changes(before.deductions, (key, _, _) => {
    filed = filed_at(before, key) else return false
    made = deductions_on(after, key).last() else return false
    claim_rules.is_deduction(filed, before.basis(key.0, filed.saved.date), made, user_id, at)
  })
}

fn are_deductions_covered(before: State, after: State) -> Bool {
  after.deductions.all_changes(before.deductions, (key, _, _) => {
    award = filed_at(after, key)?.saved.award else return false
    made = deductions_on(after, key)
    made.all(it => it.amount >= 0.00)
      and made.sum(it => it.amount) <= award.amount
      and made.sum(it => minutes_in(it.minutes)) <= award.minutes
  })
}

fn are_repayments_kept(before: State, after: State, user_id: Str, at: Moment) -> Bool {
  after.repayments.all_changes(before.repayments, (group_id, _, now) => {
    later = repayments_by(after, group_id)
    made = later.last() else return false
    now?.owner == group_id
      and adds_one(repayments_by(before, group_id), later)
      and made.amount >= 0.01
      and not is_blank(made.note)
      and made.by == user_id
      and made.at == at
  })
}

// An item can only go into a run as that's made, and has to exist by then.
fn are_runs_kept(before: State, after: State) -> Bool {
  after.runs.all_old_rows(before.runs, _ => false)
    and after.paid.all_changes(before.paid, (key, was, now) => {
      stored = now else return false
      Paid { item, run } = opened(stored)
      was is none
        and key == item.key(stored.owner)
        and has_item(before, stored.owner, item)
        and after.runs.has(run)
        and not before.runs.has(run)
    })
}

pub spec fn State.has_item(self, group_id: Str, item: ItemId) -> Bool {
  match item {
    :accepted(number) => @claim_at((group_id, number))?.award is not none
    :deduction(number, index) => 0 <= index < @deductions_at((group_id, number)).size
    :repayment(index) => 0 <= index < @repayments_at(group_id).size
  }
}

fn has_item(db: State, group_id: Str, item: ItemId) -> Bool {
  claim result == db.has_item(group_id, item)

  match item {
    :accepted(number) => filed_at(db, (group_id, number))?.saved.award is not none
    :deduction(number, index) => 0 <= index < deductions_on(db, (group_id, number)).size
    :repayment(index) => 0 <= index < repayments_by(db, group_id).size
  }
}

fn are_runs_signed(before: State, after: State, user_id: Str, at: Moment) -> Bool {
  after.runs.all_changes(before.runs, (number, _, now) => {
    number == before.runs.size() + 1 and now?.by == user_id and now?.at == at
  })
}
