// Paying the groups, in runs, and recording what they pay back.
import calls { Seen }
import csv
import error
import server/backend { Request, Tx, User }
import server/http
import server/private_rows { Private }
import server/sheets
import ../share/money { Currency, Money, Repaid }
import ../share/words { Reason }
import ./access
import ./balances { Balance, Item, cents_at }
import ./payment_rows { ItemId, ItemKey, Paid, Repayment, Run }
import ./state { database, State }
import ./terms

// What's still to settle with one group, as someone saw it when they pressed a button. An item
// never changes, so its id will do, and thousands then fit in one request.
pub data Outline {
  group_id: Text,
  group_name: Text,
  waiting: List<ItemId>,
  total: Money,
  held: List<ItemId>,
}

// `outlines` has one for each of the `balances` that has anything waiting or held.
pub data Payments { balances: List<Balance>, outlines: List<Outline>, currency: Currency }

export query list(user: User, db: State) -> Payments {
  claim succeeds and every it in result.balances {
    balances.is_true(db, user, it) and balances.may_see(db, user, it.group_id)
  }

  // No group that has any item is left out.
  claim succeeds and every group_id: Text {
    every id: ItemId {
      if balances.may_see(db, user, group_id) and cents_at(db, user, group_id, id) is not none {
        any it in result.balances { it.group_id == group_id }
      }
    }
  }

  // What's sent back to make a run is what the screen shows.
  claim succeeds and identical(result.outlines, outlines_of(result.balances))
  claim succeeds and every it in result.outlines { has_whats_waiting(db, user, it) }

  found = balances.all(db, user)
  prove every balance in found {
    every outline: Outline {
      if outlines(outline, balance) { has_whats_waiting(db, user, outline) }
    }
  } by {
    unfold balances.is_true(db, user, balance)
    unfold balances.lists(db, user, balance.group_id, balance.waiting, :unpaid)
  }

  Payments { balances: found, outlines: outlines_of(found), currency: db.terms.currency }
}

fn outlines_of(found: [Balance]) -> List<Outline> {
  claim every it in result {
    any balance in found { outlines(it, balance) }
  }

  claim every balance in found {
    if balance.waiting.size + balance.held.size > 0 {
      any it in result { outlines(it, balance) }
    }
  }

  found.filter(it => not it.is_settled()).map(outline_of)
}

spec fn outlines(outline: Outline, balance: Balance) -> Bool {
  outline.group_id == balance.group_id
    and outline.total == balance.total
    and outline.waiting == balance.waiting.map(it => it.id)
    and outline.held == balance.held.map(it => it.id)
}

spec fn has_whats_waiting(db: State, user: User, outline: Outline) -> Bool {
  every id: ItemId {
    outline.waiting.has(id)
      == (cents_at(db, user, outline.group_id, id) is not none
        and balances.progress_at(db, user, outline.group_id, id) is :unpaid)
  }
}

fn outline_of(balance: Balance) -> Outline {
  claim outlines(result, balance)

  Balance { group_id, group_name, waiting, total, held, .. } = balance
  (waiting_ids, held_ids) = (waiting.map(it => it.id), held.map(it => it.id))
  Outline { group_id, group_name, waiting: waiting_ids, total, held: held_ids }
}

// Pays every group's next payment, and gives the run's number.
export mutation make_run(
  user: User,
  edit db: State,
  edit tx: Tx,
  seen: Seen<List<Outline>>,
) -> Int {
  // It goes through just when a registrar saw the next run as it is, and that isn't empty.
  claim succeeds
    == (user.role >= 1
      and list(user, old db).outlines == seen.value
      and any it in seen.value { it.total.units >= 0 and it.waiting.size > 0 })

  // It takes just the items that they saw waiting, apart from those of a group that owes money.
  claim if succeeds { pays(old db, db, result, due_in(seen.value)) }

  // None of those had been paid or was held.
  claim if succeeds {
    every (group_id, item) in due_in(seen.value) {
      cents_at(old db, user, group_id, item) is not none
        and balances.progress_at(old db, user, group_id, item) is :unpaid
    }
  }

  // The proof of `State.rules` goes by these, and doesn't look inside.
  claim identical(tx, old tx) and identical(db, State { ..old db, runs: db.runs, paid: db.paid })
  claim if succeeds {
    result == (old db).runs.size() + 1
      and db.runs.differs_only_at(old db.runs, result)
      and (old db).runs.row(result) is none
      and db.runs.row(result) is some(made)
      and made.by == user.id
      and made.at == tx.now
      and every (group_id, item) in due_in(seen.value) { (old db).has_item(group_id, item) }
  }

  access.check_is_registrar(user)
  current = list(user, db).outlines
  seen.check_unchanged(
    current,
    "The next run has changed since you saw it. Check it, and press again.",
  )
  due = due_in(current)
  if due.is_empty() {
    fail calls.invalid("There's nothing to pay, so there can be no run.")
  }

  prove every (group_id, item) in due {
    any it in current { it.group_id == group_id and it.waiting.has(item) }
  }

  prove every (group_id, item) in due {
    cents_at(db, user, group_id, item) is not none
      and balances.progress_at(db, user, group_id, item) is :unpaid
  }

  prove every (group_id, item) in due { db.has_item(group_id, item) } by {
    unfold cents_at(db, user, group_id, item)
  }

  prove identical(due, due_in(seen.value))
  number = db.runs.size() + 1
  db.runs.insert(number, Run { date: terms.hearing_date(db, tx.now), by: user.id, at: tx.now })
  mark_paid(edit db, number, due)
  number
}

// Whether each of these items has been put in this run, and no other item has changed runs.
spec fn pays(before: State, after: State, run: Int, due: [(Text, ItemId)]) -> Bool {
  are_paid = every (group_id, item) in due {
    before.paid.row(item.key(group_id)) is none
      and identical(after.paid.row(item.key(group_id)), some(Private(group_id, Paid { item, run })))
  }

  are_paid and every key: ItemKey {
    identical(after.paid.row(key), before.paid.row(key))
      or any (group_id, item) in due { key == item.key(group_id) }
  }
}

fn mark_paid(edit db: State, run: Int, due: [(Text, ItemId)]) {
  claim identical(db, State { ..old db, paid: db.paid }) and pays(old db, db, run, due)

  for done, (group_id, item) in due {
    invariant identical(db, State { ..old db, paid: db.paid })
      and pays(old db, db, run, due[..done])

    db.paid.insert(item.key(group_id), Private(group_id, Paid { item, run }))
  }
}

// A group that owes money is left out, with all of its items.
fn due_in(shown: [Outline]) -> List<(Text, ItemId)> {
  claim every group_id: Text {
    every item: ItemId {
      result.has((group_id, item)) == any it in shown {
        it.group_id == group_id and it.total.units >= 0 and it.waiting.has(item)
      }
    }
  }

  claim result.is_empty() == every it in shown { it.total.units < 0 or it.waiting.is_empty() }

  shown
    .filter(it => it.total >= 0.00)
    .flat_map(it => it.waiting.map(item => (copy it.group_id, item)))
}

export mutation repay(
  user: User,
  edit db: State,
  edit tx: Tx,
  seen: Seen<Outline>,
  amount: Repaid,
  note: Reason,
) {
  spec payer_id = seen.value.group_id

  // It goes through just when a registrar saw the group's items as they are, and it owes that much.
  claim succeeds
    == (user.role >= 1
      and (old db).groups.row(payer_id) is not none
      and outline_of(balances.of_group(old db, user, payer_id)) == seen.value
      and amount.units <= -seen.value.total.units)

  claim if succeeds {
    access.repayments_at(db, user, payer_id)
      == access.repayments_at(old db, user, payer_id)
        + [Repayment { amount, note, by: user.id, at: tx.now }]
  }

  access.check_is_registrar(user)
  group_id = seen.value.group_id
  _ = access.group(db, user, group_id)
  outline = outline_of(balances.of_group(db, user, group_id))
  seen.check_unchanged(
    outline,
    "What this group owes has changed since you saw it. Check it, and press again.",
  )
  if outline.total >= 0.00 { fail calls.invalid("{outline.group_name} owes nothing.") }
  if amount > -outline.total {
    fail calls.invalid(
      "{outline.group_name} only owes {-outline.total} {db.terms.currency.code}.",
      field: "amount",
    )
  }

  made = Repayment { amount, note, by: user.id, at: tx.now }
  db.repayments.put(group_id, Private(group_id, access.repayments(db, user, group_id) + [made]))
}

// ## Past runs

pub data Part { key group_id: Text, group_name: Text, items: List<Item>, total: Money }

// `parts` has those of the groups that this user may see, in order of name.
pub data PastRun { run: balances.Run, parts: List<Part>, currency: Currency }

// The answer is the same whether there's no such run, or the user's group wasn't in it.
export query run(user: User, db: State, number: Int) -> PastRun {
  past_run(list(user, db), number)
    else fail calls.not_found("There's no such run, or it isn't yours.")
}

fn past_run(found: Payments, number: Int) -> PastRun? {
  var made: balances.Run? = none, parts = List<Part>()
  for Balance { group_id, group_name, payments, .. } in found.balances {
    payment = payments.first_where(it => it.run.number == number) else continue
    made = payment.run
    parts.push(Part { group_id, group_name, items: payment.items, total: payment.total })
  }

  PastRun { run: try made, parts, currency: found.currency }
}

pub fn run_sheet(user: User, request: Request, number: Int) -> http.Response {
  database.read(request, db => {
    made = run(user, db, number) catch _ { fail error.not_found() }
    var sheet = csv.Writer.for_people(',', [:general, :general, :words])
    sheet.write_row(["Run", "Date", "Group", "Accepted", "Deducted", "Repaid", "Paid", "Currency"])
    for part in made.parts { sheet.write_row(cells(made, part)) }
    sheets.download("run-{number}.csv", sheet)
  })
}

fn cells(made: PastRun, part: Part) -> List<Text> {
  [
    "{made.run.number}",
    "{made.run.date}",
    part.group_name,
    "{part.items.filter(it => it.id is :accepted(_)).sum(it => it.amount)}",
    "{part.items.filter(it => it.id is :deduction(_, _)).sum(it => -it.amount)}",
    "{part.items.filter(it => it.id is :repayment(_)).sum(it => it.amount)}",
    "{part.total}",
    made.currency.code,
  ]
}
