// Paying the groups, in runs, and recording what they pay back.
import calls { Seen }
import csv
import error
import server/backend { Request, Tx, User }
import server/http
import server/private_rows { Private }
import server/sheets
import ../share/money { Currency, Money, Repaid }
import ../share/words { Reason }
import ./access
import ./balances { Balance, Item }
import ./payment_rows { ItemId, Paid, Repayment, Run }
import ./state { database, State }
import ./terms

// What's still to settle with one group, as someone saw it when they pressed a button. An item
// never changes, so its id will do, and thousands then fit in one request.
pub data Outline {
  group_id: Text,
  group_name: Text,
  waiting: List<ItemId>,
  total: Money,
  held: List<ItemId>,
}

// `outlines` has one for each of the `balances` that has anything waiting or held.
pub data Payments { balances: List<Balance>, outlines: List<Outline>, currency: Currency }

export query list(user: User, db: State) -> Payments {
  found = balances.all(db, user)
  unsettled = found.filter(it => not it.is_settled())
  Payments { balances: found, outlines: unsettled.map(outline_of), currency: db.terms.currency }
}

fn outline_of(balance: Balance) -> Outline {
  Balance { group_id, group_name, waiting, total, held, .. } = balance
  (waiting_ids, held_ids) = (waiting.map(it => it.id), held.map(it => it.id))
  Outline { group_id, group_name, waiting: waiting_ids, total, held: held_ids }
}

// Pays every group's next payment, and gives the run's number.
export mutation make_run(
  user: User,
  edit db: State,
  edit tx: Tx,
  seen: Seen<List<Outline>>,
) -> Int {
  access.check_is_registrar(user)
  outlines = list(user, db).outlines
  seen.check_unchanged(
    outlines,
    "The next run has changed since you saw it. Check it, and press again.",
  )
  due = due_in(outlines)
  if due.is_empty() {
    fail calls.invalid("There's nothing to pay, so there can be no run.")
  }

  number = db.runs.size() + 1
  db.runs.insert(number, Run { date: terms.hearing_date(db, tx.now), by: user.id, at: tx.now })
  for (group_id, item) in due {
    db.paid.insert(item.key(group_id), Private(group_id, Paid { item, run: number }))
  }

  number
}

// A group that owes money is left out, with all of its items.
fn due_in(outlines: [Outline]) -> List<(Text, ItemId)> {
  outlines
    .filter(it => it.total >= 0.00)
    .flat_map(it => it.waiting.map(item => (copy it.group_id, item)))
}

export mutation repay(
  user: User,
  edit db: State,
  edit tx: Tx,
  seen: Seen<Outline>,
  amount: Repaid,
  note: Reason,
) {
  access.check_is_registrar(user)
  group_id = seen.value.group_id
  _ = access.group(db, user, group_id)
  outline = outline_of(balances.of_group(db, user, group_id))
  seen.check_unchanged(
    outline,
    "What this group owes has changed since you saw it. Check it, and press again.",
  )
  if outline.total >= 0.00 { fail calls.invalid("{outline.group_name} owes nothing.") }
  if amount > -outline.total {
    fail calls.invalid(
      "{outline.group_name} only owes {-outline.total} {db.terms.currency.code}.",
      field: "amount",
    )
  }

  made = Repayment { amount, note, by: user.id, at: tx.now }
  db.repayments.put(group_id, Private(group_id, access.repayments(db, user, group_id) + [made]))
}

// ## Past runs

pub data Part { key group_id: Text, group_name: Text, items: List<Item>, total: Money }

// `parts` has those of the groups that this user may see, in order of name.
pub data PastRun { run: balances.Run, parts: List<Part>, currency: Currency }

// The answer is the same whether there's no such run, or the user's group wasn't in it.
export query run(user: User, db: State, number: Int) -> PastRun {
  past_run(list(user, db), number)
    else fail calls.not_found("There's no such run, or it isn't yours.")
}

fn past_run(found: Payments, number: Int) -> PastRun? {
  var made: balances.Run? = none, parts = List<Part>()
  for Balance { group_id, group_name, payments, .. } in found.balances {
    payment = payments.first_where(it => it.run.number == number) else continue
    made = payment.run
    parts.push(Part { group_id, group_name, items: payment.items, total: payment.total })
  }

  PastRun { run: try made, parts, currency: found.currency }
}

pub fn run_sheet(user: User, request: Request, number: Int) -> http.Response {
  database.read(request, db => {
    made = run(user, db, number) catch _ { fail error.not_found() }
    var sheet = csv.Writer.for_people(',', [:general, :general, :words])
    sheet.write_row(["Run", "Date", "Group", "Accepted", "Deducted", "Repaid", "Paid", "Currency"])
    for part in made.parts { sheet.write_row(cells(made, part)) }
    sheets.download("run-{number}.csv", sheet)
  })
}

fn cells(made: PastRun, part: Part) -> List<Text> {
  [
    "{made.run.number}",
    "{made.run.date}",
    part.group_name,
    "{part.items.filter(it => it.id is :accepted(_)).sum(it => it.amount)}",
    "{part.items.filter(it => it.id is :deduction(_, _)).sum(it => -it.amount)}",
    "{part.items.filter(it => it.id is :repayment(_)).sum(it => it.amount)}",
    "{part.total}",
    made.currency.code,
  ]
}
