// Every claim that someone may see, as a list or as a spreadsheet.
import csv
import time { Date }
import server/backend { Request, User }
import server/http
import server/sheets
import ../share/money { Currency, Money }
import ../share/status { Status }
import ./access
import ./assessment
import ./claim_row { Claim, ClaimKey }
import ./claims { ClaimId }
import ./flags { Stage }
import ./state { database, State }

// `since` is when it got its status. The figures are an estimate until it's accepted.
pub data Line {
  id: ClaimId,
  group_name: Text,
  date: Date,
  names: List<Text>,
  status: Status,
  since: Moment?,
  flag: Stage?,
  minutes: Int,
  amount: Money,
}

pub data Ledger { lines: List<Line>, currency: Currency }

export query list(user: User, db: State) -> Ledger {
  Ledger { lines: lines_for(db, user, access.claims(db, user)), currency: db.terms.currency }
}

export query on_day(user: User, db: State, date: Date) -> Ledger {
  lines = lines_for(db, user, access.claims_on(db, user, date))
  Ledger { lines, currency: db.terms.currency }
}

fn lines_for(db: State, user: User, found: [(ClaimKey, Claim)]) -> List<Line> {
  found
    .filter(((_, saved)) => saved.status is not :discarded)
    .map(((key, saved)) => line_for(db, user, key, saved))
}

fn line_for(db: State, user: User, key: ClaimKey, saved: Claim) -> Line {
  assessed = assessment.current(db, user, key.0, saved)
  Line {
    id: ClaimId.at(key),
    group_name: db.group(key.0).name,
    date: saved.date,
    names: assessed.tallies.map(tally => Text(db.representative_name(tally.representative_id))),
    status: saved.status,
    since: saved.history.last()?.at,
    flag: flags.stage_of(db, user, key, saved),
    minutes: assessed.minutes,
    amount: assessed.amount,
  }
}

// Someone may pay from this sheet, so it has no estimates.
pub fn accepted_sheet(user: User, request: Request) -> http.Response {
  database.read(request, db => {
    var sheet = csv.Writer.for_people(',', [:words, :general, :general, :words])
    sheet.write_row([
      "Group", "Claim", "Hearing day", "Representatives", "Minutes", "Amount", "Currency", "Flag",
    ])
    for line in lines_for(db, user, access.claims(db, user)) {
      if line.status is :accepted { sheet.write_row(cells(line, db.terms.currency)) }
    }

    sheets.download("accepted-claims.csv", sheet)
  })
}

fn cells(line: Line, currency: Currency) -> List<Text> {
  [
    line.group_name,
    "{line.id.number}",
    "{line.date}",
    line.names.join(", "),
    "{line.minutes}",
    "{line.amount}",
    currency.code,
    line.flag?.name else "",
  ]
}
