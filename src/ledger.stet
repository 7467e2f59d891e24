// Every claim that someone may see, as a list or as a spreadsheet.
import csv
import time { Date }
import server/backend { Request, User }
import server/http
import server/sheets
import ../share/money { Currency, Money }
import ../share/status { Status }
import ../share/tally { Tally }
import ./access
import ./assessment
import ./balances { Progress }
import ./claim_row { Claim, ClaimKey }
import ./claims { ClaimId }
import ./flags { Stage }
import ./state { database, State }

// `since` is when it got its status. The figures are an estimate until it's accepted.
pub data Line {
  id: ClaimId,
  group_name: Text,
  date: Date,
  names: List<Text>,
  status: Status,
  since: Moment?,
  flag: Stage?,
  minutes: Int,
  amount: Money,
  deducted: Money,
  progress: Progress?,
}

pub data Ledger { lines: List<Line>, currency: Currency }

// Whether the line is about a claim that this user may see, and has its status and the flag that's
// due. An accepted claim's has the figures that it was accepted with, what has been deducted from
// it, and whether it's unpaid, held or paid.
spec fn is_true(db: State, user: User, line: Line) -> Bool {
  saved = access.visible_at(db, user, line.id.key()) else return false
  line.date == saved.date
    and line.status == saved.status
    and line.flag == flags.stage_due(db, user, line.id.key(), saved)
    and if saved.award is some(award) {
      line.minutes == award.minutes
        and line.amount == award.amount
        and line.deducted.units
          == access.deductions_at(db, user, line.id.key()).sum(it => it.amount.units)
        and line.progress
          == balances.progress_at(db, user, line.id.group_id, :accepted(line.id.number))
    } else {
      line.progress is none
    }
}

export query list(user: User, db: State) -> Ledger {
  claim succeeds and every line in result.lines { is_true(db, user, line) }

  // No claim is left out, so no flag is.
  claim succeeds and every key: ClaimKey {
    if access.visible_at(db, user, key) is some(saved)
        and saved.status is not :discarded
        and db.claims.row(key)?.owner == key.0 {
      any line in result.lines { line.id.key() == key }
    }
  }

  Ledger { lines: lines_for(db, user, access.claims(db, user)), currency: db.terms.currency }
}

export query on_day(user: User, db: State, date: Date) -> Ledger {
  claim succeeds and every line in result.lines { is_true(db, user, line) and line.date == date }

  lines = lines_for(db, user, access.claims_on(db, user, date))
  Ledger { lines, currency: db.terms.currency }
}

pub fn lines_for(db: State, user: User, found: [(ClaimKey, Claim)]) -> List<Line> {
  proved require every (key, saved) in found {
    identical(access.visible_at(db, user, key), some(saved))
  }

  claim every line in result {
    is_true(db, user, line) and any (_, saved) in found { saved.date == line.date }
  }

  claim every (key, saved) in found {
    if saved.status is not :discarded {
      any line in result { line.id.key() == key }
    }
  }

  found
    .filter(((_, saved)) => saved.status is not :discarded)
    .map(((key, saved)) => line_for(db, user, key, saved))
}

pub fn line_for(db: State, user: User, key: ClaimKey, saved: Claim) -> Line {
  claim result.id.key() == key and result.date == saved.date
  claim if identical(access.visible_at(db, user, key), some(saved)) { is_true(db, user, result) }

  // A group can make any number of claims, so if each line read them, it could stall every list.
  claim never uses access.claims
  claim never uses access.claims_on

  (assessed, flag) =
    (assessment.current(db, user, key.0, saved), flags.stage_of(db, user, key, saved))
  Line {
    id: ClaimId.at(key),
    group_name: db.group(key.0).name,
    date: saved.date,
    names: names_on(db, assessed.tallies),
    status: saved.status,
    since: saved.history.last()?.at,
    flag,
    minutes: assessed.minutes,
    amount: assessed.amount,
    deducted: Money.units(access.deductions(db, user, key).sum(it => it.amount.units)),
    progress: balances.claims_progress(db, user, key, saved, flag),
  }
}

// A claim that was accepted before a join may have two tallies for one person.
pub fn names_on(db: State, tallies: [Tally]) -> List<Text> {
  names = tallies.map(tally => Text(db.representative_name(tally.representative_id)))
  Set.of(names).keys()
}

pub fn accepted_sheet(user: User, request: Request) -> http.Response {
  database.read(request, db => {
    var sheet = csv.Writer.for_people(',', [:words, :general, :general, :words])
    sheet.write_row([
      "Group", "Claim", "Hearing day", "Representatives", "Minutes", "Amount", "Currency", "Flag",
      "Deducted", "Run",
    ])

    // Going through `list` puts this under its proofs. Someone may pay from this sheet, so it has
    // no estimates.
    Ledger { lines, currency } = list(user, db) catch _ { panic("it claims to succeed") }
    for line in lines {
      if line.status is :accepted { sheet.write_row(cells(line, currency)) }
    }

    sheets.download("accepted-claims.csv", sheet)
  })
}

fn cells(line: Line, currency: Currency) -> List<Text> {
  [
    line.group_name,
    "{line.id.number}",
    "{line.date}",
    line.names.join(", "),
    "{line.minutes}",
    "{line.amount}",
    currency.code,
    line.flag?.name else "",
    "{line.deducted}",
    if line.progress is some(:paid(run)) { "{run.number}" } else { "" },
  ]
}
