// The terms that claims are checked against. Everyone sees them, and the registrar sets them.
import calls { Edit }
import time { Date }
import tzdata
import server/backend { Now, User }
import ../share/clock { Span, clock_text, minute_of }
import ../share/words { checked_name }
import ./access
import ./state { State, Terms }

export query current(_: User, db: State) -> Terms { db.terms }

export query today(_: User, now: Now, db: State) -> Date { hearing_date(db, now) }

export query time_zones(_: User) -> List<Text> { tzdata.names() }

// allow(mass-assignment): every one of the terms is the registrar's to set.
export mutation change(user: User, edit db: State, change: Edit<Terms>) -> Terms {
  access.check_is_registrar(user)
  edited = change.over(db.terms)
  terms = Terms { ..edited, title: checked_name(edited.title, field: "title") }
  if tzdata.load(terms.time_zone) is none {
    fail calls.invalid("Choose a time zone from the list.", field: "time_zone")
  }

  if terms.currency != db.terms.currency
      and access.claims(db, user).any(((_, it)) => it.status is :accepted) {
    fail calls.invalid(
      "Claims have been accepted in {db.terms.currency.code}, so the currency can't change.",
      field: "currency",
    )
  }

  db.terms = terms
  terms
}

// Nobody can record or claim a time that's still to come.
pub fn check_has_passed(db: State, now: Moment, date: Date, span: Span) {
  (today, minute) = hearing_clock(db, now)
  if date > today or (date == today and span.to > minute) {
    fail calls.invalid(
      "That time hasn't come yet. It's {clock_text(minute)} on {today} at the hearing ({db.terms.time_zone})."
    )
  }
}

pub fn hearing_date(db: State, now: Moment) -> Date { hearing_clock(db, now).0 }

fn hearing_clock(db: State, now: Moment) -> (Date, Int) {
  zone = tzdata.load(db.terms.time_zone) else panic("only a known time zone is saved")
  local = zone.to_local(now)
  (local.date, minute_of(local.time))
}
