// What a group needs to fill in a claim for one day, and to see its minutes marked as it types.
import time { Date }
import server/backend { User }
import ../share/eligibility { Entitlement, Stretch }
import ../share/money { Currency, Rate }
import ../share/tally { Presence }
import ./access
import ./assessment
import ./state { State }
import ./statements { Attendee }
import ./timetable { Heard }

pub data Worksheet {
  heard: List<Heard>,
  funded_ids: List<Text>,
  entitlement: Entitlement,
  taken: List<Presence>,
  roster: List<Attendee>,
  hourly_rate: Rate,
  currency: Currency,
}

export query for_day(user: User, db: State, date: Date) -> Worksheet {
  group_id = access.claiming_group_id(db, user)
  group = db.group(group_id)
  Worksheet {
    heard: timetable.heard_on(db, date),
    funded_ids: group.topic_ids,
    entitlement: db.basis(group_id, date).entitlement(),
    taken: assessment.taken_on(db, user, date),
    roster: group.representative_ids.map(id => Attendee {
      id,
      name: db.representative_name(id),
      is_listed: true,
    }),
    hourly_rate: db.terms.hourly_rate,
    currency: db.terms.currency,
  }
}

// What one representative could claim on a day, if they were there throughout.
pub data ClaimableDay { key date: Date, stretches: List<Stretch> }

// The days when any of the group's topics was heard, newest first.
export query claimable_days(user: User, db: State) -> List<ClaimableDay> {
  group_id = access.claiming_group_id(db, user)
  timetable.dates(db)
    .map(date => ClaimableDay {
      date,
      stretches: db.basis(group_id, date).entitlement().claimable(),
    })
    .filter(day => not day.stretches.is_empty())
}
