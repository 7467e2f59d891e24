// The registrar's answer to a claim that has been handed in.
import calls { Seen }
import server/backend { Tx, User }
import server/private_rows { Private }
import ../share/money { Money }
import ../share/tally { Tally }
import ../share/words { Reason }
import ./access
import ./assessment
import ./claim_row { Assessment, Claim, Step }
import ./claims { Version, version_of }
import ./state { State }

// All that an acceptance rests on. If a correction, a new rate or another acceptance has changed
// any of it since the registrar looked, they're asked to look again.
pub data Offer { version: Version, tallies: List<Tally>, amount: Money }

pub fn offer_of(version: Version, assessed: Assessment) -> Offer {
  Offer { version, tallies: assessed.tallies, amount: assessed.amount }
}

export mutation accept(user: User, edit db: State, edit tx: Tx, seen: Seen<Offer>) {
  id = seen.value.version.id
  var saved = access.claim_for(db, user, id.key(), :accept)
  award = assessment.assess(db, user, id.group_id, saved)
  seen.check_unchanged(
    offer_of(version_of(id.key(), saved), award),
    "This claim's minutes or amount have changed since you saw it. Check them, and press again.",
  )
  if award.minutes == 0 {
    fail calls.invalid("None of this claim's minutes are eligible, so return it instead.")
  }

  saved.history.push(Step { status: :accepted, by: user.id, at: tx.now })
  db.claims.put(id.key(), Private(id.group_id, Claim { ..saved, status: :accepted, award }))
}

export mutation send_back(
  user: User,
  edit db: State,
  edit tx: Tx,
  seen: Seen<Version>,
  reason: Reason,
) {
  id = seen.value.id
  var saved = access.claim_for(db, user, id.key(), :send_back)
  seen.check_unchanged(version_of(id.key(), saved))
  saved.status = :returned
  saved.history.push(Step { status: :returned, by: user.id, at: tx.now, comment: reason })
  db.claims.put(id.key(), Private(id.group_id, saved))
}
