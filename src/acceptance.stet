// For proofs only: what it means to accept a claim fairly. `decisions.accept` and `batches.accept`
// both claim `is_fair`, and the rest of this file spells out its parts.
import time { Date }
import server/backend { User }
import ../share/eligibility { is_eligible }
import ../share/money { worth }
import ../share/tally { counts, repeats, repeats_a_minute, total_minutes }
import ./claim_row { Assessment, Claim, ClaimKey, Visit, was_there }
import ./claim_rules
import ./state { State, counts_ahead }

// Whether a change has accepted the claim under `key` as it should. It may accept others too.
pub spec fn is_fair(before: State, after: State, key: ClaimKey, user: User, at: Moment) -> Bool {
  was = before.claim_at(key) else return false
  now = after.claim_at(key) else return false
  award = now.award else return false
  is_properly_decided = user.role >= 1
    and after.claims.row(key)?.owner == key.0
    and claim_rules.is_decision(was, now, user.id)
    and claim_rules.keeps_history(was, now, user.id, at)

  // These two are the rule on which minutes it gets, and for how much.
  has_its_due = is_assessed(before, key.0, now.date, now.visits, award)
    and is_in_turn(before, after, now, award)

  // This is the harm that the rule is there to prevent, so it's stated without the rule's help.
  pays_twice = repeats_a_minute(award.tallies) or shares_a_minute(after, key, now.date)

  is_properly_decided and has_its_due and not pays_twice
}

// All that has to be true of the figures that a claim is accepted with, whatever other claims
// count.
pub spec fn is_assessed(
  db: State,
  group_id: Str,
  date: Date,
  visits: [Visit],
  award: Assessment,
) -> Bool {
  opaque

  // Each minute that's attended and eligible either counts, or says that it has been counted.
  has_exact_marks = every id: Text {
    every minute: Int {
      (counts(award.tallies, id, minute) or repeats(award.tallies, id, minute))
        == (attended(db, visits, id, minute) and is_eligible(award.basis.entitlement(), minute))
    }
  }

  // Someone whose names have been joined is only counted under the one that was kept.
  has_one_id_each = every id: Text {
    every minute: Int {
      db.person_at(id) == id or not counts(award.tallies, id, minute)
    }
  }

  has_everyone = every visit in visits {
    any tally in award.tallies {
      tally.representative_id == db.person_at(visit.representative_id)
    }
  }

  award.basis == db.basis(group_id, date)
    and has_exact_marks
    and has_one_id_each
    and has_everyone
    and not repeats_a_minute(award.tallies)
    and award.minutes == total_minutes(award.tallies)
    and award.minutes >= 0
    and award.hourly_rate == db.terms.hourly_rate
    and award.amount == worth(award.minutes, award.hourly_rate)
}

// Whether these lines have this person at this minute, under any of their names.
pub spec fn attended(db: State, visits: [Visit], person_id: Str, minute: Int) -> Bool {
  opaque

  any id: Text {
    db.person_at(id) == person_id and was_there(visits, id, minute)
  }
}

// Whether the award leaves out just the minutes that are taken. A minute is taken if it counted for
// that person before the change, or if the change gives it to a claim whose turn is earlier.
pub spec fn is_in_turn(before: State, after: State, saved: Claim, award: Assessment) -> Bool {
  opaque

  every id: Text {
    every minute: Int {
      is_taken = before.counts_for_person(saved.date, id, minute)
        or any key: ClaimKey { counts_ahead(before, after, key, saved, id, minute) }
      award.allows_for(is_taken, id, minute)
    }
  }
}

// Whether another of this day's claims counts a minute that the one under `key` does.
pub spec fn shares_a_minute(db: State, key: ClaimKey, date: Date) -> Bool {
  opaque

  any other_key: ClaimKey {
    other_key != key and db.claim_at(other_key)?.date == date and any id: Text {
      any minute: Int {
        db.counts_at(key, id, minute) and db.counts_at(other_key, id, minute)
      }
    }
  }
}
