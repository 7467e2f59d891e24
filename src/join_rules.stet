// What a join has to flag, and the tests behind the two rules on joins in `State.rules`.
part of state

// Whether the claim under `key` counts this minute for this entry, and an earlier count of the same
// person's has it too, on that claim or another.
pub spec fn State.is_doubled(self, key: ClaimKey, id: Str, minute: Int) -> Bool {
  opaque

  saved = @claim_at(key) else return false
  @counts_at(key, id, minute) and any other_key: ClaimKey {
    any other_id: Text {
      @claim_at(other_key) is some(other)
        and @person_at(other_id) == @person_at(id)
        and other.date == saved.date
        and @counts_at(other_key, other_id, minute)
        and place_at(other_key, other, other_id) < place_at(key, saved, id)
    }
  }
}

// Whether this is one of the person's doubled minutes, and no join has flagged it.
pub spec fn State.lacks_flag(self, person_id: Str, key: ClaimKey, id: Str, minute: Int) -> Bool {
  @person_at(id) == person_id
    and @is_doubled(key, id, minute)
    and not is_flagged(@doublings_at(key), id, minute)
}

pub spec fn State.lacks_any_flag(self, person_id: Str, key: ClaimKey) -> Bool {
  opaque

  any id: Text {
    any minute: Int { @lacks_flag(person_id, key, id, minute) }
  }
}

pub spec fn State.has_all_flags(self, person_id: Str) -> Bool {
  opaque

  @representatives.row(person_id) is not none
    and every key: ClaimKey { not @lacks_any_flag(person_id, key) }
}

// What that means for the money: of any two counts of one person's minute, at least one is flagged.
pub proof fn no_minute_is_kept_twice(
  db: State,
  one: (ClaimKey, Text),
  other: (ClaimKey, Text),
  minute: Int,
) {
  require db.has_all_flags(db.person_at(one.1)) and db.person_at(one.1) == db.person_at(other.1)
  require one != other
  require db.claim_at(one.0) is some(a)
    and db.claim_at(other.0) is some(b)
    and a.date == b.date
    and db.counts_at(one.0, one.1, minute)
    and db.counts_at(other.0, other.1, minute)
  claim is_flagged(db.doublings_at(one.0), one.1, minute)
    or is_flagged(db.doublings_at(other.0), other.1, minute)
}

// Whether these are claims as they're saved, and leave out none that's accepted.
pub spec fn State.is_filed_in(self, claims: [Filed]) -> Bool {
  are_saved = every it in claims {
    identical(@claim_at(it.key), some(it.saved))
      and identical(it.doublings, @doublings_at(it.key))
      and identical(it.deductions, @deductions_at(it.key))
  }

  are_saved and every key: ClaimKey {
    if @claim_at(key)?.award is not none {
      any it in claims { it.key == key }
    }
  }
}

// The person's minutes that lack a flag. A join and its rule each read the claims in their own way.
pub fn State.findings(self, claims: [Filed], person_id: Str) -> List<Finding> {
  proved require @is_filed_in(claims) and @representatives.row(person_id) is not none
  claim every key: ClaimKey {
    (any it in result { it.key == key }) == @lacks_any_flag(person_id, key)
  }

  claim every key: ClaimKey {
    every id: Text {
      every minute: Int {
        doubles.is_found(result, key, id, minute) == @lacks_flag(person_id, key, id, minute)
      }
    }
  }

  ids = @entries_of(person_id)
  prove every id: Text { ids.has(id) == (@person_at(id) == person_id) }
  prove every own in claims {
    every id: Text {
      every minute: Int {
        needs_flag(claims, ids, own, id, minute) == @lacks_flag(person_id, own.key, id, minute)
      }
    }
  }

  found = doubles.findings(claims, ids)
  prove every it in found {
    doubles.is_found(found, it.key, it.minutes[0].representative_id, it.minutes[0].span.from)
  }

  found
}

// ## The rules

fn are_joins_kept(before: State, after: State, user_id: Str, at: Moment) -> Bool {
  stay_joined = after.representatives.all_changes(before.representatives, (_, was, now) => {
    was?.joined_to is not some(kept_id) or now?.joined_to == after.person(kept_id)
  })

  stay_joined and after.doublings.all_changes(before.doublings, (key, _, now) => {
    now?.owner == key.0
      and claim_rules.adds_doublings(
        doublings_on(before, key),
        doublings_on(after, key),
        user_id,
        at,
      )
  })
}

// An entry that was already joined only moves with the one that it was joined to.
fn are_doubles_flagged(before: State, after: State) -> Bool {
  after.representatives.all_changes(before.representatives, (_, was, now) => {
    kept_id = now?.joined_to else return true
    was?.joined_to is not none or is_all_flagged(after, kept_id)
  })
}

fn is_all_flagged(db: State, person_id: Str) -> Bool {
  claim result == db.has_all_flags(person_id)

  if not db.representatives.has(person_id) { return false }
  claims = db.claims.all().keys().map(key => filed_at(db, key) else panic("it was just listed"))
  db.findings(claims, person_id).is_empty()
}
