// Which minutes already count on accepted claims. The store's rules work that out here, and the
// exports do so in assessment.stet, so that a slip in one isn't in both.
//
// An *entry* is one name in the register, and a *person* is all the entries that have been joined.
part of state

// ## What it means, for proofs only

// Whether the claim under this key was accepted for this minute, and it hasn't been deducted there.
pub spec fn State.counts_at(self, key: ClaimKey, id: Str, minute: Int) -> Bool {
  opaque

  @claim_at(key) is some(saved)
    and saved.counts(id, minute)
    and not is_deducted(@deductions_at(key), id, minute)
}

// Whether any group's accepted claim counts this minute for this entry.
pub spec fn State.counts_for_entry(self, date: Date, id: Str, minute: Int) -> Bool {
  opaque

  any key: ClaimKey { @claim_at(key)?.date == date and @counts_at(key, id, minute) }
}

// Whether any group's accepted claim counts this minute for this person, under any of their names.
pub spec fn State.counts_for_person(self, date: Date, person_id: Str, minute: Int) -> Bool {
  opaque

  any id: Text {
    @person_at(id) == person_id and @counts_for_entry(date, id, minute)
  }
}

// Whether the change has accepted the claim under `key` for this minute, before `saved`'s turn.
pub spec fn counts_ahead(
  before: State,
  after: State,
  key: ClaimKey,
  saved: Claim,
  id: Str,
  minute: Int,
) -> Bool {
  opaque

  before.claim_at(key)?.award is none
    and after.claim_at(key) is some(other)
    and other.date == saved.date
    and other.turn < saved.turn
    and other.counts(id, minute)
}

// ## Working it out

fn minutes_on_claim(db: State, key: ClaimKey) -> List<Presence> {
  claim every id: Text {
    every minute: Int {
      is_present(result, id, minute) == db.counts_at(key, id, minute)
    }
  }

  filed_at(db, key)?.counted() else []
}

// Has each of these entries' minutes that still counts on any group's accepted claim for this day.
fn minutes_of_entries(db: State, date: Date, ids: [Text]) -> List<Presence> {
  claim every id in ids {
    every minute: Int {
      is_present(result, id, minute) == db.counts_for_entry(date, id, minute)
    }
  }

  keys = claims_with_any_entry(db, date, ids)
  var counted = List<Presence>()
  for done, key in keys {
    invariant every id: Text {
      every minute: Int {
        is_present(counted, id, minute) == any i in 0..done { db.counts_at(keys[i], id, minute) }
      }
    }

    counted.append(minutes_on_claim(db, key))
  }

  counted
}

// Has each minute of this day that counts for one of these people, under any of their names.
fn minutes_of_people(db: State, date: Date, ids: [Text]) -> List<Presence> {
  claim every id in ids {
    every minute: Int {
      is_present(result, id, minute) == db.counts_for_person(date, id, minute)
    }
  }

  db.by_person(minutes_of_entries(db, date, entries_of_people(db, ids)))
}

// Has none unless the change accepts the claim under `key`, and ahead of `saved`.
fn minutes_if_ahead(before: State, after: State, key: ClaimKey, saved: Claim) -> List<Presence> {
  claim every id: Text {
    every minute: Int {
      is_present(result, id, minute) == counts_ahead(before, after, key, saved, id, minute)
    }
  }

  if before.claims.get(key) is some(was) and opened(was).award is not none { return [] }
  other = opened(after.claims.get(key) else return [])
  if other.date != saved.date or other.turn >= saved.turn { return [] }
  other.award?.counted() else []
}

// Has each of these people's minutes that the change gives to a claim ahead of `saved`.
fn minutes_in_earlier_turns(
  before: State,
  after: State,
  saved: Claim,
  ids: [Text],
) -> List<Presence> {
  claim every id in ids {
    every minute: Int {
      is_present(result, id, minute)
        == any key: ClaimKey { counts_ahead(before, after, key, saved, id, minute) }
    }
  }

  keys = claims_with_any_entry(after, saved.date, ids)
  prove every id in ids {
    every minute: Int {
      every key: ClaimKey {
        if counts_ahead(before, after, key, saved, id, minute) { keys.has(key) }
      }
    }
  }

  var counted = List<Presence>()
  for done, key in keys {
    invariant every id: Text {
      every minute: Int {
        is_present(counted, id, minute)
          == any i in 0..done { counts_ahead(before, after, keys[i], saved, id, minute) }
      }
    }

    counted.append(minutes_if_ahead(before, after, key, saved))
  }

  counted
}

// ## Finding the claims and the entries

// The day's accepted claims that have any of these entries. One change can accept hundreds of
// claims, so a rule on each of them mustn't read all the rest.
fn claims_with_any_entry(db: State, date: Date, ids: [Text]) -> List<ClaimKey> {
  claim every key: ClaimKey {
    result.has(key)
      == (db.claim_at(key) is some(it)
        and it.date == date
        and any id in ids { it.awarded_ids().has(id) })
  }

  Set.of(ids.flat_map(id => claims_with_entry(db, date, id))).keys()
}

fn claims_with_entry(db: State, date: Date, id: Text) -> List<ClaimKey> {
  claim every key: ClaimKey {
    result.has(key)
      == (db.claim_at(key) is some(it) and it.date == date and it.awarded_ids().has(id))
  }

  db.claims.all_with_key(it => it.awarded, (date, id)).keys()
}

// These people's ids, and every entry that has been joined to one of them.
fn entries_of_people(db: State, ids: [Text]) -> List<Text> {
  claim every id: Text {
    if ids.has(db.person_at(id)) { result.has(id) }
  }

  ids + ids.flat_map(id => entries_joined_to(db, id))
}

fn entries_joined_to(db: State, kept_id: Str) -> List<Text> {
  claim every id: Text {
    result.has(id) == (db.representatives.row(id)?.joined_to == kept_id)
  }

  db.representatives.all_with_key(it => it.joined_to, kept_id).keys()
}
