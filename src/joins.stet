// Joining two entries in the register that turn out to be one person. No claim is rewritten, since
// an accepted one can't be, so whatever reads a claim asks `State.person` who it names.
import calls { Seen }
import server/backend { Tx, User }
import server/private_rows { Private }
import ../share/tally { minutes_in }
import ../share/words { SavedName, is_blank }
import ./access
import ./claim_row { ClaimKey, Doubling, Filed, is_flagged }
import ./claim_rules
import ./doubles { is_found }
import ./representatives
import ./state { Group, Representative, State }

pub data Person { id: Text, name: SavedName, group_names: List<Text> }

// What a registrar confirms. The name that stays is `kept`'s, and `minutes` is how many accepted
// minutes the join will flag as counted twice.
pub data Proposal { renamed: Person, kept: Person, minutes: Int }

// Gives none unless `id` is one person in the register, and `name` is another's. That name
// would stay, so it can't be a blank one.
export query proposal(user: User, db: State, id: Text, name: SavedName) -> Proposal? {
  access.check_is_registrar(user)
  (renamed, kept_id) = (try db.representatives.get(id), try representatives.id_named(db, name))
  if renamed.joined_to is not none or kept_id == id or is_blank(name) { return none }
  found = doubles.findings(filed_claims(db, user), db.entries_of(id) + db.entries_of(kept_id))
  minutes = found.sum(finding => minutes_in(finding.minutes))
  Proposal { renamed: shown(db, id), kept: shown(db, kept_id), minutes }
}

fn shown(db: State, id: Str) -> Person {
  group_names = names_of_those_listing(db.groups.all().values(), id)
  Person { id, name: db.representative_name(id), group_names }
}

fn names_of_those_listing(groups: [Group], id: Str) -> List<Text> {
  groups.filter(group => group.representative_ids.has(id)).map(group => Text(group.name))
}

// Every claim that this user may see.
pub fn filed_claims(db: State, user: User) -> List<Filed> {
  claim if user.role >= 1 { db.is_filed_in(result) }

  access.claims(db, user).map(((key, saved)) => access.filed(db, user, key, saved))
}

const look_again = "Something about these two has changed since you saw it. Look again."

export mutation join(user: User, edit db: State, edit tx: Tx, seen: Seen<Proposal>) {
  spec renamed_id = seen.value.renamed.id
  spec kept_id = seen.value.kept.id

  // It goes through just when a registrar saw it as it is now.
  claim succeeds
    == (user.role >= 1 and proposal(user, old db, renamed_id, seen.value.kept.name) == seen.value)

  // It makes one person of just those two, under a name that isn't blank, and touches no claim.
  claim if succeeds { not is_blank(seen.value.kept.name) }
  claim if succeeds { are_joined(old db, db, renamed_id, kept_id) }
  claim identical(tx, old tx) and identical(db, State {
    ..old db,
    representatives: db.representatives,
    groups: db.groups,
    doublings: db.doublings,
  })

  claim every id: Text { db.groups.row(id)?.name == (old db).groups.row(id)?.name }

  // It flags each of their counts that an earlier one has too, and nothing else.
  claim if succeeds {
    flags_doubles(State { ..db, doublings: (old db).doublings }, db, kept_id, user.id, tx.now)
  }

  claim if succeeds { db.has_all_flags(kept_id) }

  current = proposal(user, db, seen.value.renamed.id, seen.value.kept.name)
    else fail calls.invalid(look_again)
  seen.check_unchanged(current, look_again)
  join_entries(edit db, current.renamed.id, current.kept.id)
  join_listings(edit db, current.renamed.id, current.kept.id)
  flag_doubles(edit db, user, tx.now, current.kept.id)
}

spec fn are_joined(before: State, after: State, renamed_id: Str, kept_id: Str) -> Bool {
  before.representatives.row(renamed_id) is some(renamed)
    and renamed.joined_to is none
    and before.representatives.row(kept_id) is some(kept)
    and kept.joined_to is none
    and renamed_id != kept_id
    and every id: Text {
      was = before.representatives.row(id)
      if was is some(entry) and before.person_at(id) == renamed_id {
        after.representatives.row(id) == Representative { ..entry, joined_to: Text(kept_id) }
      } else {
        after.representatives.row(id) == was
      }
    }
}

// Whatever was joined to `renamed_id` goes with it, so no entry is over a step from its person.
fn join_entries(edit db: State, renamed_id: Str, kept_id: Str) {
  proved require db.representatives.row(renamed_id) is some(renamed) and renamed.joined_to is none
  proved require db.representatives.row(kept_id) is some(kept) and kept.joined_to is none
  proved require renamed_id != kept_id
  claim identical(db, State { ..old db, representatives: db.representatives })
  claim are_joined(old db, db, renamed_id, kept_id)

  for id in db.entries_of(renamed_id) {
    _ = db.representatives.update(id, entry => { entry.joined_to = Text(kept_id) })
  }
}

fn join_listings(edit db: State, renamed_id: Str, kept_id: Str) {
  claim identical(db, State { ..old db, groups: db.groups })
  claim every id: Text { db.groups.row(id)?.name == (old db).groups.row(id)?.name }

  for group_id in db.groups.all().keys() {
    var group = db.group(group_id)
    at = group.representative_ids.find(renamed_id) else continue
    if group.representative_ids.has(kept_id) {
      _ = group.representative_ids.remove(at)
    } else {
      group.representative_ids[at] = kept_id
    }

    db.groups.put(group_id, group)
  }
}

// Whether just this person's doubled minutes have been newly flagged, and no other claim has
// anything new.
spec fn flags_doubles(
  before: State,
  after: State,
  person_id: Str,
  user_id: Str,
  at: Moment,
) -> Bool {
  every key: ClaimKey {
    (was, now) = (before.doublings_at(key), after.doublings_at(key))
    has_exact_minutes = every id: Text {
      every minute: Int {
        is_flagged(now, id, minute)
          == (is_flagged(was, id, minute) or before.lacks_flag(person_id, key, id, minute))
      }
    }

    has_exact_minutes
      and if before.lacks_any_flag(person_id, key) {
        after.doublings.row(key)?.owner == key.0
          and now.size > was.size
          and claim_rules.adds_doublings(was, now, user_id, at)
      } else {
        identical(after.doublings.row(key), before.doublings.row(key))
      }
  }
}

fn flag_doubles(edit db: State, user: User, now: Moment, person_id: Str) {
  proved require user.role >= 1 and db.representatives.row(person_id) is not none
  claim identical(db, State { ..old db, doublings: db.doublings })
  claim flags_doubles(old db, db, person_id, user.id, now)
  claim db.has_all_flags(person_id)

  found = db.findings(filed_claims(db, user), person_id)
  for done, finding in found {
    invariant identical(db, State { ..old db, doublings: db.doublings })
    invariant every key: ClaimKey {
      every id: Text {
        every minute: Int {
          is_flagged(db.doublings_at(key), id, minute)
            == (is_flagged((old db).doublings_at(key), id, minute)
              or is_found(found[..done], key, id, minute))
        }
      }
    }

    invariant every key: ClaimKey {
      (was, later) = ((old db).doublings_at(key), db.doublings_at(key))
      if any it in found[..done] { it.key == key } {
        db.doublings.row(key)?.owner == key.0
          and later.size > was.size
          and claim_rules.adds_doublings(was, later, user.id, now)
      } else {
        identical(db.doublings.row(key), (old db).doublings.row(key))
      }
    }

    var doublings = access.doublings(db, user, finding.key)
    doublings.push(Doubling { minutes: finding.minutes, by: user.id, at: now })
    db.doublings.put(finding.key, Private(finding.key.0, doublings))
  }

  prove every key: ClaimKey {
    every id: Text {
      every minute: Int {
        db.is_doubled(key, id, minute) == (old db).is_doubled(key, id, minute)
      }
    }
  }
}
