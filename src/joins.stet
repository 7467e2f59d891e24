// Joining two entries in the register that turn out to be one person. No claim is rewritten, since
// an accepted one can't be, so whatever reads a claim asks `State.person` who it names.
import calls { Seen }
import server/backend { Tx, User }
import server/private_rows { Private }
import ../share/words { Name }
import ./access
import ./claim_row { Doubling }
import ./doubles { Filed, Finding }
import ./representatives
import ./state { State }

pub data Person { id: Text, name: Name, group_names: List<Text> }

// What a registrar confirms. The name that stays is `kept`'s, and `minutes` is how many accepted
// minutes the join will flag as counted twice.
pub data Proposal { renamed: Person, kept: Person, minutes: Int }

// Gives none unless `id` is one person in the register, and `name` is another's.
export query proposal(user: User, db: State, id: Text, name: Name) -> Proposal? {
  access.check_is_registrar(user)
  (renamed, kept_id) = (try db.representatives.get(id), try representatives.id_named(db, name))
  if renamed.joined_to is not none or kept_id == id { return none }
  found = doubles.findings(filed_claims(db, user), db.entries_of(id) + db.entries_of(kept_id))
  minutes = found.sum(finding => finding.minutes.sum(it => it.span.minutes()))
  Proposal { renamed: shown(db, id), kept: shown(db, kept_id), minutes }
}

fn shown(db: State, id: Str) -> Person {
  listing = db.groups.all().values().filter(group => group.representative_ids.has(id))
  Person { id, name: db.representative_name(id), group_names: listing.map(it => Text(it.name)) }
}

// Every claim that this user may see.
pub fn filed_claims(db: State, user: User) -> List<Filed> {
  access.claims(db, user).map(((key, saved)) => {
    Filed { key, saved, doublings: access.doublings(db, user, key) }
  })
}

const look_again = "Something about these two has changed since you saw it. Look again."

export mutation join(user: User, edit db: State, edit tx: Tx, seen: Seen<Proposal>) {
  current = proposal(user, db, seen.value.renamed.id, seen.value.kept.name)
    else fail calls.invalid(look_again)
  seen.check_unchanged(current, look_again)
  join_entries(edit db, current.renamed.id, current.kept.id)
  join_listings(edit db, current.renamed.id, current.kept.id)
  found = doubles.findings(filed_claims(db, user), db.entries_of(current.kept.id))
  for Finding { key, minutes } in found {
    doublings = access.doublings(db, user, key) + [Doubling { minutes, by: user.id, at: tx.now }]
    db.doublings.put(key, Private(key.0, doublings))
  }
}

// Whatever was joined to `renamed_id` goes with it, so no entry is over a step from its person.
fn join_entries(edit db: State, renamed_id: Str, kept_id: Str) {
  for id in db.entries_of(renamed_id) {
    _ = db.representatives.update(id, entry => { entry.joined_to = Text(kept_id) })
  }
}

fn join_listings(edit db: State, renamed_id: Str, kept_id: Str) {
  for group_id in db.groups.all().keys() {
    var group = db.group(group_id)
    at = group.representative_ids.find(renamed_id) else continue
    if group.representative_ids.has(kept_id) {
      _ = group.representative_ids.remove(at)
    } else {
      group.representative_ids[at] = kept_id
    }

    db.groups.put(group_id, group)
  }
}
