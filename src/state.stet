// What the server saves, and the rules that it follows. Rows are held in memory, and each change is
// synced to a log on disk before the reply is sent.
import json { Json }
import time { Date }
import server/members
import server/private_rows { Private }
import server/saved_state
import server/store
import ../share/clock { Span }
import ../share/eligibility { WaitLimit }
import ../share/money { Currency, Rate }
import ../share/tally { share_a_minute }
import ../share/words { Name, name_key }
import ./claim_row { Basis, Claim, ClaimIndexes, ClaimKey, Review }
import ./claim_rules
import ./roles { Role }

pub data Terms {
  title: Name = "Pipeline review",
  wait_limit: WaitLimit = 15,
  hourly_rate: Rate = 50.00,
  currency: Currency = :usd,
  time_zone: Text = "UTC",  // The hearing room's, which says what has already happened.
}

// The terms are public, and the registrar may set all of them.
pub Terms is Json

// A subject of the hearing, such as water. `hue` picks its color on the page.
pub data Topic { name: Name, hue: Int }

pub data TopicIndexes { name: store.Index<Text> }

pub TopicIndexes is store.Indexes<Text, Topic> {
  fn add_keys(edit self, _id: Text, topic: Topic) { @name.add_unique(name_key(topic.name)) }
}

// A time when one topic was really being heard. It lies within one day.
pub data Sitting { topic_id: Text, span: Span }

// One line of the timetable's log. `by` is an account's id.
pub data Amendment { was: Sitting?, became: Sitting?, reason: Text, by: Text, at: Moment }

// `topic_ids` is what it's funded for.
pub data Group { name: Name, topic_ids: List<Text>, representative_ids: List<Text> = [] }

pub data GroupIndexes { name: store.Index<Text> }

pub GroupIndexes is store.Indexes<Text, Group> {
  fn add_keys(edit self, _id: Text, group: Group) { @name.add_unique(name_key(group.name)) }
}

// Someone who attends the hearing, for one group or for several.
pub data Representative { name: Name }

pub data RepresentativeIndexes { name: store.Index<Text> }

pub RepresentativeIndexes is store.Indexes<Text, Representative> {
  fn add_keys(edit self, _id: Text, person: Representative) {
    @name.add_unique(name_key(person.name))
  }
}

pub type State {
  // By account id. Show these to others, and not email addresses.
  pub names: store.Table<Text, Name> = store.Table(),
  pub terms: Terms = Terms {},
  pub topics: store.Table<Text, Topic, store.InMemory, TopicIndexes> = store.Table(),
  pub sittings: store.Table<(Date, Text), Sitting> = store.Table(),
  pub amendments: store.Table<(Date, Text), Amendment> = store.Table(),
  pub groups: store.Table<Text, Group, store.InMemory, GroupIndexes> = store.Table(),
  pub representatives: store.Table<Text, Representative, store.InMemory, RepresentativeIndexes> =
    store.Table(),
  pub seats: store.Table<Text, Text> = store.Table(),  // each participant's group, by account id
  pub claims: store.Table<ClaimKey, Private<Claim>, store.InMemory, ClaimIndexes> = store.Table(),
  // under their claim's key
  pub reviews: store.Table<(Text, Int, Text), Private<Review>> = store.Table(),
}

pub State is store.Tables

// Gives them in the order that they began.
pub fn State.sittings_on(self, date: Date) -> List<Sitting> {
  @sittings.all().under(date).values().sorted_by(sitting => sitting.span.from)
}

pub fn State.group(self, id: Str) -> Group {
  @groups.get(id) else panic("a group is never removed")
}

pub fn State.basis(self, group_id: Str, date: Date) -> Basis {
  topic_ids = @group(group_id).topic_ids
  Basis { sittings: @sittings_on(date), topic_ids, wait_limit: @terms.wait_limit }
}

pub fn State.representative_name(self, id: Str) -> Name {
  @representatives.get(id)?.name else panic("nobody is removed from the register")
}

pub const database = saved_state.Database<State>.new()

// Users sign in with an email address that they've shown is theirs. Their session is in a cookie.
pub const store_options: saved_state.Options = saved_state.Options {
  members: members.Options {
    token_transport: :cookie,
    names: :confirmed_emails,
    top_role: Role.admin.rank(),  // so that an admin who leaves can be removed by another
  },
}

pub State is saved_state.Stored {
  keeps_members = true
  keeps_jobs = true
  staff_role = Role.registrar.rank()  // The lowest rank for an export that takes `Staff`.

  // This runs after every change, whichever mutation, job or sign-up made it. If a rule is broken,
  // nothing is saved.
  fn rules(before: State, after: State, edit tx: saved_state.Tx) {
    // A new table won't compile until it's listed here.
    State {
      names,
      terms,
      topics,
      sittings,
      amendments,
      groups,
      representatives,
      seats,
      claims,
      reviews,
    } = after

    is_registrar = tx.role >= Role.registrar.rank()

    only_own_name = names.all_changes(before.names, (member_id, _, _) => member_id == tx.user_id)
    tx.guard_rule("only a registrar can set someone else's name", only_own_name or is_registrar)

    is_record_untouched = terms == before.terms
      and topics.all_changes(before.topics, (_, _, _) => false)
      and sittings.all_changes(before.sittings, (_, _, _) => false)
      and amendments.all_changes(before.amendments, (_, _, _) => false)
      and groups.all_changes(before.groups, (_, _, _) => false)
      and representatives.all_changes(before.representatives, (_, _, _) => false)
      and reviews.all_changes(before.reviews, (_, _, _) => false)
      and seats.all_changes(before.seats, (_, _, _) => false)
    kept_record = tx.keeps_rule(
      "only a registrar changes the hearing's record",
      is_registrar or is_record_untouched,
    )
    proved require kept_record

    is_logged = sittings.all_changes(before.sittings, (key, _, _) => {
      amendments.count_under(key.0) > before.amendments.count_under(key.0)
    })

    is_log_fixed = amendments.all_old_rows(before.amendments, _ => false)
    kept_log = tx.keeps_rule("the timetable's log has every change", is_logged and is_log_fixed)
    proved require kept_log

    is_by_its_people = claims.all_changes(before.claims, (key, was, now) => {
      stored = now else return false
      (earlier, later) = (was.map(row => opened(row)), opened(stored))
      is_in_group = before.seats.get(tx.user_id) == stored.owner
      stored.owner == key.0
        and ((is_in_group and claim_rules.is_groups_step(earlier, later, tx.user_id))
          or (is_registrar and claim_rules.is_decision(earlier, later, tx.user_id)))
    })

    kept_people = tx.keeps_rule(
      "only its group writes a claim, and only a registrar decides it",
      is_by_its_people,
    )
    proved require kept_people

    are_accepted_fixed =
      claims.all_old_rows(before.claims, row => opened(row).status is not :accepted)
    kept_accepted = tx.keeps_rule("an accepted claim never changes", are_accepted_fixed)
    proved require kept_accepted

    are_reviews_fixed = reviews.all_old_rows(before.reviews, _ => false)
    kept_reviews = tx.keeps_rule("a note on a flag never changes", are_reviews_fixed)
    proved require kept_reviews

    follows_record = claims.all_changes(before.claims, (key, _, now) => {
      later = opened(now else return true)
      award = later.award else return true
      award.basis == before.basis(key.0, later.date)
        and award.hourly_rate == before.terms.hourly_rate
        and claim_rules.is_earned(award, later.attended())
    })

    tx.guard_rule("a claim is accepted only for what the record gives", follows_record)
  }

  // These run after every change too, and a new release tests them on the rows that it starts with.
  fn invariants(before: State, after: State, edit checks: saved_state.Checks) {
    counts_once = after.claims.all_changes(before.claims, (key, _, now) => {
      counts_its_own_minutes(after, key, opened(now else return true))
    })

    checks.guard_rule("no minute counts twice for a representative", counts_once)
  }
}

fn counts_its_own_minutes(db: State, key: ClaimKey, saved: Claim) -> Bool {
  award = saved.award else return true
  for row in db.claims.all_with_key(it => it.date, saved.date) {
    other = opened(row.value()).award else continue
    if row.key() != key and share_a_minute(award.counted(), other.counted()) { return false }
  }

  not claim_rules.counts_a_minute_twice(award)
}

// The rules have to read every group's claims. A claim in main.stet stops anything else from
// calling this.
fn opened(stored: Private<Claim>) -> Claim {
  stored.read(private_rows.read_as(stored.owner)) else panic("its owner can read it")
}
