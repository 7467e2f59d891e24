// What the server saves, and the rules that it follows. Rows are held in memory, and each change is
// synced to a log on disk before the reply is sent.
part rules
part join_rules
part payment_rules
part counted_minutes
part opened_rows

import json { Json }
import time { Date }
import server/members
import server/private_rows { Private }
import server/saved_state
import server/store
import ../share/clock { Span }
import ../share/eligibility { WaitLimit }
import ../share/money { Currency, Rate }
import ../share/tally {
  Presence, minutes_in, share_a_minute, counts, is_present, repeats, repeats_a_minute,
}
import ../share/words { SavedName, is_blank, name_key }
import ./acceptance
import ./claim_row {
  Assessment, Basis, Claim, ClaimIndexes, ClaimKey, Deduction, Doubling, Filed, Review, is_deducted,
  is_flagged,
}
import ./claim_rules
import ./doubles { Finding, needs_flag, place_at }
import ./payment_rows { ItemId, ItemKey, Paid, Repayment, Run }
import ./roles { Role }

pub data Terms {
  title: SavedName = "Pipeline review",
  wait_limit: WaitLimit = 15,
  hourly_rate: Rate = 50.00,
  currency: Currency = :usd,
  time_zone: Text = "UTC",  // The hearing room's, which says what has already happened.
}

// The terms are public, and the registrar may set all of them.
pub Terms is Json

// A subject of the hearing, such as water. `hue` picks its color on the page.
pub data Topic { name: SavedName, hue: Int }

pub data TopicIndexes { name: store.Index<Text> }

pub TopicIndexes is store.Indexes<Text, Topic> {
  fn add_keys(edit self, _id: Text, topic: Topic) { @name.add_unique(name_key(topic.name)) }
}

// A time when one topic was really being heard. It lies within one day.
pub data Sitting { topic_id: Text, span: Span }

// One line of the timetable's log. `by` is an account's id.
pub data Amendment { was: Sitting?, became: Sitting?, reason: Text, by: Text, at: Moment }

// `topic_ids` is what it's funded for.
pub data Group { name: SavedName, topic_ids: List<Text>, representative_ids: List<Text> = [] }

pub data GroupIndexes { name: store.Index<Text> }

pub GroupIndexes is store.Indexes<Text, Group> {
  fn add_keys(edit self, _id: Text, group: Group) { @name.add_unique(name_key(group.name)) }
}

// Someone who attends the hearing, for one group or for several. An entry that has been joined to
// another gives up its name, and is only kept for the claims that have its id.
pub data Representative { name: SavedName, joined_to: Text? = none }

pub data RepresentativeIndexes { name: store.Index<Text>, joined_to: store.Index<Text> }

pub RepresentativeIndexes is store.Indexes<Text, Representative> {
  fn add_keys(edit self, _id: Text, person: Representative) {
    match person.joined_to {
      none => @name.add_unique(name_key(person.name))
      some(kept_id) => @joined_to.add(kept_id)
    }
  }
}

pub type State {
  // By account id. Show these to others, and not email addresses.
  pub names: store.Table<Text, SavedName> = store.Table(),
  pub terms: Terms = Terms {},
  pub topics: store.Table<Text, Topic, store.InMemory, TopicIndexes> = store.Table(),
  pub sittings: store.Table<(Date, Text), Sitting> = store.Table(),
  pub amendments: store.Table<(Date, Text), Amendment> = store.Table(),
  pub groups: store.Table<Text, Group, store.InMemory, GroupIndexes> = store.Table(),
  pub representatives: store.Table<Text, Representative, store.InMemory, RepresentativeIndexes> =
    store.Table(),
  pub seats: store.Table<Text, Text> = store.Table(),  // each participant's group, by account id
  pub claims: store.Table<ClaimKey, Private<Claim>, store.InMemory, ClaimIndexes> = store.Table(),
  // under their claim's key
  pub reviews: store.Table<(Text, Int, Text), Private<Review>> = store.Table(),
  // oldest first, for the claims that have any
  pub doublings: store.Table<ClaimKey, Private<List<Doubling>>> = store.Table(),
  pub deductions: store.Table<ClaimKey, Private<List<Deduction>>> = store.Table(),
  pub repayments: store.Table<Text, Private<List<Repayment>>> = store.Table(),  // by group id
  pub runs: store.Table<Int, Run> = store.Table(),                              // by number
  pub paid: store.Table<ItemKey, Private<Paid>> = store.Table(),
}

pub State is store.Tables

// Gives them in the order that they began.
pub fn State.sittings_on(self, date: Date) -> List<Sitting> {
  // They're that day's, so no wait can run overnight.
  claim every sitting: Sitting {
    result.has(sitting) == any key: (Date, Text) { key.0 == date and @sittings.row(key) == sitting }
  }

  @sittings.all().under(date).values().sorted_by(sitting => sitting.span.from)
}

pub fn State.group(self, id: Str) -> Group {
  @groups.get(id) else panic("a group is never removed")
}

pub fn State.basis(self, group_id: Str, date: Date) -> Basis {
  // The code and the rules on it both start from this, so they'd share a slip here.
  claim @groups.row(group_id) is some(group) and result.topic_ids == group.topic_ids
  claim result.wait_limit == @terms.wait_limit
  claim every sitting: Sitting {
    result.sittings.has(sitting)
      == any key: (Date, Text) { key.0 == date and @sittings.row(key) == sitting }
  }

  topic_ids = @group(group_id).topic_ids
  Basis { sittings: @sittings_on(date), topic_ids, wait_limit: @terms.wait_limit }
}

// For proofs only: the person that this entry in the register stands for.
pub spec fn State.person_at(self, id: Str) -> Text { @representatives.row(id)?.joined_to else id }

pub fn State.representative_name(self, id: Str) -> SavedName {
  @representatives.get(@person(id))?.name else panic("nobody is removed from the register")
}

// The id that this entry's person goes by now.
pub fn State.person(self, id: Str) -> Text {
  claim result == @person_at(id) and @person_at(result) == result

  kept_id = @representatives.get(id)?.joined_to else return id
  if @representatives.get(kept_id)?.joined_to is not none { panic("a join takes all along") }
  kept_id
}

// The person's own entry, and each that has been joined to it.
pub fn State.entries_of(self, person_id: Str) -> List<Text> {
  claim result.strictly_sorted((x, y) => x < y)
  claim every id: Text {
    result.has(id) == (@representatives.row(id) is not none and @person_at(id) == person_id)
  }

  @representatives.all().keys().filter(id => @person(id) == person_id)
}

pub fn State.by_person(self, presences: [Presence]) -> List<Presence> {
  claim every person_id: Text {
    every minute: Int {
      is_present(result, person_id, minute) == any id: Text {
        @person_at(id) == person_id and is_present(presences, id, minute)
      }
    }
  }

  claim every it in result {
    @person_at(it.representative_id) == it.representative_id
      and any other in presences { @person_at(other.representative_id) == it.representative_id }
  }

  claim every other in presences {
    any it in result { @person_at(other.representative_id) == it.representative_id }
  }

  presences.map(it => Presence { representative_id: @person(it.representative_id), span: it.span })
}

pub const database = saved_state.Database<State>.new()

// Users sign in with an email address that they've shown is theirs. Their session is in a cookie.
pub const store_options: saved_state.Options = saved_state.Options {
  members: members.Options {
    token_transport: :cookie,
    names: :confirmed_emails,
    top_role: Role.admin.rank(),  // so that an admin who leaves can be removed by another
  },
}

pub State is saved_state.Stored {
  keeps_members = true
  keeps_jobs = true
  staff_role = Role.registrar.rank()  // The lowest rank for an export that takes `Staff`.

  // These run after every change, whichever mutation, job or sign-up made it. If one is broken,
  // nothing is saved, and the log names the first. Each `proved require` shows that no export ever
  // breaks that rule.
  fn rules(before: State, after: State, edit tx: saved_state.Tx) {
    is_registrar = tx.role >= Role.registrar.rank()

    // ## Names, and the hearing's record (rules.stet)

    only_own_name = after.names.all_changes(before.names, (id, _, _) => id == tx.user_id)
    kept_name =
      tx.keeps_rule("only a registrar can set someone else's name", only_own_name or is_registrar)
    proved require kept_name

    kept_visible =
      tx.keeps_rule("a name is never newly saved blank", are_names_visible(before, after))
    proved require kept_visible

    may_change_record = is_registrar or is_record_untouched(before, after)
    kept_record = tx.keeps_rule("only a registrar changes the hearing's record", may_change_record)
    proved require kept_record

    is_in_log = is_logged(before, after, tx.user_id)
    kept_log = tx.keeps_rule("the timetable's log has every change", is_in_log)
    proved require kept_log

    is_intact = keeps_what_claims_refer_to(before, after)
    kept_intact = tx.keeps_rule("a claim keeps its currency, its group and its people", is_intact)
    proved require kept_intact

    // ## Claims (rules.stet)

    are_accepted_fixed =
      after.claims.all_old_rows(before.claims, row => opened(row).status is not :accepted)
    kept_accepted = tx.keeps_rule("an accepted claim never changes", are_accepted_fixed)
    proved require kept_accepted

    is_by_its_people = are_steps_allowed(before, after, tx.user_id, is_registrar)
    kept_people = tx.keeps_rule(
      "only its group writes a claim, and only a registrar decides it",
      is_by_its_people,
    )
    proved require kept_people

    has_history = are_histories_kept(before, after, tx.user_id, tx.now)
    kept_history = tx.keeps_rule("a claim's history has every step, and loses none", has_history)
    proved require kept_history

    is_in_sight = are_returns_in_sight(before, after)
    kept_in_sight = tx.keeps_rule("a returned claim stays in the registrar's sight", is_in_sight)
    proved require kept_in_sight

    is_earned = follows_record(before, after)
    kept_earned = tx.keeps_rule("a claim is accepted for just what the record gives", is_earned)
    proved require kept_earned

    // ## Reviews of a flag (rules.stet)

    are_reviews_fixed = after.reviews.all_old_rows(before.reviews, _ => false)
    kept_reviews = tx.keeps_rule("a note on a flag never changes", are_reviews_fixed)
    proved require kept_reviews

    is_impartial = are_reviews_fair(before, after, tx.user_id)
    kept_impartial =
      tx.keeps_rule("a flag is reviewed impartially, and by today's record", is_impartial)
    proved require kept_impartial

    // ## Joins (join_rules.stet)

    is_lasting = are_joins_kept(before, after, tx.user_id, tx.now)
    kept_joins = tx.keeps_rule("a join is never undone, and nor is what it has flagged", is_lasting)
    proved require kept_joins

    are_all_flagged = are_doubles_flagged(before, after)
    kept_doubles = tx.keeps_rule("a join flags every count after a minute's first", are_all_flagged)
    proved require kept_doubles

    // ## Deductions, repayments and runs (payment_rules.stet)

    are_deductions_fixed = are_deductions_kept(before, after)
    kept_deductions = tx.keeps_rule("a deduction never changes", are_deductions_fixed)
    proved require kept_deductions

    is_fair = are_deductions_fair(before, after, tx.user_id, tx.now)
    kept_fair = tx.keeps_rule("a deduction is made impartially, for just what's lost", is_fair)
    proved require kept_fair

    tx.guard_rule("no more is deducted than was accepted", are_deductions_covered(before, after))

    are_repayments_fixed = are_repayments_kept(before, after, tx.user_id, tx.now)
    kept_repayments =
      tx.keeps_rule("a repayment never changes, and says who recorded it", are_repayments_fixed)
    proved require kept_repayments

    are_runs_fixed = are_runs_kept(before, after)
    kept_runs = tx.keeps_rule("a run never changes, and nothing is in two", are_runs_fixed)
    proved require kept_runs

    are_signed = are_runs_signed(before, after, tx.user_id, tx.now)
    kept_signed = tx.keeps_rule("a run has the next number, and says who made it", are_signed)
    proved require kept_signed
  }

  // This runs after every change too, and a new release tests it on the rows that it starts with.
  fn invariants(before: State, after: State, edit checks: saved_state.Checks) {
    kept_once =
      checks.keeps_rule("no minute counts twice for a representative", counts_once(before, after))
    proved require kept_once
  }
}
