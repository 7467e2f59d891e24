// The steps of privacy.stet's proofs. Each says that one helper gives the same answer in two states
// that look alike.
part of privacy

proof fn same_claims_on(a: State, b: State, user: User, date: Date) {
  require look_alike(a, b, user)
  claim identical(access.claims_on(a, user, date), access.claims_on(b, user, date))

  same_members_sorted(
    access.claims_on(a, user, date),
    access.claims_on(b, user, date),
    (x, y) => x.0 < y.0,
  )
}

proof fn same_claims(a: State, b: State, user: User) {
  require look_alike(a, b, user)
  claim identical(access.claims(a, user), access.claims(b, user))

  same_members_sorted(access.claims(a, user), access.claims(b, user), (x, y) => x.0 < y.0)
}

proof fn same_reviews(a: State, b: State, user: User, key: ClaimKey) {
  require look_alike(a, b, user)
  claim identical(access.reviews(a, user, key), access.reviews(b, user, key))

  same_members_sorted(
    access.reviews(a, user, key),
    access.reviews(b, user, key),
    (x, y) => x.0 < y.0,
  )
}

proof fn same_taken(a: State, b: State, user: User, date: Date) {
  require look_alike(a, b, user)
  claim if assessment.taken_on(a, user, date) returns one {
    if assessment.taken_on(b, user, date) returns other { identical(one, other) }
  }

  same_members_sorted(
    assessment.filed_on(a, user, date),
    assessment.filed_on(b, user, date),
    (x, y) => x.key < y.key,
  )
  same_taken_by(a, b, user, assessment.filed_on(a, user, date))
  unfold assessment.taken_on
}

proof fn same_taken_by(a: State, b: State, user: User, claims: [Filed]) {
  require have_same_record(a, b)
  claim if assessment.taken_by(a, user, claims) returns one {
    if assessment.taken_by(b, user, claims) returns other { identical(one, other) }
  }
}

proof fn same_figures(a: State, b: State, user: User, group_id: Str, saved: Claim) {
  require look_alike(a, b, user)
  claim if assessment.current(a, user, group_id, saved) returns one {
    if assessment.current(b, user, group_id, saved) returns other { identical(one, other) }
  }

  same_taken(a, b, user, saved.date)
  unfold assessment.assess
}

proof fn same_grounds(a: State, b: State, user: User, key: ClaimKey, saved: Claim) {
  require look_alike(a, b, user)
  claim if flags.grounds_for(a, user, key, saved) returns one {
    if flags.grounds_for(b, user, key, saved) returns other { identical(one, other) }
  }

  same_reviews(a, b, user, key)  // They depend on nothing else that's private.
  unfold access.last_review
  unfold flags.grounds_for
}

proof fn same_stage(a: State, b: State, user: User, key: ClaimKey, saved: Claim) {
  require look_alike(a, b, user)
  claim if flags.stage_of(a, user, key, saved) returns one {
    if flags.stage_of(b, user, key, saved) returns other { identical(one, other) }
  }

  same_grounds(a, b, user, key, saved)
  unfold flags.stage_of
}

proof fn same_flag(a: State, b: State, user: User, key: ClaimKey, saved: Claim) {
  require look_alike(a, b, user)
  claim if flags.flag_on(a, user, key, saved) returns one {
    if flags.flag_on(b, user, key, saved) returns other { identical(one, other) }
  }

  same_grounds(a, b, user, key, saved)
  same_taken(a, b, user, saved.date)
  unfold flags.flag_on
}

proof fn same_line(a: State, b: State, user: User, key: ClaimKey, saved: Claim) {
  require look_alike(a, b, user)
  claim if ledger.line_for(a, user, key, saved) returns one {
    if ledger.line_for(b, user, key, saved) returns other { identical(one, other) }
  }

  same_stage(a, b, user, key, saved)
  same_figures(a, b, user, key.0, saved)
  unfold ledger.line_for
}

proof fn same_lines(a: State, b: State, user: User, found: [(ClaimKey, Claim)]) {
  require look_alike(a, b, user)
  require every (key, saved) in found { identical(visible_at(a, user, key), some(saved)) }
  claim if ledger.lines_for(a, user, found) returns one {
    if ledger.lines_for(b, user, found) returns other { identical(one, other) }
  }

  prove every (key, saved) in found {
    if ledger.line_for(a, user, key, saved) returns one {
      if ledger.line_for(b, user, key, saved) returns other { identical(one, other) }
    }
  } by {
    same_line(a, b, user, key, saved)
  }

  unfold ledger.lines_for
}

proof fn same_filed(a: State, b: State, user: User) {
  require look_alike(a, b, user)
  claim identical(joins.filed_claims(a, user), joins.filed_claims(b, user))

  same_claims(a, b, user)
  unfold joins.filed_claims
}

proof fn same_entries(a: State, b: State, id: Str) {
  require have_same_record(a, b)
  claim if a.entries_of(id) returns one {
    if b.entries_of(id) returns other { identical(one, other) }
  }

  same_members_sorted(a.entries_of(id), b.entries_of(id), (x, y) => x < y)
}

proof fn same_statement(a: State, b: State, user: User, id: ClaimId) {
  require look_alike(a, b, user)
  claim if statements.one(user, a, id) returns one {
    if statements.one(user, b, id) returns other { identical(one, other) }
  }

  if visible_at(a, user, id.key()) is some(saved) {
    same_claims_on(a, b, user, saved.date)
    same_reviews(a, b, user, id.key())
    same_figures(a, b, user, id.group_id, saved)
    same_flag(a, b, user, id.key(), saved)
  }

  unfold statements.one
}

proof fn same_deducted(a: State, b: State, user: User, key: ClaimKey, is_held: Bool) {
  require look_alike(a, b, user)
  claim if balances.deducted_entries(a, user, key, is_held) returns one {
    if balances.deducted_entries(b, user, key, is_held) returns other { identical(one, other) }
  }

  unfold balances.deducted_entries
}

proof fn same_entries_on(a: State, b: State, user: User, key: ClaimKey, saved: Claim) {
  require look_alike(a, b, user)
  claim if balances.entries_on(a, user, key, saved) returns one {
    if balances.entries_on(b, user, key, saved) returns other { identical(one, other) }
  }

  same_stage(a, b, user, key, saved)
  prove if balances.claims_progress(
    a,
    user,
    key,
    saved,
    flags.stage_of(a, user, key, saved),
  ) returns one {
    if balances.claims_progress(
      b,
      user,
      key,
      saved,
      flags.stage_of(b, user, key, saved),
    ) returns other {
      identical(one, other)
    }
  } by {
    unfold balances.claims_progress
  }

  same_deducted(a, b, user, key, true)
  same_deducted(a, b, user, key, false)
  unfold balances.entries_on
}

proof fn same_claimed(a: State, b: State, user: User, claims: [(ClaimKey, Claim)]) {
  require look_alike(a, b, user)
  claim if balances.claimed_entries(a, user, claims) returns one {
    if balances.claimed_entries(b, user, claims) returns other { identical(one, other) }
  }

  prove every (key, saved) in claims {
    if balances.entries_on(a, user, key, saved) returns one {
      if balances.entries_on(b, user, key, saved) returns other { identical(one, other) }
    }
  } by {
    same_entries_on(a, b, user, key, saved)
  }

  unfold balances.claimed_entries
}

proof fn same_repaid(a: State, b: State, user: User, group_id: Str) {
  require look_alike(a, b, user)
  claim if balances.repaid_entries(a, user, group_id) returns one {
    if balances.repaid_entries(b, user, group_id) returns other { identical(one, other) }
  }

  unfold balances.repaid_entries
}

proof fn same_groups_entries(a: State, b: State, user: User, group_id: Str) {
  require look_alike(a, b, user)
  claim if balances.entries_of(a, user, group_id) returns one {
    if balances.entries_of(b, user, group_id) returns other { identical(one, other) }
  }

  same_members_sorted(
    access.claims_of(a, user, group_id),
    access.claims_of(b, user, group_id),
    (x, y) => x.0 < y.0,
  )
  same_claimed(a, b, user, access.claims_of(a, user, group_id))
  same_repaid(a, b, user, group_id)
  unfold balances.entries_of
}

proof fn same_payments(a: State, b: State, user: User) {
  require look_alike(a, b, user)
  claim if payments.list(user, a) returns one {
    if payments.list(user, b) returns other { identical(one, other) }
  }

  prove every id in access.group_ids(a, user) {
    if balances.of_group(a, user, id) returns one {
      if balances.of_group(b, user, id) returns other { identical(one, other) }
    }
  } by {
    same_groups_entries(a, b, user, id)
    unfold balances.of_group
  }

  unfold balances.all
  unfold payments.list
}
