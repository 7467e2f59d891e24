// How the store's rules and the proofs read any group's private rows, whoever is asking. An export
// has to go through access.stet instead.
part of state

// ## For proofs only

// The claim that's saved under this key.
pub spec fn State.claim_at(self, key: ClaimKey) -> Claim? {
  stored = try @claims.row(key)
  try stored.read(private_rows.read_as(stored.owner))
}

// What joins have found on the claim under this key.
pub spec fn State.doublings_at(self, key: ClaimKey) -> List<Doubling> {
  stored = @doublings.row(key) else return []
  stored.read(private_rows.read_as(stored.owner)) else []
}

// What has been deducted from the claim under this key.
pub spec fn State.deductions_at(self, key: ClaimKey) -> List<Deduction> {
  stored = @deductions.row(key) else return []
  stored.read(private_rows.read_as(stored.owner)) else []
}

spec fn State.repayments_at(self, group_id: Str) -> List<Repayment> {
  stored = @repayments.row(group_id) else return []
  stored.read(private_rows.read_as(stored.owner)) else []
}

// ## For the store's rules

// The rules have to read every group's claims. A claim in main.stet stops anything else from
// calling this.
fn opened<T: Copy>(stored: Private<T>) -> T {
  stored.read(private_rows.read_as(stored.owner)) else panic("its owner can read it")
}

fn doublings_on(db: State, key: ClaimKey) -> List<Doubling> {
  claim identical(result, db.doublings_at(key))

  opened(db.doublings.get(key) else return [])
}

fn deductions_on(db: State, key: ClaimKey) -> List<Deduction> {
  claim identical(result, db.deductions_at(key))

  opened(db.deductions.get(key) else return [])
}

fn repayments_by(db: State, group_id: Str) -> List<Repayment> {
  opened(db.repayments.get(group_id) else return [])
}

fn filed_at(db: State, key: ClaimKey) -> Filed? {
  saved = opened(try db.claims.get(key))
  Filed { key, saved, doublings: doublings_on(db, key), deductions: deductions_on(db, key) }
}
