// How one claim may change. `State.rules` tests every change to a claim with these.
import ./claim_row { Claim }

// Whether a group could have made this change. `was` is none for a new claim.
pub fn is_groups_step(was: Claim?, now: Claim, user_id: Str) -> Bool {
  if not now.author_ids.has(user_id) { return false }
  earlier = was else return now.status is :draft
  if now.date != earlier.date or not earlier.author_ids.all(id => now.author_ids.has(id)) {
    return false
  }

  match (earlier.status, now.status) {
    (:draft, :draft | :handed_in | :discarded) => true
    (:returned, :returned | :handed_in | :withdrawn) => true
    (:handed_in, :draft) => true
    else => false
  }
}
