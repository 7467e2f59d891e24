// The life of a claim.

// A draft is the group's own business, so the registrar doesn't see it.
pub table Status | label: Str  | is_on_record: Bool {
  draft          | "Draft"     | false
  discarded      | "Discarded" | false
  handed_in      | "Handed in" | true
  returned       | "Returned"  | true
  accepted       | "Accepted"  | true
  withdrawn      | "Withdrawn" | true
}

pub type Action = revise | hand_in | take_back | give_up | accept | send_back | review

pub fn Action.is_decision(self) -> Bool { self is :accept | :send_back | :review }

// Gives none if that can't be done to a claim with this status. `was_returned` is whether a
// registrar has ever returned it.
pub table status_after(status: Status, action: Action, was_returned: Bool) -> Status? {
  :draft              | :revise    | _     => :draft
  :returned           | :revise    | _     => :returned
  :draft or :returned | :hand_in   | _     => :handed_in
  :draft              | :give_up   | _     => :discarded
  :returned           | :give_up   | _     => :withdrawn
  :handed_in          | :take_back | false => :draft
  :handed_in          | :take_back | true  => :returned
  :handed_in          | :accept    | _     => :accepted
  :handed_in          | :send_back | _     => :returned
  :accepted           | :review    | _     => :accepted
  _                   | _          | _     => none
}
