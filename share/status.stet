// The life of a claim.

// A draft is the group's own business, so the registrar doesn't see it.
pub table Status | label: Str  | is_on_record: Bool {
  draft          | "Draft"     | false
  discarded      | "Discarded" | false
  handed_in      | "Handed in" | true
  returned       | "Returned"  | true
  accepted       | "Accepted"  | true
  withdrawn      | "Withdrawn" | true
}

pub type Action = revise | hand_in | take_back | give_up | accept | send_back | review

pub fn Action.is_decision(self) -> Bool { self is :accept | :send_back | :review }

// Gives none if that can't be done to a claim with this status.
pub table status_after(status: Status, action: Action) -> Status? {
  :draft              | :revise    => :draft
  :returned           | :revise    => :returned
  :draft or :returned | :hand_in   => :handed_in
  :draft              | :give_up   => :discarded
  :returned           | :give_up   => :withdrawn
  :handed_in          | :take_back => :draft
  :handed_in          | :accept    => :accepted
  :handed_in          | :send_back => :returned
  :accepted           | :review    => :accepted
  _                   | _          => none
}
