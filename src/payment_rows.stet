// Runs and repayments as they're saved.
import time { Date }
import ../share/money { Money }

// One sum in a group's balance. An `index` counts a claim's deductions, or a group's repayments.
pub type ItemId = accepted(number: Int) | deduction(number: Int, index: Int) | repayment(index: Int)

// A group's id, and then an ItemId as numbers, since a case can't be part of a key.
pub type ItemKey = (Text, Int, Int, Int)

pub fn ItemId.key(self, group_id: Str) -> ItemKey {
  match self {
    :accepted(number) => (group_id, 0, number, 0)
    :deduction(number, index) => (group_id, 1, number, index)
    :repayment(index) => (group_id, 2, 0, index)
  }
}

// The code and its claims both go by these keys, so they'd share a slip here.
pub proof fn keys_differ(one: (Text, ItemId), other: (Text, ItemId)) {
  claim (one.1.key(one.0) == other.1.key(other.0)) == (one == other)
}

// `date` is in the hearing's time zone, and `by` is an account's id. No total is saved, since a
// run's items never change.
pub data Run { date: Date, by: Text, at: Moment }

// Which run an item was in. It's saved under the item's key, so nothing can be in two.
pub data Paid { item: ItemId, run: Int }

// Money that a group has paid back.
pub data Repayment { amount: Money, note: Text, by: Text, at: Moment }
