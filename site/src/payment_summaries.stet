// Payments in brief: what has been paid, and what's waiting or owed.
import ../../share/money { Currency, Money }
import ../../src/balances { Balance }
import ../../src/payments { Payments }
import ./parts { money_text }

fn paid_to(balance: Balance) -> Money { balance.payments.sum(it => it.total) }

// One group's debt doesn't lessen another's payment, so they're added up apart.
pub view PaymentTotals(money: Payments) {
  live totals = money.balances.map(it => it.total)
  live held = money.balances.sum(it => it.held.sum(item => item.amount))

  <dl class="stats money">
    <div><dt>"Paid"</dt><dd>{money_text(money.balances.sum(paid_to), money.currency)}</dd></div>
    <div>
      <dt>"Waiting to be paid"</dt>
      <dd>{money_text(@totals.filter(it => it > 0.00).sum(it => it), money.currency)}</dd>
    </div>
    <div><dt>"Held back"</dt><dd>{money_text(@held, money.currency)}</dd></div>
    <div>
      <dt>"Overpaid and owed"</dt>
      <dd>{money_text(@totals.filter(it => it < 0.00).sum(it => -it), money.currency)}</dd>
    </div>
  </dl>
}

pub fn balance_text(balance: Balance, currency: Currency) -> Text {
  var parts: List<Text> = ["{money_text(paid_to(balance), currency)} paid"]
  if balance.total > 0.00 { parts.push("{money_text(balance.total, currency)} waiting") }
  if balance.total < 0.00 { parts.push("{money_text(-balance.total, currency)} owed") }
  if not balance.held.is_empty() {
    parts.push("{money_text(balance.held.sum(it => it.amount), currency)} held")
  }

  parts.join(" · ")
}
