// How a registrar records what a group has paid back.
import calls { Seen }
import widgets/dialog
import ../../share/money { Currency }
import ../../src/payments { Outline }
import ./layout { Field }
import ./parts { money_text }

pub view RepayButton(outline: Outline, currency: Currency) {
  live decision = calls.deciding_on(outline)
  var is_open = false

  <button
    class="small"
    aria-label="Record a repayment by {outline.group_name}"
    on.click={@is_open = true}
  >
    "Record a repayment"
  </button>
  if @is_open {
    <RepayDialog
      outline={outline}
      seen={@decision.seen}
      currency={currency}
      on.close={@is_open = false}
    />
  }
}

view RepayDialog(outline: Outline, seen: Seen<Outline>, currency: Currency, on.close) {
  <dialog.Dialog aria-label="Record a repayment" on.close={on.close()}>
    <form
      on.submit={
        await Server.payments.repay(seen, form)
        await on.close()
      }
    >
      <h2>"{outline.group_name} owes {money_text(-outline.total, currency)}"</h2>
      <Field label="Amount repaid" name="amount" inputmode="decimal" required/>
      <div><label>"Note" <textarea name="note" required></textarea></label></div>
      <p class="muted">"The group sees this note. A repayment can't be changed."</p>
      <footer>
        <button type="button" on.click={on.close()}>"Cancel"</button>
        <button class="primary">"Record repayment"</button>
      </footer>
    </form>
  </dialog.Dialog>
}
