// How a registrar records what a group has paid back.
import calls
import ../../share/money { Currency }
import ../../src/payments { Outline }
import ./layout { Field }
import ./note_dialog { NoteDialog, NoteField }
import ./parts { money_text }

pub view RepayButton(outline: Outline, currency: Currency) {
  live decision = calls.deciding_on(outline)
  var is_open = false

  <button
    class="small"
    aria-label="Record a repayment by {outline.group_name}"
    on.click={@is_open = true}
  >
    "Record a repayment"
  </button>
  if @is_open {
    <NoteDialog
      label="Record a repayment"
      heading="{outline.group_name} owes {money_text(-outline.total, currency)}"
      accept="Record repayment"
      on.submit={
        await Server.payments.repay(@decision.seen, form)
        @is_open = false
      }
      on.close={@is_open = false}
    >
      <Field label="Amount repaid" name="amount" inputmode="decimal" required/>
      <NoteField
        label="Note"
        name="note"
        hint="The group sees this note. A repayment can't be changed."
      />
    </NoteDialog>
  }
}
