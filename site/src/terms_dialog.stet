// The form in which the registrar changes the hearing's terms.
import editing { Draft }
import widgets/dialog
import ../../share/money { Currency }
import ../../src/state { Terms }
import ../../src/terms
import ./layout { Field }

pub view TermsDialog(saved: Terms, on.close) {
  live zones = Server.terms.time_zones()
  var draft = Draft.of(saved)

  <dialog.Dialog aria-label="The hearing's terms" on.close={on.close()}>
    <form
      edits={edit @draft}
      key={1}
      on.submit={
        await Server.terms.change(form)
        on.close()
      }
    >
      <h2>"The hearing's terms"</h2>
      <Field label="Name of the hearing" value={edit @draft.title} required/>
      <Field
        label="Longest eligible wait, in minutes"
        type="number"
        value={edit @draft.wait_limit}
        required
      />
      <div class="pair">
        <Field label="Hourly rate" inputmode="decimal" value={edit @draft.hourly_rate} required/>
        <label>
          "Currency"
          <select value={edit @draft.currency}>
            for currency in Currency.all { <option value={currency.name}>{currency.code}</option> }
          </select>
        </label>
      </div>
      <label>
        "Time zone"
        <select value={edit @draft.time_zone}>
          for zone in @zones else [copy saved.time_zone] { <option value={zone}>{zone}</option> }
        </select>
      </label>
      <p class="muted">
        "The limit applies to every day of the hearing. Accepted claims keep their minutes and their rate."
      </p>
      <footer>
        <button type="button" on.click={on.close()}>"Cancel"</button>
        <button class="primary">"Save terms"</button>
      </footer>
    </form>
  </dialog.Dialog>
}
