// How a registrar accepts a day's claims together.
import calls { Seen }
import fields
import icons { Icon }
import time { Date }
import extra/data_table { Query }
import widgets/dialog
import widgets/toasts
import ../../share/list_limit { too_long }
import ../../share/money { Money }
import ../../share/tally { marked, minutes_in, total_minutes }
import ../../share/words { is_blank }
import ../../src/batches { Batch, LeftOut, Line, Receipt }
import ../../src/claims { ClaimId }
import ./parts { claim_label, claim_link, money_text }

pub view AcceptAllButton(date: Date, has_waiting: Bool) {
  // This doesn't follow the server, so a claim that's handed in meanwhile can't slip onto it.
  var shown: Batch? = none

  fn look() { @shown = await Server.batches.list(date) }

  fn confirm(batch: Batch) {
    // allow(unchecked-edit): The list is never refreshed while it's shown.
    seen = Seen.of(batch.lines.map(line => line.offer))
    receipt = await Server.batches.accept(date, seen) catch e {
      // The server refused it for its size or its work, and so saved nothing.
      if e.status is some(413 | 422) { fail calls.invalid(too_long) }
      if e.code != "changed_elsewhere" { fail e }
      wants_fresh = await dialog.confirm("The list has changed", e.message, accept: "Look again")
      @shown = none
      if wants_fresh { await look() }
      return
    }

    @shown = none
    toasts.show(summary(receipt), kind: :success, duration: 20s)
  }

  if has_waiting {
    <button class="primary" on.click={await look()}>
      <Icon name={icons.check_check}/>"Accept all"
    </button>
  }
  if @shown is some(batch) {
    <dialog.Dialog class="batch" aria-label="Accept this day's claims" on.close={@shown = none}>
      <form on.submit={await confirm(batch)}>
        <BatchLists batch={batch}/>
        <footer>
          <button type="button" on.click={@shown = none}>"Cancel"</button>
          <button class="primary" disabled={batch.lines.is_empty()}>
            "Accept {count_text(batch.lines.size)}"
          </button>
        </footer>
      </form>
    </dialog.Dialog>
  }
}

fn count_text(count: Int) -> Text { count.with_noun("claim", "claims") }

fn summary(receipt: Receipt) -> Text {
  Receipt { accepted, total, currency, waiting } = receipt
  rest = waiting.with_noun("claim still waits", "claims still wait")
  "Accepted {count_text(accepted)} for {money_text(total, currency)}. {rest}."
}

view BatchLists(batch: Batch) {
  live total = money_text(batch.total, batch.currency)
  live to_look_at =
    batch.lines.count(line => note_on(line) is not none or not line.unlisted.is_empty())

  if batch.lines.is_empty() {
    <h2>"None of this day's claims can be accepted"</h2>
  } else {
    <h2>"Accept {count_text(batch.lines.size)} for {@total}?"</h2>
    if @to_look_at > 0 {
      <div class="alert warning">
        <div>
          <strong>"{@to_look_at.with_noun("claim needs", "claims need")} a look."</strong>
          " The list shows each note, and anyone who is no longer a representative."
        </div>
      </div>
    }
    <LineTable batch={batch}/>
    <p class="total">"Total " <strong>{@total}</strong></p>
  }
  if not batch.left_out.is_empty() {
    <h3>"These won't be accepted, and stay handed in"</h3>
    <ul class="list left-out">
      for it in batch.left_out key (it.id.group_id, it.id.number) { <LeftOutRow left_out={it}/> }
    </ul>
  }
  if not batch.lines.is_empty() { <p>"Accepting can't be undone."</p> }
}

fn note_on(line: Line) -> Text? {
  note = line.offer.version.sheet.note
  if is_blank(note) { none } else { Text(note) }
}

view LeftOutRow(left_out: LeftOut) {
  <li>
    <div>
      <a href={claim_link(left_out.id)}>{claim_label(left_out.group_name, left_out.id)}</a>
      <small>"{left_out.names.join(", ")} · {left_out.reason}"</small>
    </div>
  </li>
}

// `repeated` is the minutes that other claims count first.
data Row {
  id: ClaimId,
  group_name: Text,
  label: Text,
  note: Text?,
  names: Text,
  unlisted: List<Text>,
  minutes: Int,
  repeated: Int,
  amount: Money,
}

Row is fields.Fields

fn Row.new(line: Line) -> Row {
  (id, tallies) = (line.offer.version.id, line.offer.tallies)
  Row {
    id,
    group_name: line.group_name,
    label: claim_label(line.group_name, id),
    note: note_on(line),
    names: line.names.join(", "),
    unlisted: line.unlisted,
    minutes: total_minutes(tallies),
    repeated: minutes_in(marked(tallies, mark => mark is :already_counted)),
    amount: line.offer.amount,
  }
}

const page_size = 50

view LineTable(batch: Batch) {
  var query = Query { page_size }
  live rows = batch.lines.map(line => Row(line))
  live columns = [
    data_table.column("label", "Claim", sortable: false, cell_class: "wrap"),
    data_table.column("names", "Representatives", sortable: false, cell_class: "wrap"),
    data_table.column("minutes", "Minutes", sortable: false),
    data_table.column("amount", "Amount", sortable: false),
  ]
  live table = data_table.table(
    @rows,
    row => "{row.id.group_id} {row.id.number}",
    @columns,
    @query,
    on.query: @query = value,
  )

  <data_table.Table table={@table} label="Claims to accept">
    view cell(row, field) {
      match field {
        "label" => {
          <a href={claim_link(row.id)}>{row.label}</a>
          if row.note is some(note) { <blockquote>{note}</blockquote> }
          for name in row.unlisted {
            <p class="warning">"{name} is no longer one of {row.group_name}'s representatives."</p>
          }
        }
        "minutes" => {
          "{row.minutes}"
          if row.repeated > 0 { <small>" ({row.repeated} more already counted)"</small> }
        }
        "amount" => "{money_text(row.amount, batch.currency)}"
        else => "{@table.cell_text(row, field)}"
      }
    }
  </data_table.Table>
  if batch.lines.size > page_size {
    <data_table.Footer table={@table} label="Pages of claims to accept"/>
  }
}
