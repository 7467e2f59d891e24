// One group's claims, deductions and repayments, under a heading with their total.
import fields
import locale
import extra/data_table { Query }
import ../../share/money { Currency, Money }
import ../../src/balances { Item }
import ../../src/claims { ClaimId }
import ./parts { claim_link, money_text, short_day }

const page_size = 10

data Row { position: Int, claim_number: Int?, label: Text, details: Text, amount: Money }

Row is fields.Fields

fn Row.new(position: Int, item: Item) -> Row {
  (claim_number, label): (Int?, Text) = match item.id {
    :accepted(number) => (number, "Claim {number}")
    :deduction(number, _) => (number, "Deduction from claim {number}")
    :repayment(_) => (none, "Repayment")
  }

  details = match item.about {
    :day(date) => "For {short_day(date)}"
    :entered(by, at, note) => "{by}, {locale.date_time(at)}: {note}"
  }

  Row { position, claim_number, label, details, amount: item.amount }
}

// `children` goes beside the heading.
pub view ItemTable(
  group_id: Text,
  heading: Str,
  items: List<Item>,
  currency: Currency,
  children: view(),
) {
  var query = Query { page_size }
  live rows = List.filled_by(items.size, i => Row(i, items[i]))
  live columns = [
    data_table.column("label", "Item", sortable: false),
    data_table.column("details", "Details", sortable: false, cell_class: "wrap"),
    data_table.column("amount", "Amount", sortable: false),
  ]
  live table =
    data_table.table(@rows, row => "{row.position}", @columns, @query, on.query: @query = value)

  <div class="items">
    <div class="row"><h3>{heading}</h3>children()</div>
    <data_table.Table table={@table} label={heading} cards={false}>
      view cell(row, field) {
        match field {
          "label" if row.claim_number is some(number) => <a
            href={claim_link(ClaimId { group_id, number })}
          >
            {row.label}
          </a>
          "amount" => "{money_text(row.amount, currency)}"
          else => "{@table.cell_text(row, field)}"
        }
      }
    </data_table.Table>
    if items.size > page_size {
      <data_table.Footer table={@table} label="Pages of {heading}"/>
    }
  </div>
}
