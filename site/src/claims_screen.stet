// The list of claims. A group has its own, and the registrar has everyone's.
import fields
import icons { Icon }
import locale
import time { Date }
import extra/data_table { FilterOption, Query }
import ../../share/clock { length_text }
import ../../share/money { Money }
import ../../share/status { Status }
import ../../src/account
import ../../src/claims { ClaimId }
import ../../src/flags { Stage }
import ../../src/ledger { Line }
import ./layout { Shell }
import ./parts { FlagBadge, StatusBadge, claim_link, money_text, progress_label }

data Row {
  id: ClaimId,
  group: Text,
  date: Date,
  names: Text,
  status: Status,
  flag: Stage?,
  minutes: Int,
  amount: Money,
  payment: Text,
  run: Int?,
}

Row is fields.Fields

fn Row.new(line: Line) -> Row {
  Line { id, group_name, date, names, status, flag, minutes, amount, progress, .. } = line
  Row {
    id,
    group: group_name,
    date,
    names: names.join(", "),
    status,
    flag,
    minutes,
    amount,
    payment: if progress is some(it) { progress_label(it) } else { "" },
    run: if progress is some(:paid(run)) { run.number } else { none },
  }
}

fn columns_for(is_registrar: Bool) -> List<data_table.Column> {
  statuses = Status.all
    .filter(it => it.is_on_record or (it is :draft and not is_registrar))
    .map(it => FilterOption { value: it.name, label: it.label })
  payments = ["Unpaid", "Held", "Paid"].map(it => FilterOption { value: it, label: it })
  all_columns = [
    data_table.column("date", "Hearing day"),
    data_table.column("group", "Group", filter: true, cell_class: "wrap"),
    data_table.column("id.number", "Claim"),
    data_table.column("names", "Representatives", sortable: false, cell_class: "wrap"),
    data_table.column("status", "Status", options: statuses),
    data_table.column("flag", "Flag", filter: true),
    data_table.column("minutes", "Eligible"),
    data_table.column("amount", "Amount"),
    data_table.column("payment", "Payment", options: payments),
  ]

  all_columns.filter(column => is_registrar or column.field != "group")
}

view ClaimsScreen(
  edit search: Text = "",
  edit filter: Text = "",
  edit sort: Text = "",
  edit page: Int = 1,
  edit page_size: Int = 25,
) at "/claims" in Shell {
  live me = await Server.account.me()
  live book = await Server.ledger.list()
  live rows = @book.lines.map(line => Row(line))
  live columns = columns_for(@me.is_registrar)
  live query = Query {
    search: @search,
    filter: @filter,
    sort: @sort,
    page: @page,
    page_size: @page_size,
  }

  live table = data_table.table(
    @rows,
    row => "{row.id.group_id} {row.id.number}",
    @columns,
    @query,
    default_sort: "-date",
    on.query: (@search, @filter, @sort, @page, @page_size) = value.parts(),
  )

  <title>"Claims"</title>
  <header>
    <hgroup><h1>"Claims"</h1><p>"A claim's figures are an estimate until it's accepted"</p></hgroup>
    <a class="button" href="/accepted-claims.csv" download="">
      <Icon name={icons.download}/>"Download accepted"
    </a>
    if @me.group_id is not none {
      <a class="button primary" href="/#days">"Choose a day to claim"</a>
    }
  </header>
  <data_table.DataTable table={@table} label="Claims" empty="There are no claims yet.">
    view cell(row, field) {
      match field {
        "date" => <a class="row-link" href={claim_link(row.id)}>{locale.date(row.date)}</a>
        "status" => <StatusBadge status={row.status}/>
        "flag" => <FlagBadge flag={row.flag}/>
        "minutes" => "{length_text(row.minutes)}"
        "amount" => <span class.muted={row.status is not :accepted}>
          {money_text(row.amount, @book.currency)}
        </span>
        "payment" if row.run is some(number) => "{row.payment}, run {number}"
        else => "{@table.cell_text(row, field)}"
      }
    }
  </data_table.DataTable>
}
