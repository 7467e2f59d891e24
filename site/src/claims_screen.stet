// The list of claims. A group has its own, and the registrar has everyone's.
import fields
import icons { Icon }
import locale
import time { Date }
import extra/data_table { Column, FilterOption, Query }
import ../../share/clock { length_text }
import ../../share/money { Currency, Money }
import ../../share/status { Status }
import ../../src/account
import ../../src/claims { ClaimId }
import ../../src/flags { Stage }
import ../../src/ledger { Line }
import ./layout { Shell }
import ./parts {
  FlagBadge, StatusBadge, claim_link, flag_label, money_text, progress_label, searching_only_shown,
}

// The words in the cells that don't just show their field. The search goes by these.
data Words { date: Text, status: Text, flag: Text, minutes: Text, amount: Text, payment: Text }

// The filters and the order go by the other fields.
data Row {
  id: ClaimId,
  group: Text,
  date: Date,
  names: Text,
  status: Status,
  flag: Stage?,
  minutes: Int,
  amount: Money,
  payment: Text,
  words: Words,
}

Row is fields.Fields

fn Row.new(line: Line, currency: Currency) -> Row {
  Line { id, group_name, date, names, status, flag, minutes, amount, progress, .. } = line
  payment: Text = if progress is some(it) { progress_label(it) } else { "" }
  words = Words {
    date: locale.date(date),
    status: status.label,
    flag: if flag is some(stage) { flag_label(stage) } else { "" },
    minutes: length_text(minutes),
    amount: money_text(amount, currency),
    payment: if progress is some(:paid(run)) { "{payment}, run {run.number}" } else { payment },
  }

  Row {
    id,
    group: group_name,
    date,
    names: names.join(", "),
    status,
    flag,
    minutes,
    amount,
    payment,
    words,
  }
}

fn searched_by_words(column: Column) -> Column {
  Column { ..column, searchable: false, also_shows: ["words.{column.field}"] }
}

fn columns_for(is_registrar: Bool) -> List<Column> {
  statuses = Status.all
    .filter(it => it.is_on_record or (it is :draft and not is_registrar))
    .map(it => FilterOption { value: it.name, label: it.label })
  payments = ["Unpaid", "Held", "Paid"].map(it => FilterOption { value: it, label: it })
  all_columns = [
    searched_by_words(data_table.column("date", "Hearing day")),
    data_table.column("group", "Group", filter: true, cell_class: "wrap"),
    data_table.column("id.number", "Claim"),
    data_table.column("names", "Representatives", sortable: false, cell_class: "wrap"),
    searched_by_words(data_table.column("status", "Status", options: statuses)),
    searched_by_words(data_table.column("flag", "Flag", filter: true)),
    searched_by_words(data_table.column("minutes", "Eligible")),
    searched_by_words(data_table.column("amount", "Amount")),
    searched_by_words(data_table.column("payment", "Payment", options: payments)),
  ]

  all_columns.filter(column => is_registrar or column.field != "group")
}

view ClaimsScreen(
  edit search: Text = "",
  edit filter: Text = "",
  edit sort: Text = "",
  edit page: Int = 1,
  edit page_size: Int = 25,
) at "/claims" in Shell {
  live me = await Server.account.me()
  live book = await Server.ledger.list()
  live rows = @book.lines.map(line => Row(line, @book.currency))
  live choices = data_table.column_choices()
  live columns = searching_only_shown(@choices.arrange(columns_for(@me.is_registrar)))
  live query = Query {
    search: @search,
    filter: @filter,
    sort: @sort,
    page: @page,
    page_size: @page_size,
  }

  live table = data_table.table(
    @rows,
    row => "{row.id.group_id} {row.id.number}",
    @columns,
    @query,
    default_sort: "-date",
    choices: @choices,
    on.query: (@search, @filter, @sort, @page, @page_size) = value.parts(),
  )

  <title>"Claims"</title>
  <header>
    <hgroup><h1>"Claims"</h1><p>"A claim's figures are an estimate until it's accepted"</p></hgroup>
    <a class="button" href="/accepted-claims.csv" download="">
      <Icon name={icons.download}/>"Download accepted"
    </a>
    if @me.group_id is not none {
      <a class="button primary" href="/#days">"Choose a day to claim"</a>
    }
  </header>
  <data_table.DataTable table={@table} label="Claims" empty="There are no claims yet.">
    view cell(row, field) {
      match field {
        "date" => <a class="row-link" href={claim_link(row.id)}>{row.words.date}</a>
        "status" => <StatusBadge status={row.status}/>
        "flag" => <FlagBadge flag={row.flag}/>
        "minutes" => "{row.words.minutes}"
        "amount" => <span class.muted={row.status is not :accepted}>{row.words.amount}</span>
        "payment" => "{row.words.payment}"
        else => "{@table.cell_text(row, field)}"
      }
    }
  </data_table.DataTable>
}
