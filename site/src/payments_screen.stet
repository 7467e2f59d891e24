// The next run and the past ones. A group is sent only its own part of each.
import calls
import fields
import icons { Icon }
import locale
import router
import time { Date }
import extra/data_table
import widgets/dialog
import ../../share/money { Currency, Money }
import ../../src/account
import ../../src/balances { Balance }
import ../../src/payments { Payments }
import ./item_table { ItemTable }
import ./layout { Shell }
import ./parts { money_text }
import ./payment_summaries { PaymentTotals }
import ./repay_button { RepayButton }

view PaymentsScreen() at "/payments" in Shell {
  live me = await Server.account.me()
  live money = await Server.payments.list()
  live due = @money.balances.filter(it => not it.waiting.is_empty() and it.total >= 0.00)
  live owing = @money.balances.filter(it => it.total < 0.00)
  live holding = @money.balances.filter(it => not it.held.is_empty())

  <title>"Payments"</title>
  <header>
    <hgroup>
      <h1>"Payments"</h1><p>"Accepted claims, less deductions, plus repayments"</p>
    </hgroup>
    if @me.is_registrar { <RunButton money={@money} due={@due}/> }
  </header>
  <PaymentTotals money={@money}/>
  <section class="next">
    <h2>"The next run"</h2>
    if @due.is_empty() { <p class="empty">"There's nothing to pay."</p> }
    for it in @due {
      <ItemTable
        group_id={it.group_id}
        heading={it.group_name}
        items={it.waiting}
        currency={@money.currency}
      >
        <strong>{money_text(it.total, @money.currency)}</strong>
      </ItemTable>
    }
  </section>
  if not @owing.is_empty() {
    <section class="owed">
      <h2>"Owed"</h2>
      <p class="muted">
        "A group that owes money is left out of the run, and all of its items wait."
      </p>
      for it in @owing {
        <ItemTable
          group_id={it.group_id}
          heading={it.group_name}
          items={it.waiting}
          currency={@money.currency}
        >
          if @me.is_registrar
              and @money.outlines.first_where(other => other.group_id == it.group_id)
                is some(outline) {
            <RepayButton outline={outline} currency={@money.currency}/>
          }
          <strong class="danger">"Owes {money_text(-it.total, @money.currency)}"</strong>
        </ItemTable>
      }
    </section>
  }
  if not @holding.is_empty() {
    <section class="held">
      <h2>"Held back"</h2>
      <p class="muted">"An unpaid claim waits with its deductions until its flag is reviewed."</p>
      for it in @holding {
        <ItemTable
          group_id={it.group_id}
          heading={it.group_name}
          items={it.held}
          currency={@money.currency}
        >
          <strong>{money_text(it.held.sum(item => item.amount), @money.currency)}</strong>
        </ItemTable>
      }
    </section>
  }
  <section class="past">
    <h2>"Past runs"</h2>
    <PastRuns balances={@money.balances} currency={@money.currency}/>
  </section>
}

view RunButton(money: Payments, due: [Balance]) {
  live decision = calls.deciding_on(money.outlines)
  live amount = money_text(due.sum(it => it.total), money.currency)

  <button
    class="primary"
    disabled={due.is_empty()}
    on.click={
      question = "Pay {@amount} to {due.size.with_noun("group", "groups")}?"
      if await dialog.confirm(question, warning(money), accept: "Make the run") {
        number = await Server.payments.make_run(@decision.seen)
        router.push("/payments/{number}")
      }
    }
  >
    <Icon name={icons.banknote}/>"Make a run"
  </button>
}

fn warning(money: Payments) -> Text {
  var sentences = List<Text>()
  held = money.balances.sum(it => it.held.count(item => item.id is :accepted(_)))
  if held > 0 {
    sentences.push("{held.with_noun("claim is", "claims are")} held back.")
  }

  owing = money.balances.count(it => it.total < 0.00)
  if owing > 0 {
    sentences.push("It leaves out {owing.with_noun("group that owes", "groups that owe")} money.")
  }

  sentences.push("A run can't be undone.")
  sentences.join(" ")
}

data Row { number: Int, label: Text, date: Date, by: Text, total: Money }

Row is fields.Fields

fn rows_for(balances: [Balance]) -> List<Row> {
  var rows = Map<Int, Row>()
  for payment in balances.flat_map(it => copy it.payments) {
    (number, date, by) = (payment.run.number, payment.run.date, payment.run.by)
    empty = Row { number, label: "Run {number}", date, by, total: 0.00 }
    rows.get_or_insert(number, empty).total += payment.total
  }

  rows.values().sorted_by(row => -row.number)
}

view PastRuns(balances: List<Balance>, currency: Currency) {
  live rows = rows_for(balances)
  live columns = [
    data_table.column("label", "Run", sortable: false),
    data_table.column("date", "Date", sortable: false),
    data_table.column("by", "Made by", sortable: false, cell_class: "wrap"),
    data_table.column("total", "Paid", sortable: false),
  ]
  live table = data_table.table(@rows, row => row.label, @columns)

  <data_table.Table table={@table} label="Past runs" empty="There are no past runs.">
    view cell(row, field) {
      match field {
        "label" => <a class="row-link" href="/payments/{row.number}">{row.label}</a>
        "date" => "{locale.date(row.date)}"
        "total" => "{money_text(row.total, currency)}"
        else => "{@table.cell_text(row, field)}"
      }
    }
  </data_table.Table>
  if @table.page_count > 1 {
    <data_table.Footer table={@table} label="Pages of past runs"/>
  }
}
