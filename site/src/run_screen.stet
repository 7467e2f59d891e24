// A run that has been made. A group is sent only its own part.
import icons { Icon }
import locale
import ../../src/payments
import ./item_table { ItemTable }
import ./layout { Shell }
import ./parts { BackLink, money_text }

view RunScreen(number: Int) at "/payments/{number}" in Shell {
  live made = await Server.payments.run(number)

  <title>"Run {number}"</title>
  <BackLink href="/payments">"Payments"</BackLink>
  <header>
    <hgroup>
      <h1>"Run {number}"</h1>
      <p>"Made by {@made.run.by} on {locale.date_time(@made.run.at)}"</p>
    </hgroup>
    <a class="button actions" href="/runs/{number}/payments.csv" download="">
      <Icon name={icons.download}/>"Download"
    </a>
  </header>
  <dl class="stats">
    <div><dt>"Date"</dt><dd>{locale.date(@made.run.date)}</dd></div>
    <div><dt>"Paid"</dt><dd>{money_text(@made.parts.sum(it => it.total), @made.currency)}</dd></div>
  </dl>
  for part in @made.parts {
    <ItemTable
      group_id={part.group_id}
      heading={part.group_name}
      items={part.items}
      currency={@made.currency}
    >
      <strong>{money_text(part.total, @made.currency)}</strong>
    </ItemTable>
  }
}
