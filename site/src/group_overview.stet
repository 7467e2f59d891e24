// A group's first screen: what needs doing, and the days that are worth claiming.
import locale
import router
import time { Date }
import ../../share/clock { length_text }
import ../../share/eligibility { counted_minutes }
import ../../src/groups
import ../../src/ledger { Ledger, Line }
import ../../src/payments { Payments }
import ../../src/terms
import ../../src/worksheets { ClaimableDay }
import ./claim_chart { Legend, MarkBars }
import ./claim_summaries { ClaimList, Standing }
import ./parts { StatusBadge, claim_link, short_day }
import ./payment_summaries { PaymentTotals }
import ./timeline { Lane, Timeline, hours_around }

pub view GroupOverview(hearing: Str, book: Ledger, money: Payments) {
  live group = Server.groups.mine()
  live days = Server.worksheets.claimable_days()
  live to_do = book.lines.filter(it => it.status is :draft | :returned or it.flag == :open)

  <header>
    <hgroup>
      <h1>
        if @group is some(some(own)) { {own.details.name} } else { "Overview" }
      </h1>
      <p>{hearing}</p>
    </hgroup>
  </header>
  <Standing book={book}/>
  if not money.balances.is_empty() { <PaymentTotals money={money}/> }
  if not @to_do.is_empty() {
    <section>
      <h2>"Needs your attention"</h2>
      <ClaimList class="to-do" lines={@to_do} currency={book.currency}/>
    </section>
  }
  <section>
    <h2 id="days">"Days worth claiming"</h2>
    if @group is some(some(own)) and not own.topics.is_empty() {
      <p class="muted">"You're funded for {locale.list(own.topics.map(it => Text(it.name)))}."</p>
    }
    match @days {
      some([]) => <p class="empty">"None of your group's topics has been heard yet."</p>
      some(heard_days) => <Days days={heard_days} lines={book.lines}/>
      none => <div class="skeleton"></div>
    }
    <OtherDayForm/>
  </section>
}

view Days(days: List<ClaimableDay>, lines: List<Line>) {
  live window = hours_around(days.flat_map(day => day.stretches).map(it => it.span))

  <div class="card stack">
    <Timeline label="What can be claimed" window={@window} class="with-ends">
      for day in days {
        <Lane>
          view name() {
            <a href="/timetable/{day.date}">{short_day(day.date)}</a>
            <small>"Up to {length_text(counted_minutes(day.stretches))} each"</small>
          }
          view end() {
            <DayClaims
              date={day.date}
              lines={lines.filter(it => it.date == day.date and it.status is not :withdrawn)}
            />
          }
          <MarkBars window={@window} stretches={day.stretches}/>
        </Lane>
      }
    </Timeline>
    <Legend marks={[:heard, :wait]}/>
  </div>
}

view DayClaims(date: Date, lines: [Line]) {
  for line in lines key line.id.number {
    <a href={claim_link(line.id)} aria-label="Claim {line.id.number}, {line.status.label}">
      <StatusBadge status={line.status}/>
    </a>
  }
  <a
    class="button small"
    class.ghost={not lines.is_empty()}
    class.primary={lines.is_empty()}
    href="/new-claim/{date}"
    aria-label="Claim for {short_day(date)}"
  >
    if lines.is_empty() { "Claim" } else { "Claim more" }
  </a>
}

fn start_claim(date: Date) { router.push("/new-claim/{date}") }

// A group may claim for a day that the registrar has missed, or hasn't recorded yet.
view OtherDayForm() {
  live today = Server.terms.today()

  <details>
    <summary>"Claim for a day that isn't listed"</summary>
    <form class="row" on.submit={start_claim(form)}>
      <div><input type="date" name="date" aria-label="Day" max={@today} required/></div>
      <button>"Start a claim"</button>
    </form>
  </details>
}
