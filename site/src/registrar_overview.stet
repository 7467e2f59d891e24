// The registrar's desk: what's waiting for them, and what has been accepted so far.
import icons { Icon }
import ../../share/clock { length_text }
import ../../src/groups
import ../../src/ledger { Ledger }
import ../../src/payments { Payments }
import ../../src/timetable
import ../../src/topics
import ./claim_summaries { ClaimList, Standing }
import ./parts { money_text }
import ./payment_summaries { PaymentTotals, balance_text }

pub view RegistrarOverview(hearing: Str, book: Ledger, money: Payments) {
  live waiting =
    book.lines.filter(it => it.status is :handed_in).sorted_by(it => it.since else Moment.epoch())
  live flagged = book.lines.filter(it => it.flag == :open)

  <header>
    <hgroup><h1>"Registrar's desk"</h1><p>{hearing}</p></hgroup>
    <a class="button" href="/timetable">
      <Icon name={icons.calendar_clock}/>"Record the timetable"
    </a>
  </header>
  if book.lines.is_empty() { <FirstSteps/> } else { <Standing book={book}/> }
  if not money.balances.is_empty() { <PaymentTotals money={money}/> }
  <div class="columns with-aside">
    <section>
      <h2>"Waiting for your decision"</h2>
      if @waiting.is_empty() { <p class="empty">"No claims are waiting."</p> }
      <ClaimList class="waiting" lines={@waiting} currency={book.currency} names_group={true}/>
      if not @flagged.is_empty() {
        <h2>"Accepted, and affected by a later change"</h2>
        <ClaimList class="flagged" lines={@flagged} currency={book.currency} names_group={true}/>
      }
    </section>
    <ByGroup book={book} money={money}/>
  </div>
}

view ByGroup(book: Ledger, money: Payments) {
  live accepted = book.lines.filter(it => it.status is :accepted)
  live names = Map.of(@accepted, line => (line.id.group_id, line.group_name))

  <section>
    <h2>"Accepted so far"</h2>
    if @accepted.is_empty() { <p class="empty">"Nothing has been accepted yet."</p> }
    <ul class="list by-group">
      for id in @names.keys() {
        own = @accepted.filter(line => line.id.group_id == id)
        <li>
          <div>
            <a href="/groups/{id}">{own[0].group_name}</a>
            if money.balances.first_where(it => it.group_id == id) is some(balance) {
              <small class="balance">{balance_text(balance, money.currency)}</small>
            }
          </div>
          <div class="figure">
            <span>{money_text(own.sum(line => line.amount), book.currency)}</span>
            <small>{length_text(own.sum(line => line.minutes))}</small>
          </div>
        </li>
      }
    </ul>
  </section>
}

view FirstSteps() {
  live all_topics = Server.topics.list()
  live all_groups = Server.groups.list()
  live days = Server.timetable.days()

  <div class="card stack">
    <h2>"Getting the hearing ready"</h2>
    <ol class="steps">
      <Step href="/hearing" is_done={@all_topics is some([_, ..])}>
        "Check the wait limit and the rate, and add the topics"
      </Step>
      <Step href="/groups" is_done={@all_groups is some([_, ..])}>
        "Add each group, with its funded topics, representatives and accounts"
      </Step>
      <Step href="/timetable" is_done={@days is some([_, ..])}>
        "Record when each topic was heard"
      </Step>
    </ol>
  </div>
}

view Step(href: Href, is_done: Bool, children: view()) {
  <li class.done={is_done}>
    <Icon name={if is_done { icons.circle_check } else { icons.circle }}/>
    <a href={href}>children()</a>
    if is_done { <span class="sr-only">"(done)"</span> }
  </li>
}
