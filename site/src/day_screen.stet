// One hearing day: its sittings, and the log of how they were recorded and corrected.
import calls
import locale
import time { Date }
import ../../share/clock { length_text }
import ../../src/account
import ../../src/groups
import ../../src/ledger
import ../../src/timetable { Amendment, Heard, Sitting }
import ../../src/topics
import ./accept_all { AcceptAllButton }
import ./claim_summaries { ClaimList }
import ./layout { Shell }
import ./parts { BackLink, TopicLabel }
import ./sitting_forms { CorrectDialog, RecordForm, RemoveDialog }
import ./timeline { Timeline, TopicLanes, hours_around }

view DayScreen(date: Date) at "/timetable/{date}" in Shell {
  live me = await Server.account.me()
  live day = await Server.timetable.day(date)
  live all_topics = await Server.topics.list()
  live group = await Server.groups.mine()
  live book = await Server.ledger.on_day(date)
  live funded = @group?.details.topic_ids
  live heard = @day.sittings.map(sitting => sitting.heard)
  live window = hours_around(@heard.map(it => it.span))

  <title>{locale.date(date)}</title>
  <BackLink href="/timetable">"Timetable"</BackLink>
  <header>
    <h1>{locale.date(date, :full)}</h1>
    if @group is not none {
      <a class="button primary" href="/new-claim/{date}">"Claim for this day"</a>
    }
    if @me.is_registrar {
      <AcceptAllButton date={date} has_waiting={@book.lines.any(it => it.status is :handed_in)}/>
    }
  </header>
  if @heard.is_empty() {
    <p class="empty">"Nothing is recorded for this day."</p>
  } else {
    <div class="card">
      <Timeline label="Topics heard" window={@window}>
        <TopicLanes window={@window} heard={@heard} funded={@funded}/>
      </Timeline>
    </div>
  }
  <div class="columns with-aside">
    <section>
      <h2>"Sittings"</h2>
      <ul class="list sittings" tabindex="-1">
        for sitting in @day.sittings {
          <SittingRow date={date} sitting={sitting} may_edit={@me.is_registrar}/>
        }
      </ul>
      if @me.is_registrar {
        <RecordForm date={date} sittings={@day.sittings} all_topics={@all_topics}/>
      }
      if not @book.lines.is_empty() {
        <h2>"Claims for this day"</h2>
        <ClaimList
          class="claims"
          lines={@book.lines}
          currency={@book.currency}
          names_group={@me.is_registrar}
        />
      }
    </section>
    <section>
      <h2>"Log"</h2>
      <ol class="history">
        for i, amendment in @day.log key i { <LogLine amendment={amendment}/> }
      </ol>
    </section>
  </div>
}

type Opened = nothing | correction | removal

view SittingRow(date: Date, sitting: Sitting, may_edit: Bool) {
  live decision = calls.deciding_on(sitting)
  live name = describe(sitting.heard)
  var opened = Opened.nothing

  <li tabindex="-1">
    <div>
      <TopicLabel name={sitting.heard.topic.name} hue={sitting.heard.topic.hue}/>
      <small>"{sitting.heard.span.label()} · {length_text(sitting.heard.span.minutes())}"</small>
    </div>
    if may_edit {
      <button class="ghost small" aria-label="Correct {@name}" on.click={@opened = :correction}>
        "Correct"
      </button>
      <button class="ghost small" aria-label="Remove {@name}" on.click={@opened = :removal}>
        "Remove"
      </button>
    }
    match @opened {
      :nothing => {}
      :correction => <CorrectDialog date={date} sitting={sitting} on.close={@opened = :nothing}/>
      :removal => <RemoveDialog
        date={date}
        name={@name}
        seen={@decision.seen}
        on.close={@opened = :nothing}
      />
    }
  </li>
}

fn describe(heard: Heard) -> Text { "{heard.topic.name} {heard.span.label()}" }

view LogLine(amendment: Amendment) {
  <li>
    <p>
      match (amendment.was, amendment.became) {
        (some(was), some(became)) => "Corrected {describe(was)} to {describe(became)}"
        (some(was), none) => "Removed {describe(was)}"
        (none, some(became)) => "Recorded {describe(became)}"
        (none, none) => {}
      }
    </p>
    if not amendment.reason.is_empty() { <blockquote>{amendment.reason}</blockquote> }
    <small>"{amendment.by}, {locale.date_time(amendment.at)}"</small>
  </li>
}
