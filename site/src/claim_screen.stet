// One claim: its minutes, what it's worth, and what has happened to it.
import locale
import widgets/tabs
import ../../share/clock { length_text }
import ../../share/words { is_blank }
import ../../src/account
import ../../src/claims { ClaimId }
import ../../src/statements { HistoryLine, Statement }
import ./claim_buttons { GroupButtons, RegistrarButtons }
import ./claim_chart { Breakdown, ClaimChart }
import ./claim_notices { Notices }
import ./flag_notice { DeductionList, FlagNotice }
import ./layout { Shell }
import ./parts { BackLink, ProgressBadge, StatusBadge, money_text }

view ClaimScreen(group_id: Text, number: Int) at "/claims/{group_id}/{number}" in Shell {
  live statement = await Server.statements.one(ClaimId { group_id, number })
  live me = await Server.account.me()
  var reading = Reading.accepted

  <title>"Claim {number}, {@statement.group_name}"</title>
  <BackLink href="/claims">"Claims"</BackLink>
  <header>
    <hgroup>
      <h1>"Claim {number} " <StatusBadge status={@statement.status}/></h1>
      <p>
        "{@statement.group_name} · "
        <a href="/timetable/{@statement.date}">{locale.date(@statement.date, :full)}</a>
        if @statement.progress is some(progress) {
          " · " <ProgressBadge progress={progress}/>
          if progress is :paid(run) {
            " in " <a href="/payments/{run.number}">"run {run.number}"</a>
          }
        }
      </p>
    </hgroup>
    <div class="row actions">
      <GroupButtons statement={@statement}/>
      <RegistrarButtons statement={@statement}/>
    </div>
  </header>
  if @statement.flag is some(flag) {
    <FlagNotice statement={@statement} flag={flag} is_group={not @me.is_registrar}/>
  }
  <Notices statement={@statement} is_registrar={@me.is_registrar}/>
  <Totals statement={@statement}/>
  <Drawing statement={@statement} reading={edit @reading}/>
  <div class="columns with-aside">
    <section>
      // A bar only shows its times to a pointer, so this has those of the chart that's chosen.
      if @statement.flag is some(flag) and @reading is :today {
        <h2>"Minute by minute, by today's record"</h2>
        <Breakdown tallies={flag.tallies} attendees={@statement.attendees}/>
      } else {
        <h2>"Minute by minute"</h2>
        <Breakdown tallies={@statement.figures.tallies} attendees={@statement.attendees}/>
      }
    </section>
    <section>
      note = @statement.offer.version.sheet.note
      if not is_blank(note) {
        <h2>"The group's note"</h2>
        <blockquote>{note}</blockquote>
      }
      if @statement.flag is some(flag) and not flag.deductions.is_empty() {
        <DeductionList deductions={flag.deductions} currency={@statement.currency}/>
      }
      <h2>"History"</h2>
      <History lines={@statement.history}/>
    </section>
  </div>
}

view Totals(statement: Statement) {
  live figures = statement.figures
  live attended = @figures.tallies.sum(tally => tally.stretches.sum(it => it.span.minutes()))

  <dl class="stats">
    <div><dt>"Attended"</dt><dd>{length_text(@attended)}</dd></div>
    <div>
      <dt>"Eligible"</dt>
      <dd>{length_text(@figures.minutes)}</dd>
      <dd>"With waits of up to {length_text(@figures.wait_limit)}"</dd>
    </div>
    <div>
      <dt>
        if statement.status is :accepted { "Accepted for" } else { "Would come to" }
      </dt>
      <dd>{money_text(@figures.amount, statement.currency)}</dd>
      <dd>"At {money_text(@figures.hourly_rate, statement.currency)} an hour"</dd>
    </div>
    if statement.flag is some(flag) and not flag.deductions.is_empty() {
      <div>
        <dt>"Deducted"</dt>
        <dd>{money_text(flag.deductions.sum(it => it.amount), statement.currency)}</dd>
        <dd>"For {length_text(flag.deductions.sum(it => it.minutes))}"</dd>
      </div>
    }
  </dl>
}

table Reading | label: Str {
  accepted    | "As accepted"
  today       | "By today's record"
}

// A flagged claim can be drawn both ways.
view Drawing(statement: Statement, edit reading: Reading) {
  <div class="card stack">
    if statement.flag is some(flag) {
      <tabs.Tabs
        id="reading"
        aria-label="Which record"
        items={Reading.all}
        selected={@reading}
        on.select={@reading = value}
      >
        view label(tab) { {tab.label} }
      </tabs.Tabs>
      <tabs.Panel id="reading" class="stack">
        match @reading {
          :accepted => <FiguresChart statement={statement}/>
          :today => <ClaimChart
            heard={statement.heard_now}
            funded_ids={statement.funded_ids_now}
            tallies={flag.tallies}
            attendees={statement.attendees}
          />
        }
      </tabs.Panel>
    } else {
      <FiguresChart statement={statement}/>
    }
  </div>
}

view FiguresChart(statement: Statement) {
  live figures = statement.figures

  <ClaimChart
    heard={@figures.heard}
    funded_ids={@figures.funded_ids}
    tallies={@figures.tallies}
    attendees={statement.attendees}
  />
}

view History(lines: [HistoryLine]) {
  if lines.is_empty() {
    <p class="muted">"This draft hasn't been handed in. Only your group can see it."</p>
  }
  <ol class="history">
    for i, line in lines.reversed() key i {
      <li>
        <p>"{line.event} by {line.by}"</p>
        if not line.comment.is_empty() { <blockquote>{line.comment}</blockquote> }
        <small>{locale.date_time(line.at)}</small>
      </li>
    }
  </ol>
}
