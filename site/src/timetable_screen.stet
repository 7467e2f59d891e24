// Every hearing day at a glance.
import router
import time { Date }
import ../../src/account
import ../../src/groups
import ../../src/terms
import ../../src/timetable
import ./layout { Shell }
import ./parts { TopicLabel, short_day }
import ./timeline { HeardBars, Lane, Timeline, hours_around, topics_in }

view TimetableScreen() at "/timetable" in Shell {
  live me = await Server.account.me()
  live days = await Server.timetable.days()
  live today = await Server.terms.today()
  live group = await Server.groups.mine()
  live funded = @group?.details.topic_ids
  live all_heard = @days.flat_map(day => day.heard)
  live window = hours_around(@all_heard.map(heard => heard.span))

  <title>"Timetable"</title>
  <header>
    <hgroup>
      <h1>"Timetable"</h1>
      <p>
        "When each topic was really heard"
        if @group is not none { ". Those that you aren't funded for are faint." }
      </p>
    </hgroup>
    if @me.is_registrar { <OpenDayForm today={@today}/> }
  </header>
  if @days.is_empty() {
    <p class="empty">"No hearing days have been recorded yet."</p>
  } else {
    <div class="card stack">
      <div class="legend">
        for topic in topics_in(@all_heard) { <TopicLabel name={topic.name} hue={topic.hue}/> }
      </div>
      <Timeline label="Hearing days" window={@window}>
        for day in @days {
          <Lane>
            view name() {
              <a href="/timetable/{day.date}">{short_day(day.date)}</a>
              if day.correction_count > 0 {
                <small>{day.correction_count.with_noun("correction", "corrections")}</small>
              }
            }
            <HeardBars window={@window} heard={day.heard} funded={@funded}/>
          </Lane>
        }
      </Timeline>
    </div>
  }
}

fn open_day(date: Date) { router.push("/timetable/{date}") }

view OpenDayForm(today: Date) {
  <form class="row" on.submit={open_day(form)}>
    <div><input type="date" name="date" aria-label="Day" value={today} max={today} required/></div>
    <button class="primary">"Record a day"</button>
  </form>
}
