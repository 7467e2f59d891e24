// Small pieces that several screens use.
import icons { Icon }
import locale
import time { Date }
import extra/data_table { Column }
import ../../share/money { Currency, Money }
import ../../share/status { Status }
import ../../src/balances { Progress }
import ../../src/claims { ClaimId }
import ../../src/flags { Stage }
import ../../src/topics { Topic }

pub view TopicLabel(name: Str, hue: Int) { <span class="topic tint-{hue}">{name}</span> }

pub view TopicList(topics: [Topic]) {
  <div class="topics">
    if topics.is_empty() { <span class="muted">"No topics"</span> }
    for topic in topics { <TopicLabel name={topic.name} hue={topic.hue}/> }
  </div>
}

pub view BackLink(children: view(), ...a) {
  <a class="back" ...><Icon name={icons.chevron_left}/>children()</a>
}

pub fn short_day(date: Date) -> Text { "{locale.date(date, :short_weekday)}, {locale.date(date)}" }

table tone(status: Status) -> Literal {
  :handed_in => "primary"
  :returned  => "warning"
  :accepted  => "success"
  else       => "quiet"
}

pub view StatusBadge(status: Status) { <span class="badge {tone(status)}">{status.label}</span> }

pub table flag_label(stage: Stage) -> Str {
  :open     => "Flagged"
  :reviewed => "Reviewed"
}

pub view FlagBadge(flag: Stage?) {
  if flag is some(stage) {
    <span class="badge" class.danger={stage is :open}>
      <Icon name={icons.flag}/>{flag_label(stage)}
    </span>
  }
}

pub table progress_label(progress: Progress) -> Str {
  :unpaid  => "Unpaid"
  :held    => "Held"
  :paid(_) => "Paid"
}

pub view ProgressBadge(progress: Progress) {
  <span class="badge" class.warning={progress is :held} class.success={progress is :paid(_)}>
    {progress_label(progress)}
  </span>
}

// A table would otherwise search even the columns that someone has hidden.
pub fn searching_only_shown(arranged: [Column]) -> List<Column> {
  arranged.map(it => if it.hidden {
    Column { ..it, searchable: false, also_shows: [] }
  } else {
    copy it
  })
}

pub fn money_text(amount: Money, currency: Currency) -> Text { locale.money(amount, currency.code) }

pub fn claim_link(id: ClaimId) -> Href { "/claims/{id.group_id}/{id.number}" }

// For a list that has several groups' claims.
pub fn claim_label(group_name: Str, id: ClaimId) -> Text { "{group_name}, claim {id.number}" }
