// A claim's minutes, drawn under the day's topics and then added up.
import fields
import extra/data_table { Query }
import ../../share/clock { Span, length_text, minutes_per_day }
import ../../share/eligibility { Mark, Stretch, counted_minutes }
import ../../share/tally { Tally }
import ../../src/statements { Attendee }
import ../../src/timetable { Heard }
import ./timeline { Bar, Lane, Timeline, TopicLanes, hours_around }

pub fn name_in(attendees: [Attendee], id: Str) -> Text {
  attendees.first_where(person => person.id == id)?.name else panic("each tally has an attendee")
}

pub view ClaimChart(
  heard: List<Heard>,
  funded_ids: List<Text>,
  tallies: List<Tally>,
  attendees: List<Attendee>,
) {
  live stretches = tallies.flat_map(tally => tally.stretches)
  live window = hours_around(heard.map(it => it.span) + @stretches.map(it => it.span))

  if heard.is_empty() {
    <p class="alert">
      "The registrar hasn't recorded this day's timetable, so no minutes count yet."
    </p>
  }
  <Timeline label="Attendance against the timetable" window={@window}>
    <TopicLanes window={@window} heard={heard} funded={funded_ids}/>
    for tally in tallies {
      <Lane class="attendee">
        view name() {
          <strong>{name_in(attendees, tally.representative_id)}</strong>
          <small>"{length_text(counted_minutes(tally.stretches))} eligible"</small>
        }
        <MarkBars window={@window} stretches={tally.stretches}/>
      </Lane>
    }
  </Timeline>
  <Legend marks={Mark.all.filter(mark => @stretches.any(it => it.mark == mark))}/>
}

pub view MarkBars(window: Span, stretches: [Stretch]) {
  for stretch in stretches key stretch.span.from {
    <Bar
      window={window}
      span={stretch.span}
      what={stretch.mark.label}
      class="mark-{stretch.mark.name}"
    />
  }
}

pub view Legend(marks: [Mark]) {
  <div class="legend">
    for mark in marks key mark { <MarkLabel mark={mark}/> }
  </div>
}

view MarkLabel(mark: Mark) {
  <span class="mark"><span class="swatch mark-{mark.name}"></span>{mark.label}</span>
}

pub view Breakdown(tallies: List<Tally>, attendees: List<Attendee>) {
  for tally in tallies {
    name = name_in(attendees, tally.representative_id)
    <h3>{name}</h3>
    <StretchTable name={name} stretches={tally.stretches}/>
  }
}

data Row { times: Text, mark: Mark, length: Int, eligible: Int }

Row is fields.Fields

fn Row.new(stretch: Stretch) -> Row {
  Stretch { span, mark } = stretch
  Row { times: span.label(), mark, length: span.minutes(), eligible: counted_minutes([stretch]) }
}

// Every stretch is on one page, so that a printout has them all.
view StretchTable(name: Str, stretches: List<Stretch>) {
  live rows = stretches.map(stretch => Row(stretch))
  live columns = [
    data_table.column("times", "Time", sortable: false),
    data_table.column("mark", "Marked as", sortable: false, cell_class: "wrap"),
    data_table.column("length", "Minutes", sortable: false),
    data_table.column("eligible", "Eligible", sortable: false),
  ]
  live table =
    data_table.table(@rows, row => row.times, @columns, Query { page_size: minutes_per_day })

  <data_table.Table table={@table} label="{name}'s minutes" class="breakdown" cards={false}>
    view cell(row, field) {
      match field {
        "mark" => <MarkLabel mark={row.mark}/>
        "eligible" if row.eligible == 0 => <span class="muted">"0"</span>
        else => "{@table.cell_text(row, field)}"
      }
    }
  </data_table.Table>
}
