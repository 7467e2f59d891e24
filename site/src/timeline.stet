// The drawing of a day: lanes of bars under one clock. Its styles are in site/style.css.
import ../../share/clock { Span, clock_text, length_text }
import ../../src/timetable { Heard }
import ../../src/topics { Topic }
import ./parts { TopicLabel }

// The whole hours that take in all of `spans`.
pub fn hours_around(spans: [Span]) -> Span {
  from = spans.map(span => span.from).min() else (9 * 60)
  to = spans.map(span => span.to).max() else (17 * 60)
  Span { from: from / 60 * 60, to: to.ceil_div(60) * 60 }
}

fn percent(minutes: Int, window: Span) -> F64 { F64(minutes) * 100.0 / F64(window.minutes()) }

pub view Timeline(label: Str, window: Span, children: view(), ...div) {
  live hour_count = window.minutes() / 60

  <div class="timeline" role="group" aria-label={label} style.--hours="{@hour_count}" ...>
    <div class="axis" class.crowded={@hour_count > 12} aria-hidden="true">
      for hour in 0..=@hour_count {
        <span style.left="{percent(hour * 60, window)}%">
          {clock_text(window.from + hour * 60)}
        </span>
      }
    </div>
    children()
  </div>
}

pub view Lane(name: view(), end: view(), children: view(), ...div) {
  <div class="lane" ...>
    <div class="lane-name">name()</div>
    <div class="track">children()</div>
    <div class="lane-end">end()</div>
  </div>
}

pub view Bar(window: Span, span: Span, what: Str, ...span) {
  live tip = "{what}: {span.label()} ({length_text(span.minutes())})"

  <span
    class="bar"
    role="img"
    aria-label={@tip}
    data-tip={@tip}
    style.left="{percent(span.from - window.from, window)}%"
    style.width="{percent(span.minutes(), window)}%"
    ...
  ></span>
}

// Gives each sitting the first row that no earlier one is using at the time.
fn rows_for(heard: [Heard]) -> List<Int> {
  var rows = List<Int>()
  for i, sitting in heard {
    var used = Set<Int>(), row = 0
    for j, other in heard[..i] {
      if other.span.overlaps(sitting.span) { _ = used.add(rows[j]) }
    }

    while used.has(row) { row += 1 }
    rows.push(row)
  }

  rows
}

// With `funded`, the other topics are drawn faintly. Topics that were heard together are drawn
// thin, one under another.
pub view HeardBars(window: Span, heard: [Heard], funded: [Text]? = none) {
  live rows = rows_for(heard)

  for i, sitting in heard key i {
    <Bar
      window={window}
      span={sitting.span}
      what={sitting.topic.name}
      class="tint-{sitting.topic.hue}"
      class.together={heard.any(other => other != sitting and other.span.overlaps(sitting.span))}
      style.--row="{@rows[i]}"
      class.faint={funded is some(ids) and not ids.has(sitting.topic.id)}
    />
  }
}

// A lane for each topic, in the order that they were first heard.
pub view TopicLanes(window: Span, heard: [Heard], funded: [Text]? = none) {
  for topic in topics_in(heard) {
    is_unfunded = funded is some(ids) and not ids.has(topic.id)
    <Lane class.unfunded={is_unfunded}>
      view name() {
        <TopicLabel name={topic.name} hue={topic.hue}/>
        if is_unfunded { <small>"Not funded"</small> }
      }
      <HeardBars
        window={window}
        heard={heard.filter(it => it.topic.id == topic.id)}
        funded={funded}
      />
    </Lane>
  }
}

pub fn topics_in(heard: [Heard]) -> List<Topic> {
  Map.of(heard, sitting => (sitting.topic.id, sitting.topic)).values()
}
