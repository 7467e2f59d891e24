import test_tabs { BrowserTab, css }
import server/scenarios { TestClient, wait }
import ../share/clock { at, clock_text }
import ./main { play }
import ./scenes/accounts { invited, joined, signed_in }
import ./scenes/record {
  correct_sitting, monday, record_day, set_terms, sitting_at, topic_id, tuesday,
}

with scenarios

test "topics may be heard together, but one can't overlap itself or end before it starts" {
  play(() => {
    admin = signed_in("admin")
    record_day(admin, monday, ["09:00-10:00 Water", "09:30-10:30 Air", "10:00-11:00 Water"])
    record_day(admin, tuesday, ["09:00-10:00 Water"])
    expect record_day(admin, monday, ["10:59-12:00 Water"]) fails e
      and e.message == "Water is already recorded for 10:00–11:00."
    expect record_day(admin, monday, ["13:00-13:00 Water"]) fails e
      and e.message == "The end has to be later than the start."
    correct_sitting(admin, monday, "10:00", "10:05-11:00 Water")
    days = admin.send(Server.timetable.days())
    expect days.map(it => (it.date, it.heard.size, it.correction_count))
      == [(tuesday, 1, 0), (monday, 3, 1)]
  })
}

test "only what has already happened in the hearing room can be recorded" {
  play(() => {
    (admin, today) = (signed_in("admin"), Date { year: 2027, month: 3, day: 1 })
    record_day(admin, today, ["08:00-09:00 Water"])
    expect record_day(admin, today, ["09:00-09:30 Water"]) fails e
      and e.message.contains("hasn't come yet")
    expect record_day(admin, Date { ..today, day: 2 }, ["01:00-02:00 Water"]) fails _
    set_terms(admin, changed => changed.time_zone = "Australia/Perth")
    record_day(admin, today, ["09:00-17:00 Water"])
    set_terms(admin, changed => changed.time_zone = "Pacific/Honolulu")
    expect record_day(admin, today, ["01:00-02:00 Air"]) fails _
  })
}

test "a screen that's out of date can't undo or remove a correction" {
  play(() => {
    admin = signed_in("admin")
    record_day(admin, monday, ["09:00-10:00 Water"])
    stale = sitting_at(admin, monday, "09:00")
    correct_sitting(admin, monday, "09:00", "09:00-10:20 Water")
    change = Edit.of(stale.entry, Entry { ..stale.entry, to: at("09:50") })
    expect admin.send(Server.timetable.correct(monday, stale.id, change, "Early")) fails e
      and e.code == "changed_elsewhere"
    expect admin.send(Server.timetable.remove(monday, Seen.of(stale), "Wrong day")) fails e
      and e.code == "changed_elsewhere"
  })
}

test "a participant can't record or remove a sitting" {
  play(() => {
    (admin, ann) = (signed_in("admin"), joined("ann"))
    record_day(admin, monday, ["09:00-10:00 Water"])
    seen = Seen.of(sitting_at(ann, monday, "09:00"))
    expect record_day(ann, monday, ["11:00-12:00 Water"]) fails e and e.kind is :forbidden
    expect correct_sitting(ann, monday, "09:00", "09:00-12:00 Water") fails e
      and e.kind is :forbidden
    expect ann.send(Server.timetable.remove(monday, seen, "No")) fails e and e.kind is :forbidden
  })
}

// ## Through the page

test "the registrar records a day, corrects it, and everyone can read the log" with test_tabs {
  play(() => {
    admin = signed_in("admin")
    for name in ["Water", "Air"] { _ = topic_id(admin, name) }
    tab = admin.open_tab("/timetable")
    expect tab.is_visible("No hearing days have been recorded yet.")
    tab.type("Day", "2027-02-22")
    tab.click("Record a day")
    for (topic, end) in [("Water", "10:00"), ("Air", "11:30")] {
      tab.type("Topic", topic)
      tab.type("To", end)
      tab.click("Record")
    }

    tab.click("Correct Water 09:00–10:00")
    tab.type("Began", "09:20")
    tab.type("Reason", "It opened late.")
    tab.click("Save correction")
    tab.click("Remove Air 10:00–11:30")
    tab.type("Reason", "That was Tuesday.")
    tab.click("Remove sitting")

    reader = joined("ann").open_tab("/timetable")
    expect reader.is_visible("2 corrections") and not reader.is_visible("Record a day")
    reader.click("Mon, Feb 22, 2027")
    expect reader.texts(css(".sittings small")) == ["09:20–10:00 · 40 min"]
    expect reader.texts(css(".history p")) == [
      "Removed Air 10:00–11:30",
      "Corrected Water 09:00–10:00 to Water 09:20–10:00",
      "Recorded Air 10:00–11:30",
      "Recorded Water 09:00–10:00",
    ]
    expect reader.texts(css(".history blockquote")) == ["That was Tuesday.", "It opened late."]
    expect reader.count(css("main button")) == 0
  })
}

test "a sitting is drawn at its place on the clock" with test_tabs {
  play(() => {
    admin = signed_in("admin")
    record_day(admin, monday, ["10:30-12:00 Air", "08:15-09:00 Water"])
    tab = admin.open_tab("/timetable/2027-02-22")
    expect tab.texts(css(".axis span")) == ["08:00", "09:00", "10:00", "11:00", "12:00"]
    expect tab.texts(css(".lane-name")) == ["Water", "Air"]
    expect tab.attribute(css(".bar.tint-1"), "aria-label") == "Air: 10:30–12:00 (1 h 30 min)"
    expect tab.attribute(css(".bar.tint-1"), "style") == "--row: 0; left: 62.5%; width: 37.5%;"
  })
}

// ## The start that the form offers

// Water was heard from 15:00 to 16:00, and Land hasn't been heard yet.
fn open_form(registrar: TestClient) -> BrowserTab {
  record_day(registrar, monday, ["15:00-16:00 Water"])
  _ = topic_id(registrar, "Land")
  registrar.open_tab("/timetable/{monday}")
}

fn recorded(client: TestClient, topic: Str) -> List<Text> {
  sittings = client.send(Server.timetable.day(monday)).sittings
  sittings.filter(it => it.heard.topic.name == topic).map(it => it.heard.span.label())
}

test "a start that was left standing stays when the day's last end moves" with test_tabs {
  play(() => {
    (admin, colleague) = (signed_in("admin"), invited("reg", :registrar).0)
    tab = open_form(admin)
    tab.type("Topic", "Land")
    tab.type("To", "17:00")
    if each(true, false) {
      record_day(colleague, monday, ["16:00-16:45 Water"])
      wait(20s)
    } else {
      tab.click("Correct Water 15:00–16:00")
      tab.type("Ended", "16:45")
      tab.type("Reason", "It ran on.")
      tab.click("Save correction")
    }

    expect tab.has_text(css(".sittings"), "16:45") and tab.value("From") == "16:00"
    tab.click("Record")
    expect recorded(admin, "Land") == ["16:00–17:00"] and tab.value("From") == "17:00"
  })
}

test "the start follows the day's last end until anything is entered, even half a time"
    with test_tabs {
  play(() => {
    admin = signed_in("admin")
    tab = open_form(admin)
    record_day(admin, monday, ["16:00-16:15 Water"])
    wait(20s)
    expect tab.value("From") == "16:15"
    match each("half a time", "a choice that's undone", "the same start") {
      "half a time" => tab.press_in("To", "5")
      "the same start" => tab.type("From", "16:15")
      else => for choice in ["Land", "Choose…"] { tab.type("Topic", choice) }
    }

    record_day(admin, monday, ["16:15-16:45 Water"])
    wait(20s)
    expect tab.has_text(css(".sittings"), "16:45") and tab.value("From") == "16:15"
    tab.type("Topic", "Land")
    tab.type("To", "16:30")
    tab.click("Record")
    expect recorded(admin, "Land") == ["16:15–16:30"] and tab.value("From") == "16:45"
  })
}

type Hour = Int where 10 <= it <= 20

type FormStep = choose_land | type_from(Hour) | type_to(Hour) | move_end(Hour) | reload | record

type FormSteps = List<FormStep> where it.size <= 6

// What a registrar takes the form to hold. `from` is none until they've touched it.
data Filled { is_land: Bool = false, from: Int? = none, to: Int? = none }

fn last_end(water_end: Int, lands: [Span]) -> Int {
  max(water_end, lands.map(it => it.to).max() else 0)
}

test "a sitting is recorded with just the times that were filled in or left standing" (
  steps: FormSteps,
) with test_tabs {
  set_time_limit(120s)
  play(() => {
    admin = signed_in("admin")
    record_day(admin, monday, ["09:00-16:00 Water"])
    (land, tab) = (topic_id(admin, "Land"), admin.open_tab("/timetable/{monday}"))
    var form = Filled {}, water_end = 16 * 60, lands = List<Span>()
    for step in steps + [:type_to(20), :move_end(11), :reload, :choose_land, :record] {
      from = form.from else last_end(water_end, lands)
      match step {
        :choose_land => {
          tab.type("Topic", "Land")
          form = Filled { ..form, is_land: true, from }
        }
        :type_from(hour) => {
          tab.type("From", "{hour}:30")
          form.from = hour * 60 + 30
        }
        :type_to(hour) => {
          tab.type("To", "{hour}:00")
          form = Filled { ..form, from, to: hour * 60 }
        }
        :move_end(hour) => if hour * 60 != water_end {
          correct_sitting(admin, monday, "09:00", "09:00-{hour}:00 Water")
          water_end = hour * 60
          wait(20s)
        }
        :reload => {
          tab.reload()
          wait(2s)
          if tab.is_visible("Continue here") { tab.click("Continue here") }
        }
        :record => {
          tab.click("Record")
          if form.is_land and form.to is some(to) and from < to {
            span = Span { from, to }
            if not lands.any(it => it.overlaps(span)) {
              lands.push(span)
              form = Filled {}
            }
          }
        }
      }

      expect tab.value("Topic") == if form.is_land { land } else { "" }
      expect tab.value("From") == clock_text(form.from else last_end(water_end, lands))
      expect tab.value("To") == (form.to.map(it => clock_text(it)) else "")
      expect recorded(admin, "Land") == lands.map(it => it.label()).sorted()
    }
  })
}
