import test_tabs { css }
import server/scenarios { kill, start }
import ./main { play }
import ./people
import ./representatives
import ./statements
import ./timetable
import ./scenes/accounts { id_of, signed_in }
import ./scenes/actions { accept_as, flag_for, hand_in_and_accept, review_as }
import ./scenes/hearing { Hearing, set_up, water_hearing }
import ./scenes/record {
  correct_sitting, monday, record_day, set_funding, set_terms, sitting_at, tuesday,
}
import ./scenes/screens { open_claim, totals }

with scenarios

test "each kind of change flags an accepted claim, and leaves it as it was" {
  play(() => {
    hearing = set_up()
    (river, registrar) = (hearing.river, hearing.registrar)
    id = river.hand_in(["08:30-12:00 Rosa"])
    accept_as(registrar, id)
    earlier = river.client.send(Server.statements.one(id))
    expect earlier.flag is none

    expected: (Cause, Int, Int) = match each("shorter", "added", "removed", "funding", "limit") {
      "shorter" => {
        correct_sitting(registrar, monday, "09:00", "09:00-09:54 Water")
        (:timetable, 16, 0)  // The wait is now too long, so all of it goes.
      }
      "added" => {
        record_day(registrar, monday, ["08:00-08:50 Land access"])
        (:timetable, 0, 30)
      }
      "removed" => {
        seen = Seen.of(sitting_at(registrar, monday, "09:00"))
        registrar.send(Server.timetable.remove(monday, seen, "That was another day."))
        (:timetable, 70, 0)
      }
      "funding" => {
        set_funding(registrar, river.group_id, ["Water", "Noise"])
        (:funding, 90, 30)
      }
      else => {
        set_terms(registrar, terms => terms.wait_limit = 9)
        (:wait_limit, 10, 0)
      }
    }

    kill()
    start([])
    later = river.client.send(Server.statements.one(id))
    flag = later.flag else panic("it isn't flagged")
    expect flag.stage is :open and flag.record == :changed([expected.0])
    expect (flag.lost, flag.gained) == (expected.1, expected.2)
    expect later.figures == earlier.figures and later.status is :accepted
  })
}

test "a change that touches none of a claim's minutes doesn't flag it" {
  play(() => {
    hearing = set_up()
    (registrar, id) = (hearing.registrar, hearing.river.hand_in(["09:00-11:00 Rosa"]))
    accept_as(registrar, id)
    correct_sitting(registrar, monday, "10:10", "10:10-11:00 Land access")
    record_day(registrar, tuesday, ["09:00-10:00 Water"])
    set_terms(registrar, terms => terms.hourly_rate = 80.00)
    statement = registrar.send(Server.statements.one(id))
    expect statement.flag is none and statement.figures.amount == 100.00
  })
}

test "a flag goes if its correction is undone, and opens again at any change after a review" {
  play(() => {
    hearing = set_up()
    (registrar, id) = (hearing.registrar, hearing.river.hand_in(["09:00-11:00 Rosa"]))
    accept_as(registrar, id)
    correct_sitting(registrar, monday, "09:00", "09:30-10:00 Water")
    stale = Seen.of(flag_for(registrar, id) else panic("it isn't flagged"))
    correct_sitting(registrar, monday, "09:30", "09:00-10:00 Water")
    expect flag_for(registrar, id) is none

    correct_sitting(registrar, monday, "09:00", "09:10-10:00 Water")
    expect registrar.send(Server.flags.review(stale, "Fine")) fails e
      and e.code == "changed_elsewhere"
    seen = Seen.of(flag_for(registrar, id) else panic("it isn't flagged"))
    expect hearing.river.client.send(Server.flags.review(seen, "Fine")) fails e
      and e.kind is :forbidden
    registrar.send(Server.flags.review(seen, "We'll take it off the next payment."))
    expect flag_for(registrar, id)?.stage == :reviewed

    correct_sitting(registrar, monday, "09:10", each("09:00-10:00 Water", "09:20-10:00 Water"))
    expect flag_for(registrar, id)?.stage == :open
  })
}

test "a flag goes by its latest review" {
  play(() => {
    hearing = set_up()
    (registrar, id) = (hearing.registrar, hearing.river.hand_in(["09:00-11:00 Rosa"]))
    accept_as(registrar, id)
    correct_sitting(registrar, monday, "09:00", "09:10-10:00 Water")
    review_as(registrar, id)
    correct_sitting(registrar, monday, "09:10", "09:20-10:00 Water")
    review_as(registrar, id)
    expect flag_for(registrar, id)?.stage == :reviewed
    expect review_as(registrar, id) fails e and e.message == "This flag has already been reviewed."

    // The first review saw this very record, but the second has replaced it.
    correct_sitting(registrar, monday, "09:20", "09:10-10:00 Water")
    expect flag_for(registrar, id)?.stage == :open

    // Once the record is back as it was accepted, and that's been reviewed, there's no flag left.
    correct_sitting(registrar, monday, "09:10", "09:00-10:00 Water")
    review_as(registrar, id)
    expect flag_for(registrar, id) is none
  })
}

test "a flag names each of its causes, and says when the record has been put back" with test_tabs {
  play(() => {
    Hearing { registrar, river, .. } = water_hearing(["Rosa"], [])
    id = hand_in_and_accept(registrar, river, ["09:00-11:00 Rosa"])
    correct_sitting(registrar, monday, "09:00", "09:00-10:00 Water")
    set_funding(registrar, river.group_id, ["Water", "Land"])
    set_terms(registrar, terms => terms.wait_limit = 5)
    expect open_claim(registrar, id).texts(css(".flag p"))[0]
      == "There's been a change to the timetable, the group's funding, and the wait limit since this claim was accepted. The claim stands as it was."
    review_as(registrar, id)

    correct_sitting(registrar, monday, "09:00", "09:00-11:00 Water")
    set_funding(registrar, river.group_id, ["Water"])
    set_terms(registrar, terms => terms.wait_limit = 15)
    tab = open_claim(registrar, id)
    expect tab.texts(css(".flag :is(strong, p)")) == [
      "Flagged for the registrar",
      "The record is back to how it was when this claim was accepted.",
      "Its payment is held until the flag is reviewed.",
    ]
    expect tab.texts(css("hgroup .badge")) == ["Accepted", "Held"]
    review_as(registrar, id)
    tab.reload()
    expect tab.count(css(".flag")) == 0
      and tab.texts(css("hgroup .badge")) == ["Accepted", "Unpaid"]
  })
}

test "nobody reviews the flag on their own claim, even after becoming a registrar" {
  play(() => {
    hearing = set_up()
    (registrar, id) = (hearing.registrar, hearing.river.hand_in(["09:00-11:00 Rosa"]))
    accept_as(registrar, id)
    correct_sitting(registrar, monday, "09:00", "09:30-10:00 Water")
    registrar.send(Server.people.set_role(id_of(registrar, "ann"), :registrar))
    ann = signed_in("ann")
    expect ann.send(Server.statements.one(id)).actions.is_empty()
    expect review_as(ann, id) fails e and e.message.contains("You worked on this claim")
    expect flag_for(registrar, id)?.stage == :open
  })
}

test "the registrar reviews a flag, and the group claims what it has gained" with test_tabs {
  play(() => {
    hearing = set_up()
    (registrar, id) = (hearing.registrar, hearing.river.hand_in(["09:00-12:00 Rosa"]))
    accept_as(registrar, id)
    correct_sitting(registrar, monday, "09:00", "09:06-10:00 Water")
    correct_sitting(registrar, monday, "10:10", "10:10-11:50 Land access")

    office = open_claim(registrar, id)
    expect office.texts(css(".flag li"))
      == ["No longer eligible: 6 min, worth $5.00", "Now eligible, and not yet counted: 20 min"]
    expect office.texts(css(".attendee small")) == ["2 h 30 min eligible"]
    land_access = css(".bar.tint-2")
    expect office.attribute(land_access, "aria-label") == "Land access: 10:10–11:30 (1 h 20 min)"
    office.click("By today's record")
    expect office.attribute(land_access, "aria-label") == "Land access: 10:10–11:50 (1 h 40 min)"
    expect office.texts(css(".attendee small")) == ["2 h 44 min eligible"]
    expect totals(office) == ["3 h", "2 h 30 min", "$125.00"]
    office.click("Review")
    office.type("What has been decided?", "Too small to recover.")
    office.click("Save note")

    tab = open_claim(hearing.river.client, id)
    expect tab.is_visible("Flagged, and reviewed")
    expect tab.texts(css(".history blockquote")) == ["Too small to recover."]
    tab.click("Claim the extra minutes")
    expect totals(tab) == ["3 h", "20 min", "$16.67"]
    tab.click("Hand in")
    accept_as(registrar, ClaimId { ..id, number: 2 })
    expect flag_for(hearing.river.client, id)?.gained == 0
  })
}

test "which minutes a correction has taken away can be read without a mouse" with test_tabs {
  play(() => {
    hearing = set_up()
    id = hearing.river.hand_in(["09:00-10:00 Rosa"])
    accept_as(hearing.registrar, id)
    correct_sitting(hearing.registrar, monday, "09:00", "09:06-10:00 Water")
    office = open_claim(hearing.registrar, id)
    office.press_in("As accepted", "right")
    expect office.texts(css(".breakdown tbody td")).chunks(4).map(cells => cells.join(" | ")) == [
      "09:00–09:06 | Before or after the topics | 6 | 0",
      "09:06–10:00 | Funded topic heard | 54 | 54",
    ]
    expect office.is_visible("Minute by minute, by today's record")
  })
}

test "a flagged claim's tables have a row for each bar, whichever chart is shown" with test_tabs {
  play(() => {
    hearing = set_up()
    id = hearing.river.hand_in(["08:30-13:30 Rosa", "09:30-10:30 Tom"])
    accept_as(hearing.registrar, id)
    corrected = each("09:00-09:50 Water", "08:45-10:00 Water", "09:00-10:00 Noise")
    correct_sitting(hearing.registrar, monday, "09:00", corrected)
    tab = open_claim(hearing.river.client, id)
    for reading in ["By today's record", "As accepted"] {
      tab.click(reading)
      cells = tab.texts(css(".breakdown tbody td"))
      expect cells.size == 4 * tab.count(css(".attendee .bar"))
      for row in cells.chunks(4) { expect tab.screen().contains("({row[1]}: {row[0]} ") }
    }
  })
}

test "a group can claim what a correction adds for someone who has since left its list" {
  play(() => {
    hearing = set_up()
    (registrar, river) = (hearing.registrar, hearing.river)
    sheet = river.sheet(["08:30-10:00 Tom"])
    accept_as(registrar, river.hand_in(["08:30-10:00 Tom"]))
    registrar.send(
      Server.representatives.remove(river.group_id, sheet.attendance[0].representative_id)
    )
    correct_sitting(registrar, monday, "09:00", "08:48-10:00 Water")
    follow_up = river.client.send(Server.claims.start(monday, sheet))
    expect river.client.send(Server.statements.one(follow_up)).figures.minutes == 12
    expect river.client.send(Server.claims.start(tuesday, sheet)) fails e and e.kind is :invalid
  })
}

test "a flag goes by the claim's own rate, and doesn't offer what another group was given" {
  play(() => {
    hearing = set_up()
    (registrar, farm) = (hearing.registrar, hearing.farm)
    accept_as(registrar, hearing.river.hand_in(["09:00-11:00 Rosa"]))
    id = farm.hand_in(["10:30-12:00 Rosa"])
    accept_as(registrar, id)
    set_terms(registrar, terms => terms.hourly_rate = 80.00)
    correct_sitting(registrar, monday, "11:30", "11:50-13:00 Noise")
    for reader in [copy farm.client, copy registrar] {
      flag = flag_for(reader, id) else panic("it isn't flagged")
      expect (flag.lost, flag.gained, total_minutes(flag.tallies)) == (20, 0, 40)
      expect flag.lost_amount == 16.67
    }
  })
}

test "today's record doesn't show a group minutes that it has been told were already counted" {
  play(() => {
    hearing = set_up()
    (registrar, farm) = (hearing.registrar, hearing.farm)
    accept_as(registrar, hearing.river.hand_in(["09:00-09:20 Rosa"]))
    first = farm.hand_in(["09:00-11:00 Rosa"])
    accept_as(registrar, first)

    // The second claim gains 09:20–10:10, and learns that the time before that has been counted.
    set_funding(registrar, farm.group_id, ["Water", "Land access"])
    accept_as(registrar, farm.hand_in(["09:00-11:00 Rosa"]))
    for reader in [copy farm.client, copy registrar] {
      flag = flag_for(reader, first) else panic("it isn't flagged")
      expect (flag.lost, flag.gained, total_minutes(flag.tallies)) == (0, 0, 50)
    }
  })
}

test "minutes that didn't count, and still don't, raise no flag" {
  play(() => {
    hearing = set_up()
    (registrar, id) = (hearing.registrar, hearing.river.hand_in(["13:30-14:30 Rosa"]))
    accept_as(registrar, id)
    record_day(registrar, monday, ["16:00-17:00 Water"])  // The last half hour is now a long wait.
    expect flag_for(registrar, id) is none
  })
}
