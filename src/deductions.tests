// Deducting a flag's lost minutes. payments.tests follows the money from there.
import calls { Seen }
import tasks
import test_tabs { css }
import server/scenarios { TestClient, kill, start, wait }
import ./claims { ClaimId }
import ./flags
import ./main { play }
import ./people
import ./statements
import ./scenes/accounts { id_of, invited, signed_in }
import ./scenes/actions {
  Party, deduct_as, flag_for, hand_in_and_accept, join_as, loss, proposed, review_as,
}
import ./scenes/hearing { Hearing, water_hearing }
import ./scenes/record { correct_sitting, monday, set_funding, set_terms }
import ./scenes/screens { open_claim, totals }

with scenarios

fn deductions_on(client: TestClient, id: ClaimId) -> List<Text> {
  made = flag_for(client, id)?.deductions else []
  made.map(it => "{it.minutes} min, {it.amount}, by {it.by}: {it.note}")
}

test "deductions at the claim's own rate add up to its amount, and leave it as it was" {
  play(() => {
    Hearing { registrar, river, .. } = water_hearing(["Rosa"], [])
    id = hand_in_and_accept(registrar, river, ["09:00-10:00 Rosa"])
    figures = river.client.send(Server.statements.one(id)).figures
    set_terms(registrar, terms => terms.hourly_rate = 80.00)

    correct_sitting(registrar, monday, "09:00", "09:20-11:00 Water")
    expect deduct_as(registrar, id, "One.") == 16.67 and loss(registrar, id) == (:reviewed, 0, 0.00)
    correct_sitting(registrar, monday, "09:20", "09:40-11:00 Water")
    expect loss(river.client, id) == (:open, 20, 16.66)
    _ = deduct_as(registrar, id, "Two.")
    correct_sitting(registrar, monday, "09:40", "10:00-11:00 Water")
    _ = deduct_as(invited("reg", :registrar).0, id, "Three.")

    kill()
    start([])
    expect deductions_on(river.client, id) == [
      "20 min, 16.67, by Admin: One.",
      "20 min, 16.66, by Admin: Two.",
      "20 min, 16.67, by reg: Three.",
    ]
    expect river.client.send(Server.statements.one(id)).figures == figures
  })
}

test "a plain review deducts nothing, and the minutes can be deducted later" {
  play(() => {
    Hearing { registrar, river, .. } = water_hearing(["Rosa"], [])
    id = hand_in_and_accept(registrar, river, ["09:00-11:00 Rosa"])
    correct_sitting(registrar, monday, "09:00", "09:00-10:30 Water")
    review_as(registrar, id)
    expect loss(registrar, id) == (:reviewed, 30, 25.00) and deductions_on(registrar, id).is_empty()
    expect deduct_as(registrar, id) == 25.00
    expect deduct_as(registrar, id) fails e
      and e.message == "This claim has no lost minutes to deduct."
  })
}

test "a deduction and its flag stay when the correction is undone" {
  play(() => {
    Hearing { registrar, river, .. } = water_hearing(["Rosa"], [])
    id = hand_in_and_accept(registrar, river, ["09:00-11:00 Rosa"])
    correct_sitting(registrar, monday, "09:00", "09:00-10:30 Water")
    _ = deduct_as(registrar, id)
    correct_sitting(registrar, monday, "09:00", "09:00-11:00 Water")
    expect loss(river.client, id) == (:open, 0, 0.00)
    expect deduct_as(registrar, id) fails e and e.kind is :invalid
    review_as(registrar, id)
    expect loss(river.client, id) == (:reviewed, 0, 0.00) and deductions_on(registrar, id).size == 1

    // Only the ten minutes that it still has are lost this time.
    correct_sitting(registrar, monday, "09:00", "09:00-10:20 Water")
    expect loss(river.client, id) == (:open, 10, 8.33)
  })
}

test "a minute that's both doubled and taken by a correction is deducted once for each count" {
  play(() => {
    Hearing { registrar, river, .. } = water_hearing(["Tomm", "Tom"], [])
    id = hand_in_and_accept(registrar, river, ["09:00-10:00 Tomm", "09:40-11:00 Tom"])
    join_as(registrar, river, "Tomm", "Tom")
    expect deduct_as(registrar, id) == 16.67
    correct_sitting(registrar, monday, "09:00", "09:50-11:00 Water")
    expect loss(registrar, id) == (:open, 50, 41.66)
  })
}

test "a deduction is refused to a participant, and to a registrar who worked on the claim" {
  play(() => {
    Hearing { registrar, river, farm } = water_hearing(["Rosa"], [])
    id = hand_in_and_accept(registrar, river, ["09:00-11:00 Rosa"])
    correct_sitting(registrar, monday, "09:00", "09:00-10:30 Water")
    seen = Seen.of(flag_for(registrar, id) else panic("it isn't flagged"))
    expect river.client.send(Server.flags.deduct(seen, "Mine.")) fails e and e.kind is :forbidden
    expect farm.client.send(Server.flags.deduct(seen, "Theirs.")) fails e and e.kind is :not_found
    registrar.send(Server.people.set_role(id_of(registrar, "ann"), :registrar))
    expect deduct_as(signed_in("ann"), id) fails e
      and e.message.contains("You worked on this claim")
    expect deductions_on(registrar, id).is_empty()
  })
}

test "a deduction from a screen that's out of date is refused" {
  play(() => {
    Hearing { registrar, river, .. } = water_hearing(["Rosa"], [])
    id = hand_in_and_accept(registrar, river, ["09:00-11:00 Rosa"])
    correct_sitting(registrar, monday, "09:00", "09:00-10:30 Water")
    stale = Seen.of(flag_for(registrar, id) else panic("it isn't flagged"))
    match each("corrected", "moved", "reviewed") {
      "corrected" => correct_sitting(registrar, monday, "09:00", "09:00-10:00 Water")
      "moved" => correct_sitting(registrar, monday, "09:00", "09:30-11:00 Water")
      else => review_as(registrar, id)
    }

    expect registrar.send(Server.flags.deduct(stale, "Overpaid.")) fails e
      and e.code == "changed_elsewhere"
    expect deductions_on(registrar, id).is_empty()
  })
}

test "of two registrars who deduct at once, just one goes through" {
  play(() => {
    Hearing { registrar, river, .. } = water_hearing(["Rosa"], [])
    id = hand_in_and_accept(registrar, river, ["09:00-11:00 Rosa"])
    correct_sitting(registrar, monday, "09:00", "09:00-10:30 Water")
    seen = Seen.of(flag_for(registrar, id) else panic("it isn't flagged"))
    registrars = [copy registrar, invited("reg", :registrar).0]
    simulate(only: [], () => {
      replies = tasks.map_index(2, i => registrars[i].post_call(Server.flags.deduct(seen, "Over.")))
      expect replies.count(reply => reply.status() < 300) == 1
      expect deductions_on(registrar, id).size == 1
    })
  })
}

// ## Claiming a deducted minute

// The minutes that a new claim would get: by the group's estimate, and then by the registrar's.
fn would_get(registrar: TestClient, party: Party, line: Str) -> (Int, Int) {
  id = party.hand_in([line])
  (
    party.client.send(Server.statements.one(id)).figures.minutes,
    registrar.send(Server.statements.one(id)).figures.minutes,
  )
}

// Has the sitting end at `time` for long enough to deduct what that takes from this claim.
fn deduct_from(registrar: TestClient, id: ClaimId, time: Str) {
  correct_sitting(registrar, monday, "09:00", "09:00-{time} Water")
  _ = deduct_as(registrar, id)
  correct_sitting(registrar, monday, "09:00", "09:00-11:00 Water")
}

test "a group can claim its deducted minutes again, even after being told that they were counted" {
  play(() => {
    Hearing { registrar, river, .. } = water_hearing(["Rosa"], [])
    first = hand_in_and_accept(registrar, river, ["09:00-11:00 Rosa"])
    deduct_from(registrar, first, "10:30")
    expect flag_for(river.client, first)?.gained == 30
    expect would_get(registrar, river, "09:00-11:00 Rosa") == (30, 30)

    // This claim has 09:00–10:30 as "already counted".
    _ = hand_in_and_accept(registrar, river, ["09:00-11:00 Rosa"])
    expect would_get(registrar, river, "09:00-11:00 Rosa") == (0, 0)
    deduct_from(registrar, first, "10:20")
    expect would_get(registrar, river, "09:00-11:00 Rosa") == (10, 10)
  })
}

test "another group can have a deducted minute, but isn't told of it, by a flag or an estimate" {
  play(() => {
    Hearing { registrar, river, farm } = water_hearing(["Rosa"], ["Rosa"])
    rivers = hand_in_and_accept(registrar, river, ["09:00-10:00 Rosa"])
    farms = hand_in_and_accept(registrar, farm, ["09:00-11:00 Rosa"])
    set_funding(registrar, river.group_id, [])
    review_as(registrar, rivers)
    expect would_get(registrar, farm, "09:00-11:00 Rosa") == (0, 0)
    _ = deduct_as(registrar, rivers)
    expect flag_for(registrar, farms) is none
    expect would_get(registrar, farm, "09:00-11:00 Rosa") == (0, 60)
  })
}

test "a group that's told of a count after its own deduction remembers that" {
  play(() => {
    Hearing { registrar, river, farm } = water_hearing(["Rosa"], ["Rosa"])
    deduct_from(registrar, hand_in_and_accept(registrar, river, ["09:00-11:00 Rosa"]), "10:00")
    _ = hand_in_and_accept(registrar, farm, ["10:00-10:40 Rosa"])
    expect would_get(registrar, river, "09:00-11:00 Rosa") == (60, 20)
    _ = hand_in_and_accept(registrar, river, ["09:00-10:50 Rosa"])
    expect would_get(registrar, river, "09:00-11:00 Rosa") == (10, 10)
  })
}

test "a minute is free only once every count of it has been deducted" {
  play(() => {
    Hearing { registrar, river, farm } = water_hearing(["Tomm"], ["Tom"])
    rivers = hand_in_and_accept(registrar, river, ["09:00-10:00 Tomm"])
    farms = hand_in_and_accept(registrar, farm, ["09:30-11:00 Tom"])
    join_as(registrar, river, "Tomm", "Tom")
    if each(true, false) {
      expect deduct_as(registrar, farms) == 25.00 and flag_for(farm.client, farms)?.gained == 0
      expect would_get(registrar, farm, "09:30-10:00 Tom") == (0, 0)
      set_funding(registrar, river.group_id, [])
      _ = deduct_as(registrar, rivers)
    } else {
      set_funding(registrar, river.group_id, [])
      _ = deduct_as(registrar, rivers)
      expect would_get(registrar, farm, "09:30-10:00 Tom") == (0, 0)
      expect deduct_as(registrar, farms) == 25.00
    }

    expect would_get(registrar, farm, "09:30-10:00 Tom") == (0, 30)
  })
}

test "a join ignores a count that has been deducted, whether it was the first or the second" {
  play(() => {
    Hearing { registrar, river, farm } = water_hearing(["Tomm"], ["Tom"])
    rivers = hand_in_and_accept(registrar, river, ["09:00-10:00 Tomm"])
    farms = hand_in_and_accept(registrar, farm, ["09:30-11:00 Tom"])
    (party, id, other_id) = each((river, rivers, farms), (farm, farms, rivers))
    set_funding(registrar, party.group_id, [])
    _ = deduct_as(registrar, id)
    expect proposed(registrar, river, "Tomm", "Tom").minutes == 0
    join_as(registrar, river, "Tomm", "Tom")
    expect loss(registrar, id) == (:reviewed, 0, 0.00) and loss(registrar, other_id) is none
  })
}

// ## On the claim's screen

test "the registrar sees the figure first, and the group sees who, when and why" with test_tabs {
  play(() => {
    Hearing { registrar, river, .. } = water_hearing(["Rosa"], [])
    id = hand_in_and_accept(registrar, river, ["09:00-10:00 Rosa"])
    correct_sitting(registrar, monday, "09:00", "09:20-11:00 Water")
    _ = deduct_as(registrar, id, "It began late.")
    correct_sitting(registrar, monday, "09:20", "09:40-11:00 Water")
    if each(true, false) { review_as(registrar, id) }
    tab = open_claim(river.client, id)
    expect tab.texts(css(".flag li")) == ["No longer eligible: 20 min, worth $16.66"]
    expect tab.count(css(".flag button")) == 0

    office = open_claim(registrar, id)
    office.click("Deduct")
    expect office.is_visible("Deduct 20 min for $16.66?")
    office.type("Why is it deducted?", "Later still.")
    office.click("Deduct $16.66")
    expect office.count(css(".flag button")) == 0 and office.is_visible("Flagged, and reviewed")

    tab.reload()
    expect totals(tab) == ["1 h", "1 h", "$50.00", "$33.33"] and tab.is_visible("For 40 min")
    expect tab.texts(css(".deductions li > *")) == [
      "$16.66 for 20 min, by Admin", "Later still.", "Mar 1, 2027, 9:00 AM",
      "$16.67 for 20 min, by Admin", "It began late.", "Mar 1, 2027, 9:00 AM",
    ]
    expect tab.texts(css(".flag li"))
      == ["No more minutes have been lost, and none are left to claim."]
  })
}

test "Deduct is stopped once if the figure changes while the note is typed" with test_tabs {
  play(() => {
    Hearing { registrar, river, .. } = water_hearing(["Rosa"], [])
    id = hand_in_and_accept(registrar, river, ["09:00-11:00 Rosa"])
    correct_sitting(registrar, monday, "09:00", "09:00-10:30 Water")
    office = open_claim(registrar, id)
    office.click("Deduct")
    office.type("Why is it deducted?", "It ended early.")
    correct_sitting(invited("reg", :registrar).0, monday, "09:00", "09:00-10:00 Water")
    wait(each(0s, 20s))
    office.click(css("dialog .danger"))
    expect deductions_on(registrar, id).is_empty()
    office.click("Deduct $50.00")
    expect deductions_on(registrar, id) == ["60 min, 50.00, by Admin: It ended early."]
  })
}
