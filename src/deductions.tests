// Deducting a flag's lost minutes. payments.tests follows the money from there.
import calls { Seen }
import tasks
import server/scenarios { TestClient, kill, start }
import ../share/money { Money }
import ../share/words { Reason }
import ./account { signed_in }
import ./claims { ClaimId }
import ./flags { flag_for, review_as }
import ./hearing { Hearing }
import ./joins { accepted, join_as, loss, water_hearing }
import ./main { play }
import ./people { id_of, invited }
import ./terms { set_terms }
import ./timetable { correct_sitting, monday }
import ./statements

with scenarios

// Gives the amount.
pub fn deduct_as(registrar: TestClient, id: ClaimId, note: Reason = "Overpaid.") -> Money {
  flag = flag_for(registrar, id) else panic("it isn't flagged")
  registrar.send(Server.flags.deduct(Seen.of(flag), note))
  flag.lost_amount
}

fn deductions_on(client: TestClient, id: ClaimId) -> List<Text> {
  made = flag_for(client, id)?.deductions else []
  made.map(it => "{it.minutes} min, {it.amount}, by {it.by}: {it.note}")
}

test "deductions at the claim's own rate add up to its amount, and leave it as it was" {
  play(() => {
    Hearing { registrar, river, .. } = water_hearing(["Rosa"], [])
    id = accepted(registrar, river, ["09:00-10:00 Rosa"])
    figures = river.client.send(Server.statements.one(id)).figures
    set_terms(registrar, terms => terms.hourly_rate = 80.00)

    correct_sitting(registrar, monday, "09:00", "09:20-11:00 Water")
    expect deduct_as(registrar, id, "One.") == 16.67 and loss(registrar, id) == (:reviewed, 0, 0.00)
    correct_sitting(registrar, monday, "09:20", "09:40-11:00 Water")
    expect loss(river.client, id) == (:open, 20, 16.66)
    _ = deduct_as(registrar, id, "Two.")
    correct_sitting(registrar, monday, "09:40", "10:00-11:00 Water")
    _ = deduct_as(invited("reg", :registrar).0, id, "Three.")

    kill()
    start([])
    expect deductions_on(river.client, id) == [
      "20 min, 16.67, by Admin: One.",
      "20 min, 16.66, by Admin: Two.",
      "20 min, 16.67, by reg: Three.",
    ]
    expect river.client.send(Server.statements.one(id)).figures == figures
  })
}

test "a plain review deducts nothing, and the minutes can be deducted later" {
  play(() => {
    Hearing { registrar, river, .. } = water_hearing(["Rosa"], [])
    id = accepted(registrar, river, ["09:00-11:00 Rosa"])
    correct_sitting(registrar, monday, "09:00", "09:00-10:30 Water")
    review_as(registrar, id)
    expect loss(registrar, id) == (:reviewed, 30, 25.00) and deductions_on(registrar, id).is_empty()
    expect deduct_as(registrar, id) == 25.00
    expect deduct_as(registrar, id) fails e
      and e.message == "This claim has no lost minutes to deduct."
  })
}

test "a deduction and its flag stay when the correction is undone" {
  play(() => {
    Hearing { registrar, river, .. } = water_hearing(["Rosa"], [])
    id = accepted(registrar, river, ["09:00-11:00 Rosa"])
    correct_sitting(registrar, monday, "09:00", "09:00-10:30 Water")
    _ = deduct_as(registrar, id)
    correct_sitting(registrar, monday, "09:00", "09:00-11:00 Water")
    expect loss(river.client, id) == (:open, 0, 0.00)
    expect deduct_as(registrar, id) fails e and e.kind is :invalid
    review_as(registrar, id)
    expect loss(river.client, id) == (:reviewed, 0, 0.00) and deductions_on(registrar, id).size == 1

    // Only the ten minutes that it still has are lost this time.
    correct_sitting(registrar, monday, "09:00", "09:00-10:20 Water")
    expect loss(river.client, id) == (:open, 10, 8.33)
  })
}

test "a minute that's both doubled and taken by a correction is deducted once for each count" {
  play(() => {
    Hearing { registrar, river, .. } = water_hearing(["Tomm", "Tom"], [])
    id = accepted(registrar, river, ["09:00-10:00 Tomm", "09:40-11:00 Tom"])
    join_as(registrar, river, "Tomm", "Tom")
    expect deduct_as(registrar, id) == 16.67
    correct_sitting(registrar, monday, "09:00", "09:50-11:00 Water")
    expect loss(registrar, id) == (:open, 50, 41.66)
  })
}

test "a deduction is refused to a participant, and to a registrar who worked on the claim" {
  play(() => {
    Hearing { registrar, river, farm } = water_hearing(["Rosa"], [])
    id = accepted(registrar, river, ["09:00-11:00 Rosa"])
    correct_sitting(registrar, monday, "09:00", "09:00-10:30 Water")
    seen = Seen.of(flag_for(registrar, id) else panic("it isn't flagged"))
    expect river.client.send(Server.flags.deduct(seen, "Mine.")) fails e and e.kind is :forbidden
    expect farm.client.send(Server.flags.deduct(seen, "Theirs.")) fails e and e.kind is :not_found
    registrar.send(Server.people.set_role(id_of(registrar, "ann"), :registrar))
    expect deduct_as(signed_in("ann"), id) fails e
      and e.message.contains("You worked on this claim")
    expect deductions_on(registrar, id).is_empty()
  })
}

test "a deduction from a screen that's out of date is refused" {
  play(() => {
    Hearing { registrar, river, .. } = water_hearing(["Rosa"], [])
    id = accepted(registrar, river, ["09:00-11:00 Rosa"])
    correct_sitting(registrar, monday, "09:00", "09:00-10:30 Water")
    stale = Seen.of(flag_for(registrar, id) else panic("it isn't flagged"))
    match each("corrected", "moved", "reviewed") {
      "corrected" => correct_sitting(registrar, monday, "09:00", "09:00-10:00 Water")
      "moved" => correct_sitting(registrar, monday, "09:00", "09:30-11:00 Water")
      else => review_as(registrar, id)
    }

    expect registrar.send(Server.flags.deduct(stale, "Overpaid.")) fails e
      and e.code == "changed_elsewhere"
    expect deductions_on(registrar, id).is_empty()
  })
}

test "of two registrars who deduct at once, just one goes through" {
  play(() => {
    Hearing { registrar, river, .. } = water_hearing(["Rosa"], [])
    id = accepted(registrar, river, ["09:00-11:00 Rosa"])
    correct_sitting(registrar, monday, "09:00", "09:00-10:30 Water")
    seen = Seen.of(flag_for(registrar, id) else panic("it isn't flagged"))
    registrars = [copy registrar, invited("reg", :registrar).0]
    simulate(only: [], () => {
      replies = tasks.map_index(2, i => registrars[i].post_call(Server.flags.deduct(seen, "Over.")))
      expect replies.count(reply => reply.status() < 300) == 1
      expect deductions_on(registrar, id).size == 1
    })
  })
}
