import server/scenarios { TestClient, move_clock }
import ../share/tally { total_minutes }
import ./account { signed_in }
import ./claim_row { Step }
import ./hearing { Hearing, Party, accept_as, seen_by }
import ./joins { accepted, join_as, water_hearing }
import ./main { play }
import ./people { id_of }
import ./timetable { monday, record_day, tuesday }

with scenarios

// Water was heard from 09:00 to 11:00 on both days. Rosa acts for both groups.
fn two_days() -> Hearing {
  hearing = water_hearing(["Rosa", "Tom"], ["Femi", "Gil", "Rosa"])
  record_day(hearing.registrar, tuesday, ["09:00-11:00 Water"])
  hearing
}

fn hand_in_three(river: Party, farm: Party) -> List<ClaimId> {
  [
    river.hand_in(["09:00-11:00 Rosa"]),
    farm.hand_in(["10:00-12:00 Femi"]),
    river.hand_in(["09:00-09:20 Tom"]),
  ]
}

fn mondays(registrar: TestClient) -> Batch { registrar.send(Server.batches.list(monday)) }

fn listed(batch: Batch) -> List<Text> {
  batch.lines.map(line => {
    Offer { version, tallies, amount, .. } = line.offer
    figures = "{total_minutes(tallies)} min, {amount}"
    "{line.group_name} {version.id.number}, {line.names.join(" and ")}: {figures}"
  })
}

fn apart(batch: Batch) -> List<Text> {
  batch.left_out.map(it => "{it.group_name} {it.id.number}, {it.names.join(" and ")}: {it.reason}")
}

// ## The list

test "a day's claims are listed in the order that they were handed in, with their total" {
  play(() => {
    Hearing { registrar, river, farm } = two_days()
    expect mondays(registrar) == Batch { lines: [], left_out: [], total: 0.00, currency: :usd }
    _ = (hand_in_three(river, farm), farm.draft(["09:00-10:00 Gil"]))
    batch = mondays(registrar)
    expect listed(batch) == [
      "River 1, Rosa: 120 min, 100.00",
      "Farm 1, Femi: 60 min, 50.00",
      "River 2, Tom: 20 min, 16.67",
    ]
    expect batch.total == 166.67 and batch.left_out.is_empty()
    expect mondays(river.client) fails e and e.kind is :forbidden
  })
}

test "a claim that's handed in again goes last, and the total adds up the rounded amounts" {
  play(() => {
    Hearing { registrar, river, farm } = two_days()
    rosas = river.hand_in(["09:00-09:20 Rosa"])
    _ = (river.hand_in(["09:00-09:20 Tom"]), farm.hand_in(["09:00-09:20 Femi"]))
    river.client.send(Server.claims.take_back(seen_by(river.client, rosas)))
    river.client.send(Server.claims.hand_in(seen_by(river.client, rosas)))
    batch = mondays(registrar)
    expect listed(batch) == [
      "River 2, Tom: 20 min, 16.67",
      "Farm 1, Femi: 20 min, 16.67",
      "River 1, Rosa: 20 min, 16.67",
    ]
    expect batch.total == 50.01
  })
}

test "the order holds even if the server's clock is set back" {
  play(() => {
    Hearing { registrar, river, farm } = two_days()
    _ = river.hand_in(["09:00-11:00 Rosa"])
    move_clock(-10m)
    _ = farm.hand_in(["09:00-11:00 Rosa"])
    expect listed(mondays(registrar)) == ["River 1, Rosa: 120 min, 100.00"]
  })
}

fn place(hand_in_id: Text, after: Duration) -> (Text, Moment) {
  step = Step { status: :handed_in, by: "ann", at: Moment.epoch() + after }
  draft = Claim { date: monday, visits: [], note: "", author_ids: ["ann"] }
  place_of(Claim { ..draft, status: :handed_in, history: [step], hand_in_id })
}

test "claims that an earlier build handed in come first, in order of time" {
  expect place("", 1h) < place("", 2h) and place("", 2h) < place("01", 0s)
}

// One of Monday's claims is routine, one is returned and one has no eligible minutes.
fn mixed_day() -> Hearing {
  hearing = two_days()
  Hearing { registrar, river, farm } = hearing
  for date in [monday, tuesday] { _ = river.hand_in(["09:00-11:00 Rosa"], date) }
  toms = river.hand_in(["09:00-11:00 Tom"])
  registrar.send(Server.decisions.send_back(seen_by(registrar, toms), "He left early."))
  _ = farm.hand_in(["13:00-14:00 Femi"])
  hearing
}

test "a claim with no eligible minutes is listed apart, and others aren't listed at all" {
  play(() => {
    batch = mondays(mixed_day().registrar)
    expect listed(batch) == ["River 1, Rosa: 120 min, 100.00"] and batch.total == 100.00
    expect apart(batch) == ["Farm 1, Femi: It has no eligible minutes."]
  })
}

// Rosa is on all four claims, and the first is accepted. Gil turns out to be Tom.
fn overlapping_day() -> Hearing {
  hearing = two_days()
  Hearing { registrar, river, farm } = hearing
  _ = accepted(registrar, river, ["09:00-09:30 Rosa"])
  _ = farm.hand_in(["09:00-10:00 Rosa", "09:00-10:00 Gil"])
  _ = river.hand_in(["09:15-09:45 Rosa"])
  _ = river.hand_in(["09:00-10:12 Rosa", "09:30-10:06 Tom"])
  join_as(registrar, farm, "Gil", "Tom")
  hearing
}

test "a minute that's on several of the claims is listed once, for the first" {
  play(() => {
    batch = mondays(overlapping_day().registrar)
    expect listed(batch)
      == ["Farm 1, Rosa and Tom: 90 min, 75.00", "River 3, Rosa and Tom: 18 min, 15.00"]
    expect apart(batch)
      == ["River 2, Rosa: It has no eligible minutes left, since other claims count them first."]
    expect batch.total == 90.00
  })
}

// Ann hands in River's claim for Rosa before Farm does, and then becomes a registrar.
fn promote_ann(hearing: Hearing) -> TestClient {
  _ = (hearing.river.hand_in(["09:00-11:00 Rosa"]), hearing.farm.hand_in(["10:00-11:00 Rosa"]))
  hearing.registrar.send(Server.people.set_role(id_of(hearing.registrar, "ann"), :registrar))
  signed_in("ann")
}

test "a claim that the registrar worked on is listed apart, and takes no minute from the others" {
  play(() => {
    hearing = two_days()
    batch = mondays(promote_ann(hearing))
    expect listed(batch) == ["Farm 1, Rosa: 60 min, 50.00"]
    expect apart(batch)
      == ["River 1, Rosa: You worked on this claim, so another registrar has to decide it."]
    expect listed(mondays(hearing.registrar)) == ["River 1, Rosa: 120 min, 100.00"]
  })
}
