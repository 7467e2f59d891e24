import tasks
import test_tabs { BrowserTab, css }
import server/scenarios { TestClient, kill, move_clock, start, wait }
import ../share/clock { clock_text, clock_time }
import ../share/tally { total_minutes }
import ../share/words { Note }
import ./claim_row { Step }
import ./claims { Attendance, Sheet, Version }
import ./ledger
import ./main { play }
import ./people
import ./representatives
import ./statements
import ./scenes/accounts { id_of, invited, signed_in }
import ./scenes/actions {
  Party, accept_as, confirm, deduct_as, flag_for, hand_in_and_accept, id_on_list, join_as, loss,
  mondays, offer_to, offers_in, review_as, run_as, seen_by,
}
import ./scenes/hearing { Hearing, water_hearing }
import ./scenes/record { correct_sitting, monday, record_day, set_terms, tuesday }
import ./scenes/screens { open_claim, rows }

with scenarios

// Water was heard from 09:00 to 11:00 on both days. Rosa acts for both groups.
fn two_days() -> Hearing {
  hearing = water_hearing(["Rosa", "Tom"], ["Femi", "Gil", "Rosa"])
  record_day(hearing.registrar, tuesday, ["09:00-11:00 Water"])
  hearing
}

fn hand_in_three(river: Party, farm: Party) -> List<ClaimId> {
  [
    river.hand_in(["09:00-11:00 Rosa"]),
    farm.hand_in(["10:00-12:00 Femi"]),
    river.hand_in(["09:00-09:20 Tom"]),
  ]
}

fn listed(batch: Batch) -> List<Text> {
  batch.lines.map(line => {
    Offer { version, tallies, amount, .. } = line.offer
    figures = "{total_minutes(tallies)} min, {amount}"
    "{line.group_name} {version.id.number}, {line.names.join(" and ")}: {figures}"
  })
}

fn apart(batch: Batch) -> List<Text> {
  batch.left_out.map(it => "{it.group_name} {it.id.number}, {it.names.join(" and ")}: {it.reason}")
}

// ## The list

test "a day's claims are listed in the order that they were handed in, with their total" {
  play(() => {
    Hearing { registrar, river, farm } = two_days()
    expect mondays(registrar) == Batch { lines: [], left_out: [], total: 0.00, currency: :usd }
    _ = (hand_in_three(river, farm), farm.draft(["09:00-10:00 Gil"]))
    batch = mondays(registrar)
    expect listed(batch) == [
      "River 1, Rosa: 120 min, 100.00",
      "Farm 1, Femi: 60 min, 50.00",
      "River 2, Tom: 20 min, 16.67",
    ]
    expect batch.total == 166.67 and batch.left_out.is_empty()
    expect mondays(river.client) fails e and e.kind is :forbidden
  })
}

test "a claim that's handed in again goes last, and the total adds up the rounded amounts" {
  play(() => {
    Hearing { registrar, river, farm } = two_days()
    rosas = river.hand_in(["09:00-09:20 Rosa"])
    _ = (river.hand_in(["09:00-09:20 Tom"]), farm.hand_in(["09:00-09:20 Femi"]))
    river.client.send(Server.claims.take_back(seen_by(river.client, rosas)))
    river.client.send(Server.claims.hand_in(seen_by(river.client, rosas)))
    batch = mondays(registrar)
    expect listed(batch) == [
      "River 2, Tom: 20 min, 16.67",
      "Farm 1, Femi: 20 min, 16.67",
      "River 1, Rosa: 20 min, 16.67",
    ]
    expect batch.total == 50.01
  })
}

test "the order holds even if the server's clock is set back" {
  play(() => {
    Hearing { registrar, river, farm } = two_days()
    _ = river.hand_in(["09:00-11:00 Rosa"])
    move_clock(-10m)
    _ = farm.hand_in(["09:00-11:00 Rosa"])
    expect listed(mondays(registrar)) == ["River 1, Rosa: 120 min, 100.00"]
  })
}

fn place(hand_in_id: Text, after: Duration) -> (Text, Moment) {
  step = Step { status: :handed_in, by: "ann", at: Moment.epoch() + after }
  draft = Claim { date: monday, visits: [], note: "", author_ids: ["ann"] }
  place_of(Claim { ..draft, status: :handed_in, history: [step], hand_in_id })
}

test "claims that an earlier build handed in come first, in order of time" {
  expect place("", 1h) < place("", 2h) and place("", 2h) < place("01", 0s)
}

// One of Monday's claims is routine, one is returned and one has no eligible minutes.
fn mixed_day() -> Hearing {
  hearing = two_days()
  Hearing { registrar, river, farm } = hearing
  for date in [monday, tuesday] { _ = river.hand_in(["09:00-11:00 Rosa"], date) }
  toms = river.hand_in(["09:00-11:00 Tom"])
  registrar.send(Server.decisions.send_back(seen_by(registrar, toms), "He left early."))
  _ = farm.hand_in(["13:00-14:00 Femi"])
  hearing
}

test "a claim with no eligible minutes is listed apart, and others aren't listed at all" {
  play(() => {
    batch = mondays(mixed_day().registrar)
    expect listed(batch) == ["River 1, Rosa: 120 min, 100.00"] and batch.total == 100.00
    expect apart(batch) == ["Farm 1, Femi: It has no eligible minutes."]
  })
}

// Rosa is on all four claims, and the first is accepted. Gil turns out to be Tom.
fn overlapping_day() -> Hearing {
  hearing = two_days()
  Hearing { registrar, river, farm } = hearing
  _ = hand_in_and_accept(registrar, river, ["09:00-09:30 Rosa"])
  _ = farm.hand_in(["09:00-10:00 Rosa", "09:00-10:00 Gil"])
  _ = river.hand_in(["09:15-09:45 Rosa"])
  _ = river.hand_in(["09:00-10:12 Rosa", "09:30-10:06 Tom"])
  join_as(registrar, farm, "Gil", "Tom")
  hearing
}

test "a minute that's on several of the claims is listed once, for the first" {
  play(() => {
    batch = mondays(overlapping_day().registrar)
    expect listed(batch)
      == ["Farm 1, Rosa and Tom: 90 min, 75.00", "River 3, Rosa and Tom: 18 min, 15.00"]
    expect apart(batch)
      == ["River 2, Rosa: It has no eligible minutes left, since other claims count them first."]
    expect batch.total == 90.00
  })
}

// Ann hands in River's claim for Rosa before Farm does, and then becomes a registrar.
fn promote_ann(hearing: Hearing) -> TestClient {
  _ = (hearing.river.hand_in(["09:00-11:00 Rosa"]), hearing.farm.hand_in(["10:00-11:00 Rosa"]))
  hearing.registrar.send(Server.people.set_role(id_of(hearing.registrar, "ann"), :registrar))
  signed_in("ann")
}

test "a claim that the registrar worked on is listed apart, and takes no minute from the others" {
  play(() => {
    hearing = two_days()
    batch = mondays(promote_ann(hearing))
    expect listed(batch) == ["Farm 1, Rosa: 60 min, 50.00"]
    expect apart(batch)
      == ["River 1, Rosa: You worked on this claim, so another registrar has to decide it."]
    expect listed(mondays(hearing.registrar)) == ["River 1, Rosa: 120 min, 100.00"]
  })
}

// ## Confirming it

fn statuses(registrar: TestClient) -> List<Text> {
  lines = registrar.send(Server.ledger.list()).lines
  lines.map(it => { "{it.group_name} {it.id.number}: {it.status.label}" }).sorted()
}

fn steps(registrar: TestClient, id: ClaimId) -> List<Text> {
  registrar.send(Server.statements.one(id)).history.map(it => { "{it.event}, {it.by}" })
}

test "confirming accepts each claim as usual, and the next run pays them" {
  play(() => {
    Hearing { registrar, river, farm } = two_days()
    (ids, batch) = (hand_in_three(river, farm), mondays(registrar))
    expect confirm(river.client, batch) fails e and e.kind is :forbidden
    expect confirm(registrar, batch) == (3, 166.67, 0)
    expect ids.map(id => offer_to(registrar, id).amount) == [100.00, 50.00, 16.67]
    for id in ids {
      statement = registrar.send(Server.statements.one(id))
      expect statement.status is :accepted and statement.progress == :unpaid
      expect steps(registrar, id)[1..] == ["Accepted, Admin"]
    }

    kill()
    start([])
    expect run_as(registrar) == ["Run 1: Farm 50.00", "Run 1: River 116.67"]
  })
}

test "confirming changes no other claim, and is refused once there's none to accept" {
  play(() => {
    registrar = mixed_day().registrar
    batch = mondays(registrar)
    expect registrar.send(Server.batches.accept(tuesday, offers_in(batch))) fails e
      and e.code == "changed_elsewhere"
    expect confirm(registrar, batch) == (1, 100.00, 1)
    expect statuses(registrar)
      == ["Farm 1: Handed in", "River 1: Accepted", "River 2: Handed in", "River 3: Returned"]
    expect confirm(registrar, batch) fails e and e.code == "changed_elsewhere"
    expect confirm(registrar, mondays(registrar)) fails e
      and e.message == "None of this day's claims can be accepted."
  })
}

test "none is accepted if the sitting is corrected, and a fresh list then goes through" {
  play(() => {
    Hearing { registrar, river, farm } = two_days()
    (_, stale) = (hand_in_three(river, farm), mondays(registrar))
    correct_sitting(registrar, monday, "09:00", "09:00-10:30 Water")
    expect confirm(registrar, stale) fails e and e.message.ends_with("Look again.")
    fresh = mondays(registrar)
    expect fresh.lines.map(it => it.offer.amount) == [75.00, 25.00, 16.67] and fresh.total == 116.67
    expect confirm(registrar, fresh) == (3, 116.67, 0)
  })
}

test "none is accepted if one of the claims, or its figures, has changed" {
  play(() => {
    Hearing { registrar, river, farm } = two_days()
    (femis, stale) = (hand_in_three(river, farm)[1], mondays(registrar))
    (other, version) = (invited("reg", :registrar).0, seen_by(registrar, femis))
    match each(
      "rate",
      "currency",
      "taken back",
      "again",
      "returned",
      "accepted",
      "overlap",
      "join",
    ) {
      "rate" => set_terms(other, terms => terms.hourly_rate = 60.00)
      "currency" => set_terms(other, terms => terms.currency = :cad)
      "taken back" => farm.client.send(Server.claims.take_back(version))
      "again" => {
        farm.client.send(Server.claims.take_back(version))
        farm.client.send(Server.claims.hand_in(seen_by(farm.client, femis)))
      }
      "returned" => other.send(Server.decisions.send_back(version, "She left at 11."))
      "accepted" => accept_as(other, femis)
      "overlap" => _ = hand_in_and_accept(other, farm, ["10:59-11:00 Rosa"])
      else => join_as(other, farm, "Femi", "Rosa")
    }

    before = registrar.send(Server.ledger.list())
    expect confirm(registrar, stale) fails e and e.code == "changed_elsewhere"
    expect registrar.send(Server.ledger.list()) == before
  })
}

test "a claim that's handed in meanwhile just waits, even if it has the same minutes" {
  play(() => {
    Hearing { registrar, river, farm } = two_days()
    (_, batch) = (hand_in_three(river, farm), mondays(registrar))
    late = farm.hand_in([each("09:00-10:00 Gil", "09:00-10:00 Rosa")])
    expect confirm(registrar, batch) == (3, 166.67, 1)
    expect steps(registrar, late) == ["Handed in, bo"]
  })
}

test "a change to a claim that's listed apart doesn't stop the others, or get it accepted" {
  play(() => {
    Hearing { registrar, river, farm } = two_days()
    (femis, _) = (farm.hand_in(["13:00-14:00 Femi"]), river.hand_in(["09:00-11:00 Rosa"]))
    batch = mondays(registrar)
    if each(true, false) {
      record_day(registrar, monday, ["13:00-14:00 Water"])
      expect confirm(registrar, batch) == (1, 100.00, 1)
    } else {
      farm.client.send(Server.claims.take_back(seen_by(farm.client, femis)))
      expect confirm(registrar, batch) == (1, 100.00, 0)
    }
  })
}

test "a minute that's on several of the claims is paid once" {
  play(() => {
    registrar = overlapping_day().registrar
    expect confirm(registrar, mondays(registrar)) == (2, 90.00, 1)
    expect run_as(registrar) == ["Run 1: Farm 75.00", "Run 1: River 40.00"]
  })
}

test "they're accepted in the list's order, so a join flags the one that was handed in later" {
  play(() => {
    Hearing { registrar, river, farm } = two_days()
    (gils, toms) = (farm.hand_in(["09:00-10:00 Gil"]), river.hand_in(["09:30-11:00 Tom"]))
    expect confirm(registrar, mondays(registrar)) == (2, 125.00, 0)
    join_as(registrar, farm, "Gil", "Tom")
    expect loss(registrar, gils) is none and loss(registrar, toms) == (:open, 30, 25.00)
  })
}

test "a join flags the claim that was accepted later, whichever way each was accepted" {
  play(() => {
    Hearing { registrar, river, farm } = water_hearing(["Tom"], ["Tomm"])
    (farms, rivers) = (farm.hand_in(["09:00-10:00 Tomm"]), river.hand_in(["09:30-11:00 Tom"]))
    (earlier, later) = each((rivers, farms), (farms, rivers))
    accept_as(registrar, earlier)
    _ = confirm(registrar, mondays(registrar))
    join_as(registrar, farm, "Tomm", "Tom")
    expect loss(registrar, earlier) is none and loss(registrar, later) == (:open, 30, 25.00)
    expect registrar.send(Server.statements.one(later)).progress == :held
  })
}

test "minutes that a deduction has freed go to the claims on the list, in turn" {
  play(() => {
    Hearing { registrar, river, farm } = water_hearing(["Rosa"], ["Rosa"])
    first = hand_in_and_accept(registrar, river, ["09:00-11:00 Rosa"])
    correct_sitting(registrar, monday, "09:00", "09:00-10:00 Water")
    expect deduct_as(registrar, first) == 50.00
    correct_sitting(registrar, monday, "09:00", "09:00-11:00 Water")
    _ = (farm.hand_in(["09:00-10:40 Rosa"]), river.hand_in(["09:00-11:00 Rosa"]))
    batch = mondays(registrar)
    expect listed(batch) == ["Farm 1, Rosa: 40 min, 33.33", "River 2, Rosa: 20 min, 16.67"]
    _ = confirm(registrar, batch)
    expect flag_for(registrar, first) is some(flag)
      and (flag.stage, flag.lost, flag.gained) == (:open, 0, 0)
    review_as(registrar, first)
    expect run_as(registrar) == ["Run 1: Farm 33.33", "Run 1: River 66.67"]
  })
}

test "a confirmation can't reorder claims, repeat one, or take one that the registrar worked on" {
  play(() => {
    hearing = two_days()
    _ = hearing.farm.hand_in(["09:00-10:00 Femi"])
    var client = copy hearing.registrar
    ann = promote_ann(hearing)
    var batch = mondays(client)
    match each("reordered", "repeated", "own") {
      "reordered" => batch.lines.reverse()
      "repeated" => batch.lines.push(batch.lines[0])
      else => client = ann
    }

    expect confirm(client, batch) fails e and e.code == "changed_elsewhere"
    expect confirm(ann, mondays(ann)) == (2, 100.00, 1)
  })
}

// ## At the same time

test "of two registrars who confirm at once, one goes through" {
  play(() => {
    Hearing { registrar, river, farm } = two_days()
    (ids, registrars) = (hand_in_three(river, farm), [copy registrar, invited("reg", :registrar).0])
    request = Server.batches.accept(monday, offers_in(mondays(registrar)))
    simulate(only: [], () => {
      went_through = tasks.map_index(2, i => registrars[i].post_call(request).status() < 300)
      expect went_through[0] != went_through[1]
      step = if went_through[0] { "Accepted, Admin" } else { "Accepted, reg" }
      for id in ids { expect steps(registrar, id)[1..] == [step] }
    })
  })
}

fn accepted_count(registrar: TestClient) -> Int {
  registrar.send(Server.ledger.list()).lines.count(it => it.status is :accepted)
}

test "if a claim is taken back as the list is confirmed, just one of the two happens" {
  play(() => {
    Hearing { registrar, river, farm } = two_days()
    taking_back = Server.claims.take_back(seen_by(farm.client, hand_in_three(river, farm)[1]))
    confirming = Server.batches.accept(monday, offers_in(mondays(registrar)))
    simulate(only: [], () => {
      went_through = tasks.map_index(2, i => if i == 0 {
        registrar.post_call(confirming).status() < 300
      } else {
        farm.client.post_call(taking_back).status() < 300
      })

      expect went_through[0] != went_through[1]
      expect accepted_count(registrar) == if went_through[0] { 3 } else { 0 }
    })
  })
}

test "all are accepted or none is, even if the server crashes or its disk fails" {
  play(() => {
    Hearing { registrar, river, farm } = two_days()
    ids = hand_in_three(river, farm)
    same_call = registrar.with_header("idempotency-key", "accept-all-1")
    request = Server.batches.accept(monday, offers_in(mondays(registrar)))
    _ = simulate(() => same_call.post_call(request))
    expect accepted_count(registrar) is 0 | 3
    expect same_call.send(request)
      == Receipt { accepted: 3, total: 166.67, currency: :usd, waiting: 0 }
    for id in ids { expect steps(registrar, id)[1..] == ["Accepted, Admin"] }
  })
}

// ## On the page

fn open_list(registrar: TestClient) -> BrowserTab {
  tab = registrar.open_tab("/timetable/{monday}")
  tab.click("Accept all")
  tab
}

test "a day's screen lists its claims, accepts them, and then has no button" with test_tabs {
  play(() => {
    Hearing { registrar, river, farm } = two_days()
    ids = hand_in_three(river, farm)
    expect not river.client.open_tab("/timetable/{monday}").is_visible("Accept all")
    expect not registrar.open_tab("/timetable/{tuesday}").is_visible("Accept all")
    tab = open_list(registrar)
    expect rows(tab, 4) == [
      "River, claim 1 | Rosa | 120 | $100.00",
      "Farm, claim 1 | Femi | 60 | $50.00",
      "River, claim 2 | Tom | 20 | $16.67",
    ]
    expect tab.is_visible("Total $166.67") and tab.is_visible("Accepting can't be undone.")
    expect tab.attribute(css("dialog a", text: "Farm, claim 1"), "href")
      == "/claims/{ids[1].group_id}/1"
    tab.click("Cancel")
    expect tab.count(css("dialog")) == 0 and accepted_count(registrar) == 0

    tab.click("Accept all")
    tab.set_network(each(:ok, :lost_reply(1)))
    tab.click("Accept 3 claims")
    wait(10s)
    expect tab.is_visible("Accepted 3 claims for $166.67. 0 claims still wait.")
    expect tab.texts(css(".claims .badge")) == ["Accepted", "Accepted", "Accepted"]
    expect tab.count(css("dialog")) == 0 and not tab.is_visible("Accept all")
  })
}

test "the screen gives the reason for a claim that's left out, and can't confirm only those"
    with test_tabs {
  play(() => {
    tab = open_list(mixed_day().registrar)
    left_out: List<Text> = ["Farm, claim 1", "Femi · It has no eligible minutes."]
    expect rows(tab, 4) == ["River, claim 1 | Rosa | 120 | $100.00"]
    expect tab.texts(css(".left-out :is(a, small)")) == left_out
    tab.click("Accept 1 claim")
    expect tab.is_visible("Accepted 1 claim for $100.00. 1 claim still waits.")
    tab.click("Accept all")
    expect tab.is_visible("None of this day's claims can be accepted")
    expect tab.texts(css(".left-out :is(a, small)")) == left_out
    expect tab.is_disabled("Accept 0 claims")
  })
}

test "the screen says when other claims count some of a claim's minutes" with test_tabs {
  play(() => {
    expect rows(open_list(overlapping_day().registrar), 4) == [
      "Farm, claim 1 | Rosa, Tom | 90 (30 more already counted) | $75.00",
      "River, claim 3 | Rosa, Tom | 18 (90 more already counted) | $15.00",
    ]
  })
}

test "after a correction, the registrar is asked to look again" with test_tabs {
  play(() => {
    Hearing { registrar, river, farm } = two_days()
    _ = hand_in_three(river, farm)
    tab = open_list(registrar)
    correct_sitting(invited("reg", :registrar).0, monday, "09:00", "09:00-10:30 Water")
    wait(each(0s, 20s))
    tab.click("Accept 3 claims")
    expect tab.screen().contains("none was accepted") and accepted_count(registrar) == 0
    tab.click("Look again")
    expect not tab.screen().contains("none was accepted")
    expect tab.texts(css("tbody td:last-child")) == ["$75.00", "$25.00", "$16.67"]
    expect tab.is_visible("Total $116.67") and accepted_count(registrar) == 0
    tab.click("Accept 3 claims")
    expect tab.is_visible("Accepted 3 claims for $116.67. 0 claims still wait.")
  })
}

test "a claim that's handed in while the list is open stays off it" with test_tabs {
  play(() => {
    Hearing { registrar, river, farm } = two_days()
    _ = hand_in_three(river, farm)
    tab = open_list(registrar)
    _ = farm.hand_in(["09:00-10:00 Gil"])
    wait(each(0s, 20s))
    tab.click("Accept 3 claims")
    expect tab.is_visible("Accepted 3 claims for $166.67. 1 claim still waits.")
    tab.click("Accept all")
    expect rows(tab, 4) == ["Farm, claim 2 | Gil | 60 | $50.00"]
  })
}

test "a registrar whose list was confirmed by another is told that it has changed" with test_tabs {
  play(() => {
    Hearing { registrar, river, farm } = two_days()
    _ = hand_in_three(river, farm)
    tab = open_list(invited("reg", :registrar).0)
    _ = confirm(registrar, mondays(registrar))
    wait(20s)
    tab.click("Accept 3 claims")
    tab.click("Look again")
    expect tab.is_visible("None of this day's claims can be accepted")
  })
}

test "a long list comes in pages, and all of them are accepted" with test_tabs {
  play(() => {
    Hearing { registrar, river, .. } = two_days()
    for i in 0..51 {
      _ = river.hand_in(["{clock_text(540 + i)}-{clock_text(541 + i)} Rosa"])
    }

    tab = open_list(registrar)
    expect rows(tab, 4).size == 50
    tab.click("Next page")
    expect rows(tab, 4) == ["River, claim 51 | Rosa | 1 | $0.83"] and accepted_count(registrar) == 0
    tab.click("Accept 51 claims")
    expect tab.is_visible("Accepted 51 claims for $42.33. 0 claims still wait.")
  })
}

// These are the claims that make a list too long for the least work. Each has a minute of its own,
// a hundred lines, and a note whose characters take six bytes each to send.
test "a list that's too long is refused with advice, and none is accepted" with test_tabs {
  set_time_limit(5m)
  play(() => {
    Hearing { registrar, river, .. } = two_days()
    record_day(registrar, monday, ["11:00-18:00 Water"])
    (rosa, tom) = (id_on_list(river, "Rosa"), id_on_list(river, "Tom"))
    for i in 0..480 {
      attendance = List.filled_by(100, id => {
        (representative_id, from, to) = if id == 0 {
          (copy rosa, 540 + i, 541 + i)
        } else {
          (copy tom, 0, 1439)
        }

        Attendance { id, representative_id, arrived: clock_time(from), left: clock_time(to) }
      })

      sheet = Sheet { attendance, note: "\u{1}".repeat(1000) }
      id = river.client.send(Server.claims.start(monday, sheet))
      river.client.send(Server.claims.hand_in(Seen.of(Version { id, step_count: 0, sheet })))
    }

    tab = open_list(registrar)
    tab.click("Accept 480 claims")
    expect tab.is_visible(
      "This list is too long, so none was accepted. Accept some claims singly first."
    )
    expect accepted_count(registrar) == 0
  })
}

// ## Claims that need a look

fn take_off_list(registrar: TestClient, party: Party, name: Str) {
  registrar.send(Server.representatives.remove(party.group_id, id_on_list(party, name)))
}

test "the list shows a claim's note, and who has left its group, and still accepts it"
    with test_tabs {
  play(() => {
    Hearing { registrar, river, farm } = two_days()
    _ = river.hand_in(["09:00-11:00 Tom"], note: "Do not accept yet")
    _ = (
      river.hand_in(["09:00-10:00 Rosa"]),
      farm.hand_in(["09:00-09:30 Femi"], note: "Came by bus"),
    )
    take_off_list(registrar, river, "Tom")
    tab = open_list(registrar)
    expect rows(tab, 4) == [
      "River, claim 1 Do not accept yet Tom is no longer one of River's representatives. | Tom | 120 | $100.00",
      "River, claim 2 | Rosa | 60 | $50.00",
      "Farm, claim 1 Came by bus | Femi | 30 | $25.00",
    ]
    expect tab.texts(css("dialog .alert strong")) == ["2 claims need a look."]
    take_off_list(registrar, river, "Rosa")  // This doesn't make the list out of date.
    tab.click("Accept 3 claims")
    expect tab.is_visible("Accepted 3 claims for $175.00. 0 claims still wait.")
  })
}

test "a claim that needs a look is counted even if it's on a later page" with test_tabs {
  play(() => {
    Hearing { registrar, river, .. } = two_days()
    for i in 0..59 {
      _ = river.hand_in(["{clock_text(540 + i)}-{clock_text(541 + i)} Rosa"])
    }

    has_note = each(true, false)
    _ = river.hand_in(["09:00-10:00 Tom"], note: if has_note { "Check this one" } else { "" })
    tab = open_list(registrar)
    expect tab.is_visible("1 claim needs a look.") == has_note
    expect tab.screen().contains("a look") == has_note
      and not tab.screen().contains("Check this one")
  })
}

table Remark | text: Note {
  nothing    | ""
  invisible  | "\u{200b}"
  spaces     | " \n"
  short      | "Do <b>not</b> accept"
  longest    | "{"long ".repeat(199)}note."
}

// Each group has two people, and Rosa acts for both.
data Written { is_rivers: Bool, has_rosa: Bool, has_other: Bool, remark: Remark }

type WrittenClaims = List<Written> where it.size <= 3
type Departure = rosa_from_river | rosa_from_farm | tom_from_river | gil_from_farm | gil_is_tom

test "the list has just the notes and the warnings that the claims' own screens have" (
  written: WrittenClaims,
  departure: Departure,
) with test_tabs {
  set_time_limit(120s)
  play(() => {
    Hearing { registrar, river, farm } = water_hearing(["Rosa", "Tom"], ["Rosa", "Gil"])
    everyone = [true, false].map(is_rivers => {
      Written { is_rivers, has_rosa: true, has_other: true, remark: :nothing }
    })

    var ids = List<ClaimId>()
    for i, it in written + everyone {
      (party, other) = if it.is_rivers { (copy river, "Tom") } else { (copy farm, "Gil") }
      times = "09:{i}0-09:{i}9"
      var lines = List<Text>()
      if it.has_rosa { lines.push("{times} Rosa") }
      if it.has_other or not it.has_rosa { lines.push("{times} {other}") }
      ids.push(party.hand_in(lines.map(line => line[..]), note: it.remark.text))
    }

    _ = river.hand_in(["13:00-14:00 Rosa"], note: "This is listed apart, so it isn't counted.")
    match departure {
      :rosa_from_river => take_off_list(registrar, river, "Rosa")
      :rosa_from_farm => take_off_list(registrar, farm, "Rosa")
      :tom_from_river => take_off_list(registrar, river, "Tom")
      :gil_from_farm => take_off_list(registrar, farm, "Gil")
      :gil_is_tom => join_as(registrar, farm, "Gil", "Tom")
    }

    list = open_list(registrar)
    var count = 0
    for i, id in ids {
      (own, row) = (open_claim(registrar, id), "dialog tbody tr:nth-child({i + 1})")
      (notes, warnings) = (own.texts(css("section > blockquote")), own.texts(css("p.alert")))
      group = if id.group_id == river.group_id { "River" } else { "Farm" }
      expect list.texts(css("{row} blockquote")) == notes
      expect list.texts(css("{row} .warning"))
        == warnings.map(it => it.replace("this group", group))
      if not notes.is_empty() or not warnings.is_empty() { count += 1 }
    }

    heading = "{count.with_noun("claim needs", "claims need")} a look."
    expect list.texts(css("dialog .alert strong")) == if count == 0 { [] } else { [heading] }
  })
}
