import calls { Edit }
import tasks
import test_tabs { BrowserTab, css }
import server/scenarios { TestClient, kill, start, wait }
import ../share/clock { clock_text }
import ../share/words { Name }
import ./claims { ClaimId }
import ./decisions
import ./flags
import ./ledger
import ./main { play }
import ./statements
import ./scenes/accounts { invited }
import ./scenes/actions {
  Party, accept_as, flag_for, hand_in_and_accept, id_on_list, join_as, loss, offer_to, proposed,
  review_as,
}
import ./scenes/hearing { Hearing, add_party, water_hearing }
import ./scenes/record { correct_sitting, monday, record_day, set_terms, tuesday }
import ./scenes/screens { open_claim, totals }

with scenarios

fn listed(party: Party) -> List<Text> {
  party.client.send(Server.representatives.list(party.group_id)).map(it => Text(it.name))
}

// Types another name for someone on this group's list.
fn renamed(registrar: TestClient, party: Party, name: Str, new_name: Str) -> BrowserTab {
  tab = registrar.open_tab("/groups/{party.group_id}")
  tab.click("Rename {name}")
  tab.type("Name", new_name)
  tab.click("Save name")
  tab
}

test "a man who was paid under two names counts once when his name is mended" with test_tabs {
  play(() => {
    Hearing { registrar, river, farm } = water_hearing(["Tomm Okafor"], ["Tom Okafor"])
    first = hand_in_and_accept(registrar, river, ["09:00-11:00 Tomm Okafor"])
    second = hand_in_and_accept(registrar, farm, ["09:00-11:00 Tom Okafor"])
    tab = renamed(registrar, river, "Tomm Okafor", "Tom Okafor")
    tab.click("Join them")
    expect tab.texts(css(".roster span")) == ["Tom Okafor"]
    expect flag_for(registrar, first) is none
    expect flag_for(registrar, second)?.lost_amount == 100.00
  })
}

test "a join leaves one person on each list that had either, and frees the old name" {
  play(() => {
    Hearing { registrar, river, farm } = water_hearing(["Tomm", "Rosa", "Tom"], ["Tomm", "Thom"])
    (tomm, tom) = (id_on_list(river, "Tomm"), id_on_list(river, "Tom"))
    proposal = proposed(registrar, river, "Tomm", "TOM")
    expect proposal.renamed == Person { id: tomm, name: "Tomm", group_names: ["River", "Farm"] }
    expect proposal.kept == Person { id: tom, name: "Tom", group_names: ["River"] }
    registrar.send(Server.joins.join(Seen.of(proposal)))
    expect listed(river) == ["Rosa", "Tom"] and listed(farm) == ["Tom", "Thom"]
    expect registrar.send(Server.representatives.all_names()) == ["Rosa", "Thom", "Tom"]

    expect registrar.send(Server.representatives.rename(tomm, Edit.of("Tomm", "Tommy"))) fails e
      and e.message == "Tomm has been joined to Tom."
    expect not [copy tomm, copy tom].has(
      registrar.send(Server.representatives.add(farm.group_id, "Tomm"))
    )
    for (id, name) in [(tomm, "Thom"), (copy tom, "Tom"), (tom, "Nobody"), (Text("none"), "Tom")] {
      expect registrar.send(Server.joins.proposal(id, Name.of(name) else never)) is none
    }
  })
}

test "a claim isn't accepted for a minute that was counted under the other name" {
  play(() => {
    Hearing { registrar, river, farm } = water_hearing(["Tomm"], ["Tom"])
    first = hand_in_and_accept(registrar, river, ["09:00-10:00 Tomm"])
    id = farm.hand_in(["09:30-11:00 Tom"])
    stale = offer_to(registrar, id)
    expect stale.amount == 75.00
    (other_registrar, _) = invited("reg", :registrar)
    if each(true, false) {
      join_as(other_registrar, river, "Tomm", "Tom")
    } else {
      join_as(other_registrar, farm, "Tom", "Tomm")
    }

    expect registrar.send(Server.decisions.accept(Seen.of(stale))) fails e
      and e.code == "changed_elsewhere"
    expect registrar.send(Server.statements.one(id)).overlaps.map(it => it.id) == [copy first]
    accept_as(registrar, id)
    figures = farm.client.send(Server.statements.one(id)).figures
    expect figures.tallies[0].stretches.map(it => "{it.span.label()} {it.mark.name}")
      == ["09:30–10:00 already_counted", "10:00–11:00 heard"]
    expect (figures.minutes, figures.amount) == (60, 50.00)
    expect flag_for(registrar, first) is none and flag_for(registrar, id) is none
  })
}

test "a draft under both names counts them once, and can be edited and handed in" with test_tabs {
  play(() => {
    Hearing { registrar, river, .. } = water_hearing(["Tomm", "Tom"], [])
    id = river.draft(["09:00-10:00 Tomm", "09:40-11:00 Tom"])
    join_as(registrar, river, "Tomm", "Tom")
    tab = open_claim(river.client, id)
    expect totals(tab) == ["2 h", "2 h", "$100.00"] and tab.count(css(".alert")) == 0
    tab.click("Edit")
    expect tab.texts(css(".lines option")) == ["Choose…", "Tom", "Choose…", "Tom"]
    tab.type("Left, line 2", "10:54")
    expect tab.texts(css(".estimate strong")) == ["1 h 54 min eligible"]
    tab.click("Save and review")
    tab.click("Hand in")
    expect offer_to(registrar, id).amount == 95.00
  })
}

test "a sheet that was filled in before two joins still names the same person" {
  play(() => {
    Hearing { registrar, river, .. } = water_hearing(["Thom", "Tomm", "Tom"], [])
    sheet = river.sheet(["09:30-10:30 Thom"])
    _ = hand_in_and_accept(registrar, river, ["09:00-10:00 Thom", "10:30-11:00 Tomm"])
    join_as(registrar, river, "Thom", "Tomm")
    join_as(registrar, river, "Tomm", "Tom")
    _ = river.client.send(Server.claims.start(monday, sheet))
    expect river.client.send(Server.ledger.list()).lines.map(it => (it.names.join("+"), it.minutes))
      == [("Tom", 90), ("Tom", 30)]
    expect registrar.get("/accepted-claims.csv").body.lines()[1..]
      == ["River,1,2027-02-22,Tom,90,75.00,USD,,0.00,"]
  })
}

test "a join is refused if a name or a group has changed since it was seen" {
  play(() => {
    Hearing { registrar, river, farm } = water_hearing(["Tomm"], ["Tom", "Thom"])
    stale = proposed(registrar, river, "Tomm", "Tom")
    person = each(stale.renamed, stale.kept)
    party = if person == stale.renamed { river } else { farm }
    match each("name", "listed", "unlisted", "joined", "replaced") {
      "name" =>
        _ = registrar.send(Server.representatives.rename(person.id, Edit.of(person.name, "T")))
      "listed" => _ = add_party(registrar, "Hill", "cy", [], [copy person.name])
      "unlisted" => registrar.send(Server.representatives.remove(party.group_id, person.id))
      "joined" => join_as(registrar, party, person.name, "Thom")
      else => {
        join_as(registrar, party, person.name, "Thom")
        _ = registrar.send(Server.representatives.add(party.group_id, person.name))
      }
    }

    names = registrar.send(Server.representatives.all_names())
    expect registrar.send(Server.joins.join(Seen.of(stale))) fails e and e.message == look_again
    expect registrar.send(Server.representatives.all_names()) == names
  })
}

test "a participant can't ask for a join" {
  play(() => {
    Hearing { registrar, river, .. } = water_hearing(["Tomm", "Tom"], [])
    seen = Seen.of(proposed(registrar, river, "Tomm", "Tom"))
    expect proposed(river.client, river, "Tomm", "Tom") fails e and e.kind is :forbidden
    expect river.client.send(Server.joins.join(seen)) fails e and e.kind is :forbidden
    expect listed(river) == ["Tomm", "Tom"]
  })
}

// ## Minutes that had been counted twice

// River has been given Tomm's 09:00–10:30 at $50, and then Farm has been given Tom's 10:00–11:00
// at $60.
fn paid_twice() -> (Hearing, ClaimId, ClaimId) {
  hearing = water_hearing(["Tomm Okafor"], ["Tom Okafor"])
  first = hand_in_and_accept(hearing.registrar, hearing.river, ["09:00-10:30 Tomm Okafor"])
  set_terms(hearing.registrar, terms => terms.hourly_rate = 60.00)
  second = hand_in_and_accept(hearing.registrar, hearing.farm, ["10:00-11:00 Tom Okafor"])
  (hearing, first, second)
}

test "a join flags the later claim, changes neither, and doesn't say where" with test_tabs {
  play(() => {
    (Hearing { registrar, river, farm }, first, second) = paid_twice()
    expect proposed(registrar, river, "Tomm Okafor", "Tom Okafor").minutes == 30
    join_as(registrar, river, "Tomm Okafor", "Tom Okafor")
    kill()
    start([])
    expect registrar.get("/accepted-claims.csv").body.lines()[1..] == [
      "River,1,2027-02-22,Tom Okafor,90,75.00,USD,,0.00,",
      "Farm,1,2027-02-22,Tom Okafor,60,60.00,USD,open,0.00,",
    ]
    expect open_claim(river.client, first).texts(css("main h3")) == ["Tom Okafor"]

    tab = open_claim(farm.client, second)
    expect tab.texts(css(".flag p")) == [
      "Admin joined two names for Tom Okafor on Mar 1, 2027, 9:00 AM. That showed 10:00–10:30 to be counted twice.",
      "The claim stands as it was.",
      "Its payment is held until the flag is reviewed.",
    ]
    expect tab.texts(css(".flag li")) == ["Lost: 30 min, worth $30.00"]
    expect totals(tab) == ["1 h", "1 h", "$60.00"]
    tab.click("By today's record")
    expect tab.texts(css(".breakdown tbody td")).chunks(4).map(cells => cells.join(" | "))
      == ["10:00–10:30 | Already counted | 30 | 0", "10:30–11:00 | Funded topic heard | 30 | 30"]
    sent = farm.client.post_call(Server.statements.one(second)).body
    expect not ["River", river.group_id[..], "Tomm"].any(it => sent.contains(it))
  })
}

test "a minute is lost once, even if a correction takes it too" {
  play(() => {
    (Hearing { registrar, river, .. }, first, second) = paid_twice()
    join_as(registrar, river, "Tomm Okafor", "Tom Okafor")
    review_as(registrar, second)
    expect loss(registrar, second) == (:reviewed, 30, 30.00)

    correct_sitting(registrar, monday, "09:00", "09:00-10:15 Water")
    expect loss(registrar, first) == (:open, 15, 12.50)
    expect loss(registrar, second) == (:open, 60, 60.00)
    expect flag_for(registrar, second)?.record == :changed([:timetable])

    correct_sitting(registrar, monday, "09:00", "09:00-11:00 Water")
    expect loss(registrar, first) is none and loss(registrar, second) == (:reviewed, 30, 30.00)

    // A change that touches none of its minutes isn't given as a cause.
    correct_sitting(registrar, monday, "09:00", "08:00-11:00 Water")
    expect flag_for(registrar, second) is some(flag) and flag.record is :unrelated
  })
}

test "a claim that was accepted under both names loses the overlap, and stands" with test_tabs {
  play(() => {
    Hearing { registrar, river, .. } = water_hearing(["Tomm", "Tom"], [])
    id = hand_in_and_accept(registrar, river, ["09:00-10:00 Tomm", "09:40-11:00 Tom"])
    join_as(registrar, river, "Tomm", "Tom")
    tab = open_claim(river.client, id)
    expect totals(tab) == ["2 h 20 min", "2 h 20 min", "$116.67"] and listed(river) == ["Tom"]
    expect tab.texts(css(".flag li")) == ["Lost: 20 min, worth $16.67"]
    tab.click("By today's record")
    expect tab.texts(css(".attendee small")) == ["2 h eligible"]

    // Both counts of 09:40–09:50 are lost now, and one of 09:50–10:00.
    correct_sitting(registrar, monday, "09:00", "09:50-11:00 Water")
    expect loss(registrar, id) == (:open, 70, 58.33)
  })
}

test "a second join flags only the minutes that it newly finds" {
  play(() => {
    Hearing { registrar, river, farm } = water_hearing(["Thom"], ["Tomm"])
    hill = add_party(registrar, "Hill", "cy", ["Water"], ["Tom"])
    first = hand_in_and_accept(registrar, hill, ["09:00-10:00 Tom"])
    second = hand_in_and_accept(registrar, farm, ["09:00-10:00 Tomm"])
    third = hand_in_and_accept(registrar, river, ["09:00-10:00 Thom"])
    join_as(registrar, river, "Thom", "Tomm")
    expect [copy first, copy second].all(id => loss(registrar, id) is none)
    expect loss(registrar, third) == (:open, 60, 50.00)
    review_as(registrar, third)

    expect proposed(registrar, farm, "Tomm", "Tom").minutes == 60
    join_as(registrar, farm, "Tomm", "Tom")
    expect loss(registrar, first) is none and loss(registrar, second) == (:open, 60, 50.00)
    expect loss(registrar, third) == (:reviewed, 60, 50.00)
  })
}

test "a join opens a reviewed flag again, and a review from before it is refused" {
  play(() => {
    Hearing { registrar, river, farm } = water_hearing(["Thom", "Tomm"], ["Tom"])
    _ = hand_in_and_accept(registrar, river, ["09:00-09:30 Thom", "10:00-10:12 Tomm"])
    id = hand_in_and_accept(registrar, farm, ["09:00-11:00 Tom"])
    join_as(registrar, river, "Thom", "Tom")
    stale = Seen.of(flag_for(registrar, id) else panic("it isn't flagged"))
    if each(true, false) { review_as(registrar, id) }
    join_as(registrar, river, "Tomm", "Tom")
    expect registrar.send(Server.flags.review(stale, "Fine")) fails e
      and e.code == "changed_elsewhere"
    expect loss(farm.client, id) == (:open, 42, 35.00)
    review_as(registrar, id)
    expect loss(farm.client, id) == (:reviewed, 42, 35.00)
  })
}

test "the same time on another day, or someone else's, isn't counted twice" {
  play(() => {
    Hearing { registrar, river, farm } = water_hearing(["Tomm"], ["Tom", "Rosa"])
    record_day(registrar, tuesday, ["09:00-11:00 Water"])
    accept_as(registrar, river.hand_in(["09:00-10:00 Tomm"], tuesday))
    _ = hand_in_and_accept(registrar, river, ["10:00-11:00 Tomm"])
    _ = hand_in_and_accept(registrar, farm, ["09:00-10:00 Tom", "10:00-11:00 Rosa"])
    expect proposed(registrar, river, "Tomm", "Tom").minutes == 0
    join_as(registrar, river, "Tomm", "Tom")
    expect registrar.send(Server.ledger.list()).lines.all(it => it.flag is none)
  })
}

test "a join is refused if an acceptance has changed what it will flag" {
  play(() => {
    Hearing { registrar, river, farm } = water_hearing(["Tomm"], ["Tom"])
    _ = hand_in_and_accept(registrar, river, ["09:00-10:00 Tomm"])
    stale = proposed(registrar, river, "Tomm", "Tom")
    id = hand_in_and_accept(invited("reg", :registrar).0, farm, ["09:30-11:00 Tom"])
    expect (stale.minutes, proposed(registrar, river, "Tomm", "Tom").minutes) == (0, 30)
    expect registrar.send(Server.joins.join(Seen.of(stale))) fails e and e.message == look_again
    expect listed(river) == ["Tomm"] and loss(registrar, id) is none
  })
}

// ## At the same time

test "of a join and an acceptance that would double a minute, just one goes through" {
  play(() => {
    Hearing { registrar, river, farm } = water_hearing(["Tomm"], ["Tom"])
    _ = hand_in_and_accept(registrar, river, ["09:00-10:00 Tomm"])
    id = farm.hand_in(["09:30-11:00 Tom"])
    requests = [
      Server.joins.join(Seen.of(proposed(registrar, river, "Tomm", "Tom"))),
      Server.decisions.accept(Seen.of(offer_to(registrar, id))),
    ]
    simulate(only: [], () => {
      replies = tasks.map_index(2, i => registrar.post_call(requests[i]))
      expect replies.count(reply => reply.status() < 300) == 1
    })
  })
}

test "of two joins in opposite directions, just one goes through" {
  play(() => {
    Hearing { registrar, river, .. } = water_hearing(["Tomm", "Tom"], [])
    proposals = [
      proposed(registrar, river, "Tomm", "Tom"),
      proposed(registrar, river, "Tom", "Tomm"),
    ]
    simulate(only: [], () => {
      replies =
        tasks.map_index(2, i => registrar.post_call(Server.joins.join(Seen.of(proposals[i]))))
      expect replies.count(reply => reply.status() < 300) == 1 and listed(river).size == 1
    })
  })
}

// ## Confirming it

test "the registrar is shown both people and what will be flagged, and can back out"
    with test_tabs {
  play(() => {
    (Hearing { registrar, river, farm }, _, second) = paid_twice()
    _ = registrar.send(Server.representatives.add(farm.group_id, "Tomm Okafor"))
    registrar.send(Server.representatives.remove(farm.group_id, id_on_list(farm, "Tom Okafor")))
    tab = renamed(registrar, river, "Tomm Okafor", "tom okafor")
    expect tab.texts(css(".join li :is(strong, small, .badge)")) == [
      "Tomm Okafor", "Acts for River and Farm", "This name goes",
      "Tom Okafor", "On no group's list", "This name stays",
    ]
    expect tab.has_text(css(".join"), "will flag 30 accepted minutes as counted twice")
    expect tab.is_visible("This can't be undone.")
    tab.press("enter")
    expect tab.count(css(".join")) == 0 and tab.texts(css(".roster span")) == ["Tomm Okafor"]
    expect listed(river) == ["Tomm Okafor"] and loss(registrar, second) is none
  })
}

test "Join is stopped once if a claim is accepted while it's being confirmed" with test_tabs {
  play(() => {
    Hearing { registrar, river, farm } = water_hearing(["Tomm"], ["Tom"])
    _ = hand_in_and_accept(registrar, river, ["09:00-10:00 Tomm"])
    tab = renamed(registrar, river, "Tomm", "Tom")
    expect tab.has_text(css(".join"), "will flag 0 accepted minutes")
    _ = hand_in_and_accept(invited("reg", :registrar).0, farm, ["09:30-11:00 Tom"])
    wait(each(0s, 20s))
    tab.click("Join them")
    expect tab.has_text(css(".join"), "changed since") and listed(river) == ["Tomm"]
    expect tab.has_text(css(".join"), "will flag 30 accepted minutes")
    tab.click("Join them")
    expect tab.texts(css(".roster span")) == ["Tom"] and not tab.screen().contains("Tomm")
    expect not tab.screen().contains("may not have been saved")
  })
}

test "the offer of a join ends if the name stops being taken" with test_tabs {
  play(() => {
    Hearing { registrar, river, farm } = water_hearing(["Tomm"], ["Tom"])
    tab = renamed(registrar, river, "Tomm", "Tom")
    _ = registrar.send(Server.representatives.rename(id_on_list(farm, "Tom"), Edit.of("Tom", "Al")))
    wait(20s)
    expect tab.is_visible("Nobody else has that name any more. Look again.")
    tab.click("Close")
    expect listed(river) == ["Tomm"] and listed(farm) == ["Al"]
  })
}

// ## Any claims for one person, under three names

type Alias = tom | tomm | thom
type Slot = Int where 0 <= it < 6  // Twenty minutes, from 09:00.
data Stay { alias: Alias, first: Slot, last: Slot } where first <= last
data Filing { is_rivers: Bool, stay: Stay, other_stay: Stay }
type Filings = List<Filing> where it.size <= 4

fn Stay.line(self, name: Str) -> Text {
  "{clock_text(540 + @first * 20)}-{clock_text(560 + @last * 20)} {name}"
}

test "once all of someone's names are joined, each minute is paid once or flagged" (
  early: Filings,
  late: Filings,
) with test_tabs {
  set_time_limit(5m)
  play(() => {
    names: List<Name> = ["tom", "tomm", "thom"]
    Hearing { registrar, river, farm } = water_hearing(names, names)
    var ids = List<ClaimId>(), slots = Set<Int>()
    for round, filings in [early, late] {
      for Filing { is_rivers, stay, other_stay } in filings {
        lines: List<Text> = [stay, other_stay].map(it => {
          it.line(if round == 1 and it.alias is :thom { "tomm" } else { it.alias.name })
        })

        id = (if is_rivers { river } else { farm }).hand_in(lines.map(line => line[..]))
        if offer_to(registrar, id).amount == 0.00 { continue }
        accept_as(registrar, id)
        ids.push(id)
        for it in [stay, other_stay] {
          for slot in it.first..=it.last { _ = slots.add(slot) }
        }
      }

      (name, new_name) = if round == 0 { ("thom", "tomm") } else { ("tomm", "tom") }
      renamed(registrar, river, name, new_name).click("Join them")
    }

    statements = ids.map(id => registrar.send(Server.statements.one(id)))
    expect statements.sum(it => it.figures.minutes - (it.flag?.lost else 0)) == slots.size * 20
  })
}
