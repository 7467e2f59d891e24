import test_tabs { css }
import server/scenarios
import ../share/words { Reason }
import ./main { play }
import ./people
import ./representatives
import ./scenes/accounts { id_of, invited, signed_in }
import ./scenes/actions { accept_as, seen_by }
import ./scenes/hearing { set_up }
import ./scenes/record { tuesday }
import ./scenes/screens { open_claim, totals }

with scenarios, test_tabs

test "a claim's screen marks and adds up every minute" {
  play(() => {
    river = set_up().river
    tab = open_claim(river.client, river.hand_in([
      "08:30-13:30 Rosa", "09:55-10:05 Tom", "10:00-10:15 Tom",
    ]))
    expect totals(tab) == ["5 h 20 min", "3 h 20 min", "$166.67"]
    expect tab.texts(css(".stats dd + dd")) == ["With waits of up to 15 min", "At $50.00 an hour"]
    expect tab.texts(css(".attendee small")) == ["3 h eligible", "20 min eligible"]
    expect tab.texts(css(".unfunded .topic")) == ["Noise"]
    expect tab.texts(css("main h3")) == ["Rosa", "Tom"]
    expect tab.texts(css(".breakdown tbody td")).chunks(4).map(cells => cells.join(" | ")) == [
      "08:30–09:00 | Before or after the topics | 30 | 0",
      "09:00–10:00 | Funded topic heard | 60 | 60",
      "10:00–10:10 | Short wait between topics | 10 | 10",
      "10:10–11:30 | Funded topic heard | 80 | 80",
      "11:30–13:00 | Wait over the limit | 90 | 0",
      "13:00–13:30 | Funded topic heard | 30 | 30",
      "09:55–10:00 | Funded topic heard | 5 | 5",
      "10:00–10:10 | Short wait between topics | 10 | 10",
      "10:10–10:15 | Funded topic heard | 5 | 5",
    ]

    // The drawing runs for the six hours from 08:00.
    expect tab.attribute(css(".bar.mark-long_wait"), "style")?.contains("width: 25%") == true
    expect tab.attribute(css(".bar.mark-long_wait"), "style")?.contains("left: 58.33") == true
  })
}

test "only the registrar is told of another group's claim for the same minutes" {
  play(() => {
    hearing = set_up()
    accept_as(hearing.registrar, hearing.river.hand_in(["09:00-11:00 Rosa"]))
    id = hearing.farm.hand_in(["10:30-11:30 Rosa"])
    (office, farm) = (open_claim(hearing.registrar, id), open_claim(hearing.farm.client, id))
    expect office.texts(css(".overlap a")) == ["Claim 1 of River Keepers"]
    expect office.has_text(css(".overlap"), "(accepted) also has Rosa for some of this time.")
    expect totals(office) == ["1 h", "30 min", "$25.00"]
    expect farm.count(css(".overlap")) == 0 and totals(farm) == ["1 h", "1 h", "$50.00"]
  })
}

test "a claim for a day that has no timetable says why nothing counts" {
  play(() => {
    river = set_up().river
    tab = open_claim(river.client, river.draft(["09:00-11:00 Rosa"], tuesday))
    expect tab.has_text(css("main"), "hasn't recorded this day's timetable")
    expect totals(tab) == ["2 h", "0 min", "$0.00"]
  })
}

test "a link to another group's claim shows nothing of it" {
  play(() => {
    hearing = set_up()
    tab = open_claim(hearing.farm.client, hearing.river.hand_in(["09:00-11:00 Rosa"]))
    expect tab.texts(css("h1")) == ["Your group has no such claim."]
  })
}

test "a registrar is told why they can't accept a claim" {
  play(() => {
    hearing = set_up()
    id = hearing.river.hand_in(["11:30-13:00 Rosa"])
    office = open_claim(hearing.registrar, id)
    expect office.is_disabled("Accept") and office.has_text(css(".alert"), "None of its minutes")
    hearing.registrar.send(Server.people.set_role(id_of(hearing.registrar, "ann"), :registrar))
    own = open_claim(signed_in("ann"), id)
    expect own.count(css(".actions button")) == 0
      and own.has_text(css(".alert"), "You worked on this")
  })
}

test "a claim warns of a former representative, and of an overlap once that's handed in" {
  play(() => {
    hearing = set_up()
    river = hearing.river
    (id, other) = (river.hand_in(["09:00-10:00 Tom"]), river.draft(["09:30-10:30 Tom"]))
    expect open_claim(river.client, id).count(css(".alert")) == 0
    river.client.send(Server.claims.hand_in(seen_by(river.client, other)))
    tom = river.client.send(Server.statements.one(id)).attendees[0].id
    hearing.registrar.send(Server.representatives.remove(river.group_id, tom))
    tab = open_claim(river.client, id)
    expect tab.texts(css(".overlap a")) == ["Claim 2 of River Keepers"]
    expect tab.is_visible("Tom is no longer one of this group's representatives.")
  })
}

test "a returned claim that's handed in again and taken back is still returned, and says why" {
  play(() => {
    hearing = set_up()
    (registrar, ann) = (hearing.registrar, hearing.river.client)
    id = hearing.river.hand_in(["09:00-11:00 Rosa"])
    registrar.send(Server.decisions.send_back(seen_by(registrar, id), "Not on the sign-in sheet"))
    tab = open_claim(ann, id)
    tab.click("Hand in")
    tab.click("Take back to edit")
    for reader in [copy ann, copy registrar] {
      screen = open_claim(reader, id)
      expect screen.texts(css("h1 .badge")) == ["Returned"]
      expect screen.texts(css(".alert :is(strong, blockquote)"))
        == ["Admin returned this claim", "Not on the sign-in sheet"]
      expect screen.texts(css(".history p"))
        == ["Taken back by ann", "Handed in by ann", "Returned by Admin", "Handed in by ann"]
    }

    expect not tab.is_visible("Discard")
    tab.click("Withdraw")
    tab.click("Withdraw it")
    office = open_claim(registrar, id)
    expect office.texts(css("h1 .badge")) == ["Withdrawn"]
    expect office.texts(css(".history blockquote")) == ["Not on the sign-in sheet"]
  })
}

test "a claim that's taken back after two returns gives the newer reason, and who gave it" {
  play(() => {
    hearing = set_up()
    (ann, id) = (hearing.river.client, hearing.river.hand_in(["09:00-11:00 Rosa"]))
    (other, _) = invited("reg", :registrar)
    for (registrar, reason) in [(copy hearing.registrar, "Too early"), (other, "Too late")] {
      registrar.send(
        Server.decisions.send_back(seen_by(registrar, id), Reason.of(reason) else never)
      )
      ann.send(Server.claims.hand_in(seen_by(ann, id)))
      ann.send(Server.claims.take_back(seen_by(ann, id)))
      ann.send(Server.claims.hand_in(seen_by(ann, id)))
    }

    tab = open_claim(ann, id)
    expect tab.count(css(".alert")) == 0
    tab.click("Take back to edit")
    tab.click("Edit")
    expect tab.texts(css(".alert :is(strong, blockquote)"))
      == ["reg returned this claim", "Too late"]
  })
}
