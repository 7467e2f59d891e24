import tasks
import server/scenarios
import ./main { play }
import ./people
import ./statements
import ./scenes/accounts { id_of, signed_in }
import ./scenes/actions { accept_as, offer_to, seen_by }
import ./scenes/hearing { set_up }
import ./scenes/record { correct_sitting, monday, record_day, set_terms, tuesday }

with scenarios

test "a claim is accepted for its eligible minutes, and then can't be changed" {
  play(() => {
    hearing = set_up()
    (river, registrar) = (hearing.river, hearing.registrar)

    // Rosa has 150 minutes before the long wait and 30 after it, and Tom has 20.
    id = river.hand_in(["08:30-13:30 Rosa", "09:55-10:15 Tom"])
    accept_as(registrar, id)
    expect offer_to(river.client, id).amount == 166.67
    expect river.revise(id, ["09:00-14:00 Rosa"]) fails e
      and e.message.contains("has been accepted")
    expect river.client.send(Server.claims.take_back(seen_by(river.client, id))) fails _
    expect registrar.send(Server.decisions.send_back(seen_by(registrar, id), "Oops")) fails _
    expect accept_as(registrar, id) fails e and e.message.contains("has been accepted")
  })
}

test "a wait doesn't run from one day into the next, or up to another group's topic" {
  play(() => {
    hearing = set_up()
    set_terms(hearing.registrar, terms => terms.wait_limit = 1440)
    record_day(hearing.registrar, tuesday, ["09:00-10:00 Water", "10:05-11:00 Noise"])
    id = hearing.river.hand_in(["08:00-11:00 Rosa"], tuesday)
    expect offer_to(hearing.registrar, id).amount == 50.00
  })
}

test "a minute counts once for someone who is on two claims, even for two groups" {
  play(() => {
    hearing = set_up()
    (registrar, farm) = (hearing.registrar, hearing.farm)
    first = hearing.river.hand_in(["09:00-11:00 Rosa"])
    second = hearing.river.hand_in(["10:30-11:30 Rosa", "10:30-11:30 Tom"])
    third = farm.hand_in(["10:00-12:00 Rosa"])
    for id in [copy first, copy second] { accept_as(registrar, id) }
    expect offer_to(registrar, second).amount == 75.00

    // The Farmers can't see the other group's claims, so their estimate is for 110 minutes.
    expect offer_to(farm.client, third).amount == 91.67
    accept_as(registrar, third)
    expect offer_to(farm.client, third).amount == 25.00
  })
}

test "a claim that has no eligible minutes can only be returned" {
  play(() => {
    hearing = set_up()
    id = hearing.river.hand_in(["11:30-13:00 Rosa"])
    expect accept_as(hearing.registrar, id) fails e and e.message.contains("return it instead")
  })
}

test "an acceptance is refused if the minutes or the amount have changed since they were seen" {
  play(() => {
    hearing = set_up()
    (river, registrar) = (hearing.river, hearing.registrar)
    id = river.hand_in(["09:00-11:00 Rosa"])
    stale = Seen.of(offer_to(registrar, id))
    match each("timetable", "rate", "other claim", "handed in again") {
      "timetable" => correct_sitting(registrar, monday, "09:00", "09:30-10:00 Water")
      "rate" => set_terms(registrar, terms => terms.hourly_rate = 500.00)
      "other claim" => accept_as(registrar, hearing.farm.hand_in(["10:30-11:00 Rosa"]))
      else => {
        river.client.send(Server.claims.take_back(seen_by(river.client, id)))
        river.client.send(Server.claims.hand_in(seen_by(river.client, id)))
      }
    }

    expect registrar.send(Server.decisions.accept(stale)) fails e and e.code == "changed_elsewhere"
    accept_as(registrar, id)
  })
}

test "a claim isn't returned from a screen that's out of date" {
  play(() => {
    hearing = set_up()
    (river, registrar) = (hearing.river, hearing.registrar)
    id = river.hand_in(["09:00-14:00 Rosa"])
    stale = seen_by(registrar, id)
    river.client.send(Server.claims.take_back(seen_by(river.client, id)))
    river.revise(id, [each("09:00-11:00 Rosa", "09:00-14:00 Rosa")])
    river.client.send(Server.claims.hand_in(seen_by(river.client, id)))

    expect registrar.send(Server.decisions.send_back(stale, "She left at 11.")) fails e
      and e.code == "changed_elsewhere"
    expect river.client.send(Server.statements.one(id)).status is :handed_in
    registrar.send(Server.decisions.send_back(seen_by(registrar, id), "Add Tom."))
    expect river.client.send(Server.statements.one(id)).status is :returned
  })
}

test "nobody decides their own claim, even after becoming a registrar" {
  play(() => {
    hearing = set_up()
    (ann, id) = (hearing.river.client, hearing.river.hand_in(["09:00-11:00 Rosa"]))
    expect accept_as(ann, id) fails e and e.message == "Only a registrar can decide a claim."
    hearing.registrar.send(Server.people.set_role(id_of(hearing.registrar, "ann"), :registrar))
    promoted = signed_in("ann")
    expect accept_as(promoted, id) fails e and e.message.contains("You worked on this claim")
    expect promoted.send(Server.decisions.send_back(seen_by(promoted, id), "No.")) fails e
      and e.message.contains("You worked on this claim")
  })
}

test "the currency is fixed once a claim has been accepted" {
  play(() => {
    hearing = set_up()
    id = hearing.river.hand_in(["09:00-11:00 Rosa"])
    set_terms(hearing.registrar, terms => terms.currency = :cad)
    accept_as(hearing.registrar, id)
    expect set_terms(hearing.registrar, terms => terms.currency = :eur) fails e
      and e.message.contains("accepted in CAD")
  })
}

// ## At the same time

test "of three claims for the same minutes that are accepted at once, one gets them" {
  play(() => {
    hearing = set_up()
    parties = [copy hearing.river, copy hearing.river, copy hearing.farm]
    ids = parties.map(party => party.hand_in(["10:30-11:30 Rosa"]))
    calls_to_send = ids.map(id => Server.decisions.accept(Seen.of(offer_to(hearing.registrar, id))))
    simulate(only: [], () => {
      replies = tasks.map_index(3, i => hearing.registrar.post_call(calls_to_send[i]))
      expect replies.count(reply => reply.status() < 300) == 1
    })
  })
}

test "if a claim is accepted as it's taken back, just one of the two happens" {
  play(() => {
    hearing = set_up()
    (ann, id) = (hearing.river.client, hearing.river.hand_in(["09:00-11:00 Rosa"]))
    accepting = Server.decisions.accept(Seen.of(offer_to(hearing.registrar, id)))
    taking_back = Server.claims.take_back(seen_by(ann, id))
    simulate(only: [], () => {
      replies = tasks.map_index(2, i => if i == 0 {
        hearing.registrar.post_call(accepting)
      } else {
        ann.post_call(taking_back)
      })

      expect replies.count(reply => reply.status() < 300) == 1
    })
  })
}

test "an acceptance is saved once, even if the server crashes or its disk fails" {
  play(() => {
    hearing = set_up()
    id = hearing.river.hand_in(["09:00-11:00 Rosa"])
    same_call = hearing.registrar.with_header("idempotency-key", "accept-1")
    accepting = Server.decisions.accept(Seen.of(offer_to(hearing.registrar, id)))
    _ = simulate(() => same_call.post_call(accepting))
    same_call.send(accepting)
    saved = offer_to(hearing.river.client, id)
    expect saved.amount == 100.00 and saved.version.step_count == 2
  })
}
