import server/scenarios { anonymous, kill }
import ./decisions
import ./main { play }
import ./representatives
import ./scenes/accounts { joined }
import ./scenes/actions { offer_to, seen_by }
import ./scenes/hearing { set_up }
import ./scenes/record { monday }

with scenarios

test "a claim is locked while it's handed in, and a draft is hidden from the registrar" {
  play(() => {
    hearing = set_up()
    (river, registrar) = (hearing.river, hearing.registrar)
    id = river.draft(["09:00-12:00 Rosa"])
    expect seen_by(registrar, id) fails e and e.kind is :not_found
    river.client.send(Server.claims.hand_in(seen_by(river.client, id)))
    expect river.revise(id, ["09:00-14:00 Rosa"]) fails e
      and e.message.contains("take it back first")
    expect registrar.send(Server.claims.take_back(seen_by(registrar, id))) fails e
      and e.message == "Only the group can change its claim."

    river.client.send(Server.claims.take_back(seen_by(river.client, id)))
    river.revise(id, ["09:00-14:00 Rosa"])
    expect seen_by(registrar, id) fails e and e.message.contains("may have taken it back")
  })
}

test "another group, a newcomer and a visitor can't see or touch a claim" {
  play(() => {
    hearing = set_up()
    id = hearing.river.hand_in(["09:00-12:00 Rosa"])
    seen = seen_by(hearing.river.client, id)
    offer = Seen.of(offer_to(hearing.registrar, id))
    for outsider in [copy hearing.farm.client, joined("mal")] {
      expect seen_by(outsider, id) fails e and e.message == "Your group has no such claim."
      attempts = [
        Server.claims.hand_in(seen),
        Server.claims.take_back(seen),
        Server.claims.give_up(seen),
        Server.decisions.accept(offer),
        Server.decisions.send_back(seen, "No."),
      ]
      for attempt in attempts {
        expect outsider.send(attempt) fails e and e.kind is :not_found
      }

      change = Edit.of(seen.value.sheet, seen.value.sheet)
      expect outsider.send(Server.claims.revise(id, change)) fails e and e.kind is :not_found
    }

    expect seen_by(anonymous(), id) fails e and e.kind is :signed_out
    expect hearing.registrar.send(Server.claims.start(monday, seen.value.sheet)) fails e
      and e.kind is :forbidden
  })
}

test "each group's claims are numbered from 1, and a number is never used again" {
  play(() => {
    hearing = set_up()
    first = hearing.river.draft(["09:00-12:00 Rosa"])
    hearing.river.client.send(Server.claims.give_up(seen_by(hearing.river.client, first)))
    expect hearing.farm.draft(["09:00-12:00 Rosa"]).number == 1
    expect hearing.river.draft(["09:00-12:00 Rosa"]).number == 2
  })
}

test "attendance has to be the group's own people's, in order, and in the past" {
  play(() => {
    hearing = set_up()
    river = hearing.river
    expect river.draft([]) fails e and e.message == "Add at least one line of attendance."
    expect river.draft(["12:00-09:00 Rosa"]) fails e
      and e.message.contains("leave after they arrive")
    expect river.draft(["08:00-09:30 Rosa"], Date { year: 2027, month: 3, day: 1 }) fails e
      and e.message.contains("hasn't come yet")
    expect river.client.send(Server.claims.start(monday, hearing.farm.sheet([
      "09:00-10:00 Femi",
    ]))) fails e and e.message == "Choose one of your group's representatives."
  })
}

test "a claim has up to 100 lines" {
  play(() => {
    river = set_up().river
    line = river.sheet(["09:00-10:00 Rosa"]).attendance[0]
    attendance = List.filled_by(101, id => Attendance { ..line, id })
    expect river.client.send(Server.claims.start(monday, Sheet { attendance })) fails e
      and e.message == "A claim can have up to 100 lines."
    id = river.client.send(Server.claims.start(monday, Sheet { attendance: attendance[..100] }))
    expect offer_to(river.client, id).amount == 50.00
  })
}

test "someone who leaves the list stays on their claim, but can't be put on a new one" {
  play(() => {
    hearing = set_up()
    river = hearing.river
    id = river.draft(["09:00-12:00 Tom"])
    sheet = seen_by(river.client, id).value.sheet
    hearing.registrar.send(
      Server.representatives.remove(id.group_id, sheet.attendance[0].representative_id)
    )
    _ = river.client.send(Server.claims.revise(id, Edit.of(sheet, Sheet {
      ..sheet,
      note: "He has moved.",
    })))

    expect river.client.send(Server.claims.start(monday, sheet)) fails e and e.kind is :invalid
  })
}

test "a draft that has changed isn't handed in from a screen that's behind" {
  play(() => {
    river = set_up().river
    id = river.draft(["09:00-12:00 Rosa"])
    stale = seen_by(river.client, id)
    river.revise(id, ["09:00-14:00 Rosa"])
    expect river.client.send(Server.claims.hand_in(stale)) fails e and e.code == "changed_elsewhere"
  })
}

test "a claim is made once, even if it's sent again after the server is killed" {
  play(() => {
    river = set_up().river
    (same_call, sheet) =
      (river.client.with_header("idempotency-key", "k1"), river.sheet(["09:00-12:00 Rosa"]))
    first = same_call.send(Server.claims.start(monday, sheet))
    kill()
    scenarios.start([])
    expect same_call.send(Server.claims.start(monday, sheet)) == first
    expect river.draft(["09:00-12:00 Tom"]).number == 2
  })
}
