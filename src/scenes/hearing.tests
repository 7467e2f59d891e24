// The hearing that the scenes about claims begin from.
import calls { Edit, Seen }
import time { Date }
import server/scenarios { TestClient }
import ../../share/clock { at }
import ../../share/words { Name, Note }
import ../claims { Attendance, ClaimId, Sheet, Version }
import ../decisions { Offer }
import ../representatives
import ../statements
import ./accounts { seated, signed_in }
import ./record { add_group, monday, record_day }

pub data Party { client: TestClient, group_id: Text }
pub data Hearing { registrar: TestClient, river: Party, farm: Party }

// The River Keepers may claim 09:00–11:30 and 13:00–14:00, which has one wait of ten minutes. The
// Farmers may claim 10:10–13:00. Rosa acts for both. The limit is 15 minutes, and the rate is $50.
pub fn set_up() -> Hearing {
  registrar = signed_in("admin")
  record_day(registrar, monday, [
    "09:00-10:00 Water",
    "10:10-11:30 Land access",
    "11:30-13:00 Noise",
    "13:00-14:00 Water",
  ])

  river = add_party(registrar, "River Keepers", "ann", ["Water", "Land access"], ["Rosa", "Tom"])
  farm = add_party(registrar, "Farmers", "bo", ["Land access", "Noise"], ["Rosa", "Femi"])
  Hearing { registrar, river, farm }
}

pub fn add_party(
  registrar: TestClient,
  name: Name,
  user: Str,
  funded: [Str],
  roster: [Name],
) -> Party {
  group_id = add_group(registrar, name, funded)
  for person in roster {
    _ = registrar.send(Server.representatives.add(group_id, person))
  }

  Party { client: seated(registrar, user, group_id), group_id }
}

// Reads lines such as "09:00-12:00 Rosa".
pub fn Party.sheet(self, lines: [Str]) -> Sheet {
  roster = @client.send(Server.representatives.list(@group_id))
  var attendance = List<Attendance>()
  for id, line in lines {
    person = roster.first_where(it => it.name == line[12..]) else panic("they aren't on the list")
    attendance.push(Attendance {
      id,
      representative_id: person.id,
      arrived: at(line[..5]),
      left: at(line[6..11]),
    })
  }

  Sheet { attendance }
}

pub fn Party.draft(self, lines: [Str], date: Date = monday, note: Note = "") -> ClaimId {
  @client.send(Server.claims.start(date, Sheet { ..@sheet(lines), note }))
}

pub fn Party.revise(self, id: ClaimId, lines: [Str]) {
  change = Edit.of(seen_by(@client, id).value.sheet, @sheet(lines))
  _ = @client.send(Server.claims.revise(id, change))
}

pub fn Party.hand_in(self, lines: [Str], date: Date = monday, note: Note = "") -> ClaimId {
  id = @draft(lines, date, note)
  @client.send(Server.claims.hand_in(seen_by(@client, id)))
  id
}

pub fn seen_by(client: TestClient, id: ClaimId) -> Seen<Version> {
  Seen.of(offer_to(client, id).version)
}

pub fn offer_to(client: TestClient, id: ClaimId) -> Offer {
  client.send(Server.statements.one(id)).offer
}

pub fn accept_as(registrar: TestClient, id: ClaimId) {
  registrar.send(Server.decisions.accept(Seen.of(offer_to(registrar, id))))
}
