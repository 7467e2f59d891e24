// What people do with claims and money, by making the calls that the page would.
import calls { Edit, Seen }
import time { Date }
import server/scenarios { TestClient }
import ../../share/clock { at }
import ../../share/money { Money, Repaid }
import ../../share/words { Name, Note, Reason }
import ../batches { Batch }
import ../claims { Attendance, ClaimId, Sheet, Version }
import ../decisions { Offer }
import ../flags { Flag, Stage }
import ../joins { Proposal }
import ../payments { Outline }
import ../representatives
import ../statements
import ./record { monday }

// ## A group's claims

// Someone who acts for a group.
pub data Party { client: TestClient, group_id: Text }

// Reads lines such as "09:00-12:00 Rosa".
pub fn Party.sheet(self, lines: [Str]) -> Sheet {
  roster = @client.send(Server.representatives.list(@group_id))
  var attendance = List<Attendance>()
  for id, line in lines {
    person = roster.first_where(it => it.name == line[12..]) else panic("they aren't on the list")
    attendance.push(Attendance {
      id,
      representative_id: person.id,
      arrived: at(line[..5]),
      left: at(line[6..11]),
    })
  }

  Sheet { attendance }
}

pub fn Party.draft(self, lines: [Str], date: Date = monday, note: Note = "") -> ClaimId {
  @client.send(Server.claims.start(date, Sheet { ..@sheet(lines), note }))
}

pub fn Party.revise(self, id: ClaimId, lines: [Str]) {
  change = Edit.of(seen_by(@client, id).value.sheet, @sheet(lines))
  _ = @client.send(Server.claims.revise(id, change))
}

pub fn Party.hand_in(self, lines: [Str], date: Date = monday, note: Note = "") -> ClaimId {
  id = @draft(lines, date, note)
  @client.send(Server.claims.hand_in(seen_by(@client, id)))
  id
}

pub fn seen_by(client: TestClient, id: ClaimId) -> Seen<Version> {
  Seen.of(offer_to(client, id).version)
}

// ## Accepting

pub fn offer_to(client: TestClient, id: ClaimId) -> Offer {
  client.send(Server.statements.one(id)).offer
}

pub fn accept_as(registrar: TestClient, id: ClaimId) {
  registrar.send(Server.decisions.accept(Seen.of(offer_to(registrar, id))))
}

pub fn hand_in_and_accept(registrar: TestClient, party: Party, lines: [Str]) -> ClaimId {
  id = party.hand_in(lines)
  accept_as(registrar, id)
  id
}

// Monday's "Accept all" list.
pub fn mondays(registrar: TestClient) -> Batch { registrar.send(Server.batches.list(monday)) }

pub fn offers_in(batch: Batch) -> Seen<List<Offer>> { Seen.of(batch.lines.map(it => it.offer)) }

// Gives how many were accepted, for how much, and how many still wait.
pub fn confirm(registrar: TestClient, batch: Batch) -> (Int, Money, Int) {
  receipt = registrar.send(Server.batches.accept(monday, offers_in(batch)))
  (receipt.accepted, receipt.total, receipt.waiting)
}

// ## Flags

pub fn flag_for(client: TestClient, id: ClaimId) -> Flag? {
  client.send(Server.statements.one(id)).flag
}

pub fn loss(client: TestClient, id: ClaimId) -> (Stage, Int, Money)? {
  flag_for(client, id).map(flag => (flag.stage, flag.lost, flag.lost_amount))
}

pub fn review_as(registrar: TestClient, id: ClaimId, note: Reason = "Noted.") {
  flag = flag_for(registrar, id) else panic("it isn't flagged")
  registrar.send(Server.flags.review(Seen.of(flag), note))
}

// Gives the amount.
pub fn deduct_as(registrar: TestClient, id: ClaimId, note: Reason = "Overpaid.") -> Money {
  flag = flag_for(registrar, id) else panic("it isn't flagged")
  registrar.send(Server.flags.deduct(Seen.of(flag), note))
  flag.lost_amount
}

// ## Joins

pub fn id_on_list(party: Party, name: Str) -> Text {
  party.sheet(["09:00-10:00 {name}"]).attendance[0].representative_id
}

// What the registrar is offered on giving someone on this group's list a name that's taken.
pub fn proposed(registrar: TestClient, party: Party, name: Str, taken: Name) -> Proposal {
  registrar.send(Server.joins.proposal(id_on_list(party, name), taken)) else panic("there's none")
}

pub fn join_as(registrar: TestClient, party: Party, name: Str, taken: Name) {
  registrar.send(Server.joins.join(Seen.of(proposed(registrar, party, name, taken))))
}

// ## Payments

pub fn next_run(client: TestClient) -> Seen<List<Outline>> {
  Seen.of(client.send(Server.payments.list()).outlines)
}

// Makes a run, and gives what it paid each group.
pub fn run_as(registrar: TestClient) -> List<Text> {
  number = registrar.send(Server.payments.make_run(next_run(registrar)))
  registrar.send(Server.payments.list()).balances.flat_map(balance => {
    balance.payments
      .filter(it => it.run.number == number)
      .map(it => { "Run {number}: {balance.group_name} {it.total}" })
  })
}

pub fn outline_for(client: TestClient, party: Party) -> Seen<Outline> {
  found = next_run(client).value.first_where(it => it.group_id == party.group_id)
  Seen.of(found else panic("it has nothing waiting"))
}

pub fn repay_as(registrar: TestClient, party: Party, amount: Repaid) {
  registrar.send(Server.payments.repay(outline_for(registrar, party), amount, "By cheque."))
}
