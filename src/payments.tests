import calls { Edit }
import tasks
import test_tabs { BrowserTab, css }
import time { Date }
import server/scenarios { TestClient, anonymous, kill, start, wait }
import ../share/clock { clock_text }
import ./balances { Item }
import ./claims { ClaimId }
import ./groups { Details }
import ./ledger
import ./main { play }
import ./representatives
import ./statements
import ./topics
import ./scenes/accounts { invited, joined }
import ./scenes/actions {
  Party, accept_as, deduct_as, flag_for, hand_in_and_accept, id_on_list, join_as, loss, next_run,
  outline_for, repay_as, review_as, run_as,
}
import ./scenes/hearing { Hearing, mixed_hearing, water_hearing, wrong_group_paid }
import ./scenes/record { correct_sitting, monday, record_day, set_funding, set_terms, topic_id }
import ./scenes/screens { open_claim, rows, totals }

with scenarios

fn has_nothing_to_pay(registrar: TestClient) -> Bool {
  _ = run_as(registrar) catch e { return e.message.starts_with("There's nothing to pay") }
  false
}

fn balance_of(party: Party) -> Balance {
  [own] =
    party.client.send(Server.payments.list()).balances else panic("it should see just its own")
  own
}

fn sheet_of(client: TestClient, number: Int) -> List<Text> {
  client.get("/runs/{number}/payments.csv").body.lines()[1..].map(line => Text(line))
}

fn amounts(items: [Item]) -> List<Money> { items.map(it => it.amount) }

test "a run pays each group what's accepted, once, and a group sees only its own part" {
  play(() => {
    Hearing { registrar, river, farm } = water_hearing(["Rosa", "Tom"], ["Femi"])
    expect has_nothing_to_pay(registrar)
    _ = hand_in_and_accept(registrar, river, ["09:00-11:00 Rosa"])
    _ = hand_in_and_accept(registrar, river, ["09:00-09:20 Tom"])
    _ = hand_in_and_accept(registrar, farm, ["10:00-11:00 Femi"])
    later = river.hand_in(["09:20-10:00 Tom"])
    expect run_as(registrar) == ["Run 1: Farm 50.00", "Run 1: River 116.67"]
    expect has_nothing_to_pay(registrar)
    accept_as(registrar, later)
    expect run_as(registrar) == ["Run 2: River 33.33"]

    before = registrar.send(Server.payments.list())
    kill()
    start([])
    expect registrar.send(Server.payments.list()) == before
    expect balance_of(farm).payments.map(it => (it.run.number, it.total)) == [(1, 50.00)]
    expect balance_of(river).payments.map(it => amounts(it.items)) == [[100.00, 16.67], [33.33]]
    farms = "1,2027-03-01,Farm,50.00,0.00,0.00,50.00,USD"
    expect sheet_of(registrar, 1) == [farms, "1,2027-03-01,River,116.67,0.00,0.00,116.67,USD"]
    expect sheet_of(farm.client, 1) == [farms]
    expect farm.client.get("/runs/{each(2, 3)}/payments.csv").status() == 404
    expect farm.client.send(Server.payments.run(2)) fails e and e.kind is :not_found
    expect anonymous().get("/runs/1/payments.csv").status() == 401
    expect joined("mal").send(Server.payments.list()).balances.is_empty()
  })
}

fn all_sent_to(party: Party) -> Text {
  client = party.client
  var sent = client.post_call(Server.payments.list()).body
  sent += client.post_call(Server.ledger.list()).body
  sent += client.post_call(Server.statements.one(ClaimId.at((copy party.group_id, 1)))).body
  for number in [1, 2] {
    sent += client.post_call(Server.payments.run(number)).body
    sent += client.get("/runs/{number}/payments.csv").body
  }

  sent
}

test "the right group is paid once the wrong one's minutes are deducted, and the wrong one owes" {
  play(() => {
    Hearing { registrar, river, farm } = wrong_group_paid()
    expect run_as(registrar) == ["Run 2: Farm 100.00"]
    expect balance_of(river).total == -100.00 and balance_of(farm).total == 0.00
    for (party, other, other_name) in [
      (copy river, copy farm, "Farm"),
      (farm, copy river, "River"),
    ] {
      sent = all_sent_to(party)
      expect sent.contains(party.group_id) and not sent.contains(other.group_id)
      expect not sent.contains(other_name)
    }

    expect river.client.get("/accepted-claims.csv").body.lines()[1..]
      == ["River,1,2027-02-22,Rosa,120,100.00,USD,reviewed,100.00,1"]
  })
}

test "an unpaid claim is held with its deductions while its flag is open" {
  play(() => {
    Hearing { registrar, river, .. } = water_hearing(["Rosa"], [])
    id = hand_in_and_accept(registrar, river, ["09:00-10:00 Rosa"])
    correct_sitting(registrar, monday, "09:00", "09:20-11:00 Water")
    expect amounts(balance_of(river).held) == [50.00] and has_nothing_to_pay(registrar)
    expect deduct_as(registrar, id) == 16.67 and balance_of(river).total == 33.33

    correct_sitting(registrar, monday, "09:20", "09:40-11:00 Water")
    expect amounts(balance_of(river).held) == [50.00, -16.67] and balance_of(river).total == 0.00
    expect has_nothing_to_pay(registrar) and loss(registrar, id) == (:open, 20, 16.66)
    _ = deduct_as(registrar, id)
    correct_sitting(registrar, monday, "09:40", "10:00-11:00 Water")
    expect deduct_as(registrar, id) == 16.67
    expect run_as(registrar) == ["Run 1: River 0.00"]
    expect amounts(balance_of(river).payments[0].items) == [50.00, -16.67, -16.66, -16.67]
    expect river.client.send(Server.statements.one(id)).progress is some(:paid(_))
  })
}

test "a plain review lets a held claim be paid in full" {
  play(() => {
    Hearing { registrar, river, .. } = water_hearing(["Rosa", "Tom"], [])
    id = hand_in_and_accept(registrar, river, ["09:00-10:00 Rosa"])
    _ = hand_in_and_accept(registrar, river, ["10:00-10:30 Tom"])
    correct_sitting(registrar, monday, "09:00", "09:20-11:00 Water")
    expect run_as(registrar) == ["Run 1: River 25.00"]
    review_as(registrar, id)
    expect run_as(registrar) == ["Run 2: River 50.00"]
  })
}

test "a paid claim's deduction isn't held, and claiming the minutes again cancels it" {
  play(() => {
    Hearing { registrar, river, .. } = water_hearing(["Rosa"], [])
    first = hand_in_and_accept(registrar, river, ["09:00-11:00 Rosa"])
    _ = run_as(registrar)
    correct_sitting(registrar, monday, "09:00", "09:00-10:30 Water")
    expect deduct_as(registrar, first) == 25.00
    correct_sitting(registrar, monday, "09:00", "09:00-11:00 Water")
    expect flag_for(river.client, first) is some(flag)
      and (flag.stage, flag.lost, flag.gained) == (:open, 0, 30)
    expect balance_of(river).total == -25.00

    second = hand_in_and_accept(registrar, river, ["09:00-11:00 Rosa"])
    figures = river.client.send(Server.statements.one(second)).figures
    expect (figures.minutes, figures.amount) == (30, 25.00)
    expect run_as(registrar) == ["Run 2: River 0.00"]
    correct_sitting(registrar, monday, "09:00", "09:00-10:30 Water")
    expect loss(registrar, second) == (:open, 30, 25.00)
    expect loss(registrar, first) == (:reviewed, 0, 0.00)
    expect river.client.send(Server.ledger.list()).lines.all(it => it.progress is some(:paid(_)))
  })
}

test "a man who was counted under two names is paid for once" {
  play(() => {
    Hearing { registrar, river, farm } = water_hearing(["Tomm"], ["Tom"])
    rivers = hand_in_and_accept(registrar, river, ["09:00-10:00 Tomm"])
    farms = hand_in_and_accept(registrar, farm, ["09:30-11:00 Tom"])
    if each(true, false) {
      join_as(registrar, river, "Tomm", "Tom")
      expect deduct_as(registrar, farms) == 25.00
      expect run_as(registrar) == ["Run 1: Farm 50.00", "Run 1: River 50.00"]
    } else {
      set_funding(registrar, river.group_id, [])
      expect deduct_as(registrar, rivers) == 50.00
      join_as(registrar, river, "Tomm", "Tom")
      expect run_as(registrar) == ["Run 1: Farm 75.00", "Run 1: River 0.00"]
    }

    again = farm.hand_in(["09:30-10:00 Tom"])
    for reader in [copy farm.client, copy registrar] {
      figures = reader.send(Server.statements.one(again)).figures
      expect figures.tallies[0].stretches.map(it => it.mark) == [:already_counted]
    }
  })
}

test "a run says who made it and when, and keeps the date that it was at the hearing" {
  play(() => {
    Hearing { registrar, river, .. } = water_hearing(["Rosa"], [])
    _ = hand_in_and_accept(registrar, river, ["09:00-11:00 Rosa"])
    set_terms(registrar, it => it.time_zone = "Pacific/Honolulu")
    (other, _) = invited("reg", :registrar)
    began = Clock.now()
    _ = run_as(other)
    set_terms(registrar, it => it.time_zone = "UTC")
    run = balance_of(river).payments[0].run
    expect run.date == Date { year: 2027, month: 2, day: 28 } and run.by == "reg"
    expect sheet_of(registrar, 1) == ["1,2027-02-28,River,100.00,0.00,0.00,100.00,USD"]
    expect began <= run.at <= Clock.now()
  })
}

test "new names show on a past run and a paid claim, and change no amount" with test_tabs {
  play(() => {
    Hearing { registrar, river, farm } = water_hearing(["Rosa"], ["Tom"])
    id = hand_in_and_accept(registrar, river, ["09:00-11:00 Rosa"])
    _ = (hand_in_and_accept(registrar, farm, ["09:00-10:00 Tom"]), run_as(registrar))
    farms = "1,2027-03-01,Farm,50.00,0.00,0.00,50.00,USD"
    expect sheet_of(registrar, 1) == [farms, "1,2027-03-01,River,100.00,0.00,0.00,100.00,USD"]

    details = registrar.send(Server.groups.one(river.group_id)).details
    renaming = Edit.of(details, Details { ..details, name: "Delta" })
    _ = registrar.send(Server.groups.change(river.group_id, renaming))
    (rosa, water) = (id_on_list(river, "Rosa"), topic_id(registrar, "Water"))
    _ = registrar.send(Server.representatives.rename(rosa, Edit.of("Rosa", "Rose")))
    _ = registrar.send(Server.topics.rename(water, Edit.of("Water", "Wells")))
    expect sheet_of(registrar, 1) == ["1,2027-03-01,Delta,100.00,0.00,0.00,100.00,USD", farms]
    tab = open_claim(river.client, id)
    expect ["Delta", "Rose", "Wells"].all(name => tab.screen().contains(name))
    expect totals(tab) == ["2 h", "2 h", "$100.00"] and flag_for(registrar, id) is none
  })
}

test "a run is refused to a participant, and from a screen that's out of date" {
  play(() => {
    Hearing { registrar, river, farm } = water_hearing(["Rosa", "Tom"], ["Femi"])
    _ = hand_in_and_accept(registrar, river, ["09:00-11:00 Rosa"])
    expect run_as(river.client) fails e and e.kind is :forbidden
    stale = next_run(registrar)
    match each("flagged", "accepted", "replaced") {
      "flagged" => correct_sitting(registrar, monday, "09:00", "09:00-10:30 Water")
      "accepted" => _ = hand_in_and_accept(registrar, farm, ["09:00-10:00 Femi"])
      else => {
        _ = run_as(registrar)

        // It comes to the same total.
        _ = hand_in_and_accept(registrar, river, ["09:00-11:00 Tom"])
      }
    }

    before = registrar.send(Server.payments.list())
    expect registrar.send(Server.payments.make_run(stale)) fails e and e.code == "changed_elsewhere"
    expect registrar.send(Server.payments.list()) == before
  })
}

test "of two registrars who confirm the same run at once, just one makes it" {
  play(() => {
    Hearing { registrar, river, .. } = water_hearing(["Rosa"], [])
    _ = hand_in_and_accept(registrar, river, ["09:00-11:00 Rosa"])
    (registrars, seen) = ([copy registrar, invited("reg", :registrar).0], next_run(registrar))
    simulate(only: [], () => {
      replies = tasks.map_index(2, i => registrars[i].post_call(Server.payments.make_run(seen)))
      expect replies.count(reply => reply.status() < 300) == 1
      expect balance_of(river).payments.map(it => (it.run.number, it.total)) == [(1, 100.00)]
    })
  })
}

// ## Repayments

// Goes on from `wrong_group_paid`, until River has $20 to come.
fn partly_repaid() -> Hearing {
  hearing = wrong_group_paid()
  (registrar, river) = (hearing.registrar, hearing.river)
  _ = run_as(registrar)
  record_day(registrar, monday, ["13:00-14:00 Water"])
  _ = hand_in_and_accept(registrar, river, ["13:00-13:36 Rosa"])
  expect balance_of(river).total == -70.00 and has_nothing_to_pay(registrar)
  expect repay_as(registrar, river, 70.01) fails e and e.message == "River only owes 70.00 USD."
  repay_as(registrar, river, 40.00)
  expect balance_of(river).total == -30.00 and has_nothing_to_pay(registrar)
  _ = hand_in_and_accept(registrar, river, ["13:00-14:00 Tom"])
  hearing
}

test "what a group owes is worked off by its later claims and its repayments" {
  play(() => {
    Hearing { registrar, river, .. } = partly_repaid()
    expect repay_as(registrar, river, 0.01) fails e and e.message == "River owes nothing."
    expect run_as(registrar) == ["Run 3: River 20.00"]
    expect amounts(balance_of(river).payments[1].items) == [-100.00, 30.00, 50.00, 40.00]
    expect registrar.get("/runs/3/payments.csv").body.trim().lines() == [
      "Run,Date,Group,Accepted,Deducted,Repaid,Paid,Currency",
      "3,2027-03-01,River,80.00,100.00,40.00,20.00,USD",
    ]
  })
}

test "a group that repays all that it owes is in the next run, for nothing" {
  play(() => {
    Hearing { registrar, river, .. } = wrong_group_paid()
    repay_as(registrar, river, 99.99)
    repay_as(registrar, river, 0.01)
    expect run_as(registrar) == ["Run 2: Farm 100.00", "Run 2: River 0.00"]
    expect balance_of(river).is_settled() and Repaid.of(each(0.00, -0.01)) is none
  })
}

test "a repayment is refused to a participant, and from a screen that's out of date" {
  play(() => {
    Hearing { registrar, river, .. } = wrong_group_paid()
    expect repay_as(river.client, river, 10.00) fails e and e.kind is :forbidden
    (stale, stale_run) = (outline_for(registrar, river), next_run(registrar))
    repay_as(registrar, river, 10.00)
    expect registrar.send(Server.payments.repay(stale, 10.00, "Again.")) fails e
      and e.code == "changed_elsewhere"
    expect registrar.send(Server.payments.make_run(stale_run)) fails e
      and e.code == "changed_elsewhere"
    expect balance_of(river).total == -90.00
  })
}

test "of two registrars who record the same repayment at once, just one goes through" {
  play(() => {
    Hearing { registrar, river, .. } = wrong_group_paid()
    (registrars, seen) =
      ([copy registrar, invited("reg", :registrar).0], outline_for(registrar, river))
    simulate(only: [], () => {
      request = Server.payments.repay(seen, 40.00, "By cheque.")
      replies = tasks.map_index(2, i => registrars[i].post_call(request))
      expect replies.count(reply => reply.status() < 300) == 1
      expect balance_of(river).total == -60.00
    })
  })
}

// ## On the page

test "a run's screen has each group's items and total, and a group has only its own"
    with test_tabs {
  play(() => {
    Hearing { registrar, river, farm } = partly_repaid()
    _ = hand_in_and_accept(registrar, farm, ["09:00-09:30 Femi"])
    _ = run_as(registrar)
    office = registrar.open_tab("/payments/3")
    expect office.is_visible("Made by Admin on Mar 1, 2027, 9:00 AM")
    expect totals(office) == ["Mar 1, 2027", "$45.00"]
    expect office.texts(css(".items .row > *")) == ["Farm", "$25.00", "River", "$20.00"]
    expect office.attribute("Download", "href") == "/runs/3/payments.csv"

    tab = river.client.open_tab("/payments/3")
    expect totals(tab) == ["Mar 1, 2027", "$20.00"] and not tab.screen().contains("Farm")
    expect rows(tab, 3) == [
      "Deduction from claim 1 | Admin, Mar 1, 2027, 9:00 AM: Overpaid. | -$100.00",
      "Claim 2 | For Mon, Feb 22, 2027 | $30.00",
      "Claim 3 | For Mon, Feb 22, 2027 | $50.00",
      "Repayment | Admin, Mar 1, 2027, 9:00 AM: By cheque. | $40.00",
    ]
    tab.click("Deduction from claim 1")
    tab.click("run 1")
    expect totals(tab) == ["Mar 1, 2027", "$100.00"]
    tab.visit("/payments/2")
    expect tab.is_visible("There's no such run, or it isn't yours.")
  })
}

fn shown_in(tab: BrowserTab, section: Literal) -> List<Text> {
  tab.texts(css(".{section} :is(h3, strong, tbody td:first-child, tbody td:last-child)"))
}

test "the registrar sees what's due, held and owed before making a run" with test_tabs {
  play(() => {
    registrar = mixed_hearing().registrar
    tab = registrar.open_tab("/")
    tab.click("Payments")
    expect shown_in(tab, "next") == ["Farm", "$125.00", "Claim 1", "$100.00", "Claim 2", "$25.00"]
    expect shown_in(tab, "owed") == ["River", "Owes $100.00", "Deduction from claim 1", "-$100.00"]
    expect shown_in(tab, "held") == ["Farm", "$50.00", "Claim 3", "$50.00"]
    tab.click("Make a run")
    expect tab.is_visible("Pay $125.00 to 1 group?")
      and tab.is_visible(
        "1 claim is held back. It leaves out 1 group that owes money. A run can't be undone."
      )
    tab.click("Make the run")
    expect tab.address() == "/payments/2"

    tab.visit("/payments")
    expect tab.is_visible("There's nothing to pay.") and tab.is_disabled("Make a run")
    expect tab.texts(css(".past tbody td"))
      == ["Run 2", "Mar 1, 2027", "Admin", "$125.00", "Run 1", "Mar 1, 2027", "Admin", "$100.00"]
  })
}

test "a group's Payments screen has only its own part" with test_tabs {
  play(() => {
    Hearing { registrar, river, farm } = water_hearing(["Rosa", "Tom"], ["Femi"])
    tab = farm.client.open_tab("/payments")
    expect tab.is_visible("There's nothing to pay.") and tab.is_visible("There are no past runs.")
    _ = hand_in_and_accept(registrar, river, ["09:00-11:00 Rosa"])
    _ = hand_in_and_accept(registrar, farm, ["10:00-11:00 Femi"])
    _ = run_as(registrar)
    _ = hand_in_and_accept(registrar, river, ["09:20-10:00 Tom"])
    _ = run_as(registrar)
    _ = hand_in_and_accept(registrar, river, ["10:00-11:00 Tom"])
    _ = hand_in_and_accept(registrar, farm, ["09:00-09:06 Femi"])

    tab.reload()
    expect shown_in(tab, "next") == ["Farm", "$5.00", "Claim 2", "$5.00"]
    expect shown_in(tab, "past") == ["Run 1", "$50.00"]
    expect not tab.screen().contains("River") and not tab.is_visible("Make a run")
    expect shown_in(registrar.open_tab("/payments"), "past")
      == ["Run 2", "$33.33", "Run 1", "$150.00"]
  })
}

test "a run isn't made if a correction flags one of its claims while it's being confirmed"
    with test_tabs {
  play(() => {
    Hearing { registrar, river, farm } = water_hearing(["Rosa"], ["Femi"])
    _ = hand_in_and_accept(registrar, river, ["09:00-11:00 Rosa"])
    _ = hand_in_and_accept(registrar, farm, ["09:00-10:00 Femi"])
    tab = registrar.open_tab("/payments")
    tab.click("Make a run")
    correct_sitting(invited("reg", :registrar).0, monday, "09:00", "09:00-10:30 Water")
    wait(each(0s, 20s))
    tab.click("Make the run")
    expect tab.screen().contains("changed") and balance_of(farm).payments.is_empty()
    tab.click("Make a run")
    expect tab.is_visible("Pay $50.00 to 1 group?")
    tab.click("Make the run")
    expect tab.texts(css(".items .row > *")) == ["Farm", "$50.00"]
  })
}

test "a run whose reply is lost is made once" with test_tabs {
  play(() => {
    Hearing { registrar, river, .. } = water_hearing(["Rosa"], [])
    _ = hand_in_and_accept(registrar, river, ["09:00-11:00 Rosa"])
    tab = registrar.open_tab("/payments")
    tab.click("Make a run")
    tab.set_network(:lost_reply(1))
    tab.click("Make the run")
    wait(20s)
    expect tab.address() == "/payments/1" and balance_of(river).payments.size == 1
  })
}

test "the registrar records a repayment, of no more than is owed" with test_tabs {
  play(() => {
    Hearing { registrar, river, .. } = wrong_group_paid()
    expect river.client.open_tab("/payments").count(css("main .owed button")) == 0
    tab = registrar.open_tab("/payments")
    tab.click("Record a repayment by River")
    expect tab.is_visible("River owes $100.00")
    tab.type("Note", "By cheque.")
    for (amount, message) in [
      ("0", "Enter at least 0.01."),
      ("100.01", "River only owes 100.00 USD."),
    ] {
      tab.type("Amount repaid", amount)
      tab.click("Record repayment")
      expect tab.is_visible(message)
    }

    tab.type("Amount repaid", "40")
    tab.click("Record repayment")
    expect shown_in(tab, "owed")
      == ["River", "Owes $60.00", "Deduction from claim 1", "-$100.00", "Repayment", "$40.00"]
    tab.click("Record a repayment by River")
    tab.type("Amount repaid", "60.00")
    tab.type("Note", "The rest.")
    tab.click("Record repayment")
    expect tab.texts(css(".next .row > *")) == ["Farm", "$100.00", "River", "$0.00"]
    expect tab.count(css(".owed, dialog")) == 0

    // The registrar made those changes themselves, so they needn't look again.
    tab.click("Make a run")
    tab.click("Make the run")
    expect tab.address() == "/payments/2"
  })
}

test "a long list of items comes in pages, under the total for all of them" with test_tabs {
  play(() => {
    Hearing { registrar, river, .. } = water_hearing(["Rosa"], [])
    for i in 0..11 {
      _ = hand_in_and_accept(registrar, river, ["09:00-{clock_text(546 + i * 6)} Rosa"])
    }

    tab = river.client.open_tab("/payments")
    expect tab.count(css(".next tbody tr")) == 10
    tab.click("Next page")
    expect shown_in(tab, "next") == ["River", "$55.00", "Claim 11", "$5.00"]
  })
}
