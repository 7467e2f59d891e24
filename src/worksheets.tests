// A claim's whole life, through the page.
import test_tabs { BrowserTab, css }
import server/scenarios { becomes_true, wait }
import ./claims { ClaimId }
import ./main { play }
import ./scenes/actions { Party, accept_as, offer_to, seen_by }
import ./scenes/hearing { set_up }
import ./scenes/record { correct_sitting, monday, set_terms }
import ./scenes/screens { open_claim, totals }

with scenarios, test_tabs

fn fill_line(tab: BrowserTab, number: Int, line: Str) {
  tab.type("Representative, line {number}", line[12..])
  tab.type("Arrived, line {number}", line[..5])
  tab.type("Left, line {number}", line[6..11])
}

fn estimate(tab: BrowserTab) -> Text { tab.texts(css(".estimate")).join("") }

test "a claim is written, returned, mended and accepted" {
  play(() => {
    hearing = set_up()
    tab = hearing.river.client.open_tab("/new-claim/2027-02-22")
    fill_line(tab, 1, "08:30-13:30 Rosa")
    expect estimate(tab) == "3 h eligible, which would come to $150.00"
    tab.click("Add a line")
    fill_line(tab, 2, "09:55-10:15 Tom")
    expect estimate(tab) == "3 h 20 min eligible, which would come to $166.67"
    tab.click("Save and review")
    tab.click("Hand in")
    expect tab.texts(css("h1 .badge")) == ["Handed in"] and not tab.is_visible("Edit")

    office = open_claim(hearing.registrar, ClaimId { group_id: hearing.river.group_id, number: 1 })
    expect not office.is_visible("Take back to edit") and not tab.is_visible("Accept")
    office.click("Return")
    office.type("What should the group change?", "Tom isn't on the sign-in sheet.")
    office.click("Return claim")

    expect becomes_true(15s, () => tab.is_visible("Edit"))
    tab.click("Edit")
    expect tab.texts(css(".alert blockquote")) == ["Tom isn't on the sign-in sheet."]
    tab.click("Remove line 2")
    tab.click("Save and review")
    tab.click("Hand in")

    office.reload()
    office.click("Accept")
    expect office.is_visible("Accept 3 h for $150.00?")
    office.click("Accept claim")
    expect office.is_visible("Accepted for") and totals(office) == ["5 h", "3 h", "$150.00"]
    expect office.texts(css(".history p"))
      == ["Accepted by Admin", "Handed in by ann", "Returned by Admin", "Handed in by ann"]
  })
}

test "a mistake is explained, and what was typed stays" {
  play(() => {
    tab = set_up().river.client.open_tab("/new-claim/2027-02-22")
    fill_line(tab, 1, "11:00-09:00 Rosa")
    tab.click("Save and review")
    expect tab.texts(css(".lines .field-error")) == ["They have to leave after they arrive."]
    expect tab.value("Arrived, line 1") == "11:00" and estimate(tab).starts_with("0 min")
  })
}

test "a claim that's half typed comes back after a reload" {
  play(() => {
    tab = set_up().river.client.open_tab("/new-claim/2027-02-22")
    fill_line(tab, 1, "08:30-13:30 Rosa")
    tab.click("Add a line")
    fill_line(tab, 2, "09:55-10:15 Tom")
    tab.reload()
    expect estimate(tab) == "3 h 20 min eligible, which would come to $166.67"
  })
}

// Opens the form for a new claim or for a saved one, and types an hour for Rosa and 20 min for Tom.
fn half_typed(river: Party, is_new: Bool) -> (BrowserTab, Text) {
  var address: Text = "/new-claim/2027-02-22"
  if not is_new {
    address = "/claims/{river.group_id}/{river.draft(["13:00-13:05 Tom"]).number}/edit"
  }

  tab = river.client.open_tab(address)
  fill_line(tab, 1, "09:00-10:00 Rosa")
  for number in 2..=3 {
    tab.click("Add a line")
    fill_line(tab, number, if number == 2 { "13:00-14:00 Rosa" } else { "09:55-10:15 Tom" })
  }

  tab.click("Remove line 2")
  tab.type("Note for the registrar (optional)", "Tom came late.")
  (tab, address)
}

test "however a claim's form is left, all that was typed can still be saved" {
  play(() => {
    river = set_up().river
    (first_tab, address) = half_typed(river, each(true, false))
    var tab = first_tab
    match each("reload", "back", "link", "close") {
      "reload" => tab.reload()
      "back" => {
        tab.click("Timetable")
        tab.back()
      }
      "link" => {
        tab.click("Timetable")
        tab.visit(address)
      }
      else => {
        wait(5s)
        tab.close()
        tab = river.client.open_tab(address)
      }
    }

    expect estimate(tab) == "1 h 20 min eligible, which would come to $66.67"
    tab.click("Save and review")
    expect tab.texts(css("main h3")) == ["Rosa", "Tom"] and tab.is_visible("Tom came late.")
  })
}

test "an edit isn't lost if someone else hands the claim in meanwhile" {
  play(() => {
    river = set_up().river
    ((tab, _), id) = (half_typed(river, false), ClaimId { group_id: river.group_id, number: 1 })
    river.client.send(Server.claims.hand_in(seen_by(river.client, id)))
    expect becomes_true(15s, () => tab.has_text(css("main"), "can't be edited now"))
    expect tab.has_text(css("main"), "Tom came late.")
    river.client.send(Server.claims.take_back(seen_by(river.client, id)))
    expect becomes_true(15s, () => estimate(tab).starts_with("1 h 20 min"))
  })
}

test "what was saved or canceled doesn't come back as typing" {
  play(() => {
    (tab, address) = half_typed(set_up().river, true)
    tab.click(each("Save and review", "Cancel"))
    tab.visit(address)
    expect tab.count(css(".lines select")) == 1 and estimate(tab).starts_with("0 min")
  })
}

test "the estimate leaves out what the group has already been paid for" {
  play(() => {
    hearing = set_up()
    accept_as(hearing.registrar, hearing.river.hand_in(["09:00-10:00 Rosa"]))
    tab = hearing.river.client.open_tab("/new-claim/2027-02-22")
    fill_line(tab, 1, "09:30-10:30 Rosa")
    expect estimate(tab) == "30 min eligible, which would come to $25.00"
  })
}

test "a claim is saved once, whatever the network does" {
  play(() => {
    river = set_up().river
    tab = river.client.open_tab("/new-claim/2027-02-22")
    fill_line(tab, 1, "09:00-10:00 Rosa")
    tab.set_network(each(:lost_request(1), :lost_reply(1), :repeat(5s)))
    tab.click("Save and review")
    wait(45s)
    expect tab.texts(css("h1")) == ["Claim 1 Draft"]
      and river.draft(["09:00-10:00 Tom"]).number == 2
  })
}

test "Accept is stopped once if a correction comes while the registrar is confirming" {
  play(() => {
    hearing = set_up()
    id = hearing.river.hand_in(["09:00-11:00 Rosa"])
    office = open_claim(hearing.registrar, id)
    office.click("Accept")
    correct_sitting(hearing.registrar, monday, "09:00", "09:30-10:00 Water")
    wait(each(0s, 20s))
    office.click("Accept claim")
    expect office.has_text(css("body"), "changed since")
      and office.texts(css("h1 .badge")) == ["Handed in"]
    office.click("Accept")
    office.click("Accept claim")
    expect office.is_visible("Accepted for") and offer_to(hearing.registrar, id).amount == 75.00
  })
}

test "Accept is stopped once if the currency changes while the registrar is confirming" {
  play(() => {
    hearing = set_up()
    office = open_claim(hearing.registrar, hearing.river.hand_in(["09:00-11:00 Rosa"]))
    office.click("Accept")
    set_terms(hearing.registrar, terms => terms.currency = :gbp)
    wait(each(0s, 20s))
    expect office.is_visible("Accept 2 h for $100.00?")
    office.click("Accept claim")
    expect office.texts(css("h1 .badge")) == ["Handed in"]
    office.click("Accept")
    expect office.is_visible("Accept 2 h for £100.00?")
    office.click("Accept claim")
    expect office.texts(css("h1 .badge")) == ["Accepted"]
  })
}

test "a group takes a claim back, and discards it" {
  play(() => {
    river = set_up().river
    id = river.hand_in(["09:00-11:00 Rosa"])
    tab = open_claim(river.client, id)
    tab.click("Take back to edit")
    tab.click("Discard")
    tab.click("Discard it")
    tab.visit("/claims/{id.group_id}/1/edit")
    expect tab.has_text(css("main"), "This claim can't be edited now.")
  })
}
