// Names, reasons and notes that have nothing to see, or are too long.
import calls { Seen }
import test_tabs { BrowserTab, css }
import server/scenarios { TestClient, anonymous, checkpoint }
import ./claims { ClaimId }
import ./joins { Proposal }
import ./ledger
import ./main { play }
import ./representatives
import ./reset
import ./statements
import ./terms
import ./timetable
import ./scenes/accounts { mailed_code, signed_in }
import ./scenes/actions { accept_as, deduct_as, hand_in_and_accept, id_on_list, run_as }
import ./scenes/hearing { Hearing, water_hearing }
import ./scenes/record { correct_sitting, monday }
import ./scenes/screens { open_claim }

with scenarios, test_tabs

const blanks: [Str] = ["\u{200b}", "\u{3164}", "\u{2060} \u{ad}"]
const enter_a_name = "Enter a name of up to 100 characters."
const explain = "Explain in up to 1,000 characters."

test "an invisible name is refused, on adding and on renaming" {
  play(() => {
    Hearing { registrar, river, .. } = water_hearing(["Rosa"], [])
    tab = registrar.open_tab("/groups/{river.group_id}")
    if each(true, false) {
      tab.type("New representative", each(blanks))
      tab.click("Add representative")
    } else {
      tab.click("Rename Rosa")
      tab.type("Name", each(blanks))
      tab.click("Save name")
    }

    expect tab.is_visible(enter_a_name)
    expect registrar.send(Server.representatives.all_names()) == ["Rosa"]
  })
}

test "an invisible name is refused for a new topic, group or account" {
  play(() => {
    (path, opener, field, button): (Str, Str?, Str, Str) = each(
      ("/hearing", none, "New topic", "Add topic"),
      ("/groups", "Add a group", "Name of the group", "Add group"),
      ("/people", none, "Their name", "Invite"),
    )

    tab = signed_in("admin").open_tab(path)
    if opener is some(label) { tab.click(label) }
    if path == "/people" { tab.type("Their email", "ann@example.com") }
    tab.type(field, each(blanks))
    tab.click(button)
    expect tab.is_visible(enter_a_name)
  })
}

test "a claim isn't returned for an invisible reason" {
  play(() => {
    Hearing { registrar, river, .. } = water_hearing(["Rosa"], [])
    id = river.hand_in(["09:00-11:00 Rosa"])
    tab = open_claim(registrar, id)
    tab.click("Return")
    tab.type("What should the group change?", each(blanks))
    tab.click("Return claim")
    expect tab.is_visible(explain)
    expect registrar.send(Server.statements.one(id)).status is :handed_in
  })
}

test "a reason can have 1,000 letters, however many bytes they take" {
  play(() => {
    Hearing { registrar, river, .. } = water_hearing(["Rosa"], [])
    id = river.hand_in(["09:00-11:00 Rosa"])
    tab = open_claim(registrar, id)
    tab.click("Return")
    tab.type("What should the group change?", "é".repeat(1_001))
    tab.click("Return claim")
    expect tab.is_visible(explain)
    expect registrar.send(Server.statements.one(id)).status is :handed_in
    tab.type("What should the group change?", "é".repeat(1_000))
    tab.click("Return claim")
    expect river.client.send(Server.statements.one(id)).last_return?.comment == "é".repeat(1_000)
  })
}

test "a new name can have 100 letters, however many bytes they take" {
  play(() => {
    Hearing { registrar, river, .. } = water_hearing([], [])
    (path, field, button): (Text, Str, Str) = each(
      ("/groups/{river.group_id}", "New representative", "Add representative"),
      ("/hearing", "New topic", "Add topic"),
      ("/groups", "Name of the group", "Add group"),
    )

    tab = registrar.open_tab(path)
    if path == "/groups" { tab.click("Add a group") }
    tab.type(field, "é".repeat(101))
    tab.click(button)
    expect tab.is_visible(enter_a_name)
    tab.type(field, "é".repeat(100))
    tab.click(button)
    tab.reload()
    expect tab.is_visible("é".repeat(100)) and not tab.is_visible(enter_a_name)
  })
}

test "a dialog stays open if its note is invisible, and Cancel saves nothing" {
  play(() => {
    Hearing { registrar, river, farm } = water_hearing(["Rosa"], ["Femi"])
    rivers = hand_in_and_accept(registrar, river, ["09:00-11:00 Rosa"])
    correct_sitting(registrar, monday, "09:00", "09:00-10:00 Water")
    farms = farm.hand_in(["09:00-10:00 Femi"])
    (claims, day) =
      (registrar.send(Server.ledger.list()), registrar.send(Server.timetable.day(monday)))
    for (tab, opener, button) in [
      (open_claim(registrar, farms), "Return", "Return claim"),
      (open_claim(registrar, rivers), "Review", "Save note"),
      (open_claim(registrar, rivers), "Deduct", "Deduct $50.00"),
      (registrar.open_tab("/timetable/{monday}"), "Remove Water 09:00–10:00", "Remove sitting"),
    ] {
      tab.click(opener)
      tab.type(css("dialog textarea"), "\u{200b}")
      tab.click(button)
      expect tab.has_text(css("dialog"), explain)
      tab.type(css("dialog textarea"), "A proper text.")
      tab.click("Cancel")
      expect tab.count(css("dialog")) == 0
      expect registrar.send(Server.ledger.list()) == claims
      expect registrar.send(Server.timetable.day(monday)) == day
    }
  })
}

test "a repayment whose note is invisible keeps its amount until the note is mended" {
  play(() => {
    Hearing { registrar, river, .. } = water_hearing(["Rosa"], [])
    id = hand_in_and_accept(registrar, river, ["09:00-11:00 Rosa"])
    _ = run_as(registrar)
    correct_sitting(registrar, monday, "09:00", "09:00-10:00 Water")
    expect deduct_as(registrar, id) == 50.00
    tab = registrar.open_tab("/payments")
    tab.click("Record a repayment by River")
    tab.type("Amount repaid", "20")
    tab.type("Note", "\u{200b}")
    tab.click("Record repayment")
    expect tab.has_text(css("dialog"), explain)
    tab.type("Note", "Cheque")
    tab.click("Record repayment")
    expect tab.count(css("dialog")) == 0 and tab.is_visible("Owes $30.00")
  })
}

test "a name with something invisible in it is still taken, for the same person" {
  play(() => {
    Hearing { registrar, river, farm } = water_hearing(["Z\u{200b}oë"], [])
    expect registrar.send(Server.representatives.add(farm.group_id, "Zoë"))
      == id_on_list(river, "Z\u{200b}oë")
  })
}

// ## What an earlier build saved

// Build 271f84d saved this. The hearing, its only topic, group and representative, and Ann's
// account are each named U+200B. Her claim for 09:00–11:00 was returned with that as its reason.
const state_0: [u8] = embed "../test/blank_data/state.0"
const state_1: [u8] = embed "../test/blank_data/state.1"
const state_end: [u8] = embed "../test/blank_data/state.end"

fn play_on_blank_data(scene: fn(TestClient, TestClient, ClaimId)) {
  files: [(Str, [u8])] = [
    ("data/state.0", state_0),
    ("data/state.1", state_1),
    ("data/state.end", state_end),
  ]
  play(files: files, () => {
    (registrar, ann) = (with_new_password("admin"), with_new_password("ann"))
    scene(registrar, ann, ann.send(Server.ledger.list()).lines[0].id)
  })
}

// No password in a scene matches a hash that was made outside one.
fn with_new_password(name: Str) -> TestClient {
  since = checkpoint()
  anonymous().send(Server.reset.send_link("{name}@example.com"))
  anonymous().send(Server.reset.set_password(mailed_code(name, since), "a-password"))
  signed_in(name)
}

test "a claim that was returned with a blank reason is handed in again, and accepted" {
  play_on_blank_data((registrar, ann, id) => {
    tab = open_claim(ann, id)
    expect tab.texts(css("h1 .badge")) == ["Returned"]
      and tab.is_visible("Admin returned this claim")
    tab.click("Hand in")
    accept_as(registrar, id)
    line = registrar.send(Server.ledger.list()).lines[0]
    expect line.status is :accepted and line.amount == 100.00
  })
}

// A form doesn't save the blank name that it began with, or another blank one.
fn rename(tab: BrowserTab, field: Str, button: Str, name: Str) {
  for blank in blanks {
    tab.type(field, blank)
    tab.click(button)
    expect tab.is_visible(enter_a_name)
  }

  tab.type(field, name)
  tab.click(button)
  expect not tab.is_visible(enter_a_name)
}

test "each blank name can be given a proper one, and no other" {
  play_on_blank_data((registrar, ann, id) => {
    rename(ann.open_tab("/account"), "Your name", "Save name", "Ann")
    tab = registrar.open_tab("/hearing")
    tab.click(css(".list button", text: "Rename"))
    rename(tab, "Name", "Save name", "Water")
    tab.click("Change terms")
    rename(tab, "Name of the hearing", "Save terms", "Pipeline review")
    tab.visit("/groups/{id.group_id}")
    tab.click(css(".roster button", text: "Rename"))
    rename(tab, "Name", "Save name", "Rosa")
    tab.click("Change name or funding")
    rename(tab, "Name of the group", "Save", "River")

    statement = ann.send(Server.statements.one(id))
    expect statement.group_name == "River" and statement.attendees[0].name == "Rosa"
    expect statement.history[0].by == "Ann" and statement.heard_now[0].topic.name == "Water"
    expect ann.send(Server.terms.current()).title == "Pipeline review"
  })
}

test "someone with a blank name can be joined to another, but nobody can be joined to them" {
  play_on_blank_data((registrar, _, id) => {
    tom = registrar.send(Server.representatives.add(id.group_id, "Tom"))
    tab = registrar.open_tab("/groups/{id.group_id}")
    tab.click("Rename Tom")
    tab.type("Name", blanks[0])
    tab.click("Save name")
    expect tab.is_visible(enter_a_name) and tab.count(css("dialog")) == 0

    blank = registrar.send(Server.representatives.list(id.group_id))[0].id
    offered = registrar.send(Server.joins.proposal(blank, "Tom")) else panic("Tom is someone else")
    backward = Proposal { ..offered, renamed: offered.kept, kept: offered.renamed }
    expect registrar.send(Server.joins.join(Seen.of(backward))) fails e and e.kind is :invalid
    registrar.send(Server.joins.join(Seen.of(offered)))
    expect registrar.send(Server.representatives.list(id.group_id)).map(it => it.id) == [tom]
  })
}

test "someone with a blank name can be renamed even once they're on no group's list" {
  play_on_blank_data((registrar, ann, id) => {
    tab = registrar.open_tab("/groups/{id.group_id}")
    expect tab.count(css(".unnamed")) == 0
    tab.click(css(".roster button", text: "Remove"))
    expect registrar.send(Server.representatives.all_names()).is_empty()
    tab.click(css(".unnamed button", text: "Rename"))
    rename(tab, "Name", "Save name", "Rosa")
    expect tab.count(css(".unnamed")) == 0
    expect ann.send(Server.statements.one(id)).attendees[0].name == "Rosa"
  })
}
