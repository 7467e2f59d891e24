// README.md's example, step by step. If this has to change, so does that.
import test_tabs { css, open_tab }
import server/scenarios { checkpoint }
import ./main { play }
import ./scenes/accounts { mailed_code, sign_in_by_form }
import ./scenes/screens { totals }

with scenarios, test_tabs

test "a newcomer gets from an empty hearing to a claim that's paid" {
  play(() => {
    office = open_tab("/")
    sign_in_by_form(office, "admin", "a-password")
    office.click("Terms")
    office.type("New topic", "Water")
    office.click("Add topic")

    office.click("Timetable")
    office.type("Day", "2026-03-02")
    office.click("Record a day")
    for (from, to) in [("09:00", "10:00"), ("10:10", "11:00")] {
      office.type("Topic", "Water")
      office.type("From", from)
      office.type("To", to)
      office.click("Record")
    }

    office.click("Groups")
    office.click("Add a group")
    office.type("Name of the group", "River")
    office.click("Water")
    office.click("Add group")
    office.type("New representative", "Rosa")
    office.click("Add representative")

    since = checkpoint()
    office.click("Add an account")
    office.type("Their name", "Ann")
    office.type("Their email", "ann@example.com")
    office.click("Invite")
    tab = open_tab("/reset#{mailed_code("ann", since)}", browser: "private window")
    tab.type("Password", "another long password")
    tab.click("Set password")
    tab.click("Sign in with it")
    sign_in_by_form(tab, "ann", "another long password")

    tab.click(css("a.button", text: "Claim"))
    tab.type("Representative, line 1", "Rosa")
    tab.type("Arrived, line 1", "08:30")
    tab.type("Left, line 1", "11:30")
    tab.click("Save and review")
    expect totals(tab) == ["3 h", "2 h", "$100.00"]
    tab.click("Hand in")

    office.click("Overview")
    office.click("River, claim 1")
    office.click("Accept")
    expect office.is_visible("Accept 2 h for $100.00?")
    office.click("Accept claim")

    office.click("Payments")
    office.click("Make a run")
    office.click("Make the run")
    expect office.texts(css(".items .row > *")) == ["River", "$100.00"]
    expect office.attribute("Download", "href") == "/runs/1/payments.csv"
    tab.reload()
    expect tab.has_text(css("hgroup"), "Paid in run 1")
  })
}
