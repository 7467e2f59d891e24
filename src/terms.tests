import test_tabs { css }
import server/scenarios
import ./main { play }
import ./scenes/accounts { joined, signed_in }
import ./scenes/record { set_terms }

with scenarios, test_tabs

test "the registrar sets the terms, and a participant reads them" {
  play(() => {
    tab = signed_in("admin").open_tab("/hearing")
    tab.click("Change terms")
    tab.type("Longest eligible wait, in minutes", "-5")
    tab.type("Hourly rate", "42.50")
    tab.type("Currency", "EUR")
    tab.type("Time zone", "Europe/Oslo")
    tab.click("Save terms")
    expect tab.is_visible("Enter from 0 to 1,440 minutes.")
    tab.type("Longest eligible wait, in minutes", "20")
    tab.click("Save terms")

    reader = joined("ann").open_tab("/hearing")
    expect reader.texts(css(".stats dd")) == ["20 min", "€42.50", "Europe/Oslo"]
    expect not reader.is_visible("Change terms")
  })
}

test "the server refuses a participant's terms, and a time zone that doesn't exist" {
  play(() => {
    expect set_terms(joined("ann"), terms => terms.wait_limit = 600) fails e
      and e.kind is :forbidden
    expect set_terms(signed_in("admin"), terms => terms.time_zone = "Mars") fails e
      and e.message == "Choose a time zone from the list."
  })
}
