// The first screen, as each kind of person sees it.
import test_tabs { css }
import server/scenarios
import ./main { play }
import ./scenes/accounts { joined, signed_in }
import ./scenes/hearing { busy_hearing, mixed_hearing }
import ./scenes/record { topic_id }
import ./scenes/screens { totals }

with scenarios, test_tabs

test "a group sees its own totals, what needs doing, and the days that it can claim" {
  play(() => {
    hearing = busy_hearing()
    tab = hearing.river.client.open_tab("/")
    expect tab.texts(css("h1")) == ["River Keepers"]
    expect totals(tab) == ["1", "0", "1", "$125.00", "$0.00", "$0.00", "$125.00", "$0.00"]
    expect tab.texts(css(".to-do a")) == ["Claim 1", "Claim 3"]
    expect tab.texts(css(".lane-name a")) == ["Tue, Feb 23, 2027", "Mon, Feb 22, 2027"]
    expect tab.texts(css(".lane-name small")) == ["Up to 1 h 30 min each", "Up to 3 h 25 min each"]
    expect tab.texts(css(".lane .badge")) == ["Handed in", "Accepted", "Draft"]
    tab.click("Claim for Tue, Feb 23, 2027")
    expect tab.address() == "/new-claim/2027-02-23"

    farm = hearing.farm.client.open_tab("/")
    expect totals(farm) == ["0", "1", "0", "$91.67", "$0.00", "$91.67", "$0.00", "$0.00"]
    expect farm.texts(css(".to-do a")) == ["Claim 2"]
    expect farm.texts(css(".lane-name small")) == ["Up to 2 h 50 min each"]
  })
}

test "the registrar sees what has waited longest first, the flags, and each group's total" {
  play(() => {
    hearing = busy_hearing()
    _ = hearing.farm.hand_in(["12:00-12:30 Femi"])
    _ = hearing.river.hand_in(["13:00-14:00 Rosa"])
    tab = hearing.registrar.open_tab("/")
    expect totals(tab) == ["3", "1", "1", "$216.67", "$0.00", "$91.67", "$125.00", "$0.00"]
    expect tab.is_visible("4 h 20 min on 2 claims")
    expect tab.texts(css(".waiting a"))
      == ["River Keepers, claim 2", "Farmers, claim 3", "River Keepers, claim 5"]
    expect tab.texts(css(".flagged a")) == ["River Keepers, claim 1"]
    expect tab.texts(css(".by-group a")) == ["River Keepers", "Farmers"]
    expect tab.texts(css(".by-group .figure > *"))
      == ["$125.00", "2 h 30 min", "$91.67", "1 h 50 min"]
  })
}

test "on a new server, the registrar and a newcomer are each told what to do next" {
  play(() => {
    admin = signed_in("admin")
    _ = topic_id(admin, "Water")
    tab = admin.open_tab("/")
    expect tab.count(css(".steps li")) == 3 and tab.count(css(".steps .done")) == 1
    expect joined("ann").open_tab("/").has_text(css("main"), "You aren't in a group yet.")
  })
}

test "the overviews have what has been paid, and what's waiting or owed" {
  play(() => {
    hearing = mixed_hearing()
    office = hearing.registrar.open_tab(each("/", "/payments"))
    expect office.texts(css(".money dd")) == ["$100.00", "$125.00", "$50.00", "$100.00"]
    office.visit("/")
    expect office.texts(css(".by-group .balance"))
      == ["$100.00 paid · $100.00 owed", "$0.00 paid · $125.00 waiting · $50.00 held"]
    expect hearing.river.client.open_tab("/").texts(css(".money dd"))
      == ["$100.00", "$0.00", "$0.00", "$100.00"]
    expect hearing.farm.client.open_tab("/").texts(css(".money dd"))
      == ["$0.00", "$125.00", "$50.00", "$0.00"]
  })
}
