import test_tabs { BrowserTab, css }
import server/scenarios { anonymous }
import ./account { joined }
import ./hearing { Hearing, accept_as, seen_by, set_up }
import ./main { play }
import ./timetable { correct_sitting, monday, record_day, tuesday }
import ./decisions

with scenarios

// The River Keepers have a flagged claim, one that's waiting, a draft and a discarded draft. The
// Farmers have one that's accepted and one that was returned.
pub fn busy_hearing() -> Hearing {
  hearing = set_up()
  (registrar, river, farm) = (hearing.registrar, hearing.river, hearing.farm)
  record_day(registrar, tuesday, ["09:00-10:30 Water"])
  accept_as(registrar, river.hand_in(["09:00-11:00 Rosa", "09:00-09:30 Tom"]))
  accept_as(registrar, farm.hand_in(["10:00-12:00 Femi"]))
  _ = river.hand_in(["09:00-12:00 Rosa"], tuesday)
  _ = river.draft(["13:00-13:30 Tom"])
  river.client.send(Server.claims.give_up(seen_by(river.client, river.draft(["13:00-14:00 Tom"]))))
  returned = farm.hand_in(["12:00-13:00 Rosa"])
  registrar.send(Server.decisions.send_back(seen_by(registrar, returned), "She left at noon."))
  correct_sitting(registrar, monday, "09:00", "09:05-10:00 Water")
  hearing
}

fn rows(tab: BrowserTab, width: Int) -> List<Text> {
  tab.texts(css("tbody td")).chunks(width).map(cells => cells.join(" | "))
}

test "a group's list has its own claims, and the registrar's has all but the drafts"
    with test_tabs {
  play(() => {
    hearing = busy_hearing()
    expect rows(hearing.river.client.open_tab("/claims?sort=id.number"), 7) == [
      "Feb 22, 2027 | 1 | Rosa, Tom | Accepted | Flagged | 2 h 30 min | $125.00",
      "Feb 23, 2027 | 2 | Rosa | Handed in |  | 1 h 30 min | $75.00",
      "Feb 22, 2027 | 3 | Tom | Draft |  | 30 min | $25.00",
    ]
    expect rows(hearing.registrar.open_tab("/claims?sort=-amount"), 8) == [
      "Feb 22, 2027 | River Keepers | 1 | Rosa, Tom | Accepted | Flagged | 2 h 30 min | $125.00",
      "Feb 22, 2027 | Farmers | 1 | Femi | Accepted |  | 1 h 50 min | $91.67",
      "Feb 23, 2027 | River Keepers | 2 | Rosa | Handed in |  | 1 h 30 min | $75.00",
      "Feb 22, 2027 | Farmers | 2 | Rosa | Returned |  | 1 h | $50.00",
    ]
    expect joined("mal").open_tab("/claims").is_visible("There are no claims yet.")
  })
}

test "a day's screen lists its claims, so a correction's flags show at once" with test_tabs {
  play(() => {
    hearing = busy_hearing()
    office = hearing.registrar.open_tab("/timetable/2027-02-22")
    expect office.texts(css(".claims .badge")) == ["Flagged", "Accepted", "Returned"]
    office.click("Correct Noise 11:30–13:00")
    office.type("Began", "11:50")
    office.type("Reason", "There was a recess.")
    office.click("Save correction")
    expect office.texts(css(".claims .badge")) == ["Flagged", "Flagged", "Returned"]

    farm = hearing.farm.client.open_tab("/timetable/2027-02-22")
    expect farm.texts(css(".claims a")) == ["Claim 1", "Claim 2"]
    expect farm.texts(css(".unfunded .topic")) == ["Water"]
  })
}

test "the spreadsheet has just the accepted claims that its reader may see" {
  play(() => {
    hearing = busy_hearing()
    farmers = "Farmers,1,2027-02-22,Femi,110,91.67,USD,"
    expect hearing.farm.client.get("/accepted-claims.csv").body.lines()[1..] == [farmers]
    expect hearing.registrar.get("/accepted-claims.csv").body.lines()[1..]
      == [`River Keepers,1,2027-02-22,"Rosa, Tom",150,125.00,USD,open`, farmers]
    expect anonymous().get("/accepted-claims.csv").status() == 401
  })
}
