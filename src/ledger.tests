import test_tabs { css }
import server/scenarios { anonymous }
import ./main { play }
import ./scenes/accounts { joined }
import ./scenes/actions { accept_as, deduct_as, review_as, run_as }
import ./scenes/hearing { Hearing, busy_hearing, water_hearing }
import ./scenes/record { correct_sitting, monday }
import ./scenes/screens { check_search, open_claim, rows, search, toggle_column }

with scenarios

test "a group's list has its own claims, and the registrar's has all but the drafts"
    with test_tabs {
  play(() => {
    hearing = busy_hearing()
    expect rows(hearing.river.client.open_tab("/claims?sort=id.number"), 8) == [
      "Feb 22, 2027 | 1 | Rosa, Tom | Accepted | Flagged | 2 h 30 min | $125.00 | Held",
      "Feb 23, 2027 | 2 | Rosa | Handed in |  | 1 h 30 min | $75.00 | ",
      "Feb 22, 2027 | 3 | Tom | Draft |  | 30 min | $25.00 | ",
    ]
    expect rows(hearing.registrar.open_tab("/claims?sort=-amount"), 9) == [
      "Feb 22, 2027 | River Keepers | 1 | Rosa, Tom | Accepted | Flagged | 2 h 30 min | $125.00 | Held",
      "Feb 22, 2027 | Farmers | 1 | Femi | Accepted |  | 1 h 50 min | $91.67 | Unpaid",
      "Feb 23, 2027 | River Keepers | 2 | Rosa | Handed in |  | 1 h 30 min | $75.00 | ",
      "Feb 22, 2027 | Farmers | 2 | Rosa | Returned |  | 1 h | $50.00 | ",
    ]
    expect joined("mal").open_tab("/claims").is_visible("There are no claims yet.")
  })
}

test "a day's screen lists its claims, so a correction's flags show at once" with test_tabs {
  play(() => {
    hearing = busy_hearing()
    office = hearing.registrar.open_tab("/timetable/2027-02-22")
    expect office.texts(css(".claims .badge")) == ["Flagged", "Accepted", "Returned"]
    office.click("Correct Noise 11:30–13:00")
    office.type("Began", "11:50")
    office.type("Reason", "There was a recess.")
    office.click("Save correction")
    expect office.texts(css(".claims .badge")) == ["Flagged", "Flagged", "Returned"]

    farm = hearing.farm.client.open_tab("/timetable/2027-02-22")
    expect farm.texts(css(".claims a")) == ["Claim 1", "Claim 2"]
    expect farm.texts(css(".unfunded .topic")) == ["Water"]
  })
}

test "the spreadsheet has just the accepted claims that its reader may see" {
  play(() => {
    hearing = busy_hearing()
    farmers = "Farmers,1,2027-02-22,Femi,110,91.67,USD,,0.00,"
    expect hearing.farm.client.get("/accepted-claims.csv").body.lines()[1..] == [farmers]
    expect hearing.registrar.get("/accepted-claims.csv").body.lines()[1..]
      == [`River Keepers,1,2027-02-22,"Rosa, Tom",150,125.00,USD,open,0.00,`, farmers]
    expect anonymous().get("/accepted-claims.csv").status() == 401
  })
}

test "an accepted claim is unpaid, held or paid, on its screen and in the list" with test_tabs {
  play(() => {
    Hearing { registrar, river, farm } = busy_hearing()
    (held, paid) = (ClaimId.at((copy river.group_id, 1)), ClaimId.at((copy farm.group_id, 1)))
    _ = run_as(registrar)
    unpaid = farm.hand_in(["12:00-12:30 Femi"])
    accept_as(registrar, unpaid)
    correct_sitting(registrar, monday, "11:30", "11:36-13:00 Noise")  // A paid claim isn't held.

    for (id, label) in [(copy held, "Held"), (unpaid, "Unpaid"), (copy paid, "Paid")] {
      expect open_claim(registrar, id).texts(css("hgroup .badge")) == ["Accepted", label]
    }

    expect open_claim(farm.client, paid).has_text(css("hgroup"), "Paid in run 1")
    tab = registrar.open_tab("/claims?filter=payment:Paid")
    expect rows(tab, 9) == [
      "Feb 22, 2027 | Farmers | 1 | Femi | Accepted | Flagged | 1 h 50 min | $91.67 | Paid, run 1",
    ]
    tab.visit("/claims?filter=payment:Held,payment:Unpaid&sort=amount")
    expect tab.texts(css("tbody td:last-child")) == ["Unpaid", "Held"]

    _ = deduct_as(registrar, held)
    sheet = registrar.get("/accepted-claims.csv").body.lines()
    expect sheet[0].ends_with("Amount,Currency,Flag,Deducted,Run")
      and sheet[1..] == [
        `River Keepers,1,2027-02-22,"Rosa, Tom",150,125.00,USD,reviewed,8.33,`,
        "Farmers,1,2027-02-22,Femi,110,91.67,USD,open,0.00,1",
        "Farmers,3,2027-02-22,Femi,30,25.00,USD,,0.00,",
      ]
  })
}

// ## Searching

test "a claim is found by its flag, its time, its amount and its run" with test_tabs {
  play(() => {
    Hearing { registrar, river, farm } = water_hearing(["Rosa"], ["Femi"])
    accept_as(registrar, river.hand_in(["09:00-11:00 Rosa"]))
    _ = (run_as(registrar), farm.hand_in(["09:00-09:20 Femi"]))
    correct_sitting(registrar, monday, "09:00", "09:00-10:30 Water")
    tab = registrar.open_tab("/claims")
    for words in ["Flagged", "flagged", "$100.00", "run 1"] {
      expect search(tab, words, 2) == ["River"]
    }

    for words in ["$16.67", "20 min", "Handed in"] { expect search(tab, words, 2) == ["Farm"] }
    expect search(tab, "2 h", 2).has("River") and search(tab, "open", 2).is_empty()
    expect search(river.client.open_tab("/claims"), "Flagged", 3) == ["Rosa"]
  })
}

test "the search finds just the claims whose rows show its words" with test_tabs {
  play(() => {
    Hearing { registrar, river, farm } = busy_hearing()
    _ = run_as(registrar)
    accept_as(registrar, farm.hand_in(["12:00-12:30 Femi"]))
    if each(true, false) { review_as(registrar, ClaimId.at((copy river.group_id, 1))) }
    (client, width) = each((copy registrar, 9), (copy river.client, 8))
    unseen: List<Text> = [
      "open",
      "none",
      "handed_in",
      "2027-02-23",
      "150",
      "110",
      "125.00",
      "River",
      river.group_id,
    ]
    check_search(client.open_tab("/claims"), width, unseen)
  })
}

test "a column that's hidden isn't searched until it's shown again" with test_tabs {
  play(() => {
    tab = busy_hearing().registrar.open_tab("/claims")
    for label in ["Flag", "Representatives"] { toggle_column(tab, label) }
    expect search(tab, "Flagged", 2).is_empty() and search(tab, "Femi", 2).is_empty()
    toggle_column(tab, "Flag")
    expect search(tab, "Flagged", 2) == ["River Keepers"]
  })
}
