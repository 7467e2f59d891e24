import test_tabs { BrowserTab, css }
import server/scenarios { TestClient }
import ../share/words { Name }
import ./account { signed_in }
import ./claims { ClaimId }
import ./flags { flag_for }
import ./hearing { Hearing, Party, accept_as, add_party }
import ./main { play }
import ./timetable { monday, record_day }

with scenarios

// Water was heard from 09:00 to 11:00, both groups are funded for it, and the rate is $50.
fn water_hearing(river_names: [Name], farm_names: [Name]) -> Hearing {
  registrar = signed_in("admin")
  record_day(registrar, monday, ["09:00-11:00 Water"])
  river = add_party(registrar, "River", "ann", ["Water"], river_names)
  Hearing { registrar, river, farm: add_party(registrar, "Farm", "bo", ["Water"], farm_names) }
}

fn accepted(registrar: TestClient, party: Party, lines: [Str]) -> ClaimId {
  id = party.hand_in(lines)
  accept_as(registrar, id)
  id
}

// Types another name for someone on this group's list.
fn renamed(registrar: TestClient, party: Party, name: Str, new_name: Str) -> BrowserTab {
  tab = registrar.open_tab("/groups/{party.group_id}")
  tab.click("Rename {name}")
  tab.type("Name", new_name)
  tab.click("Save name")
  tab
}

test "a man who was paid under two names counts once when his name is mended" with test_tabs {
  play(() => {
    Hearing { registrar, river, farm } = water_hearing(["Tomm Okafor"], ["Tom Okafor"])
    first = accepted(registrar, river, ["09:00-11:00 Tomm Okafor"])
    second = accepted(registrar, farm, ["09:00-11:00 Tom Okafor"])
    tab = renamed(registrar, river, "Tomm Okafor", "Tom Okafor")
    tab.click("Join them")
    expect tab.texts(css(".roster span")) == ["Tom Okafor"]
    expect flag_for(registrar, first) is none
    expect flag_for(registrar, second)?.lost_amount == 100.00
  })
}
