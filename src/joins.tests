import test_tabs { BrowserTab, css }
import server/scenarios { TestClient }
import ../share/clock { clock_text }
import ../share/words { Name }
import ./account { signed_in }
import ./claims { ClaimId }
import ./flags { flag_for }
import ./hearing { Hearing, Party, accept_as, add_party, offer_to }
import ./main { play }
import ./timetable { monday, record_day }
import ./statements

with scenarios

// Water was heard from 09:00 to 11:00, both groups are funded for it, and the rate is $50.
fn water_hearing(river_names: [Name], farm_names: [Name]) -> Hearing {
  registrar = signed_in("admin")
  record_day(registrar, monday, ["09:00-11:00 Water"])
  river = add_party(registrar, "River", "ann", ["Water"], river_names)
  Hearing { registrar, river, farm: add_party(registrar, "Farm", "bo", ["Water"], farm_names) }
}

fn accepted(registrar: TestClient, party: Party, lines: [Str]) -> ClaimId {
  id = party.hand_in(lines)
  accept_as(registrar, id)
  id
}

// Types another name for someone on this group's list.
fn renamed(registrar: TestClient, party: Party, name: Str, new_name: Str) -> BrowserTab {
  tab = registrar.open_tab("/groups/{party.group_id}")
  tab.click("Rename {name}")
  tab.type("Name", new_name)
  tab.click("Save name")
  tab
}

test "a man who was paid under two names counts once when his name is mended" with test_tabs {
  play(() => {
    Hearing { registrar, river, farm } = water_hearing(["Tomm Okafor"], ["Tom Okafor"])
    first = accepted(registrar, river, ["09:00-11:00 Tomm Okafor"])
    second = accepted(registrar, farm, ["09:00-11:00 Tom Okafor"])
    tab = renamed(registrar, river, "Tomm Okafor", "Tom Okafor")
    tab.click("Join them")
    expect tab.texts(css(".roster span")) == ["Tom Okafor"]
    expect flag_for(registrar, first) is none
    expect flag_for(registrar, second)?.lost_amount == 100.00
  })
}

// ## Any claims for one person, under three names

type Alias = tom | tomm | thom
type Slot = Int where 0 <= it < 6  // Twenty minutes, from 09:00.
data Stay { alias: Alias, first: Slot, last: Slot } where first <= last
data Filing { is_rivers: Bool, stay: Stay, other_stay: Stay }
type Filings = List<Filing> where it.size <= 4

fn Stay.line(self, name: Str) -> Text {
  "{clock_text(540 + @first * 20)}-{clock_text(560 + @last * 20)} {name}"
}

test "once all of someone's names are joined, each minute is paid once or flagged" (
  early: Filings,
  late: Filings,
) with test_tabs {
  set_time_limit(5m)
  play(() => {
    names: List<Name> = ["tom", "tomm", "thom"]
    Hearing { registrar, river, farm } = water_hearing(names, names)
    var ids = List<ClaimId>(), slots = Set<Int>()
    for round, filings in [early, late] {
      for Filing { is_rivers, stay, other_stay } in filings {
        lines: List<Text> = [stay, other_stay].map(it => {
          it.line(if round == 1 and it.alias is :thom { "tomm" } else { it.alias.name })
        })

        id = (if is_rivers { river } else { farm }).hand_in(lines.map(line => line[..]))
        if offer_to(registrar, id).amount == 0.00 { continue }
        accept_as(registrar, id)
        ids.push(id)
        for it in [stay, other_stay] {
          for slot in it.first..=it.last { _ = slots.add(slot) }
        }
      }

      (name, new_name) = if round == 0 { ("thom", "tomm") } else { ("tomm", "tom") }
      renamed(registrar, river, name, new_name).click("Join them")
    }

    statements = ids.map(id => registrar.send(Server.statements.one(id)))
    expect statements.sum(it => it.figures.minutes - (it.flag?.lost else 0)) == slots.size * 20
  })
}
