// Names, reasons and notes that have nothing to see.
import test_tabs { css }
import server/scenarios
import ./hearing { Hearing }
import ./joins { id_on_list, water_hearing }
import ./main { play }
import ./representatives
import ./statements { open_claim }

with scenarios, test_tabs

const blanks: [Str] = ["\u{200b}", "\u{3164}", "\u{2060} \u{ad}"]
const enter_a_name = "Enter a name of up to 100 characters."

test "an invisible name is refused, on adding and on renaming" {
  play(() => {
    Hearing { registrar, river, .. } = water_hearing(["Rosa"], [])
    tab = registrar.open_tab("/groups/{river.group_id}")
    if each(true, false) {
      tab.type("New representative", each(blanks))
      tab.click("Add representative")
    } else {
      tab.click("Rename Rosa")
      tab.type("Name", each(blanks))
      tab.click("Save name")
    }

    expect tab.is_visible(enter_a_name)
    expect registrar.send(Server.representatives.all_names()) == ["Rosa"]
  })
}

test "a claim isn't returned for an invisible reason" {
  play(() => {
    Hearing { registrar, river, .. } = water_hearing(["Rosa"], [])
    id = river.hand_in(["09:00-11:00 Rosa"])
    tab = open_claim(registrar, id)
    tab.click("Return")
    tab.type("What should the group change?", each(blanks))
    tab.click("Return claim")
    expect tab.is_visible("Explain in up to 1,000 characters.")
    expect registrar.send(Server.statements.one(id)).status is :handed_in
  })
}

test "a name with something invisible in it is still taken, for the same person" {
  play(() => {
    Hearing { registrar, river, farm } = water_hearing(["Z\u{200b}oë"], [])
    expect registrar.send(Server.representatives.add(farm.group_id, "Zoë"))
      == id_on_list(river, "Z\u{200b}oë")
  })
}
