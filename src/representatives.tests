import test_tabs { css }
import server/scenarios
import ./account { signed_in }
import ./groups { add_group }
import ./main { play }
import ./seats { seated }

with scenarios

test "the registrar adds, renames and removes a group's representatives" with test_tabs {
  play(() => {
    admin = signed_in("admin")
    tab = admin.open_tab("/groups/{add_group(admin, "River Keepers", [])}")
    for name in ["Rosa Dias", "Tom Hale", "tom  hale"] {
      tab.type("New representative", name)
      tab.click("Add representative")
    }

    expect tab.is_visible("Tom Hale already represents this group.")
    tab.click("Rename Rosa Dias")
    tab.type("Name", "Tom Hale")
    tab.click("Save name")
    expect tab.has_text(css(".roster"), "Another representative has that name.")
    tab.type("Name", "Rosa Díaz")
    tab.click("Save name")
    tab.click("Remove Tom Hale")
    expect tab.texts(css(".roster span")) == ["Rosa Díaz"]
  })
}

test "one name is one person in every group, which only the registrar is told" {
  play(() => {
    admin = signed_in("admin")
    (river, farm) = (add_group(admin, "River Keepers", []), add_group(admin, "Farmers", []))
    rosa = admin.send(Server.representatives.add(river, "Rosa Díaz"))
    expect admin.send(Server.representatives.add(farm, " ROSA  DÍAZ")) == rosa
    expect admin.send(Server.representatives.list(river))[0].also_for == ["Farmers"]

    ann = seated(admin, "ann", river)
    expect ann.send(Server.representatives.list(river))
      == [Representative { id: rosa, name: "Rosa Díaz" }]
    expect ann.send(Server.representatives.list(farm)) fails e and e.kind is :not_found
    expect ann.send(Server.representatives.add(river, "R. Díaz")) fails e and e.kind is :forbidden
  })
}
