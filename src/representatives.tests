import test_tabs { css }
import server/scenarios
import ./main { play }
import ./scenes/accounts { seated, signed_in }
import ./scenes/actions { accept_as, offer_to }
import ./scenes/hearing { set_up }
import ./scenes/record { add_group }

with scenarios

test "the registrar adds, renames and removes a group's representatives" with test_tabs {
  play(() => {
    admin = signed_in("admin")
    tab = admin.open_tab("/groups/{add_group(admin, "River Keepers", [])}")
    for name in ["Rosa Dias", "Tom Hale", "tom  hale"] {
      tab.type("New representative", name)
      tab.click("Add representative")
    }

    expect tab.is_visible("Tom Hale already represents this group.")
    tab.click("Rename Rosa Dias")
    tab.type("Name", "Tom Hale")
    tab.click("Save name")
    expect tab.has_text(css(".roster"), "Another representative has that name.")
    tab.click("Cancel")
    tab.click("Rename Rosa Dias")
    tab.type("Name", "Rosa Díaz")
    tab.click("Save name")
    tab.click("Remove Tom Hale")
    expect tab.texts(css(".roster span")) == ["Rosa Díaz"]
  })
}

test "one name is one person in every group, which only the registrar is told" {
  play(() => {
    admin = signed_in("admin")
    (river, farm) = (add_group(admin, "River Keepers", []), add_group(admin, "Farmers", []))
    rosa = admin.send(Server.representatives.add(river, "Rosa Díaz"))
    expect admin.send(Server.representatives.add(farm, " ROSA  DÍAZ")) == rosa
    expect admin.send(Server.representatives.list(river))[0].also_for == ["Farmers"]

    ann = seated(admin, "ann", river)
    expect ann.send(Server.representatives.list(river))
      == [Representative { id: rosa, name: "Rosa Díaz" }]
    expect ann.send(Server.representatives.list(farm)) fails e and e.kind is :not_found
    expect ann.send(Server.representatives.add(river, "R. Díaz")) fails e and e.kind is :forbidden
  })
}

test "renaming someone to a name that's taken joins nobody by itself" {
  play(() => {
    hearing = set_up()
    (registrar, farm) = (hearing.registrar, hearing.farm)
    misspelled = registrar.send(Server.representatives.add(farm.group_id, "Tomm"))
    expect registrar.send(Server.representatives.rename(misspelled, Edit.of("Tomm", "Tom"))) fails e
      and e.message == "Another representative has that name. Save it again to join the two."
    expect registrar.send(Server.representatives.all_names()) == ["Femi", "Rosa", "Tom", "Tomm"]
  })
}

test "someone whose name was pasted with other spacing or case isn't paid twice" {
  play(() => {
    (typed, pasted): (Name, Name) = each(
      ("Ines Moreau", "Ines\u{a0}Moreau"),
      ("Ines Moreau", "Ines Moreau\u{200b}"),
      ("J. R. Hale", "J.R. Hale"),
      ("Işık Kaya", "IŞIK KAYA"),
    )

    hearing = set_up()
    (registrar, river, farm) = (hearing.registrar, hearing.river, hearing.farm)
    _ = registrar.send(Server.representatives.add(river.group_id, typed))
    accept_as(registrar, river.hand_in(["10:30-11:30 {typed}"]))

    _ = registrar.send(Server.representatives.add(farm.group_id, pasted))
    listed = farm.client.send(Server.representatives.list(farm.group_id))[2].name
    expect offer_to(registrar, farm.hand_in(["10:30-11:30 {listed}"])).amount == 0.00
  })
}

test "another kind of apostrophe or dash doesn't make someone else, but leaving it out does" {
  play(() => {
    admin = signed_in("admin")
    (river, farm) = (add_group(admin, "River", []), add_group(admin, "Farm", []))
    pat = admin.send(Server.representatives.add(river, "Pat O'Neil"))
    ann = admin.send(Server.representatives.add(river, "Ann Lee-Roy"))
    expect admin.send(Server.representatives.add(farm, "pat o’neil")) == pat
    expect admin.send(Server.representatives.add(farm, "Ann Lee–Roy")) == ann
    expect admin.send(Server.representatives.add(farm, "Pat ONeil")) != pat
  })
}
