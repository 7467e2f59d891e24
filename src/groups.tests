import test_tabs { css }
import server/scenarios
import ./main { play }
import ./scenes/accounts { joined, signed_in }
import ./scenes/record { add_group, monday, record_day, topic_id }

with scenarios

test "the registrar adds a group, and changes its funding" with test_tabs {
  play(() => {
    admin = signed_in("admin")
    for name in ["Water", "Air", "Noise"] { _ = topic_id(admin, name) }
    _ = add_group(admin, "Valley Farmers", [])
    tab = admin.open_tab("/groups")
    tab.click("Add a group")
    tab.type("Name of the group", "valley farmers")
    for name in ["Noise", "Air"] { tab.click(name) }
    tab.click("Add group")
    expect tab.is_visible("There's already a group called Valley Farmers.")
    tab.type("Name of the group", "River Keepers")
    tab.click("Add group")
    expect tab.texts(css("main .topic")) == ["Air", "Noise"]

    tab.click("Change name or funding")
    for name in ["Water", "Air"] { tab.click(name) }
    tab.click("Save")
    tab.visit("/groups")
    expect tab.texts(css(".row-link")) == ["River Keepers", "Valley Farmers"]
    expect tab.texts(css("td .topic")) == ["Water", "Noise"] and tab.is_visible("No topics")
  })
}

test "a group is only funded for topics that exist, and once for each" {
  play(() => {
    admin = signed_in("admin")
    expect admin.send(Server.groups.add(NewGroup { name: "A", topic_ids: ["x"] })) fails e
      and e.message == "That topic has been removed."
    expect add_group(admin, "A", ["Water", "Water"]) fails e
      and e.message == "Choose each topic only once."
  })
}

test "a topic can be removed only until it's funded or heard" with test_tabs {
  play(() => {
    admin = signed_in("admin")
    _ = (add_group(admin, "River Keepers", ["Water"]), topic_id(admin, "Slip"))
    record_day(admin, monday, ["09:00-10:00 Air"])
    tab = admin.open_tab("/hearing")
    tab.click("Remove Water")
    expect tab.is_visible("Water can't be removed, since River Keepers is funded for it.")
    tab.click("Remove Air")
    expect tab.is_visible("Air can't be removed, since it's in the timetable's log.")
    tab.click("Remove Slip")
    expect tab.texts(css(".topic")) == ["Water", "Air"]
  })
}

test "someone who is in no group sees none, and can't add one" {
  play(() => {
    (id, ann) = (add_group(signed_in("admin"), "River Keepers", ["Water"]), joined("ann"))
    expect ann.send(Server.groups.mine()) is none
    expect ann.send(Server.groups.one(id)) fails e and e.kind is :not_found
    expect ann.send(Server.groups.list()) fails e and e.kind is :forbidden
    expect add_group(ann, "Mine", ["Water"]) fails e and e.kind is :forbidden
  })
}
