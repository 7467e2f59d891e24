import test_tabs { css }
import server/scenarios
import ./main { play }
import ./scenes/accounts { joined, signed_in }

with scenarios, test_tabs

test "the registrar adds and renames topics, and no two share a name" {
  play(() => {
    tab = signed_in("admin").open_tab("/hearing")
    for name in ["Water", "Land acess", " water "] {
      tab.type("New topic", name)
      tab.click("Add topic")
    }

    expect tab.is_visible("There's already a topic called Water.")
    tab.click("Rename Land acess")
    tab.type("Name", "WATER")
    tab.click("Save name")
    expect tab.has_text(css(".list"), "There's already a topic called Water.")
    tab.type("Name", "Land access")
    tab.click("Save name")
    expect tab.texts(css(".topic")) == ["Water", "Land access"]
  })
}

test "a participant sees the topics, but can't change them" {
  play(() => {
    water = signed_in("admin").send(Server.topics.add("Water"))
    ann = joined("ann")
    tab = ann.open_tab("/hearing")
    expect tab.texts(css(".topic")) == ["Water"]
    expect not tab.is_visible("Add topic") and not tab.is_visible("Rename Water")
    expect ann.send(Server.topics.add("Air")) fails e and e.kind is :forbidden
    expect ann.send(Server.topics.rename(water, Edit.of("Water", "Air"))) fails e
      and e.kind is :forbidden
  })
}
