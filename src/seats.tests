import test_tabs { css }
import server/scenarios { anonymous, checkpoint }
import ./groups
import ./main { play }
import ./people
import ./reset
import ./scenes/accounts { id_of, invited, joined, mailed_code, seated, signed_in }
import ./scenes/record { add_group }

with scenarios

test "the registrar puts people in a group, and takes one out" with test_tabs {
  play(() => {
    (admin, ann) = (signed_in("admin"), joined("ann"))
    river = add_group(admin, "River Keepers", ["Water"])
    tab = admin.open_tab("/groups/{river}")
    tab.click("Add an account")
    tab.click("Add ann@example.com")
    since = checkpoint()
    tab.click("Add an account")
    tab.type("Their name", "bo")
    tab.type("Their email", "bo@example.com")
    tab.click("Invite")
    anonymous().send(Server.reset.set_password(mailed_code("bo", since), "a-password"))

    own_tab = signed_in("bo").open_tab("/")
    own_tab.click("Our group")
    expect own_tab.texts(css(".seats li")) == ["ann", "bo"]
      and own_tab.count(css("main button")) == 0
    tab.click("Take ann out")
    expect ann.send(Server.groups.one(river)) fails e and e.kind is :not_found
  })
}

test "someone acts for one group at most, and can't choose it or see another" {
  play(() => {
    admin = signed_in("admin")
    (river, farm) = (add_group(admin, "River Keepers", []), add_group(admin, "Farmers", []))
    (ann, ann_id) = (seated(admin, "ann", river), id_of(admin, "ann"))
    expect admin.send(Server.seats.add(farm, ann_id)) fails e
      and e.message.contains("already act for River Keepers")
    expect ann.send(Server.seats.add(farm, ann_id)) fails e and e.kind is :forbidden
    expect ann.send(Server.groups.one(farm)) fails e and e.kind is :not_found
    expect ann.send(Server.seats.list(farm)) fails e and e.kind is :not_found
    admin.send(Server.seats.remove(farm, ann_id))
    expect ann.send(Server.groups.mine())?.id == river
  })
}

test "a registrar can't act for a group, and becoming one ends a seat" {
  play(() => {
    (admin, (_, reg_id)) = (signed_in("admin"), invited("reg", :registrar))
    river = add_group(admin, "River Keepers", [])
    expect admin.send(Server.seats.add(river, reg_id)) fails e
      and e.message == "A registrar can't act for a group."
    _ = seated(admin, "ann", river)
    admin.send(Server.people.set_role(id_of(admin, "ann"), :registrar))
    expect admin.send(Server.seats.list(river)).is_empty()
  })
}
