import server/access_test { Customer }
import server/scenarios { anonymous }
import server/two_worlds
import ../share/words { Name }
import ./account { joined, signed_in }
import ./groups { add_group }
import ./hearing { Party, seen_by }
import ./main { play }
import ./people { id_of, invited }
import ./seats { seated }
import ./timetable { monday, record_day }
import ./representatives
import ./claims

// This fails if a user can see or change what's another's, or use what's only for staff. It finds
// each export by itself. What's listed as shared is the hearing's public record.
test "each route keeps users apart" with scenarios {
  set_time_limit(5m)
  access_test.run(play_with_timetable, set_up_users, [
    :shared("/_calls/account/join"),
    :shared("/_calls/reset/*"),
    :shared("/_calls/topics/list"),
    :shared("/_calls/terms/today"),
    :shared("/_calls/terms/time_zones"),
    :shared("/_calls/timetable/days"),
    :shared("/_calls/timetable/day"),
    :shared("/_calls/terms/current"),
  ])
}

// The test above lets a `:shared` route send anything. This one plays a scene twice, changing only
// a secret, and fails if any route then sends an outsider something different.
test "only staff can tell what a member's email address is" with scenarios {
  set_time_limit(5m)
  two_worlds.run(play, worlds => {
    (admin, (bo, _)) = (signed_in("admin"), invited("bo"))
    _ = worlds.secretly_either(
      owner: admin,
      outsiders: [bo, anonymous()],
      () => admin.post_call(Server.people.invite("Ann", "ann@example.com", :participant)),
      () => admin.post_call(Server.people.invite("Ann", "amy@example.com", :participant)),
    )
  })
}

const only_for_registrars: List<Text> = [
  "/_calls/people/*",
  "/_calls/topics/add",
  "/_calls/topics/rename",
  "/_calls/flags/review",
  "/_calls/decisions/accept",
  "/_calls/decisions/send_back",
  "/_calls/representatives/all_names",
  "/_calls/representatives/add",
  "/_calls/representatives/rename",
  "/_calls/representatives/remove",
  "/_calls/seats/add",
  "/_calls/seats/remove",
  "/_calls/topics/remove",
  "/_calls/groups/list",
  "/_calls/groups/add",
  "/_calls/groups/change",
  "/_calls/timetable/record",
  "/_calls/timetable/correct",
  "/_calls/timetable/remove",
  "/_calls/terms/change",
]

// List what a lower role may use after `except`, so that a route that's added later is refused too.
const only_for_admins = """
  /_calls/people/* except /_calls/people/list /_calls/people/invite /_calls/people/withdraw
  /_calls/people/invite_to_group /_calls/people/set_disabled
  """

fn play_with_timetable(scene: fn()) {
  play(() => {
    record_day(signed_in("admin"), monday, ["09:00-10:00 Water"])
    scene()
  })
}

// This is called for each of two users, on one server. If the test can't make an export work, it
// prints a line to add here, and a release waits for that.
fn set_up_users(name: Str) -> Customer {
  (signed_out, admin) = (joined("old-{name}"), signed_in("admin"))
  group_id = add_group(admin, Name.of("{name} group") else panic("it's short"), ["Water"])
  (user, former) = (seated(admin, name, group_id), seated(admin, "former-{name}", group_id))
  expect signed_out.post("/_calls/sign_out", "").status() == 204
  ((clerk, _), (leaver, leaver_id)) =
    (invited("clerk-{name}", :registrar), invited("left-{name}", :registrar))
  admin.send(Server.people.invite_to_group(group_id, name, "new-{name}@example.com"))
  _ = admin.send(Server.representatives.add(group_id, name))
  party = Party { client: user, group_id }
  _ = party.hand_in(["09:00-10:00 {name}"])
  user.send(Server.claims.give_up(seen_by(user, party.draft(["09:00-10:00 {name}"]))))
  party.revise(party.draft(["09:00-10:00 {name}"]), ["09:00-09:30 {name}"])
  Customer {
    people: [user],
    staff: [copy admin, copy clerk],  // They may see every user's data.
    staff_only: only_for_registrars,
    refused: [(signed_out, "/_calls/account/me"), (clerk, only_for_admins)],
    leavers: [
      (leaver, admin.new_call(Server.people.set_disabled(leaver_id, true))),
      (former, admin.new_call(Server.seats.remove(group_id, id_of(admin, "former-{name}")))),
    ],
  }
}
