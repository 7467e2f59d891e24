import calls { Edit, Seen }
import server/access_test { Customer }
import server/scenarios { TestClient, anonymous }
import server/two_worlds
import ../share/words { Name }
import ./batches
import ./claims { ClaimId, Version }
import ./decisions { Offer }
import ./flags { Flag }
import ./joins
import ./ledger
import ./main { play }
import ./payments { Outline }
import ./people
import ./representatives
import ./seats
import ./statements
import ./worksheets
import ./scenes/accounts { id_of, invited, joined, seated, signed_in }
import ./scenes/actions {
  Party, accept_as, deduct_as, flag_for, id_on_list, join_as, next_run, offer_to, repay_as,
  review_as, run_as, seen_by,
}
import ./scenes/hearing { Hearing, add_party, set_up }
import ./scenes/record { add_group, monday, record_day, set_funding, set_terms }

// This fails if a user can see or change what's another's, or use what's only for staff. It finds
// each export by itself. What's listed as shared is the hearing's public record.
test "each route keeps users apart" with scenarios {
  set_time_limit(10m)
  access_test.run(play_with_timetable, set_up_users, [
    :shared("/_calls/account/join"),
    :shared("/_calls/reset/*"),
    :shared("/_calls/topics/list"),
    :shared("/_calls/terms/today"),
    :shared("/_calls/terms/time_zones"),
    :shared("/_calls/timetable/days"),
    :shared("/_calls/timetable/day"),
    :shared("/_calls/terms/current"),
  ])
}

// The test above lets a `:shared` route send anything. This one plays a scene twice, changing only
// a secret, and fails if any route then sends an outsider something different.
test "only a registrar can tell what someone's email address is" with scenarios {
  set_time_limit(10m)
  two_worlds.run(play, worlds => {
    (admin, (bo, _)) = (signed_in("admin"), invited("bo"))
    _ = worlds.secretly_either(
      owner: admin,
      outsiders: [bo, anonymous()],
      () => admin.post_call(Server.people.invite("Ann", "ann@example.com", :participant)),
      () => admin.post_call(Server.people.invite("Ann", "amy@example.com", :participant)),
    )
  })
}

// Rosa acts for both groups, so the secret claim has the very minutes that the Farmers are
// claiming.
test "a group can't tell that another has claimed, or what was decided" with scenarios {
  set_time_limit(10m)
  two_worlds.run(play, worlds => {
    Hearing { registrar, river, farm } = set_up()
    own = farm.hand_in(["10:30-11:30 Rosa"])
    offer = offer_to(farm.client, own)
    _ = worlds.secretly(owner: river.client, outsiders: [copy farm.client, anonymous()], () => {
      accepted = river.hand_in(["09:00-13:30 Rosa"])
      accept_as(registrar, accepted)
      returned = river.hand_in(["10:00-11:00 Rosa"])
      registrar.send(Server.decisions.send_back(seen_by(registrar, returned), "It's a repeat."))
      set_terms(registrar, terms => terms.wait_limit = 5)
      review_as(registrar, accepted)
      set_terms(registrar, terms => terms.wait_limit = 15)
      river.client.post_call(Server.claims.start(monday, river.sheet(["13:00-14:00 Tom"])))
    })

    _ = farm.client.send(Server.statements.one(own))
    _ = farm.client.send(Server.worksheets.for_day(monday))
    _ = farm.client.send(Server.ledger.on_day(monday))
    for number in 1..=3 {
      try_everything(farm.client, ClaimId { group_id: river.group_id, number }, offer)
    }

    try_paying(farm.client, river.group_id)
    farm.client.send(Server.claims.take_back(seen_by(farm.client, own)))
    farm.revise(own, ["10:00-11:30 Rosa"])
    farm.client.send(Server.claims.give_up(seen_by(farm.client, own)))
    _ = farm.hand_in(["11:00-12:00 Rosa"])
  })
}

// Femi turns out to be Tom, whom another group had claimed first. The two runs differ in which
// group that was, and in the rest of its claim.
test "a group is told which minutes a join has doubled, but not where" with scenarios {
  set_time_limit(10m)
  two_worlds.run(play, worlds => {
    Hearing { registrar, river, farm } = set_up()
    hill = add_party(registrar, "Hill", "cy", ["Land access"], ["Tom"])
    own = farm.hand_in(["10:30-11:30 Femi"])
    (rivers, hills) = (river.hand_in(["09:00-11:00 Tom"]), hill.hand_in(["10:20-11:00 Tom"]))
    (one, other) = (offer_to(registrar, rivers), offer_to(registrar, hills))
    _ = worlds.secretly_either(
      owner: registrar,
      outsiders: [copy farm.client],
      () => registrar.post_call(Server.decisions.accept(Seen.of(one))),
      () => registrar.post_call(Server.decisions.accept(Seen.of(other))),
    )

    accept_as(registrar, own)
    join_as(registrar, farm, "Femi", "Tom")
    expect flag_for(farm.client, own)?.lost == 30
    try_renaming(farm.client, farm, "Tom")
    try_paying(farm.client, river.group_id)
    _ = farm.client.send(Server.worksheets.for_day(monday))
  })
}

// The secret is the deduction, the repayment and the second run. Both groups had claimed Rosa's
// minutes, and were paid in the first.
test "a group can't tell what another was paid, or what was deducted or repaid" with scenarios {
  set_time_limit(10m)
  two_worlds.run(play, worlds => {
    Hearing { registrar, river, farm } = set_up()
    theirs = river.hand_in(["09:00-11:00 Rosa"])
    accept_as(registrar, theirs)
    own = farm.hand_in(["10:30-11:30 Rosa"])
    accept_as(registrar, own)
    _ = run_as(registrar)
    set_funding(registrar, river.group_id, [])
    _ = worlds.secretly(owner: registrar, outsiders: [copy farm.client, anonymous()], () => {
      repay_as(registrar, river, deduct_as(registrar, theirs))
      registrar.post_call(Server.payments.make_run(next_run(registrar)))
    })

    offer = offer_to(farm.client, farm.hand_in(["10:10-11:30 Rosa"]))
    try_everything(farm.client, theirs, offer)
    try_paying(farm.client, river.group_id)
    _ = farm.client.send(Server.statements.one(own))
    _ = farm.client.send(Server.worksheets.for_day(monday))
  })
}

test "a registrar can't tell that a group has a draft" with scenarios {
  set_time_limit(10m)
  two_worlds.run(play, worlds => {
    Hearing { registrar, river, farm } = set_up()
    handed_in = farm.hand_in(["10:30-11:30 Rosa"])
    (sheet, offer) = (river.sheet(["09:00-11:30 Rosa"]), offer_to(registrar, handed_in))
    _ = worlds.secretly(
      owner: river.client,
      outsiders: [copy registrar],
      () => river.client.post_call(Server.claims.start(monday, sheet)),
    )

    try_everything(registrar, ClaimId { group_id: river.group_id, number: 1 }, offer)
    accept_as(registrar, handed_in)
    try_paying(registrar, river.group_id)
    join_as(registrar, river, "Rosa", "Tom")
    try_renaming(registrar, farm, "Femi")
  })
}

// Names the claim `id` in each call that takes one. The other arguments are copied from `model`.
fn try_everything(client: TestClient, id: ClaimId, model: Offer) {
  version = Version { ..model.version, id }
  flag = Flag {
    id,
    stage: :open,
    record: :put_back,
    joins: [],
    lost: 0,
    lost_amount: 0.00,
    gained: 0,
    tallies: [],
  }

  _ = client.post_call(Server.statements.one(id))
  _ = client.post_call(Server.claims.revise(id, Edit.of(version.sheet, version.sheet)))
  _ = client.post_call(Server.claims.hand_in(Seen.of(version)))
  _ = client.post_call(Server.claims.take_back(Seen.of(version)))
  _ = client.post_call(Server.claims.give_up(Seen.of(version)))
  _ = client.post_call(Server.decisions.accept(Seen.of(Offer { ..model, version })))
  _ = client.post_call(Server.batches.list(monday))
  _ = client.post_call(Server.batches.accept(monday, Seen.of([Offer { ..model, version }])))
  _ = client.post_call(Server.decisions.send_back(Seen.of(version), "No."))
  _ = client.post_call(Server.flags.review(Seen.of(flag), "Noted."))
  _ = client.post_call(Server.flags.deduct(Seen.of(flag), "Overpaid."))
}

fn try_paying(client: TestClient, group_id: Text) {
  outline = Outline { group_id, group_name: "River Keepers", waiting: [], total: 0.00, held: [] }
  _ = client.post_call(Server.payments.repay(Seen.of(outline), 1.00, "By cheque."))
  _ = client.post_call(Server.payments.make_run(next_run(client)))
  for number in 1..=3 {
    _ = client.post_call(Server.payments.run(number))
    _ = client.get("/runs/{number}/payments.csv")
  }
}

fn try_renaming(client: TestClient, party: Party, name: Name) {
  id = id_on_list(party, name)
  _ = client.post_call(Server.joins.proposal(id, "Rosa"))
  _ = client.post_call(Server.representatives.rename(id, Edit.of(name, "Someone")))
}

const only_for_registrars: List<Text> = [
  "/_calls/batches/*",
  "/_calls/decisions/accept",
  "/_calls/decisions/send_back",
  "/_calls/flags/deduct",
  "/_calls/flags/review",
  "/_calls/groups/add",
  "/_calls/groups/change",
  "/_calls/groups/list",
  "/_calls/joins/*",
  "/_calls/payments/make_run",
  "/_calls/payments/repay",
  "/_calls/people/*",
  "/_calls/representatives/add",
  "/_calls/representatives/all_names",
  "/_calls/representatives/remove",
  "/_calls/representatives/rename",
  "/_calls/representatives/unnamed",
  "/_calls/seats/add",
  "/_calls/seats/remove",
  "/_calls/terms/change",
  "/_calls/timetable/correct",
  "/_calls/timetable/record",
  "/_calls/timetable/remove",
  "/_calls/topics/add",
  "/_calls/topics/remove",
  "/_calls/topics/rename",
]

// List what a lower role may use after `except`, so that a route that's added later is refused too.
const only_for_admins = """
  /_calls/people/* except /_calls/people/list /_calls/people/invite /_calls/people/withdraw
  /_calls/people/invite_to_group /_calls/people/set_disabled
  """

fn play_with_timetable(scene: fn()) {
  play(() => {
    record_day(signed_in("admin"), monday, ["09:00-10:00 Water", "10:00-10:30 Air"])
    scene()
  })
}

// This is called for each of two users, on one server. If the test can't make an export work, it
// prints a line to add here, and a release waits for that.
fn set_up_users(name: Str) -> Customer {
  (signed_out, admin) = (joined("old-{name}"), signed_in("admin"))
  group_id = add_group(admin, Name.of("{name} group") else panic("it's short"), ["Water"])
  (user, former) = (seated(admin, name, group_id), seated(admin, "former-{name}", group_id))
  expect signed_out.post("/_calls/sign_out", "").status() == 204
  ((clerk, _), (leaver, leaver_id)) =
    (invited("clerk-{name}", :registrar), invited("left-{name}", :registrar))
  admin.send(Server.people.invite_to_group(group_id, name, "new-{name}@example.com"))
  _ = admin.send(Server.representatives.add(group_id, name))
  former_id = id_of(admin, "former-{name}")
  make_claims(admin, Party { client: user, group_id }, name)
  Customer {
    people: [user],
    staff: [copy admin, copy clerk],  // They may see every user's data.
    staff_only: only_for_registrars,
    refused: [(signed_out, "/_calls/account/me"), (clerk, only_for_admins)],
    leavers: [
      (leaver, admin.new_call(Server.people.set_disabled(leaver_id, true))),
      (former, admin.new_call(Server.seats.remove(group_id, former_id))),
    ],
  }
}

// Leaves a claim with each status, a flag that has been reviewed, runs, a deduction, a repayment
// and a join. This has to end the set-up, with the decisions last, or the test won't have the other
// customer try them.
fn make_claims(admin: TestClient, party: Party, name: Str) {
  (client, line) = (party.client, "09:00-10:30 {name}")
  (accepted, taken_back) = (party.hand_in([line]), party.hand_in([line]))
  client.send(Server.claims.take_back(seen_by(client, taken_back)))
  party.revise(taken_back, ["09:00-09:30 {name}"])
  client.send(Server.claims.give_up(seen_by(client, party.draft([line]))))
  (returned, _) = (party.hand_in([line]), party.hand_in([line]))

  short = offer_to(admin, party.hand_in(["09:00-09:10 {name}"]))
  _ = admin.send(Server.batches.accept(monday, Seen.of([short])))
  accept_as(admin, accepted)
  admin.send(Server.decisions.send_back(seen_by(admin, returned), "Check it."))
  set_funding(admin, party.group_id, ["Water", "Air"])
  review_as(admin, accepted)
  _ = run_as(admin)
  set_funding(admin, party.group_id, ["Air"])
  repay_as(admin, party, deduct_as(admin, accepted))
  _ = run_as(admin)
  set_funding(admin, party.group_id, ["Water", "Air"])

  right_name = Name.of("{name} senior") else panic("it's short")
  _ = admin.send(Server.representatives.add(party.group_id, right_name))
  join_as(admin, party, name, right_name)
}
