// Plays generated hearings on the real server, and compares each figure that it sends with a plain
// model. The model is written from NOTES.md, and works out each minute by itself. It covers what
// the proofs leave out: the groups' estimates, and the minutes that a flag reports. It also keeps
// each group's money as a running total, where the server adds up items.
import calls { Seen }
import server/scenarios { TestClient, kill, start }
import ../share/clock { clock_text }
import ../share/money { Money }
import ../share/tally { total_minutes }
import ../share/words { Name }
import ./batches
import ./claims { ClaimId }
import ./flags { Stage }
import ./joins
import ./ledger
import ./main { play }
import ./payments
import ./timetable
import ./scenes/accounts { signed_in }
import ./scenes/actions {
  Party, accept_as, confirm, deduct_as, flag_for, proposed, repay_as, review_as, run_as,
}
import ./scenes/hearing { add_party }
import ./scenes/record { monday, record_day, set_funding, set_terms }

// ## The model

// The morning is twelve slots of ten minutes, so that times often touch and overlap.
const slot_count = 12

type Slot = Int where 0 <= it < slot_count
type Length = Int where 1 <= it <= 6
data Times { first: Slot, length: Length }

fn Times.has(self, slot: Int) -> Bool { @first <= slot < min(@first + @length, slot_count) }

fn Times.text(self) -> Text {
  "{clock_text(540 + @first * 10)}-{clock_text(540 + min(@first + @length, slot_count) * 10)}"
}

type Topic = water | air | noise
type Group = river | farm
type Person = rosa | tom | tomm
type Standing = heard | waiting | ineligible
data Visit { person: Person, times: Times }

// A slot that a claim got. It's doubled if a join found an earlier count of it.
data Count { person: Person, slot: Int, is_doubled: Bool = false, is_deducted: Bool = false }

// `repeated` is the slots that another claim had got first, and `forgotten` is those that its group
// has given up since. `doubled_at_review` is how many of its slots counted twice when it was last
// reviewed. `unsettled` is the cents of it that haven't been in a run, or none if all of it has.
data Award {
  counted: List<Count>,
  repeated: List<(Person, Int)>,
  forgotten: List<(Person, Int)> = [],
  run: Int? = none,
  unsettled: Int? = none,
  doubled_at_review: Int = 0,
  rate: Int,
  accepted_by: List<Standing>,
  reviewed_by: List<Standing>,
}

data Claim { id: ClaimId, group: Group, visits: List<Visit>, award: Award? = none }

data Model {
  sittings: List<Times>,       // by topic
  funding: List<List<Topic>>,  // by group
  wait_limit: Int = 15,
  rate: Int = 50,
  claims: List<Claim> = [],
  accepted_ids: List<ClaimId> = [],            // in the order that they were accepted
  names: List<Person> = [:rosa, :tom, :tomm],  // what each person is called now
  repaid: List<Int> = [0, 0],                  // by group, in cents, since its last run
  paid: List<List<(Int, Money)>> = [[], []],   // by group, each run's number and total
  run_count: Int = 0,
}

fn Model.renamed(self, slots: [(Person, Int)]) -> List<(Person, Int)> {
  slots.map(((person, slot)) => (@names[Int(person)], slot))
}

fn Model.slots(self, counts: [Count]) -> List<(Person, Int)> {
  counts.map(it => (@names[Int(it.person)], it.slot))
}

// Marks each count after a slot's first, apart from those that are deducted. Gives how many are
// new.
fn Model.find_doubles(edit self, person: Person) -> Int {
  var seen = List<Int>(), found = 0
  for id in copy @accepted_ids {
    i = @claims.find_where(it => it.id == id) else panic("it was handed in")
    var award = @claims[i].award else panic("it was accepted")
    for edit count in award.counted {
      if count.is_deducted or @names[Int(count.person)] != person { continue }
      if seen.has(count.slot) and not count.is_doubled {
        (count.is_doubled, found) = (true, found + 1)
      }

      seen.push(count.slot)
    }

    @claims[i].award = award
  }

  found
}

fn Model.doubled(self, filed: Claim) -> Int {
  filed.award?.counted.count(it => it.is_doubled) else 0
}

fn Count.is_lost(self, today: [Standing]) -> Bool {
  not @is_deducted and (@is_doubled or today[@slot] == :ineligible)
}

fn Award.deducted(self) -> Money { pay(@counted.count(it => it.is_deducted), @rate) }

fn Model.standings(self, group: Group) -> List<Standing> {
  heard = List.filled_by(slot_count, slot => {
    @funding[Int(group)].any(topic => @sittings[Int(topic)].has(slot))
  })

  List.filled_by(slot_count, slot => {
    if heard[slot] { return Standing.heard }
    last = heard[..slot].find_last_where(it => it) else return Standing.ineligible
    next = heard[slot..].find_where(it => it) else return Standing.ineligible
    if (slot + next - last - 1) * 10 <= @wait_limit { Standing.waiting } else { :ineligible }
  })
}

fn Claim.attended(self) -> List<(Person, Int)> {
  var found = List<(Person, Int)>()
  for person in Person.all {
    for slot in 0..slot_count {
      if @visits.any(it => it.person == person and it.times.has(slot)) {
        found.push((person, slot))
      }
    }
  }

  found
}

// What the claim would be awarded now. A group goes by its own claims, and a registrar by all.
fn Model.assess(self, filed: Claim, for_registrar: Bool) -> Award {
  known =
    @claims.filter(it => for_registrar or it.group == filed.group).filter_map(it => copy it.award)
  var taken = known.flat_map(it => @slots(it.counted.filter(count => not count.is_deducted)))
  for award in known {
    if for_registrar { continue }
    told = @renamed(award.repeated) + @slots(award.counted.filter(it => it.is_doubled))
    taken.append(told.filter(it => not @renamed(award.forgotten).has(it)))
  }

  today = @standings(filed.group)
  attended = Set.of(@renamed(filed.attended())).keys()
  eligible = attended.filter(((_, slot)) => today[slot] != :ineligible)
  Award {
    counted: eligible
      .filter(it => not taken.has(it))
      .map(((person, slot)) => Count { person, slot }),
    repeated: eligible.filter(it => taken.has(it)),
    rate: @rate,
    accepted_by: today,
    reviewed_by: today,
  }
}

fn Model.accept(edit self, i: Int, award: Award) {
  @claims[i].award = Award { ..award, unsettled: pay(award.counted.size, award.rate).units }
  @accepted_ids.push(@claims[i].id)
}

fn Model.stage(self, filed: Claim) -> Stage? {
  (award, today, attended) = (try filed.award, @standings(filed.group), filed.attended())
  if attended.any(((_, slot)) => today[slot] != award.reviewed_by[slot]) { return :open }
  if @doubled(filed) > award.doubled_at_review { return :open }
  if award.counted.any(it => it.is_doubled or it.is_deducted) { return :reviewed }
  if attended.any(((_, slot)) => today[slot] != award.accepted_by[slot]) { :reviewed } else { none }
}

fn Model.is_held(self, filed: Claim) -> Bool { filed.award?.run is none and @stage(filed) == :open }

// In cents, or none if the group has no items for the next run.
fn Model.next_payment(self, group: Group) -> Int? {
  ready = @claims.filter(it => it.group == group and not @is_held(it))
  cents = ready.filter_map(it => it.award?.unsettled)
  if cents.is_empty() and @repaid[Int(group)] == 0 { return none }
  cents.sum() + @repaid[Int(group)]
}

fn pay(slots: Int, rate: Int) -> Money { Money.units((slots * rate * 100 + 3) / 6) }

// ## Playing it

type Limit = Int where 0 <= it <= 40
type Rate = Int where 1 <= it <= 99
type Share = Int where 1 <= it <= 3  // in halves of what's owed
data Visits { first: Visit, second: Visit? }

type Action =
  | hand_in(Group, Visits)
  | hand_in_and_accept(Group, Visits)
  | accept_all
  | accept_together(Visits, Visits)
  | review_all
  | deduct_all
  | deduct_newest
  | undo_after_deducting(Group, Topic)
  | run
  | repay(Group, Share)
  | correct(Topic, Times)
  | fund(Group, Topic)
  | set_limit(Limit)
  | set_rate(Rate)
  | join(Person, Person)
  | crash

type Actions = List<Action> where it.size <= 10

data World { registrar: TestClient, parties: List<Party>, model: Model }

fn new_world() -> World {
  model = Model {
    sittings: [
      Times { first: 0, length: 3 },
      Times { first: 4, length: 3 },
      Times { first: 9, length: 2 },
    ],
    funding: [[:water, :air], [:air, :noise]],
  }

  registrar = signed_in("admin")
  for topic in Topic.all {
    record_day(registrar, monday, ["{model.sittings[Int(topic)].text()} {topic.name}"])
  }

  parties = [
    add_party(registrar, "River", "ann", ["water", "air"], ["rosa", "tom", "tomm"]),
    add_party(registrar, "Farm", "bo", ["air", "noise"], ["rosa", "tom", "tomm"]),
  ]

  World { registrar, parties, model }
}

fn World.act(edit self, action: Action) {
  match action {
    :hand_in(group, visits) => @hand_in(group, visits)
    :hand_in_and_accept(group, visits) => {
      @hand_in(group, visits)
      @accept(@model.claims.size - 1)
    }
    :accept_all => for i in reverse 0..@model.claims.size { @accept(i) }
    :accept_together(farms, rivers) => {
      for step in [Action.hand_in(:farm, farms), :hand_in(:river, rivers)] { @act(step) }
      @accept_together()
    }
    :review_all => for i in 0..@model.claims.size { @review(i) }
    :deduct_all => for i in 0..@model.claims.size { @deduct(i) }
    :deduct_newest => @deduct(@model.claims.size - 1)
    :undo_after_deducting(group, topic) => {
      for step in [Action.fund(group, topic), :deduct_all, :fund(group, topic)] { @act(step) }
    }
    :run => @run()
    :repay(group, share) => @repay(group, share)
    :correct(topic, times) => @correct(topic, times)
    :fund(group, topic) => {
      edit funded = @model.funding[Int(group)]
      if funded.has(topic) { funded.retain(it => it != topic) } else { funded.push(topic) }
      set_funding(@registrar, @parties[Int(group)].group_id, funded.map(it => it.name))
    }
    :set_limit(limit) => {
      @model.wait_limit = limit
      set_terms(@registrar, terms => terms.wait_limit = limit)
    }
    :set_rate(rate) => {
      @model.rate = rate
      set_terms(@registrar, terms => terms.hourly_rate = Money.units(rate * 100))
    }
    :join(one, other) => @join(@model.names[Int(one)], @model.names[Int(other)])
    :crash => {
      kill()
      start([])
    }
  }
}

fn World.hand_in(edit self, group: Group, typed: Visits) {
  visits = [some(typed.first), typed.second].filter_map(it => it)
  lines: List<Text> = visits.map(it => "{it.times.text()} {@model.names[Int(it.person)].name}")
  id = @parties[Int(group)].hand_in(lines.map(line => line[..]))
  @model.claims.push(Claim { id, group, visits })
}

fn World.accept(edit self, i: Int) {
  filed = copy @model.claims[i]
  award = @model.assess(filed, true)
  if filed.award is none and not award.counted.is_empty() {
    accept_as(@registrar, filed.id)
    @model.accept(i, award)
  } else {
    expect accept_as(@registrar, filed.id) fails e and e.kind is :forbidden | :invalid
  }
}

// The model accepts them one by one, in the order that they were handed in.
fn World.accept_together(edit self) {
  var due = List<(ClaimId, Int, Money)>(), apart = List<ClaimId>()
  for i, filed in copy @model.claims {
    if filed.award is not none { continue }
    award = @model.assess(filed, true)
    if award.counted.is_empty() {
      apart.push(filed.id)
    } else {
      due.push((filed.id, award.counted.size * 10, pay(award.counted.size, award.rate)))
      @model.accept(i, award)
    }
  }

  (batch, total) = (@registrar.send(Server.batches.list(monday)), due.sum(it => it.2))
  offers = batch.lines.map(line => line.offer)
  expect offers.map(it => (it.version.id, total_minutes(it.tallies), it.amount)) == due
  expect batch.left_out.map(it => it.id) == apart and batch.total == total
  if due.is_empty() {
    expect confirm(@registrar, batch) fails e and e.kind is :invalid
  } else {
    expect confirm(@registrar, batch) == (due.size, total, apart.size)
  }
}

fn World.review(edit self, i: Int) {
  filed = copy @model.claims[i]
  if @model.stage(filed) != :open { return }
  review_as(@registrar, filed.id)
  @note_review(i)
}

fn World.note_review(edit self, i: Int) {
  filed = copy @model.claims[i]
  (today, doubled) = (@model.standings(filed.group), @model.doubled(filed))
  if edit @model.claims[i].award is some(award) {
    (award.reviewed_by, award.doubled_at_review) = (today, doubled)
  }
}

fn World.deduct(edit self, i: Int) {
  filed = copy @model.claims[i]
  if @model.stage(filed) is none { return }
  var award = filed.award else panic("it's flagged")
  (today, earlier) = (@model.standings(filed.group), award.deducted())
  lost = award.counted.filter(it => it.is_lost(today))
  if lost.is_empty() {
    expect deduct_as(@registrar, filed.id) fails e and e.kind is :invalid
    return
  }

  for edit count in award.counted {
    if count.is_lost(today) { count.is_deducted = true }
  }

  amount = award.deducted() - earlier
  expect deduct_as(@registrar, filed.id) == amount
  award.unsettled = (award.unsettled else 0) - amount.units
  @model.claims[i].award = award
  @note_review(i)
  freed = @model.slots(lost.filter(it => not it.is_doubled))
  for edit other in @model.claims {
    if other.group == filed.group and edit other.award is some(own) { own.forgotten.extend(freed) }
  }
}

fn World.run(edit self) {
  due = Group.all.filter(group => @model.next_payment(group) is some(cents) and cents >= 0)
  if due.is_empty() {
    expect run_as(@registrar) fails e and e.kind is :invalid
    return
  }

  expect run_as(@registrar).size == due.size
  @model.run_count += 1
  (number, before) = (@model.run_count, copy @model)
  for group in due {
    @model.paid[Int(group)].push((number, Money.units(before.next_payment(group) else never)))
    @model.repaid[Int(group)] = 0
  }

  for edit filed in @model.claims {
    if due.has(filed.group) and not before.is_held(filed) and edit filed.award is some(award) {
      (award.run, award.unsettled) = (award.run else number, none)
    }
  }
}

fn World.repay(edit self, group: Group, share: Share) {
  owed = -(@model.next_payment(group) else return)
  (party, cents) = (copy @parties[Int(group)], max(owed * share / 2, 1))
  if cents > owed {
    expect repay_as(@registrar, party, Money.units(cents)) fails e and e.kind is :invalid
  } else {
    repay_as(@registrar, party, Money.units(cents))
    @model.repaid[Int(group)] += cents
  }
}

fn World.join(edit self, renamed: Person, kept: Person) {
  if renamed == kept { return }
  proposal = proposed(@registrar, @parties[0], renamed.name, Name.of(kept.name) else never)
  @registrar.send(Server.joins.join(Seen.of(proposal)))
  @model.names = @model.names.map(it => if it == renamed { kept } else { it })
  expect proposal.minutes == @model.find_doubles(kept) * 10
}

fn World.correct(edit self, topic: Topic, times: Times) {
  if times.text() == @model.sittings[Int(topic)].text() { return }
  @model.sittings[Int(topic)] = times
  sittings = @registrar.send(Server.timetable.day(monday)).sittings
  sitting = sittings.first_where(it => it.heard.topic.name == topic.name) else panic("each has one")
  @registrar.send(Server.timetable.remove(monday, Seen.of(sitting), "It was misrecorded."))
  record_day(@registrar, monday, ["{times.text()} {topic.name}"])
}

// `reader` is none for the registrar.
fn World.compare(self, reader: Group?) {
  client = if reader is some(group) { @parties[Int(group)].client } else { @registrar }
  lines = client.send(Server.ledger.list()).lines
  expected = @model.claims.filter(it => reader is none or reader == it.group)
  expect lines.size == expected.size
  for filed in expected {
    line = lines.first_where(it => it.id == filed.id) else panic("it isn't listed")
    estimate = @model.assess(filed, reader is none)
    award = filed.award else estimate
    expect line.minutes == award.counted.size * 10
    expect line.amount == pay(award.counted.size, award.rate)
    expect line.flag == @model.stage(filed) and line.deducted == award.deducted()
    expect (line.progress == :held) == @model.is_held(filed)
    expect (if line.progress is some(:paid(run)) { run.number } else { none }) == award.run
    if line.flag is none { continue }

    flag = flag_for(client, filed.id) else panic("its own screen has no flag")
    lost = award.counted.count(it => it.is_lost(estimate.accepted_by))
    still_due = award.counted.count(it => not it.is_deducted) - lost
    expect flag.lost == lost * 10
    expect flag.lost_amount == pay(award.counted.size - still_due, award.rate) - award.deducted()
    expect flag.gained == estimate.counted.size * 10

    // By today's record, it keeps what it has that's still eligible, and adds what it has gained.
    expect total_minutes(flag.tallies) == (still_due + estimate.counted.size) * 10
  }
}

fn World.compare_money(self, reader: Group?) {
  client = if reader is some(group) { @parties[Int(group)].client } else { @registrar }
  balances = client.send(Server.payments.list()).balances
  for group in Group.all {
    found = balances.first_where(it => it.group_id == @parties[Int(group)].group_id)
    own = @model.claims.filter(it => it.group == group and it.award is not none)
    expect (found is not none) == ((reader is none or reader == group) and not own.is_empty())
    balance = found else continue
    expect (if balance.waiting.is_empty() { none } else { balance.total.units })
      == @model.next_payment(group)
    expect balance.held.sum(it => it.amount.units)
      == own.filter(it => @model.is_held(it)).filter_map(it => it.award?.unsettled).sum()
    expect balance.payments.map(it => (it.run.number, it.total)) == @model.paid[Int(group)]
  }
}

test "the server's figures, flags and payments agree with a plain model" (
  actions: Actions,
  is_paid: Bool,
) with scenarios {
  set_time_limit(5m)
  play(() => {
    var world = new_world()

    // Each run begins with two accepted claims that overlap, so that any change has some effect.
    all_morning = Visits {
      first: Visit { person: :rosa, times: Times { first: 0, length: 6 } },
      second: Visit { person: :rosa, times: Times { first: 6, length: 6 } },
    }

    for group in Group.all { world.act(:hand_in_and_accept(group, all_morning)) }

    // The other two names overlap with those and with each other, so that any join has one too.
    world.act(:hand_in_and_accept(:river, Visits {
      first: Visit { person: :tom, times: Times { first: 2, length: 4 } },
      second: Visit { person: :tomm, times: Times { first: 4, length: 2 } },
    }))

    // With those paid, a deduction leaves a group owing money.
    if is_paid { world.act(:run) }
    for action in actions {
      world.act(action)
      for reader in [none, some(Group.river), some(Group.farm)] {
        world.compare(reader)
        world.compare_money(reader)
      }
    }
  })
}
