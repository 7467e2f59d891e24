// A claim as it's saved.
import time { Date }
import server/private_rows { Private }
import server/store
import ../share/clock { Span }
import ../share/eligibility { Entitlement, WaitLimit, is_eligible }
import ../share/money { Money, Rate, worth }
import ../share/status { Status }
import ../share/tally {
  Presence, Tally, counts, is_present, marked, minutes_in, repeats, tallies_for, without,
}
import ../share/words { Note }
import ./state { Sitting }

// A group's id, and the claim's number within that group. Numbering each group's claims separately
// keeps a gap in the numbers from showing how many the others have made.
pub type ClaimKey = (Text, Int)

// A time when a representative was at the hearing. `id` tells the lines of a form apart.
pub data Visit { id: Int, representative_id: Text, span: Span }

pub spec fn was_there(visits: [Visit], id: Str, minute: Int) -> Bool {
  any visit in visits { visit.representative_id == id and visit.span.has(minute) }
}

// A change of status. `by` is an account's id.
pub data Step { status: Status, by: Text, at: Moment, comment: Text = "" }

// A group that takes a claim back may make it "Returned" too, but only a registrar gives a reason.
// This mustn't ask `is_blank`, as the store's rule on new returns does. An earlier build let a
// registrar give an invisible reason, and that return would then be shown as the group's take-back.
pub fn Step.is_registrars_return(self) -> Bool { @status is :returned and not @comment.is_empty() }

// All of the record that decides which minutes one group may claim on one day.
pub data Basis { sittings: List<Sitting>, topic_ids: List<Text>, wait_limit: WaitLimit }

pub fn Basis.entitlement(self) -> Entitlement {
  // Its times are those of the funded topics' sittings, and no others.
  claim every span: Span {
    result.heard.has(span)
      == any sitting in @sittings { sitting.span == span and @topic_ids.has(sitting.topic_id) }
  }

  claim result.wait_limit == @wait_limit

  funded = @sittings.filter(sitting => @topic_ids.has(sitting.topic_id))
  Entitlement { heard: funded.map(sitting => sitting.span), wait_limit: @wait_limit }
}

// A claim's figures. They're saved when it's accepted, with a copy of all that they rest on, so no
// later change to the record can alter them.
pub data Assessment {
  basis: Basis,
  tallies: List<Tally>,
  minutes: Int,
  hourly_rate: Rate,
  amount: Money,
}

pub fn Assessment.counted(self) -> List<Presence> {
  claim every id: Text {
    every minute: Int {
      is_present(result, id, minute) == counts(@tallies, id, minute)
    }
  }

  marked(@tallies, mark => mark.counts)
}

// Whether it keeps from counting this minute if that's taken, and from saying so if it isn't.
pub spec fn Assessment.allows_for(self, is_taken: Bool, id: Str, minute: Int) -> Bool {
  if is_taken { not counts(@tallies, id, minute) } else { not repeats(@tallies, id, minute) }
}

// The minutes that another claim had counted by the time this one was assessed.
pub fn Assessment.repeated(self) -> List<Presence> {
  claim every id: Text {
    every minute: Int {
      is_present(result, id, minute) == repeats(@tallies, id, minute)
    }
  }

  marked(@tallies, mark => mark is :already_counted)
}

// One group's attendance on one day. `author_ids` is everyone who has worked on it for the group.
// `turn` numbers a day's claims from 1 as they're accepted, since a clock can tie or be set back.
// It's 0 on those that an earlier build accepted. For the same reason, each hand-in gets a
// `hand_in_id` that sorts after the earlier ones. That's empty if an earlier build handed it in.
pub data Claim {
  date: Date,
  visits: List<Visit>,
  note: Note,
  author_ids: List<Text>,
  status: Status = :draft,
  history: List<Step> = [],
  award: Assessment? = none,
  turn: Int = 0,
  hand_in_id: Text = "",
} where (status is :accepted) == (award is not none)

pub fn Claim.was_returned(self) -> Bool { @history.any(step => step.status is :returned) }

pub fn Claim.representative_ids(self) -> List<Text> {
  @visits.map(visit => visit.representative_id)
}

// The ids that it was accepted with, if it has been.
pub fn Claim.awarded_ids(self) -> List<Text> {
  claim every id: Text {
    every minute: Int {
      if @counts(id, minute) { result.has(id) }
    }
  }

  award = @award else return []
  award.tallies.map(tally => tally.representative_id)
}

pub spec fn Claim.counts(self, id: Str, minute: Int) -> Bool {
  @award is some(award) and counts(award.tallies, id, minute)
}

pub fn Claim.attended(self) -> List<Presence> {
  claim every id: Text {
    every minute: Int {
      is_present(result, id, minute) == was_there(@visits, id, minute)
    }
  }

  claim every it in result {
    any visit in @visits { visit.representative_id == it.representative_id }
  }

  claim every visit in @visits {
    any it in result { visit.representative_id == it.representative_id }
  }

  @visits.map(visit => Presence { representative_id: visit.representative_id, span: visit.span })
}

// The minutes of an accepted claim that one join found to have been counted before, under the ids
// that it was accepted with. The group is shown this, so it doesn't say where.
pub data Doubling { minutes: List<Presence>, by: Text, at: Moment }

pub spec fn is_flagged(doublings: [Doubling], id: Str, minute: Int) -> Bool {
  any it in doublings { is_present(it.minutes, id, minute) }
}

pub fn doubled_minutes(doublings: [Doubling]) -> List<Presence> {
  claim every id: Text {
    every minute: Int {
      is_present(result, id, minute) == is_flagged(doublings, id, minute)
    }
  }

  doublings.flat_map(it => copy it.minutes)
}

// Lost minutes that a registrar has taken off an accepted claim, under the ids that it was accepted
// with. The claim itself stays as it was. `turn` is that of the day's newest accepted claim.
pub data Deduction {
  minutes: List<Presence>,
  amount: Money,
  note: Text,
  by: Text,
  at: Moment,
  turn: Int,
}

pub spec fn is_deducted(deductions: [Deduction], id: Str, minute: Int) -> Bool {
  opaque

  any it in deductions { is_present(it.minutes, id, minute) }
}

pub fn deducted_minutes(deductions: [Deduction]) -> List<Presence> {
  claim every id: Text {
    every minute: Int {
      is_present(result, id, minute) == is_deducted(deductions, id, minute)
    }
  }

  deductions.flat_map(it => copy it.minutes)
}

// What it costs to deduct `lost` next. Rounding the total, and not each part, means that a claim
// which loses every minute in turn is left with exactly nothing.
pub fn cost_of(lost: [Presence], earlier: [Deduction], hourly_rate: Rate) -> Money {
  claim result.units + earlier.sum(it => it.amount.units)
    == worth(earlier.sum(it => minutes_in(it.minutes)) + minutes_in(lost), hourly_rate).units

  minutes = earlier.sum(it => minutes_in(it.minutes)) + minutes_in(lost)
  worth(minutes, hourly_rate) - Money.units(earlier.sum(it => it.amount.units))
}

// A claim, with what joins have found on it and what has been deducted from it.
pub data Filed {
  key: ClaimKey,
  saved: Claim,
  doublings: List<Doubling>,
  deductions: List<Deduction> = [],
}

pub spec fn Filed.counts(self, id: Str, minute: Int) -> Bool {
  @saved.counts(id, minute) and not is_deducted(@deductions, id, minute)
}

// The minutes that still count on it.
pub fn Filed.counted(self) -> List<Presence> {
  claim every id: Text {
    every minute: Int { is_present(result, id, minute) == @counts(id, minute) }
  }

  award = @saved.award else return []
  if @deductions.is_empty() { return award.counted() }
  without(award.counted(), deducted_minutes(@deductions))
}

// Those of them that it was the first to count.
pub fn Filed.kept(self) -> List<Presence> { without(@counted(), doubled_minutes(@doublings)) }

// Those that count twice, or aren't eligible on this `day`.
pub fn Filed.lost(self, day: Entitlement) -> List<Presence> {
  claim every id: Text {
    every minute: Int {
      is_present(result, id, minute)
        == (@counts(id, minute)
          and (is_flagged(@doublings, id, minute) or not is_eligible(day, minute)))
    }
  }

  without(@counted(), marked(tallies_for(day, @kept(), []), mark => mark.counts))
}

// Whether its group has been told on it that this minute is counted somewhere else.
pub spec fn Filed.tells_of(self, id: Str, minute: Int) -> Bool {
  @saved.award is some(award)
    and (repeats(award.tallies, id, minute) or is_flagged(@doublings, id, minute))
}

pub fn Filed.counted_elsewhere(self) -> List<Presence> {
  claim every id: Text {
    every minute: Int { is_present(result, id, minute) == @tells_of(id, minute) }
  }

  award = @saved.award else return []
  award.repeated() + doubled_minutes(@doublings)
}

// Whether it had this minute first, and gave it up after the day's claim with this `turn` had been
// accepted. Deducting a minute's second count frees nothing.
pub spec fn Filed.frees(self, turn: Int, id: Str, minute: Int) -> Bool {
  opaque

  not is_flagged(@doublings, id, minute)
    and any it in @deductions { it.turn >= turn and is_present(it.minutes, id, minute) }
}

pub fn Filed.freed_since(self, turn: Int) -> List<Presence> {
  claim every id: Text {
    every minute: Int { is_present(result, id, minute) == @frees(turn, id, minute) }
  }

  without(deducted_minutes(@deductions.filter(it => it.turn >= turn)), doubled_minutes(@doublings))
}

// A registrar's note on a flag, with the record as it was when they wrote it, and the number of
// doublings that the claim had then.
pub data Review { basis: Basis, doubling_count: Int = 0, note: Text, by: Text, at: Moment }

// `awarded` has an accepted claim under its day and each of the ids that it was accepted with.
pub data ClaimIndexes {
  date: store.Index<Date>,
  accepted: store.Index<Date>,
  awarded: store.Index<(Date, Text)>,
}

pub ClaimIndexes is store.Indexes<ClaimKey, Private<Claim>> {
  fn add_keys(edit self, _key: ClaimKey, stored: Private<Claim>) {
    spec saved = stored.read_for_index(old @date)
    claim every day: Date {
      @date.has(day) == ((old @date).has(day) or day == saved.date)
        and @accepted.has(day)
          == ((old @accepted).has(day) or (day == saved.date and saved.status is :accepted))
    }

    claim every day: Date {
      every id: Text {
        @awarded.has((day, id))
          == ((old @awarded).has((day, id)) or (day == saved.date and saved.awarded_ids().has(id)))
      }
    }

    date = stored.read_for_index(@date).date
    @date.add(date)
    if stored.read_for_index(@accepted).status is :accepted { @accepted.add(date) }
    ids = stored.read_for_index(@awarded).awarded_ids()
    for done, id in ids {
      invariant every day: Date {
        every other: Text {
          @awarded.has((day, other))
            == ((old @awarded).has((day, other)) or (day == date and ids[..done].has(other)))
        }
      }

      @awarded.add((date, id))
    }
  }
}
