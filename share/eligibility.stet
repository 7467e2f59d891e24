// Which minutes count. The server decides with this, and the page uses it to show a claim's minutes
// as they're typed.
import ./clock { Minute, Span, covers, minutes_per_day }

// What became of one minute of attendance.
pub table Mark    | label: Str                   | counts: Bool {
  heard           | "Funded topic heard"         | true
  wait            | "Short wait between topics"  | true
  long_wait       | "Wait over the limit"        | false
  outside         | "Before or after the topics" | false
  already_counted | "Already counted"            | false
}

pub type WaitLimit = Int where 0 <= it <= minutes_per_day, "Enter from 0 to 1,440 minutes."

// What one group may claim on one day. `heard` is when its topics were heard, in any order.
pub data Entitlement { heard: List<Span>, wait_limit: WaitLimit }

spec fn is_heard(day: Entitlement, minute: Int) -> Bool {
  any sitting in day.heard { sitting.from <= minute and minute < sitting.to }
}

spec fn is_in_short_gap(day: Entitlement, minute: Int) -> Bool {
  any earlier in day.heard {
    any later in day.heard {
      earlier.to <= minute and minute < later.from and later.from - earlier.to <= day.wait_limit
    }
  }
}

// The brief's rule, which the claims below compare the code with.
pub spec fn is_eligible(day: Entitlement, minute: Int) -> Bool {
  is_heard(day, minute) or is_in_short_gap(day, minute)
}

pub fn Entitlement.mark(self, minute: Int) -> Mark {
  claim (result is :heard) == is_heard(self, minute)
  claim (result is :wait) == (not is_heard(self, minute) and is_in_short_gap(self, minute))
  claim result is not :already_counted

  if covers(@heard, minute) { return :heard }
  last = @heard.filter(span => span.to <= minute).max_by(span => span.to) else return :outside
  next = @heard.filter(span => span.from > minute).min_by(span => span.from) else return :outside
  if next.from - last.to <= @wait_limit { :wait } else { :long_wait }
}

// Whether this minute counts on one day and not on the other, or counts for another reason.
pub spec fn differs_at(one: Entitlement, other: Entitlement, minute: Int) -> Bool {
  is_eligible(one, minute) != is_eligible(other, minute)
    or is_heard(one, minute) != is_heard(other, minute)
}

pub fn Entitlement.differs_during(self, other: Entitlement, span: Span) -> Bool {
  claim result == any minute in span.from..span.to { differs_at(self, other, minute) }

  for minute in span.from..span.to {
    (mark, other_mark) = (@mark(minute), other.mark(minute))
    if mark != other_mark and (mark.counts or other_mark.counts) { return true }
  }

  false
}

// A run of minutes that have the same mark.
pub data Stretch { span: Span, mark: Mark }

pub spec fn is_counted(stretches: [Stretch], minute: Int) -> Bool {
  any stretch in stretches { stretch.mark.counts and stretch.span.has(minute) }
}

// Whether this minute is marked as one that another claim has counted.
pub spec fn is_repeat(stretches: [Stretch], minute: Int) -> Bool {
  any stretch in stretches {
    stretch.mark is :already_counted and stretch.span.has(minute)
  }
}

spec fn is_due(day: Entitlement, attended: [Span], taken: [Span], minute: Int) -> Bool {
  covers(attended, minute) and is_eligible(day, minute) and not covers(taken, minute)
}

pub spec fn due_before(day: Entitlement, attended: [Span], taken: [Span], end: Int) -> Int {
  range_list(0, end).count(minute => is_due(day, attended, taken, minute))
}

// Marks the minutes that one representative `attended`, whose spans may overlap. `taken` is what
// other claims have already counted for them that day.
pub fn Entitlement.stretches(self, attended: [Span], taken: [Span]) -> List<Stretch> {
  // A minute is marked as counting just when it's due, and the total has each such minute once.
  claim every minute: Int {
    is_counted(result, minute) == is_due(self, attended, taken, minute)
  }

  claim counted_minutes(result) == due_before(self, attended, taken, minutes_per_day)

  // It's marked "already counted" just when it would be due, if it weren't taken.
  claim every minute: Int {
    is_repeat(result, minute) == (is_due(self, attended, [], minute) and covers(taken, minute))
  }

  claim are_in_order(result)

  // Nobody is paid for a minute when they weren't there, or for one that they've been paid for.
  claim every minute: Int {
    if is_counted(result, minute) { covers(attended, minute) and not covers(taken, minute) }
  }

  var stretches = List<Stretch>()
  for minute in 0..minutes_per_day {
    invariant every earlier: Int {
      is_counted(stretches, earlier)
        == (earlier < minute and is_due(self, attended, taken, earlier))
    }

    invariant every earlier: Int {
      is_repeat(stretches, earlier)
        == (earlier < minute and is_due(self, attended, [], earlier) and covers(taken, earlier))
    }

    invariant counted_minutes(stretches) == due_before(self, attended, taken, minute)

    if covers(attended, minute) {
      add_minute(edit stretches, minute, @mark_once(taken, minute))
    }
  }

  stretches
}

fn Entitlement.mark_once(self, taken: [Span], minute: Int) -> Mark {
  mark = @mark(minute)
  if mark.counts and covers(taken, minute) { :already_counted } else { mark }
}

fn add_minute(edit stretches: List<Stretch>, minute: Minute, mark: Mark) {
  proved require are_in_order(stretches)
    and every stretch in stretches { stretch.span.to <= minute }
  claim are_in_order(stretches) and every stretch in stretches { stretch.span.to <= minute + 1 }
  claim every other: Int {
    is_counted(stretches, other)
      == (is_counted(old stretches, other) or (other == minute and mark.counts))
  }

  claim every other: Int {
    is_repeat(stretches, other)
      == (is_repeat(old stretches, other) or (other == minute and mark is :already_counted))
  }

  claim counted_minutes(stretches)
    == counted_minutes(old stretches) + if mark.counts { 1 } else { 0 }

  var from = minute
  if stretches.last() is some(last) and last.span.to == minute and last.mark == mark {
    from = last.span.from
    _ = stretches.pop()
  }

  stretches.push(Stretch { span: Span { from, to: minute + 1 }, mark })
}

// What someone who was there all day could claim.
pub fn Entitlement.claimable(self) -> List<Stretch> {
  @stretches([Span { from: 0, to: minutes_per_day }], []).filter(stretch => stretch.mark.counts)
}

pub fn counted_minutes(stretches: [Stretch]) -> Int {
  stretches.sum(stretch => if stretch.mark.counts { stretch.span.minutes() } else { 0 })
}

pub fn are_in_order(stretches: [Stretch]) -> Bool {
  claim result
    == every i in 1..stretches.size { stretches[i - 1].span.to <= stretches[i].span.from }

  for i in 1..stretches.size {
    if stretches[i - 1].span.to > stretches[i].span.from { return false }
  }

  true
}
