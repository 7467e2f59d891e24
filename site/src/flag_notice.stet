// What a later change to the record would do to an accepted claim, and what has been deducted.
import calls
import icons { Icon }
import locale
import router
import ../../share/clock { length_text }
import ../../share/money { Currency }
import ../../share/words { Note }
import ../../src/claims { Sheet }
import ../../src/flags { Cause, Deducted, Flag, Join }
import ../../src/statements { Attendee, Statement }
import ./claim_chart { name_in }
import ./note_dialog { NoteDialog, NoteField }
import ./parts { claim_link, money_text }

table cause_text(cause: Cause) -> Str {
  :timetable  => "the timetable"
  :funding    => "the group's funding"
  :wait_limit => "the wait limit"
}

fn change_summary(causes: [Cause]) -> Text {
  changed = locale.list(causes.map(cause => Text(cause_text(cause))))
  "There's been a change to {changed} since this claim was accepted. The claim stands as it was."
}

fn join_summary(join: Join, attendees: [Attendee]) -> Text {
  name = name_in(attendees, join.minutes[0].representative_id)
  times = locale.list(join.minutes.map(it => it.span.label()).sorted())
  "{join.by} joined two names for {name} on {locale.date_time(join.at)}. That showed {times} to be counted twice."
}

pub view FlagNotice(statement: Statement, flag: Flag, is_group: Bool) {
  live decision = calls.deciding_on(flag)
  live lost_amount = money_text(flag.lost_amount, statement.currency)
  var is_reviewing = false
  var is_deducting = false

  <div class="alert flag" class.danger={flag.stage is :open}>
    <Icon name={icons.flag}/>
    <div>
      <strong>
        if flag.stage is :open { "Flagged for the registrar" } else { "Flagged, and reviewed" }
      </strong>
      match flag.record {
        :changed(causes) => <p>{change_summary(causes)}</p>
        :put_back => <p>"The record is back to how it was when this claim was accepted."</p>
        :unrelated => {}
      }
      for i, join in flag.joins key i { <p>{join_summary(join, statement.attendees)}</p> }
      if flag.record is :unrelated { <p>"The claim stands as it was."</p> }
      if statement.progress == :held { <p>"Its payment is held until the flag is reviewed."</p> }
      <ul>
        if flag.lost > 0 {
          label = if flag.joins.is_empty() { "No longer eligible" } else { "Lost" }
          <li>"{label}: {length_text(flag.lost)}, worth {@lost_amount}"</li>
        }
        if flag.gained > 0 {
          <li>"Now eligible, and not yet counted: {length_text(flag.gained)}"</li>
        }
        if flag.lost == 0 and flag.gained == 0 {
          more = if flag.deductions.is_empty() { "" } else { " more" }
          <li>"No{more} minutes have been lost, and none are left to claim."</li>
        }
      </ul>
    </div>
    if flag.stage is :open and statement.actions.has(:review) {
      <button on.click={@is_reviewing = true}>"Review"</button>
    }
    if flag.lost > 0 and statement.actions.has(:review) {
      <button on.click={@is_deducting = true}>"Deduct"</button>
    }
    if is_group and flag.gained > 0 { <FollowUpButton statement={statement}/> }
  </div>
  if @is_reviewing {
    <NoteDialog
      label="Review this flag"
      heading="Review this flag"
      accept="Save note"
      on.submit={
        await Server.flags.review(@decision.seen, form)
        @is_reviewing = false
      }
      on.close={@is_reviewing = false}
    >
      <NoteField
        label="What has been decided?"
        name="note"
        hint="The group sees this note. A review deducts nothing, and the claim's minutes and amount don't change."
      />
    </NoteDialog>
  }
  if @is_deducting {
    <NoteDialog
      label="Deduct the lost minutes"
      heading="Deduct {length_text(flag.lost)} for {@lost_amount}?"
      accept="Deduct {@lost_amount}"
      is_destructive={true}
      on.submit={
        await Server.flags.deduct(@decision.seen, form)
        @is_deducting = false
      }
      on.close={@is_deducting = false}
    >
      <NoteField
        label="Why is it deducted?"
        name="note"
        hint="It comes off the group's next payment, and counts as a review of this flag. The group sees this note. This can't be undone."
      />
    </NoteDialog>
  }
}

// A second claim for the same times gets just the new minutes, since none counts twice.
view FollowUpButton(statement: Statement) {
  live version = statement.offer.version
  live sheet = Sheet {
    attendance: @version.sheet.attendance,
    note: Note.of("The minutes that have become eligible since claim {@version.id.number}.")
      else panic("it's short"),
  }

  <button
    on.click={
      id = await Server.claims.start(statement.date, @sheet)
      router.push(claim_link(id))
    }
  >
    "Claim the extra minutes"
  </button>
}

pub view DeductionList(deductions: [Deducted], currency: Currency) {
  <h2>"Deductions"</h2>
  <ol class="history deductions">
    for i, it in deductions.reversed() key i {
      <li>
        <p>"{money_text(it.amount, currency)} for {length_text(it.minutes)}, by {it.by}"</p>
        <blockquote>{it.note}</blockquote>
        <small>{locale.date_time(it.at)}</small>
      </li>
    }
  </ol>
}
