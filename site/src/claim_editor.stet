// The screens where a group writes a claim. The minutes are marked as they're typed, by the same
// code that the server decides with.
import drafts
import editing { Draft }
import icons { Icon }
import locale
import router
import time { Date }
import ../../share/clock { length_text, span_between }
import ../../share/money { worth }
import ../../share/tally { Presence, tallies_for, total_minutes }
import ../../src/claims { Attendance, ClaimId, Sheet }
import ../../src/statements { Attendee, Statement }
import ../../src/worksheets { Worksheet }
import ./claim_chart { ClaimChart }
import ./claim_notices { ReturnNotice }
import ./layout { Field, Shell }
import ./parts { claim_link, money_text }

view NewClaimScreen(date: Date) at "/new-claim/{date}" in Shell {
  live worksheet = await Server.worksheets.for_day(date)
  var draft = Draft<Sheet>.blank().preset((edit sheet) => sheet.attendance.add().id.set(0))

  <title>"New claim"</title>
  <header><hgroup><h1>"New claim"</h1><p>{locale.date(date, :full)}</p></hgroup></header>
  if @worksheet.roster.is_empty() {
    <p class="empty">"Your group has no representatives yet. Ask the registrar to add them."</p>
  } else {
    <form
      class="claim-form"
      edits={edit @draft}
      key={date}
      on.submit={
        id = await Server.claims.start(date, form)
        router.replace(claim_link(id))
      }
    >
      <SheetFields sheet={edit @draft} worksheet={@worksheet} people={@worksheet.roster}/>
      <drafts.Autosave name="new claim"/>
      <Buttons back="/"/>
    </form>
  }
}

view EditClaimScreen(group_id: Text, number: Int) at "/claims/{group_id}/{number}/edit" in Shell {
  live statement = await Server.statements.one(ClaimId { group_id, number })
  live worksheet = Server.worksheets.for_day(@statement.date)

  <title>"Edit claim {number}"</title>
  <header>
    <hgroup><h1>"Edit claim {number}"</h1><p>{locale.date(@statement.date, :full)}</p></hgroup>
  </header>
  <ReturnNotice statement={@statement}/>
  if not @statement.actions.has(:revise) {
    <p class="empty">
      "This claim can't be edited now. "
      <a href={claim_link(@statement.offer.version.id)}>"See where it stands."</a>
    </p>
  } else if @worksheet is some(worksheet) {
    <EditForm statement={@statement} worksheet={worksheet}/>
  }
}

view EditForm(statement: Statement, worksheet: Worksheet) {
  live id = statement.offer.version.id
  live people = worksheet.roster
    + statement.attendees.filter(person => not worksheet.roster.any(it => it.id == person.id))
  var draft = Draft.of(statement.offer.version.sheet)

  <form
    class="claim-form"
    edits={edit @draft}
    key={@id.number}
    on.submit={
      await Server.claims.revise(@id, form)
      router.replace(claim_link(@id))
    }
  >
    <SheetFields sheet={edit @draft} worksheet={worksheet} people={@people}/>
    <drafts.Autosave name="claim"/>
    <Buttons back={claim_link(@id)}/>
  </form>
}

view Buttons(back: Href) {
  <div class="row">
    <button class="primary">"Save and review"</button>
    <button
      type="button"
      class="ghost"
      on.click={
        form.reset()
        router.push(back)
      }
    >
      "Cancel"
    </button>
  </div>
}

view SheetFields(edit sheet: Draft<Sheet>, worksheet: Worksheet, people: List<Attendee>) {
  live attended = @sheet.attendance.filter_map(line => presence_of(line, people))

  <fieldset class="lines">
    <legend>"Who was there, and when"</legend>
    <p class="muted">
      "Enter the times that they really arrived and left. If someone went away and came back, give them another line."
    </p>
    for i, line in @sheet.attendance {
      <Line
        line={edit @sheet.attendance[i]}
        number={i + 1}
        people={people}
        on.remove={_ = @sheet.attendance.remove(i)}
      />
    }
    <div>
      <button type="button" on.click={@sheet.attendance.add().id.set(Random.below(1 << 50))}>
        <Icon name={icons.plus}/>"Add a line"
      </button>
    </div>
  </fieldset>
  <Preview worksheet={worksheet} people={people} attended={@attended}/>
  <div>
    <label>
      "Note for the registrar (optional)" <textarea value={edit @sheet.note}></textarea>
    </label>
  </div>
}

// Gives none for a line that isn't complete yet.
fn presence_of(line: Draft<Attendance>, people: [Attendee]) -> Presence? {
  representative_id = try line.representative_id.value()
  span = try span_between(try line.arrived.value(), try line.left.value())
  if people.any(person => person.id == representative_id) {
    Presence { representative_id, span }
  } else {
    none
  }
}

view Line(edit line: Draft<Attendance>, number: Int, people: [Attendee], on.remove) {
  <div class="inline-form">
    <div>
      <label>
        "Representative"
        <select
          aria-label="Representative, line {number}"
          value={edit @line.representative_id}
          required
        >
          <option value="">"Choose…"</option>
          for person in people { <option value={person.id}>{person.name}</option> }
        </select>
      </label>
    </div>
    <Field
      label="Arrived"
      aria-label="Arrived, line {number}"
      type="time"
      value={edit @line.arrived}
      required
    />
    <Field
      label="Left"
      aria-label="Left, line {number}"
      type="time"
      value={edit @line.left}
      required
    />
    <button
      type="button"
      class="ghost icon"
      aria-label="Remove line {number}"
      on.click={on.remove()}
    >
      <Icon name={icons.x}/>
    </button>
  </div>
}

view Preview(worksheet: Worksheet, people: List<Attendee>, attended: List<Presence>) {
  live tallies = tallies_for(worksheet.entitlement, attended, worksheet.taken)
  live minutes = total_minutes(@tallies)
  live amount = money_text(worth(@minutes, worksheet.hourly_rate), worksheet.currency)

  <div class="card stack">
    <p class="estimate" role="status">
      <strong>"{length_text(@minutes)} eligible"</strong>
      ", which would come to {@amount}"
    </p>
    <ClaimChart
      heard={worksheet.heard}
      funded_ids={worksheet.funded_ids}
      tallies={@tallies}
      attendees={people}
    />
    <small class="muted">
      "This is an estimate. If someone also acts for another group, a minute that has been counted there won't count here."
    </small>
  </div>
}
