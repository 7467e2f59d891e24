// The forms in which the registrar records, corrects and removes a sitting.
import calls { Seen }
import drafts
import editing { Draft }
import time { Date }
import widgets/dialog
import ../../share/clock { clock_time }
import ../../src/timetable { Entry, Sitting }
import ../../src/topics { Topic }
import ./layout { Field }
import ./note_dialog { NoteDialog, NoteField }

// A sitting usually starts when the last one ended, so the form offers that time. It's a preset,
// which stops following the timetable once anything has been entered.
pub view RecordForm(date: Date, sittings: [Sitting], all_topics: [Topic]) {
  // A browser reports no entry while a time is only half typed, so a key holds the offer too.
  var held: Int? = none
  live offered = @held else (sittings.map(sitting => sitting.heard.span.to).max() else (9 * 60))
  var draft = Draft<Entry>.blank().preset((edit entry) => entry.from.set(clock_time(@offered)))

  if all_topics.is_empty() {
    <p>"Before you record a sitting, " <a href="/hearing">"add the hearing's topics"</a> "."</p>
  } else {
    <form
      class="inline-form"
      edits={edit @draft}
      key={date}
      on.submit={
        await Server.timetable.record(date, form)
        form.reset()
      }
      on.reset={@held = none}
    >
      <div>
        <label>
          "Topic"
          <select value={edit @draft.topic_id} required>
            <option value="">"Choose…"</option>
            for topic in all_topics { <option value={topic.id}>{topic.name}</option> }
          </select>
        </label>
      </div>
      <Field label="From" type="time" value={edit @draft.from} required/>
      <Field
        label="To"
        type="time"
        value={edit @draft.to}
        required
        on.keydown={if event.key is not ("Tab" | "Shift") { @held = @offered }}
      />
      <button class="primary">"Record"</button>

      // Without this, a reload would put back what was entered beside a newer offer.
      <drafts.Autosave name="sitting"/>
    </form>
  }
}

pub view CorrectDialog(date: Date, sitting: Sitting, on.close) {
  live all_topics = Server.topics.list()
  var draft = Draft.of(sitting.entry)

  <dialog.Dialog aria-label="Correct a sitting" on.close={on.close()}>
    <form
      edits={edit @draft}
      key={sitting.id}
      on.submit={
        await Server.timetable.correct(date, sitting.id, form)
        on.close()
      }
    >
      <h2>"Correct a sitting"</h2>
      <label>
        "Topic heard"
        <select value={edit @draft.topic_id}>
          for topic in @all_topics else [copy sitting.heard.topic] {
            <option value={topic.id}>{topic.name}</option>
          }
        </select>
      </label>
      <div class="pair">
        <Field label="Began" type="time" value={edit @draft.from} required/>
        <Field label="Ended" type="time" value={edit @draft.to} required/>
      </div>
      <ReasonField/>
      <footer>
        <button type="button" on.click={on.close()}>"Cancel"</button>
        <button class="primary">"Save correction"</button>
      </footer>
    </form>
  </dialog.Dialog>
}

pub view RemoveDialog(date: Date, name: Str, seen: Seen<Sitting>, on.close) {
  <NoteDialog
    label="Remove a sitting"
    heading="Remove {name}?"
    accept="Remove sitting"
    is_destructive={true}
    on.submit={await Server.timetable.remove(date, seen, form)}
    on.close={on.close()}
  >
    <ReasonField/>
  </NoteDialog>
}

view ReasonField() {
  <NoteField
    label="Reason"
    name="reason"
    hint="Everyone sees this in the day's log. Accepted claims stay as they are, and any that it affects are flagged."
  />
}
