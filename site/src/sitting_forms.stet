// The forms in which the registrar records, corrects and removes a sitting.
import calls { Seen }
import editing { Draft }
import time { Date }
import widgets/dialog
import ../../share/clock { clock_text }
import ../../src/timetable { Sitting }
import ../../src/topics
import ./layout { Field }

// A sitting usually starts when the last one ended, so the form offers that time.
pub view RecordForm(date: Date, sittings: [Sitting]) {
  live all_topics = Server.topics.list()
  live last_end = sittings.map(sitting => sitting.heard.span.to).max() else (9 * 60)

  if @all_topics is some([]) {
    <p>"Before you record a sitting, " <a href="/hearing">"add the hearing's topics"</a> "."</p>
  } else {
    // allow(unchecked-edit): this only adds a sitting, and its start is just a suggestion.
    <form
      class="inline-form"
      on.submit={
        await Server.timetable.record(date, form)
        form.reset()
      }
    >
      <div>
        <label>
          "Topic"
          <select name="topic_id" required>
            <option value="">"Choose…"</option>
            for topic in @all_topics else [] { <option value={topic.id}>{topic.name}</option> }
          </select>
        </label>
      </div>
      <Field label="From" name="from" type="time" value={clock_text(@last_end)} required/>
      <Field label="To" name="to" type="time" required/>
      <button class="primary">"Record"</button>
    </form>
  }
}

pub view CorrectDialog(date: Date, sitting: Sitting, on.close) {
  live all_topics = Server.topics.list()
  var draft = Draft.of(sitting.entry)

  <dialog.Dialog aria-label="Correct a sitting" on.close={on.close()}>
    <form
      edits={edit @draft}
      key={sitting.id}
      on.submit={
        await Server.timetable.correct(date, sitting.id, form)
        on.close()
      }
    >
      <h2>"Correct a sitting"</h2>
      <label>
        "Topic heard"
        <select value={edit @draft.topic_id}>
          for topic in @all_topics else [copy sitting.heard.topic] {
            <option value={topic.id}>{topic.name}</option>
          }
        </select>
      </label>
      <div class="pair">
        <Field label="Began" type="time" value={edit @draft.from} required/>
        <Field label="Ended" type="time" value={edit @draft.to} required/>
      </div>
      <ReasonField/>
      <footer>
        <button type="button" on.click={on.close()}>"Cancel"</button>
        <button class="primary">"Save correction"</button>
      </footer>
    </form>
  </dialog.Dialog>
}

pub view RemoveDialog(date: Date, name: Str, seen: Seen<Sitting>, on.close) {
  <dialog.Dialog aria-label="Remove a sitting" on.close={on.close()}>
    <form on.submit={await Server.timetable.remove(date, seen, form)}>
      <h2>"Remove {name}?"</h2>
      <ReasonField/>
      <footer>
        <button type="button" on.click={on.close()}>"Cancel"</button>
        <button class="danger">"Remove sitting"</button>
      </footer>
    </form>
  </dialog.Dialog>
}

view ReasonField() {
  <div><label>"Reason" <textarea name="reason" required></textarea></label></div>
  <p class="muted">
    "Everyone sees this in the day's log. Accepted claims stay as they are, and any that it affects are flagged."
  </p>
}
