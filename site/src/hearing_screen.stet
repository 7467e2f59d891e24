// The hearing's terms and topics. Everyone reads them, and the registrar edits them here.
import calls
import editing { Draft }
import locale
import ../../share/clock { length_text }
import ../../src/account
import ../../src/terms
import ../../src/topics { Topic }
import ./layout { Shell }
import ./parts { TopicLabel }
import ./terms_dialog { TermsDialog }

view HearingScreen() at "/hearing" in Shell {
  live me = await Server.account.me()
  live all_topics = await Server.topics.list()
  live current = await Server.terms.current()
  var is_changing = false

  <title>"Terms and topics"</title>
  <header>
    <hgroup><h1>"Terms and topics"</h1><p>{@current.title}</p></hgroup>
    if @me.is_registrar {
      <button on.click={@is_changing = true}>"Change terms"</button>
    }
  </header>
  if @is_changing {
    <TermsDialog saved={@current} on.close={@is_changing = false}/>
  }
  <dl class="stats">
    <div><dt>"Longest eligible wait"</dt><dd>{length_text(@current.wait_limit)}</dd></div>
    <div>
      <dt>"Hourly rate"</dt><dd>{locale.money(@current.hourly_rate, @current.currency.code)}</dd>
    </div>
    <div><dt>"Time zone"</dt><dd>{@current.time_zone}</dd></div>
  </dl>
  <div class="columns">
    <WhatCounts wait_limit={@current.wait_limit}/>
    <section>
      <h2>"Topics"</h2>
      if @all_topics.is_empty() { <p class="empty">"No topics have been added yet."</p> }
      <ul class="list">
        for topic in @all_topics { <TopicRow topic={topic} may_edit={@me.is_registrar}/> }
      </ul>
      if @me.is_registrar { <NewTopicForm/> }
    </section>
  </div>
}

view WhatCounts(wait_limit: Int) {
  <section>
    <h2>"What counts"</h2>
    <ol class="rules">
      <li>
        "Each minute that a representative attends while one of their group's funded topics is being heard."
      </li>
      <li>
        "A wait between two of those topics on one day, if it's no longer than {length_text(wait_limit)}. No part of a longer wait counts."
      </li>
      <li>
        "No minute counts twice for a representative, even on another claim or for another group."
      </li>
      <li>
        "An accepted claim never changes. If a later correction affects it, it's flagged for the registrar."
      </li>
    </ol>
  </section>
}

view NewTopicForm() {
  <form
    class="row"
    on.submit={
      _ = await Server.topics.add(form)
      form.reset()
    }
  >
    <div><input name="name" aria-label="New topic" placeholder="Such as Water" required/></div>
    <button>"Add topic"</button>
  </form>
}

view TopicRow(topic: Topic, may_edit: Bool) {
  live decision = calls.deciding_on(topic)
  var is_renaming = false

  <li tabindex="-1">
    if @is_renaming {
      <RenameForm topic={topic} on.close={@is_renaming = false}/>
    } else {
      <div><TopicLabel name={topic.name} hue={topic.hue}/></div>
      if may_edit {
        <button class="ghost small" aria-label="Rename {topic.name}" on.click={@is_renaming = true}>
          "Rename"
        </button>
        <button
          class="ghost small"
          aria-label="Remove {topic.name}"
          on.click={await Server.topics.remove(@decision.seen)}
        >
          "Remove"
        </button>
      }
    }
  </li>
}

view RenameForm(topic: Topic, on.close) {
  var draft = Draft.of(topic.name)

  <form
    class="row"
    edits={edit @draft}
    key={topic.id}
    on.submit={
      await Server.topics.rename(topic.id, form)
      on.close()
    }
  >
    <div><input aria-label="Name" value={edit @draft} required autofocus/></div>
    <button>"Save name"</button>
    <button type="button" class="ghost" on.click={on.close()}>"Cancel"</button>
  </form>
}
