// The hearing's topics. Everyone reads them, and the registrar edits them here.
import editing { Draft }
import ../../src/account
import ../../src/topics { Topic }
import ./layout { Shell }
import ./parts { TopicLabel }

view HearingScreen() at "/hearing" in Shell {
  live me = await Server.account.me()
  live all_topics = await Server.topics.list()

  <title>"Terms and topics"</title>
  <h1>"Terms and topics"</h1>
  <section>
    <h2>"Topics"</h2>
    if @all_topics.is_empty() { <p class="empty">"No topics have been added yet."</p> }
    <ul class="list">
      for topic in @all_topics { <TopicRow topic={topic} may_edit={@me.is_registrar}/> }
    </ul>
    if @me.is_registrar { <NewTopicForm/> }
  </section>
}

view NewTopicForm() {
  <form
    class="row"
    on.submit={
      _ = await Server.topics.add(form)
      form.reset()
    }
  >
    <div><input name="name" aria-label="New topic" placeholder="Such as Water" required/></div>
    <button>"Add topic"</button>
  </form>
}

view TopicRow(topic: Topic, may_edit: Bool) {
  var is_renaming = false

  <li tabindex="-1">
    if @is_renaming {
      <RenameForm topic={topic} on.close={@is_renaming = false}/>
    } else {
      <div><TopicLabel name={topic.name} hue={topic.hue}/></div>
      if may_edit {
        <button class="ghost small" aria-label="Rename {topic.name}" on.click={@is_renaming = true}>
          "Rename"
        </button>
      }
    }
  </li>
}

view RenameForm(topic: Topic, on.close) {
  var draft = Draft.of(topic.name)

  <form
    class="row"
    edits={edit @draft}
    key={topic.id}
    on.submit={
      await Server.topics.rename(topic.id, form)
      on.close()
    }
  >
    <div><input aria-label="Name" value={edit @draft} required autofocus/></div>
    <button>"Save name"</button>
    <button type="button" class="ghost" on.click={on.close()}>"Cancel"</button>
  </form>
}
