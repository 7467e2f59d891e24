// The registrar's list of groups, and the form for a group's name and funding.
import editing { Draft }
import fields
import router
import extra/data_table
import widgets/dialog
import ../../src/groups { Group, NewGroup }
import ../../src/topics { Topic }
import ./layout { Field, Shell }
import ./parts { TopicLabel, TopicList }

data Row { id: Text, name: Text, topics: List<Topic>, representatives: Text }

Row is fields.Fields

view GroupsScreen() at "/groups" in Shell {
  live all_groups = await Server.groups.list()
  live rows = @all_groups.map(it => Row {
    id: it.id,
    name: it.details.name,
    topics: it.topics,
    representatives: it.representatives.join(", "),
  })

  live columns = [
    data_table.column("name", "Group", cell_class: "wrap"),
    data_table.column("funding", "Funded for", cell_class: "wrap", has_data: false),
    data_table.column("representatives", "Representatives", sortable: false, cell_class: "wrap"),
  ]
  live table = data_table.table(@rows, row => row.id, @columns)
  var is_adding = false

  <title>"Groups"</title>
  <header>
    <hgroup><h1>"Groups"</h1><p>"Who is funded, and for which topics"</p></hgroup>
    <button class="primary" on.click={@is_adding = true}>"Add a group"</button>
  </header>
  if @is_adding { <NewGroupDialog on.close={@is_adding = false}/> }
  <data_table.Table table={@table} label="Groups" empty="No groups have been added yet.">
    view cell(row, field) {
      match field {
        "name" => <a class="row-link" href="/groups/{row.id}">{row.name}</a>
        "funding" => <TopicList topics={row.topics}/>
        else => "{@table.cell_text(row, field)}"
      }
    }
  </data_table.Table>
  if @table.page_count > 1 { <data_table.Footer table={@table}/> }
}

view NewGroupDialog(on.close) {
  var draft = Draft<NewGroup>.blank()

  <dialog.Dialog aria-label="Add a group" on.close={on.close()}>
    <form
      edits={edit @draft}
      key={1}
      on.submit={
        id = await Server.groups.add(form)
        router.push("/groups/{id}")
      }
    >
      <h2>"Add a group"</h2>
      <Field label="Name of the group" value={edit @draft.name} required/>
      <FundedTopics topic_ids={edit @draft.topic_ids}/>
      <footer>
        <button type="button" on.click={on.close()}>"Cancel"</button>
        <button class="primary">"Add group"</button>
      </footer>
    </form>
  </dialog.Dialog>
}

pub view FundingDialog(group: Group, on.close) {
  var draft = Draft.of(group.details)

  <dialog.Dialog aria-label="Name and funding" on.close={on.close()}>
    <form
      edits={edit @draft}
      key={group.id}
      on.submit={
        await Server.groups.change(group.id, form)
        on.close()
      }
    >
      <h2>"Name and funding"</h2>
      <Field label="Name of the group" value={edit @draft.name} required/>
      <FundedTopics topic_ids={edit @draft.topic_ids}/>
      <p class="muted">
        "Funding applies to every day of the hearing. Accepted claims stay as they are, and any that a change affects are flagged."
      </p>
      <footer>
        <button type="button" on.click={on.close()}>"Cancel"</button>
        <button class="primary">"Save"</button>
      </footer>
    </form>
  </dialog.Dialog>
}

view FundedTopics(edit topic_ids: Draft<List<Text>>) {
  live all_topics = Server.topics.list()

  <fieldset>
    <legend>"Funded topics"</legend>
    if @all_topics is some([]) { <p class="muted">"The hearing has no topics yet."</p> }
    for topic in @all_topics else [] {
      <label>
        <input type="checkbox" value={topic.id} checked={edit @topic_ids}/>
        <TopicLabel name={topic.name} hue={topic.hue}/>
      </label>
    }
  </fieldset>
}
