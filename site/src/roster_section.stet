// The people who attend for a group, on that group's screen.
import editing { Draft }
import locale
import text_search
import widgets/combobox
import ../../share/words { SavedName }
import ../../src/joins
import ../../src/representatives { Representative }
import ./join_dialog { JoinDialog }

pub view RosterSection(group_id: Text, roster: [Representative], may_edit: Bool) {
  <section>
    <h2>"Representatives"</h2>
    <p class="muted">"The group claims for these people's time. The registrar keeps the list."</p>
    if roster.is_empty() {
      <p class="empty">"No representatives have been added yet."</p>
    }
    <ul class="list roster" tabindex="-1">
      for person in roster {
        <RosterRow group_id={group_id} person={person} may_edit={may_edit}/>
      }
    </ul>
    if may_edit { <AddForm group_id={group_id}/><Unnamed/> }
  </section>
}

view Unnamed() {
  live found = Server.representatives.unnamed()

  if @found is some(some(person)) {
    <p class="muted">"Someone who is on no group's list has a blank name."</p>
    <ul class="list unnamed"><RosterRow group_id={none} person={person} may_edit={true}/></ul>
  }
}

view RosterRow(group_id: Text?, person: Representative, may_edit: Bool) {
  var is_renaming = false
  var taken: SavedName? = none

  <li tabindex="-1">
    if @is_renaming {
      <RenameForm person={person} on.taken={@taken = value} on.close={@is_renaming = false}/>
    } else {
      <div>
        <span>{person.name}</span>
        if not person.also_for.is_empty() {
          <small>"Also acts for {locale.list(person.also_for)}"</small>
        }
      </div>
      if may_edit {
        <button
          class="ghost small"
          aria-label="Rename {person.name}"
          on.click={@is_renaming = true}
        >
          "Rename"
        </button>
        if group_id is some(id) {
          <button
            class="ghost small"
            aria-label="Remove {person.name}"
            on.click={await Server.representatives.remove(id, person.id)}
          >
            "Remove"
          </button>
        }
      }
    }
    if @taken is some(name) {
      <JoinDialog id={person.id} name={name} on.close={@taken = none}/>
    }
  </li>
}

// This suggests the names that are in the register, so that one person isn't entered twice.
view AddForm(group_id: Text) {
  live known = Server.representatives.all_names()
  var typed = ""
  live matches = (@known else []).filter(name => text_search.contains(name, @typed))

  // allow(unchecked-edit): this only adds someone, and the field starts out blank.
  <form
    class="row"
    on.submit={
      _ = await Server.representatives.add(group_id, form)
      @typed = ""
    }
  >
    <div>
      <combobox.Combobox
        name="name"
        aria-label="New representative"
        placeholder="Full name"
        required
        text={@typed}
        options={@matches}
        no_options=""
        on.input={@typed = value}
        on.pick={@typed = value}
      >
        view row(name) { {name} }
      </combobox.Combobox>
    </div>
    <button>"Add representative"</button>
  </form>
}

view RenameForm(person: Representative, on.taken: SavedName, on.close) {
  var draft = Draft.of(person.name)

  <form
    class="row"
    edits={edit @draft}
    key={person.id}
    on.submit={
      if @draft.value() is some(name)
          and (await Server.joins.proposal(person.id, name)) is not none {
        form.reset()
        on.taken(name)
      } else {
        await Server.representatives.rename(person.id, form)
      }

      on.close()
    }
  >
    <div><input aria-label="Name" value={edit @draft} required autofocus/></div>
    <button>"Save name"</button>
    <button type="button" class="ghost" on.click={on.close()}>"Cancel"</button>
  </form>
}
